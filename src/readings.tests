fn parts(kind: Kind, typed: Str) -> Text {
  read(kind, marking.parse(typed))
    .map(reading => reading.part.text(kind).trim_suffix(", tolerance unknown") + "")
    .join("; ")
}

test "a resistor's digits" {
  expect parts(:resistor, "472") == "4.7 kΩ; 472 Ω"
  expect parts(:resistor, "100") == "10 Ω; 100 Ω"
  expect parts(:resistor, "4R7") == "4.7 Ω"
  expect parts(:resistor, "R047") == "47 mΩ"
  expect parts(:resistor, "4753") == "475 kΩ"
  expect parts(:resistor, "010") == "1 Ω"
  expect parts(:resistor, each("0", "00", "000", "0000", "R00")) == "0 Ω jumper"
}

test "a capacitor's digits" {
  expect parts(:capacitor, "104") == "100 nF; 104 pF; 104 µF"
  expect parts(:capacitor, "471") == "470 pF; 471 pF; 471 µF; 470 µF"
  expect parts(:capacitor, "108") == "0.1 pF; 1000 µF; 108 pF; 108 µF"
  expect parts(:capacitor, "4R7") == "4.7 pF; 4.7 µF"
  expect parts(:capacitor, ".047") == "0.047 pF; 47 nF"
  expect parts(:capacitor, each("0", "000", "0.0")) == ""
}

test "an unreadable place is filled in every way" {
  expect parts(:resistor, "?R7") == "1.7 Ω; 2.7 Ω; 3.7 Ω; 4.7 Ω; 5.7 Ω; 6.7 Ω; 7.7 Ω; 8.7 Ω; 9.7 Ω"
}

test "a part that's found in two ways is listed once, with both" {
  reading = read(:resistor, marking.parse("4?7"))[0]
  expect reading.sources.map(source => marking.text(source.marking)) == ["4R7", "4.7"]
}
