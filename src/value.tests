fn reworded(kind: Kind, written: Str) -> Text {
  if parse(kind, written) is some(value) { text(kind, value) } else { "refused" }
}

test "a resistance can be written in several ways" {
  written = each("4700", "4.7k", "4k7", "4K7", "4.7 kΩ", "4k7Ω", "4700R", "4700 ohms", ".0047M")
  expect parse(:resistor, written) == 4_700_000_000_000_000_000_000
}

test "a capacitance can be written in several ways" {
  written = each("100n", "100nF", "0.1uF", "0.1 µF", "0.1μ", "u1", "100000p", "0.0000001F")
  expect parse(:capacitor, written) == 100_000_000_000
}

test "every figure is shown" {
  expect reworded(:resistor, "0") == "0 Ω"
  expect reworded(:resistor, "R47") == "470 mΩ"
  expect reworded(:resistor, "0.5m") == "0.5 mΩ"
  expect reworded(:resistor, "999.9999999") == "999.9999999 Ω"
  expect reworded(:resistor, "1000") == "1 kΩ"
  expect reworded(:resistor, "10000G") == "10000 GΩ"
  expect reworded(:capacitor, "0.05p") == "0.05 pF"
  expect reworded(:capacitor, "4m7") == "4700 µF"
}

test "m is milli and M is mega" {
  expect reworded(:resistor, "1m") == "1 mΩ"
  expect reworded(:resistor, "1M") == "1 MΩ"
}

test "what isn't a value is refused" {
  expect parse(:resistor, each("", ".", "k", "-1", "1e3", "1.2.3", "4.7k7", "4k7k", "4 7", "1nF"))
    is none
  expect parse(:capacitor, each("104", "1k", "1FF", "1MF", "nF", "4n7Ω")) is none
}

test "a value that can't be held is refused, and not rounded" {
  expect parse(:capacitor, "1.0000001p") is none
  expect parse(:resistor, "10000.000001G") is none
  expect parse(:resistor, "9".repeat(100)) is none
  expect reworded(:resistor, "1." + "0".repeat(100)) == "1 Ω"
}

test "a printed value reads back the same" (kind: Kind, value: Value) {
  expect parse(kind, text(kind, value)) == value
}

test "no text makes the parser panic" (kind: Kind, written: Text) { _ = parse(kind, written) }

test "each prefix is accepted after a number or as its point" (whole: u8, hundredths: u8) {
  (kind, prefix, exponent) = each(
    (Kind.resistor, "m", -3),
    (:resistor, "r", 0),
    (:resistor, "R", 0),
    (:resistor, "k", 3),
    (:resistor, "K", 3),
    (:resistor, "M", 6),
    (:resistor, "G", 9),
    (:capacitor, "p", -12),
    (:capacitor, "n", -9),
    (:capacitor, "u", -6),
    (:capacitor, "\u{b5}", -6),
    (:capacitor, "\u{3bc}", -6),
    (:capacitor, "m", -3),
  )

  fraction = Int(hundredths % 100).zero_pad(2)
  expected = exact(Int(whole) * 100 + hundredths % 100, exponent - 2) else panic("it can be held")
  for unit in ["", kind.unit] {
    expect parse(kind, "{whole}.{fraction} {prefix}{unit}") == expected
    expect parse(kind, "{whole}{prefix}{fraction}{unit}") == expected
  }
}

test "the ohm may be written in each way, wherever the point is" {
  unit = each("\u{3a9}", "\u{2126}", "ohm", "ohms")
  expect parse(:resistor, "{each("4700", "4.7k", "4k7")}{unit}") == exact(47, 2)
}
