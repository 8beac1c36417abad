import ./marking

fn ranking(kind: Kind, typed: Str, lists: [CommonList]) -> Text {
  ranked(lists, readings.read(kind, marking.parse(typed)))
    .map(reading => value.text(kind, reading.part.value))
    .join("; ")
}

fn listed_in(kind: Kind, written: Str) -> Text {
  lists = built_in(kind)
  at = rank(lists, value.parse(kind, written) else panic("bad value"))
  lists.get(at)?.name else "none"
}

test "a value belongs to the coarsest series that has it" {
  expect listed_in(:resistor, each("10m", "4.7k", "10M")) == "E6"
  expect listed_in(:resistor, "82") == "E12"
  expect listed_in(:resistor, "5.1k") == "E24"
  expect listed_in(:resistor, "4.99k") == "E96"
  expect listed_in(:resistor, "4.93k") == "E192"
  expect listed_in(:resistor, each("9.1m", "11M")) == "E24, at a rare size"
  expect listed_in(:resistor, "4.72k") == "none"
  expect listed_in(:capacitor, each("1p", "100n", "10m")) == "E6"
  expect listed_in(:capacitor, "104p") == "none"
}

fn extents(kind: Kind) -> List<Text> {
  built_in(kind).map(list => {
    values = list.values.keys().sorted().map(each => value.text(kind, each))
    "{list.name}: {values.size} from {values[0]} to {values[values.size - 1]}"
  })
}

test "each series has all of its decades" {
  expect extents(:resistor) == [
    "jumpers: 1 from 0 Ω to 0 Ω",
    "E6: {9 * 6 + 1} from 10 mΩ to 10 MΩ",
    "E12: {9 * 12 + 1} from 10 mΩ to 10 MΩ",
    "E24: {9 * 24 + 1} from 10 mΩ to 10 MΩ",
    "E96: {7 * 96 + 1} from 1 Ω to 10 MΩ",
    "E192: {7 * 192 + 1} from 1 Ω to 10 MΩ",
    "E24, at a rare size: {16 * 24 + 1} from 0.1 mΩ to 1000 GΩ",
  ]

  expect extents(:capacitor) == [
    "E6: {10 * 6 + 1} from 1 pF to 10000 µF",
    "E12: {10 * 12 + 1} from 1 pF to 10000 µF",
    "E24: {10 * 24 + 1} from 1 pF to 10000 µF",
    "E24, at a rare size: {13 * 24 + 1} from 0.1 pF to 1 F",
  ]
}

test "common values come first" {
  expect ranking(:resistor, "3R?", built_in(:resistor)).starts_with("3.3 Ω; 3.9 Ω; 3 Ω; 3.6 Ω;")
  expect ranking(:capacitor, "108", built_in(:capacitor)) == "1000 µF; 0.1 pF; 108 pF; 108 µF"
}

test "the more usual scheme, and then the direction given, settles a tie" {
  expect ranking(:capacitor, "470", built_in(:capacitor)).starts_with("47 pF; 470 pF; 470 µF")
  expect ranking(:resistor, "brown green red red", built_in(:resistor)) == "1.5 kΩ; 2.2 MΩ"
  expect ranking(:resistor, "red red green brown", built_in(:resistor)) == "2.2 MΩ; 1.5 kΩ"
}

test "an EIA-96 code isn't taken for a round number with a fine tolerance" {
  expect ranking(:resistor, "10C", built_in(:resistor)) == "12.4 kΩ"
}

test "a list may have comments, blank lines, CR LF and a byte-order mark" {
  list = parse(:resistor, "mine", "\u{feff}# from the schematic\r\n\r\n 472 # odd\r\n1k")
  expect list.values.size == 2
  expect ranking(:resistor, "472", [list] + built_in(:resistor)) == "472 Ω; 4.7 kΩ"
}

test "a mistake in a list is reported with its line" {
  expect parse(:resistor, "mine", "1k\n\n100n\n") fails BadLine {
    line: 3,
    message: "'100n' isn't a resistor value that can be held exactly, such as 470, 4.7k or 4k7",
  }
}

test "a comment doesn't hide the lines of a list that ends them with a lone CR" {
  expect parse(:resistor, "mine", each("# mine\r472\r1k\r", "472 # odd\r1k")) fails BadLine {
    line: 1,
    ..,
  }
}
