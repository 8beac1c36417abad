import ./helpers { spellings }
import ./marking { Color, Style, Symbol }
import ./model { Meant }

fn parts(kind: Kind, typed: Str, is_first_band: Bool = false) -> Text {
  read(kind, marking.parse(typed), Known { is_first_band })
    .map(reading => reading.part.text(kind).replace(", tolerance unknown", ""))
    .join("; ")
}

test "a resistor's digits" {
  expect parts(:resistor, "472") == "4.7 kΩ; 472 Ω"
  expect parts(:resistor, "100") == "10 Ω; 100 Ω"
  expect parts(:resistor, "4R7") == "4.7 Ω"
  expect parts(:resistor, "R047") == "47 mΩ"
  expect parts(:resistor, "4753") == "475 kΩ"
  expect parts(:resistor, "010") == "1 Ω"
  expect parts(:resistor, each("0", "00", "000", "0000", "R00")) == "0 Ω jumper"
}

test "a capacitor's digits" {
  expect parts(:capacitor, "104") == "100 nF; 104 pF; 104 µF"
  expect parts(:capacitor, "471") == "470 pF; 471 pF; 471 µF; 470 µF"
  expect parts(:capacitor, "108") == "1000 µF; 0.1 pF; 108 pF; 108 µF"
  expect parts(:capacitor, "109") == "1 pF; 10000 µF; 109 pF; 109 µF"
  expect parts(:capacitor, "4R7") == "4.7 pF; 4.7 µF"
  expect parts(:capacitor, ".047") == "0.047 pF; 47 nF"
  expect parts(:capacitor, each("0", "000", "0.0")) == ""
}

test "zeros that only place the point aren't significant figures" {
  expect parts(:capacitor, each(".0047", "0.0047", "0.00470")) == "0.0047 pF; 4.7 nF"
  expect parts(:capacitor, "0.0047uF") == "4.7 nF; 4.7 nF ±1%"
  expect parts(:capacitor, each("0.00047u", "0u00047")) == "470 pF"
  expect parts(:capacitor, "10000uF") == "10000 µF; 10000 µF ±1%"
  expect parts(:resistor, each("47000", "47000R")) == "47 kΩ"
  expect parts(:resistor, each("0R0005", "R00050")) == "0.5 mΩ"
  expect parts(:resistor, each("47530", "4K753", "4K700")) == ""
}

test "a marking whose value can't be held has no reading" {
  expect parts(:resistor, "10000G") == "10000 GΩ"
  expect parts(:resistor, each("10100G", "9990000G")) == ""
}

test "an unreadable place is filled in every way" {
  expect parts(:resistor, "?R7")
    == "1.7 Ω; 2.7 Ω; 3.7 Ω; 4.7 Ω; 5.7 Ω; 6.7 Ω; 7.7 Ω; 8.7 Ω; 9.7 Ω; 700 mΩ"
}

test "a part that's found in two ways is listed once, with both" {
  reading = read(:resistor, marking.parse("4?7"))[0]
  expect reading.sources.map(source => source.marking.text()) == ["4R7", "4.7"]
}

test "a letter stands for the point, in either case" {
  expect parts(:resistor, each("4K7", "4k7")) == "4.7 kΩ"
  expect parts(:resistor, "4.7k") == "4.7 kΩ; 4.7 Ω ±10%"
  expect parts(:resistor, "470R") == "470 Ω"
  expect parts(:resistor, "0L50") == "0.5 mΩ"
  expect parts(:resistor, "1M50") == "1.5 MΩ; 1.5 mΩ"
  expect parts(:resistor, each("0R", "0R0")) == "0 Ω jumper"
  expect parts(:capacitor, each("4n7", "4N7", "4700p")) == "4.7 nF"
  expect parts(:capacitor, each("u47", "µ47", "0.47u", "470n")) == "470 nF"
}

test "an R may stand for the point anywhere in a capacitor's number" {
  expect parts(:capacitor, each("0R5", "R50", "0R50")) == "0.5 pF; 500 nF"
  expect parts(:capacitor, "R5") == "430 nF; 0.5 pF; 500 nF"  // It's an EIA-198 code too.
  expect parts(:capacitor, "R05") == "0.05 pF; 50 nF"
  expect parts(:capacitor, "47R5") == "47.5 pF; 47.5 µF"
  expect parts(:capacitor, "?R5").contains("; 0.5 pF;")
}

test "an M may mean milliohms wherever it means megohms" {
  expect parts(:resistor, "M50") == "500 kΩ; 0.5 mΩ"
  expect parts(:resistor, "10M") == "10 MΩ; 10 Ω ±20%; 10 mΩ"
}

test "a capacitor may be marked in millifarads or farads" {
  expect parts(:capacitor, "0.22F") == "0.22 pF ±1 pF; 220 nF ±1%; 220000 µF"
  expect parts(:capacitor, each("1F5", "1f5")) == "1.5 F"
  expect parts(:capacitor, "4m7") == "4700 µF"
  expect parts(:capacitor, "4m7M") == "4700 µF ±20%"
  expect parts(:capacitor, "10mF") == "10000 µF; 10000 µF ±1%"
  expect parts(:capacitor, each("4M7", "10MF", "10mf")) == ""
}

test "a last letter may be a tolerance" {
  expect parts(:resistor, "4K7J") == "4.7 kΩ ±5%"
  expect parts(:resistor, "104K") == "100 kΩ ±10%; 104 kΩ; 104 Ω ±10%"
  expect parts(:resistor, "470K") == "470 kΩ; 47 Ω ±10%; 470 Ω ±10%"
  expect parts(:capacitor, "104K") == "100 nF ±10%; 104 pF ±10%; 104 µF ±10%"
  expect parts(:capacitor, "22nZ") == "22 nF -20/+80%"
  expect parts(:capacitor, "0.1uFK") == "100 nF ±10%"
  expect parts(:capacitor, "100nF") == "100 nF; 100 nF ±1%"
}

test "after a prefix that stands for the point, an F is first a tolerance and then the unit" {
  expect parts(:capacitor, each("4u7F", "4U7f", "4µ70F")) == "4.7 µF ±1%; 4.7 µF"
  expect parts(:capacitor, "4p7F") == "4.7 pF ±1 pF; 4.7 pF"
  expect parts(:capacitor, each("n47F", "0n47F")) == "470 pF ±1%; 470 pF"
  expect parts(:capacitor, "4m7F 16V") == "4700 µF ±1%, 16 V; 4700 µF, 16 V"
  expect read(:capacitor, marking.parse("4m7F"))[1].sources[0].scheme == :millifarad
  expect parts(:capacitor, "4R7F") == "4.7 pF ±1 pF; 4.7 µF ±1%"
  expect parts(:capacitor, "4F7F") == "4.7 F ±1%"
  expect parts(:capacitor, each("4u7FK", "4m7f", "4M7F", "m1F")) == ""
}

test "a capital H, N or P after a capacitor's three digits is its least usual meaning" {
  expect parts(:capacitor, "100P") == "100 pF; 10 pF -0/+100%"
  expect parts(:capacitor, "479N") == "479 nF; 4.7 pF ±30%; 47000 µF ±30%"
  expect parts(:capacitor, "010H") == "1 pF ±3%"
  expect parts(:capacitor, "100?").ends_with("; 10 pF ±3%; 10 pF ±30%; 10 pF -0/+100%")
  expect parts(:capacitor, "100n") == "100 nF"
  expect parts(:capacitor, "104p") == "104 pF"
  expect parts(:capacitor, each("223h", "4R7H", "22nH", "47H", "000P")) == ""
}

test "a small capacitor's tolerance is in picofarads" {
  expect parts(:capacitor, "4p7C") == "4.7 pF ±0.25 pF"
  expect parts(:capacitor, "10pD") == "10 pF ±0.5 pF; 10 pF ±0.5%"
  expect parts(:capacitor, "11pD") == "11 pF ±0.5%"
}

test "each reading takes a voltage word" {
  expect parts(:capacitor, "100 6V") == "10 pF, 6 V; 100 pF, 6 V; 100 µF, 6 V; 10 µF, 6 V"
  expect parts(:capacitor, "4n7K 1kV") == "4.7 nF ±10%, 1000 V"
}

test "a tantalum letter comes after or before, and only e and E differ by case" {
  expect parts(:capacitor, each("107A", "107a", "A107", "a107")) == "100 µF, 10 V"
  expect parts(:capacitor, each("227e", "e227")) == "220 µF, 2.5 V"
  expect parts(:capacitor, each("227E", "E227")) == "220 µF, 25 V"
  expect parts(:capacitor, each("104T", "104h", "H104")) == "100 nF, 50 V"
  expect parts(:capacitor, each("103A", "109A", "017A", "B107", "A107K", "107AK", "4R7A")) == ""
}

test "a tantalum code is the most usual meaning from 10 µF up, and the least below" {
  expect parts(:capacitor, "106H") == "10 µF, 50 V; 10 µF ±3%"
  expect parts(:capacitor, "995H") == "9.9 µF ±3%; 9.9 µF, 50 V"
  expect parts(:capacitor, "108J").starts_with("1000 µF, 6.3 V; 1000 µF ±5%; ")
  expect parts(:capacitor, "104J") == "100 nF ±5%; 104 pF ±5%; 104 µF ±5%; 100 nF, 6.3 V"
}

test "a voltage code may come before any three-digit code" {
  expect parts(:capacitor, each("2A104J", "2a104j")) == "100 nF ±5%, 100 V"
  expect parts(:capacitor, each("0E107", "0e107")) == "100 µF, 2.5 V"
  expect parts(:capacitor, "1H4R7C") == "4.7 pF ±0.25 pF, 50 V"
  expect parts(:capacitor, "1H010") == "1 pF, 50 V"
  expect parts(:capacitor, "1C100") == "10 pF, 16 V"
  expect parts(:capacitor, "1C109") == "1 pF, 16 V; 10000 µF, 16 V"
  expect parts(:capacitor, "2a104P") == "100 nF -0/+100%, 100 V"
  expect parts(:capacitor, each("2A104p", "2A4n7", "2A47", "2L104", "0H104", "4A104", "1042A"))
    == ""
  expect parts(:resistor, "2A104J") == ""
}

test "a voltage word drops the readings whose code says another" {
  expect parts(:capacitor, each("2A104J 100V", "?A104J 100V")) == "100 nF ±5%, 100 V"
  expect parts(:capacitor, each("2A104J 50V", "2A104J 250V")) == ""
  expect parts(:capacitor, "107A 10V") == "100 µF, 10 V"
  expect read(:capacitor, marking.parse("107A 16V"), Known { voltage: each(160, 250) }).is_empty()
}

test "an EIA-96 code is a 1% value" {
  expect parts(:resistor, "01C") == "10 kΩ ±1%"
  expect parts(:resistor, each("68X", "68S", "68x")) == "49.9 Ω ±1%"
  expect parts(:resistor, "96Z") == "976 mΩ ±1%"
  expect parts(:resistor, "47R") == "47 Ω; 3.01 Ω ±1%"
  expect parts(:resistor, each("00A", "97A")) == ""
}

test "an EIA-198 code depends on its letter's case" {
  expect parts(:capacitor, "A5") == "100 nF"
  expect parts(:capacitor, "a5") == "250 nF"
  expect parts(:capacitor, "S3") == "4.7 nF"
  expect parts(:capacitor, "f9") == "0.5 pF"
  expect parts(:capacitor, "m3") == "6 nF"
  expect parts(:capacitor, "s3") == ""
}

test "a resistor's bands" {
  expect parts(:resistor, "yellow violet red gold") == "4.7 kΩ ±5%"
  expect parts(:resistor, "yellow violet gold") == "4.7 Ω ±20%"
  expect parts(:resistor, "yellow violet green silver gold") == "4.75 Ω ±5%"
  expect parts(:resistor, "orange orange red black brown red", true) == "332 Ω ±1%"
  expect parts(:resistor, "brown black red gray", true) == "1 kΩ ±0.01%; 1 kΩ ±0.05%"
  expect parts(:resistor, "black") == "0 Ω jumper"
  expect parts(:resistor, each("red", "red red", "gold red red gold")) == ""
}

test "a capacitor's bands" {
  expect parts(:capacitor, "brown black yellow", true) == "100 nF"
  expect parts(:capacitor, "yellow violet orange white red", true) == "47 nF ±10%, 250 V"
  expect parts(:capacitor, "yellow violet orange white green", true) == "47 nF ±10%"
  expect parts(:capacitor, "yellow violet white green", true) == "4.7 pF ±0.5 pF"
}

test "an unreadable fifth band gives each voltage, or none" {
  expect parts(:capacitor, "brown black red white ?", true)
    == "1 nF ±10%; 1 nF ±10%, 100 V; 1 nF ±10%, 250 V; 1 nF ±10%, 400 V; 1 nF ±10%, 630 V"
}

test "readings that a known voltage makes alike are one" {
  known = Known { is_first_band: true, voltage: 4000 }
  found = read(:capacitor, marking.parse("brown black red white ?"), known)
  expect found.map(reading => "{reading.part.text(:capacitor)} in {reading.sources.size}")
    == ["1 nF ±10%, 400 V in 12", "1 nF ±10%, 630 V in 1"]
}

test "bands are read from both ends, unless the first is known" {
  expect parts(:resistor, "brown black black red brown") == "10 kΩ ±1%; 120 Ω ±1%"
  expect parts(:resistor, "brown black black red brown", true) == "10 kΩ ±1%"
  expect parts(:resistor, "gold red violet yellow") == "4.7 kΩ ±5%"
  expect parts(:resistor, "gold red violet yellow", true) == ""
}

test "printed characters are read one way" { expect parts(:resistor, "7R4") == "7.4 Ω" }

test "bands that are the same from each end are listed once" {
  [reading] = read(:resistor, marking.parse("red red red red")) else panic("not one reading")
  expect reading.sources.size == 1
}

test "an unreadable band that doesn't change the part is left open" {
  [reading] = read(:resistor, marking.parse("red red red red gold ?")) else panic("not one reading")
  expect reading.sources.map(source => source.marking.text()) == ["red-red-red-red-gold-?"]
}

test "a known tolerance is used unless a letter or a band gives one" {
  (typed, expected) = each(
    ("4R7", "4.7 Ω ±0.1%"),
    ("01C", "10 kΩ ±0.1%"),
    ("yellow violet gold", "4.7 Ω ±0.1%"),
    ("4R7J", "4.7 Ω ±5%"),
    ("yellow violet gold gold", "4.7 Ω ±5%"),
  )

  found = read(:resistor, marking.parse(typed), Known { tolerance: part.plus_or_minus(1000) })
  expect found.map(reading => reading.part.text(:resistor)) == [expected]
}

test "a known tolerance replaces a scheme's own only if its whole range lies within it" {
  (typed, given, expected) = each(
    ("01C", "1%", "10 kΩ ±1%"),
    ("01C", "1.0001%", "10 kΩ ±1%"),
    ("01C", "-0/+1%", "10 kΩ -0/+1%"),
    ("01C", "-0/+1.5%", "10 kΩ ±1%"),
    ("01C", "-1.5/+0%", "10 kΩ ±1%"),
    ("01C", "100R", "10 kΩ ±100 Ω"),
    ("01C", "100.001R", "10 kΩ ±1%"),
    ("yellow violet gold", "-20/+10%", "4.7 Ω -20/+10%"),
    ("yellow violet gold", "-20/+80%", "4.7 Ω ±20%"),
    ("yellow violet gold", "940m", "4.7 Ω ±940 mΩ"),
    ("yellow violet gold", "941m", "4.7 Ω ±20%"),
    ("yellow violet red", "100R", "4.7 kΩ ±100 Ω; 270 kΩ ±100 Ω"),
    ("yellow violet red", "1k", "4.7 kΩ ±20%; 270 kΩ ±1 kΩ"),
    ("4R7", "50%", "4.7 Ω ±50%"),
    ("000", "50m", "0 Ω jumper ±50 mΩ"),
    ("black", "50m", "0 Ω jumper ±50 mΩ"),
  )

  known = Known { tolerance: part.parse_tolerance(:resistor, given) }
  found = read(:resistor, marking.parse(typed), known)
  expect found.map(reading => reading.part.text(:resistor)).join("; ") == expected
}

fn meanings(kind: Kind, seen: Marking) -> Set<Meant> {
  Set.of(read(kind, seen).map(reading => model.of_part(kind, reading.part)))
}

// This is the size of 0.000047uFK.
const longest = 11

expect schemes.forms_for(each(Kind.all)).all(form => form.layout.places.size <= longest)

test "every reading that can be given is one that the plain decoder gives" {
  set_time_limit(120s)
  kind = each(Kind.all)
  for reading in read(kind, model.unreadable(each(Style.all), each(1..=longest))) {
    for source in reading.sources {
      expect model.decode(kind, source.marking).has(model.of_part(kind, reading.part))
    }
  }
}

test "any bands give what the plain decoder does, from both ends" (kind: Kind, colors: [Color; 6]) {
  symbols = colors[..each(1..=6)].map(color => Symbol.band(color))
  seen = Marking { style: :bands, symbols }
  turned = Marking { style: :bands, symbols: symbols.reversed() }
  expect meanings(kind, seen) == Set.of(model.decode(kind, seen) + model.decode(kind, turned))
}

test "each color in each place gives what the plain decoder does, from the first band" {
  kind = each(Kind.all)
  typed = marking.parse(each("brown black black brown brown red", "yellow violet red red red red"))
  size = each(1..=6)
  for first in 0..size {
    for second in first..size {
      for pair in Color.all.flat_map(a => Color.all.map(b => (a, b))) {
        var seen = Marking { style: :bands, symbols: typed.symbols[..size] }
        seen.symbols[first] = :band(pair.0)
        seen.symbols[second] = :band(pair.1)
        found = read(kind, seen, Known { is_first_band: true })
        expect Set.of(found.map(each => model.of_part(kind, each.part)))
          == Set.of(model.decode(kind, seen))
      }
    }
  }
}

// The text is on both sides so that a failure shows it.
fn expect_decoder_agrees(kind: Kind, typed: Str) {
  seen = marking.parse(typed)
  expect (typed, meanings(kind, seen)) == (typed, Set.of(model.decode(kind, seen)))
}

test "a short printed marking gives just what the plain decoder does" {
  set_time_limit(120s)
  kind = each(Kind.all)
  (characters, size) = each(
    (all_characters, 1),
    (all_characters, 2),
    (".0123456789ABCDEFGHJKLMNPRSUWXYZ", 3),
    (".038FKMRmn", 4),
    (".04FKu", 5),
  )

  for typed in spellings(characters, size) { expect_decoder_agrees(kind, typed) }
}

test "three digits and any letter, in either case, give just what the plain decoder does" {
  set_time_limit(120s)
  kind = each(Kind.all)
  letter = each(all_characters.char_list().filter(c => c > '9'))
  for figures in ["00", "01", "09", "10", "47", "99"] {
    for last in 0..=9 {
      expect_decoder_agrees(kind, "{figures}{last}{letter}")
      expect_decoder_agrees(kind, "{letter}{figures}{last}")
    }
  }
}

test "two figures and a zero count microfarads just where 100 does" {
  start = each("", "1H")
  ending = each("", "K", "m", "Z", "F", "H", "P", " 50V", "M 50V")
  has_microfarads = has_value(:capacitor, "{start}100{ending}", 10, -6)
  for figures in 1..=99 {
    typed = "{start}{figures.zero_pad(2)}0{ending}"
    expect (typed, has_value(:capacitor, typed, figures, -6)) == (typed, has_microfarads)
  }
}

fn has_value(kind: Kind, typed: Str, figures: Int, exponent: Int) -> Bool {
  wanted = value.exact(figures, exponent)
  read(kind, marking.parse(typed)).any(reading => reading.part.value == wanted)
}

test "any two characters before three digits give just what the plain decoder does" {
  for start in spellings(all_characters, 2) { expect_decoder_agrees(:capacitor, "{start}104") }
}

test "a worn voltage code gives every voltage that it may have had, lowest first" {
  shown = each(all_characters.char_list())
  worn = each("?{shown}104K", "{shown}?104K")
  expected = all_characters.char_list()
    .flat_map(c => model.decode(:capacitor, marking.parse(worn.replace("?", "{c}"))))
    .filter_map(meant => meant.decivolts)

  found = read(:capacitor, marking.parse(worn))
    .filter_map(reading => model.of_part(:capacitor, reading.part).decivolts)
  expect (worn, found) == (worn, Set.of(expected).keys().sorted())
}

test "whatever follows a voltage code gives just what the plain decoder does" {
  set_time_limit(120s)
  ending = each("", "0", "J", "k", "C", "F", "Z", "H", "N", "P", "p", "A")
  for code in spellings(".01489Rrn", 3) { expect_decoder_agrees(:capacitor, "1e{code}{ending}") }
}

// Returns runs of up to eight digits, with up to four figures at each position among zeros.
fn digit_runs() -> List<Text> {
  var runs = List<Text>()
  for figures in ["", "4", "47", "475", "4753"] {
    for zeros in 0..=8 - figures.size {
      for before in 0..=zeros {
        runs.push_unique("0".repeat(before) + figures + "0".repeat(zeros - before))
      }
    }
  }

  runs.filter(run => run != "")
}

test "every shape of number gives just what the plain decoder does, with each kind of letter" {
  set_time_limit(120s)
  kind = each(Kind.all)
  point = each(".", "R", "K", "M", "G", "L", "p", "n", "u", "m", "F")
  ending = if point == "." { each("", "R", "K", "M", "u", "pF", "m", "mF", "F") } else { "" }
  tolerance = each("", "F", "J", "H", "N", "P")
  for run in digit_runs() {
    expect_decoder_agrees(kind, "{run}{ending}{tolerance}")
    for at in 0..=run.size {
      expect_decoder_agrees(kind, "{run[..at]}{point}{run[at..]}{ending}{tolerance}")
    }
  }
}

// The lists' parser shares no table with the schemes or with the plain decoder.
test "a value that a list accepts is a reading, with no tolerance, when it's printed on a part" {
  kind = each(Kind.all)
  (before, after) = each(
    ("1", ""),
    ("47", ""),
    ("470", ""),
    ("4700", ""),
    ("4.7", ""),
    ("0.047", ""),
    ("4", "7"),
    ("47", "5"),
    ("", "47"),
  )

  for letter in all_characters.char_list().filter(c => c > '9') {
    for unit in ["", "F"] {
      // A list accepts 4F7F, but on a part the second F is only a tolerance.
      if letter == 'F' and unit == "F" { continue }

      typed = "{before}{letter}{after}{unit}"
      listed = value.parse(kind, typed) else continue
      found = read(kind, marking.parse(typed))
      expect (typed, found.any(reading => reading.part == Part(listed, none))) == (typed, true)
    }
  }
}

test "no usual printed code is missed" {
  for figures in 10..=99 {
    (tens, units) = (figures / 10, figures % 10)
    for last in 0..=9 {
      expect has_value(:resistor, "{figures}{last}", figures, last)
      expect has_value(:resistor, "{figures}{last}3", figures * 10 + last, 3)
      expect has_value(:resistor, "{tens}K{units}{last}", figures * 10 + last, 1)
      expect has_value(:capacitor, "{figures}{last}K", figures, last - 12)
    }

    expect has_value(:resistor, "{tens}R{units}", figures, -1)
    expect has_value(:resistor, "R0{figures}", figures, -3)
    expect has_value(:capacitor, "{figures}0n", figures, -8)
  }

  expect read(:resistor, marking.parse("??A")).size == 96
}

const all_characters = ".0123456789ABCDEFGHIJKLMNOPQRSTUVWXYZabcdefghijklmnopqrstuvwxyz"

fn all_symbols(style: Style) -> List<Symbol> {
  match style {
    :printed => all_characters.bytes.map(c => Symbol.character(c))
    :bands => Color.all.map(color => Symbol.band(color))
  }
}

test "a question mark gives just what all of the symbols would give in its place" {
  kind = each(Kind.all)
  typed = marking.parse(
    each(
      "472",
      "4R7",
      "104K",
      "01C",
      "A5",
      "??",
      "4?7",
      "?0?",
      "0.1uF",
      "R0?7",
      "476J 16V",
      "2a104P",
      "1H4R7",
      "107e",
      "E105",
      "red red red",
      "yellow ? red gold",
      "brown black ? red brown",
      "red red red red brown ?",
    )
  )

  for at in 0..typed.symbols.size {
    var seen = copy typed, expected = Set<Meant>()
    for symbol in all_symbols(typed.style) {
      seen.symbols[at] = symbol
      expected.add_all(meanings(kind, seen))
    }

    seen.symbols[at] = :unreadable
    expect meanings(kind, seen) == expected
  }
}
