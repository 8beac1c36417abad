import ./common
import ./helpers { part_of }
import ./layout { Known }
import ./model
import ./readings
import ./voltage

// Returns the markings to look for, a bar, and then those of the same value.
fn written(kind: Kind, nominal: Str, tolerance: Str = "", volts: Str = "") -> Text {
  found = of(kind, part_of(kind, nominal, tolerance, volts))
  [found.exact, found.value_only].map(list => list.map(each => each.text()).join(", ")).join(" | ")
}

test "a resistor's markings" {
  expect written(:resistor, "4.7k", "5%")
    == "472J, 4701J, 4K7J, yellow-violet-red-gold, yellow-violet-black-brown-gold | 472, 4701, 4K7"
  expect written(:resistor, "10k", "1%")
    == "103F, 1002F, 10KF, 01C, brown-black-orange-brown, brown-black-black-red-brown"
      + " | 103, 1002, 10K"
  expect written(:resistor, "47", "20%")
    == "470M, 47R0M, 47RM, yellow-violet-black | 470, 47R0, 47R, yellow-violet-black-gold-?"
  expect written(:resistor, "0") == "000, 0000, 0R, black | "
}

test "a capacitor's markings" {
  expect written(:capacitor, "100n", "10%")
    == "104K, 100nK, brown-black-yellow-white | 104, 100n, A5, 100nF"
  expect written(:capacitor, "4.7p", "0.25pF")
    == "4R7C, 4p7C, yellow-violet-white-red | 4R7, 4p7, S0, 4.7pF"
}

test "with no tolerance, only the value is written" {
  expect written(:resistor, "4.7")
    == " | 4R7, 4R70, yellow-violet-gold-?, yellow-violet-black-silver-?"
}

test "a scheme that would have to round is left out" {
  expect written(:resistor, "4.75k") == " | 4751, 4K75, 66B, yellow-violet-green-brown-?"
  expect written(:resistor, "4.751k") == " | "
  expect written(:capacitor, "104p") == " | 104p, 104pF"
}

test "a tolerance that has no code isn't replaced by a near one" {
  expect written(:capacitor, "1u", "4%") == " | 105, 1µ0, A6, 1µF, brown-black-green-?"
}

test "H, N or P is suggested unless the marking usually means something else" {
  expect written(:capacitor, "1u", "3%") == "105H | 105, 1µ0, A6, 1µF, brown-black-green-?"
  expect written(:capacitor, "100n", each("30%", "-0/+100%")).starts_with(" | 104, ")
  expect written(:capacitor, "1p", "30%").starts_with("010N | ")
}

test "a marking that usually means something else isn't suggested" {
  expect written(:capacitor, "100n", "1%")
    == "104F, µ10F, brown-black-yellow-brown | 104, 100n, A5, 100nF"
  expect written(:capacitor, "10p", "0.5%") == " | 100, 10p, A1, 10pF, brown-black-black-?"
  expect written(:capacitor, "1000u", "20%") == "108M, 1000µM | 108, 1000µ, 1000µF"
  expect written(:capacitor, "10000u", "20%") == "10000µM | 10000µ, 10000µF"
  expect written(:resistor, "47", "10%").starts_with("47R0K, 47RK, yellow")
  expect written(:resistor, "470k").starts_with(" | 474, 4703, 470K, yellow")
  expect written(:resistor, "102k").starts_with(" | 1023, M102, 02D, brown")
}

test "a voltage that has no code is said by a word, and not by bands" {
  expect written(:capacitor, "100n", "10%", "6")
    == "104K 6V, 100nK 6V | 104 6V, 100n 6V, A5 6V, 100nF 6V"
}

test "bands are suggested if a fifth can say the voltage" {
  expect written(:capacitor, "100n", "10%", "400").contains(", brown-black-yellow-white-yellow | ")
  expect written(:capacitor, "100n", each("", "3%"), "630")
    .ends_with(", 100nF 630V, brown-black-yellow-?-blue")
}

test "a voltage code is suggested unless it usually means something else" {
  expect written(:capacitor, "4.7p", "0.25pF", "50")
    .starts_with("1H4R7C, 4R7C 50V, 4p7C 50V | 1H4R7, 4R7 50V, ")
  expect written(:capacitor, "1n", "-0/+100%", "63").starts_with("1J102P | 1J102, ")
  expect written(:capacitor, "100n", "10%", "31.5")
    .starts_with("1F104K, 104K 31.5V, 100nK 31.5V | 1F104, ")
  expect written(:capacitor, "10000u", "20%", "16") == "10000µM 16V | 10000µ 16V, 10000µF 16V"
}

test "a tantalum letter goes after the digits, unless that usually means something else" {
  (nominal, volts, expected) = each(
    ("10u", "50", "106H"),
    ("1u", "50", "H105"),
    ("1u", "16", "C105"),
    ("1u", "10", "105A"),
    ("1u", "2.5", "105e"),
    ("100n", "25", "104E"),
    ("47n", "25", "1E473"),
  )

  expect written(:capacitor, nominal, "", volts).starts_with(" | {expected}, ")
}

test "a tolerance letter isn't suggested where it's usually a tantalum letter" {
  expect written(:capacitor, "47u", "5%").starts_with("47µJ, yellow")
  expect written(:capacitor, "10u", "3%").starts_with(" | 106, ")
  expect written(:capacitor, "47u", "5%", "6.3").starts_with("0J476J, 47µJ 6.3V | 476J, ")
}

test "each suggestion for a part with a voltage gives that voltage when it's typed back in" {
  set_time_limit(120s)
  volts = "0.1 2.5 4 6.3 10 12.5 16 20 25 31.5 35 50 63 100 200 250 400 450 630 1000 8000 100000"
  needed = voltage.parse(each(volts.words().list()))
  for nominal in common.built_in(:capacitor)[0].values {
    for written_tolerance in ["", "2%", "3%", "5%", "30%", "0.25pF"] {
      wanted = Part(nominal, part.parse_tolerance(:capacitor, written_tolerance), needed)
      found = of(:capacitor, wanted)
      expect not found.value_only.is_empty()
      for written in found.exact + found.value_only {
        meant = if found.exact.has(written) { wanted } else { Part(nominal, none, needed) }
        expect model.decode(:capacitor, written).has(model.of_part(:capacitor, meant))

        typed = marking.parse(written.text())
        first = readings.read(:capacitor, typed, Known { is_first_band: true })[0].part
        expect (first.value, first.voltage) == (nominal, needed)
        expect first == meant or typed.symbols.has(:unreadable)
      }
    }
  }
}

test "a common part comes first when one of its markings is typed back in" {
  set_time_limit(120s)
  kind = each(Kind.all)
  lists = common.built_in(kind)
  var outranked = List<Text>()
  for written_tolerance in ["", "1%", "2%", "3%", "5%", "10%", "20%", "0.5pF"] {
    tolerance = part.parse_tolerance(kind, written_tolerance)
    for nominal in lists
        .filter(list => list.name is "E24" | "E96")
        .flat_map(list => list.values.keys()) {
      found = of(kind, Part(nominal, tolerance))
      expect not found.value_only.is_empty()
      for written in found.exact + found.value_only {
        all = readings.read(kind, marking.parse(written.text()), Known { is_first_band: true })

        expect all[0].part.value == nominal
        expect all[0].part.tolerance == tolerance or not found.exact.has(written)
        if common.ranked(lists, all)[0] != all[0] { outranked.push_unique(written.text()) }
      }
    }
  }

  // Ranking puts a more common value ahead of these, though it's from a less usual scheme.
  expect outranked.join(" ") == if kind == :resistor { "18R" } else { "R1 U1" }
}

test "every marking that's written means exactly its part, by the plain decoder" {
  set_time_limit(120s)
  kind = each(Kind.all)
  for reading in readings.read(kind, model.unreadable(each(marking.Style.all), each(1..=4))) {
    meant = model.of_part(kind, reading.part)
    found = of(kind, reading.part)

    // 10 F has too many digits in microfarads, and 10F usually means 10 pF ±1%.
    is_too_large = kind == :capacitor and meant.value >= 10_000_000_000_000_000_000
    expect (found.exact.is_empty() and found.value_only.is_empty()) == is_too_large
    for written in found.exact + found.value_only {
      expect marking.parse(written.text()) == written
    }

    for written in found.exact { expect model.decode(kind, written).has(meant) }
    for written in found.value_only {
      expect model.decode(kind, written).any(other => other.value == meant.value)
    }
  }
}
