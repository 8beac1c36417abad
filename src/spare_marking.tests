import ./model

fn meaning(kind: Kind, typed: Str, tolerance: Str = "", rating: Str = "") -> Text {
  stated = Stated {
    tolerance: part.parse_tolerance(kind, tolerance),
    voltage: voltage.parse(rating),
  }

  read(kind, marking.parse(typed), stated).map(each => each.text(kind)).join(" or ")
}

test "a row supplies what its marking doesn't give" {
  expect meaning(:capacitor, "107A", "20%") == "100 µF ±20%, 10 V"
  expect meaning(:capacitor, "100uK", "", "25V") == "100 µF ±10%, 25 V"
  expect meaning(:capacitor, "4n7") == "4.7 nF, tolerance unknown"
  expect meaning(:resistor, "000", "50m") == "0 Ω jumper ±50 mΩ"
  expect meaning(:resistor, "black", each("", "5%")) == "0 Ω jumper"
}

test "a row may repeat what its marking gives, in any spelling" {
  expect meaning(:resistor, "4K7J", each("5%", "-5/+5%", "235R")) == "4.7 kΩ ±5%"
  expect meaning(:capacitor, "3A104K", "±10.0%", each("1000", "1kV")) == "100 nF ±10%, 1000 V"
}

test "a row can't differ from its marking, whether it's tighter or looser" {
  (kind, typed) = each(
    (Kind.resistor, "4K7J"),
    (Kind.resistor, "01C"),
    (Kind.resistor, "red red red"),
    (Kind.capacitor, "104K"),
  )

  expect meaning(kind, typed, each("0.5%", "30%")) fails Mistake { .. }
}

test "a row can't raise or lower its marking's voltage" {
  expect meaning(
    :capacitor,
    each("107A", "1A104", "4n7 10V"),
    "",
    each("9.9", "10.1"),
  ) fails Mistake { .. }
}

test "every reading is kept, from either end, with the most common first" {
  expect meaning(:resistor, "472J") == "4.7 kΩ ±5% or 472 Ω ±5%"
  expect meaning(:resistor, "red black red brown") == "12 Ω ±2% or 2 kΩ ±1%"
}

test "a row drops the later readings that it differs from, and merges those that it makes alike" {
  expect meaning(:resistor, "470K", "5%") == "470 kΩ ±5%"
  expect meaning(:capacitor, "104J", "10%") == "100 nF ±5% or 100 nF ±10%, 6.3 V"
  expect meaning(:capacitor, "100nF", "1%") == "100 nF ±1%"
}

test "the first reading keeps what it gives, and takes what it lacks from a row that differs" {
  expect meaning(:capacitor, "476J", "5%", "16")
    == "47 µF ±5%, 6.3 V or 47 µF ±5%, 16 V or 476 pF ±5%, 16 V or 476 µF ±5%, 16 V"
}

test "the reading that's always kept is the first after ranking, from either end" {
  expect meaning(:resistor, "18R", "5%") == "1.5 Ω ±1% or 18 Ω ±5%"
  expect meaning(:resistor, "red black red brown", "1%") == "12 Ω ±2% or 2 kΩ ±1%"
  expect meaning(:resistor, "red black red brown", "2%") == "12 Ω ±2%"
}

test "a ? is refused, even where it makes no difference" {
  expect meaning(:resistor, each("4K?J", "?", "yellow violet black brown gold ?")) fails Mistake {
    message: "a spare's marking can't have a ?",
  }
}

test "a capacitor's marking is refused on a resistor" {
  expect meaning(:resistor, "2A104J") fails Mistake { message: "no resistor scheme fits 2A104J" }
  expect meaning(:resistor, "4K7J 16V") fails Mistake {
    message: "a voltage is only for a capacitor",
  }
}

test "a row's parts are the first reading, and those of the plain decoder that its cells allow" {
  kind = each(Kind.all)
  (tolerance, decivolts) = (each("", "±1%", "±5%"), each(none, some(63), some(100)))
  if kind == :resistor and decivolts is not none { return }
  stated = Stated { tolerance: part.parse_tolerance(kind, tolerance), voltage: decivolts }

  series = common.built_in(kind)
  for start in ["18", "470", "104", "476", "1M5", "22n", "1A104"] {
    for last in ["", "A", "F", "J", "K", "R"] {
      seen = marking.parse(start + last)
      first = common.ranked(series, readings.read(kind, seen))
        .first()
        .map(reading => model.of_part(kind, reading.part))
      var expected = List<model.Meant>(), is_accepted = false
      for own in model.decode(kind, seen) {
        var meant = copy own
        if meant.tolerance == "" { meant.tolerance = tolerance }
        if meant.decivolts is none { meant.decivolts = decivolts }
        is_allowed = (tolerance == "" or tolerance == meant.tolerance)
          and (decivolts is none or decivolts == meant.decivolts)
        if is_allowed { is_accepted = true }
        if is_allowed or own == first { expected.push_unique(meant) }
      }

      if not is_accepted { expected.clear() }
      found = read(kind, seen, stated) catch Mistake(_) { List<Part>() }
      expect found.size == expected.size
      expect Set.of(found.map(each => model.of_part(kind, each))) == Set.of(expected)
    }
  }
}
