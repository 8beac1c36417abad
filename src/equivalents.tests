import ./model
import ./readings

fn written(kind: Kind, nominal: Str, tolerance: Str = "") -> Text {
  wanted =
    Part(value.parse(kind, nominal) else panic("bad value"), part.parse_tolerance(kind, tolerance))
  found = of(kind, wanted)
  [found.exact, found.value_only].map(list => list.map(each => each.text()).join(" ")).join(" | ")
}

test "a resistor's markings" {
  expect written(:resistor, "4.7k", "5%")
    == "472J 4701J 4K7J yellow-violet-red-gold yellow-violet-black-brown-gold | 472 4701 4K7"
  expect written(:resistor, "10k", "1%")
    == "103F 1002F 10KF 01C brown-black-orange-brown brown-black-black-red-brown | 103 1002 10K"
  expect written(:resistor, "47", "20%")
    == "470M 47R0M 47RM yellow-violet-black | 470 47R0 47R yellow-violet-black-gold-?"
  expect written(:resistor, "0") == "000 0000 0R black | "
}

test "a capacitor's markings" {
  expect written(:capacitor, "100n", "10%")
    == "104K 100nK brown-black-yellow-white | 104 100n A5 100nF"
  expect written(:capacitor, "4.7p", "0.25pF")
    == "4R7C 4p7C yellow-violet-white-red | 4R7 4p7 S0 4.7pF"
}

test "with no tolerance, only the value is written" {
  expect written(:resistor, "4.7")
    == " | 4R7 4R70 yellow-violet-gold-? yellow-violet-black-silver-?"
}

test "a scheme that would have to round is left out" {
  expect written(:resistor, "4.75k") == " | 4751 4K75 66B yellow-violet-green-brown-?"
  expect written(:resistor, "4.751k") == " | "
  expect written(:capacitor, "104p") == " | 104p 104pF"
}

test "a tolerance that has no code isn't replaced by a near one" {
  expect written(:capacitor, "1u", "3%") == " | 105 1µ0 A6 1µF brown-black-green-?"
}

test "every marking that's written means exactly its part, by the standards" {
  set_time_limit(120s)
  kind = each(Kind.all)
  for reading in readings.read(kind, model.unreadable(each(marking.Style.all), each(1..=4))) {
    meant = model.of_part(kind, reading.part)
    found = of(kind, reading.part)
    expect not (found.exact.is_empty() and found.value_only.is_empty())
    for written in found.exact { expect model.decode(kind, written).has(meant) }
    for written in found.value_only {
      expect model.decode(kind, written).any(other => other.value == meant.value)
    }
  }
}
