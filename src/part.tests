import ./helpers { part_of }

fn resistor(nominal: Str, tolerance: Str) -> Part { part_of(:resistor, nominal, tolerance) }
fn capacitor(nominal: Str, tolerance: Str) -> Part { part_of(:capacitor, nominal, tolerance) }

test "a range is exact" {
  expect resistor("4.7k", "5%").range()?.text(:resistor) == "4.465 kΩ to 4.935 kΩ"
  expect resistor("1", "0.0001%").range()?.text(:resistor) == "999.999 mΩ to 1.000001 Ω"
  expect capacitor("100n", "-20/+80%").range()?.text(:capacitor) == "80 nF to 180 nF"
  expect capacitor("0.1p", "0.25pF").range()?.text(:capacitor) == "0 F to 0.35 pF"
}

test "a spare's whole range has to fit" {
  original = resistor("4.7k", "5%")
  expect resistor("4.7k", "5%").can_replace(original)
  expect resistor("4.75k", "1%").can_replace(original)
  expect not resistor("4.7k", "10%").can_replace(original)
  expect not resistor("4.75k", "5%").can_replace(original)
  expect not resistor("4.5k", "1%").can_replace(original)
}

test "a range may touch the original's ends, but not pass them" {
  original = capacitor("5p", "10%")
  expect capacitor("5p", "0.5pF").can_replace(original)
  expect not capacitor(each("5.000001p", "4.999999p"), "0.5pF").can_replace(original)
}

test "a lopsided tolerance is checked at each end" {
  original = capacitor("100n", "-20/+80%")
  expect capacitor("150n", "20%").can_replace(original)
  expect not capacitor("82n", "5%").can_replace(original)
}

test "an unknown tolerance never qualifies" {
  expect not resistor("1k", "").can_replace(resistor("1k", "20%"))
  expect not resistor("1k", "1%").can_replace(resistor("1k", ""))
}

test "a jumper replaces a jumper" {
  expect resistor("0", each("", "5%")).can_replace(resistor("0", ""))
  expect not resistor("1m", "1%").can_replace(resistor("0", ""))
}

test "a tolerance can be written in several ways" {
  expect parse_tolerance(:resistor, each("5%", "±5%", "+/-5%", "5.0 %")) == plus_or_minus(50_000)
  expect parse_tolerance(:capacitor, each("-20/+80%", "+80/-20%", "-20% / +80%"))
    == Tolerance.relative(200_000, 800_000)
}

test "what isn't a tolerance is refused" {
  written = each("", "5", "%", "-5%", "5%%", "101%", "0.00001%", "20/80%", "-20/+80", "-1/-2%")
  expect parse_tolerance(:resistor, written) is none
}

test "a printed tolerance reads back the same" (kind: Kind, tolerance: Tolerance) {
  expect parse_tolerance(kind, tolerance.text(kind)) == tolerance
}
