import ./helpers { part_of }
import ./spares_csv { parse }

pub const drawers = """
  kind,value,tolerance,label
  resistor,4.7k,5%,same
  resistor,4k75,1%,close
  resistor,4.7k,10%,loose
  resistor,4.7k,,unknown
  capacitor,4700F,1%,other kind
  """

fn labels(spares: [Spare]) -> Text { spares.map(spare => spare.label).join(" ") }

pub fn parts_in(spares: [Spare]) -> List<Text> {
  spares.flat_map(spare => spare.parts.map(each => each.text(spare.kind)))
}

test "only spares of the same kind whose range fits are offered" {
  original = part_of(:resistor, "4.7k", "5%")
  expect labels(replacements(parse(drawers), :resistor, original)) == "same close"
  expect labels(undecided(parse(drawers), :resistor, original)) == "unknown"
}

test "nothing qualifies while the original's tolerance is unknown" {
  original = part_of(:resistor, "4.7k")
  expect labels(replacements(parse(drawers), :resistor, original)) == ""
  expect labels(undecided(parse(drawers), :resistor, original)) == "same loose unknown"
}

const capacitors = """
  kind,value,tolerance,voltage,label
  capacitor,100uF,20%,9.9,low
  capacitor,100uF,20%,10,equal
  capacitor,100uF,20%,10.1,higher
  capacitor,100uF,20%,,unmarked
  capacitor,100uF,,9.9,loose-low
  capacitor,100uF,,10,loose
  capacitor,100uF,,,loose-unmarked
  capacitor,100uF,30%,10,wide
  capacitor,100uF,30%,,wide-unmarked
  capacitor,110uF,5%,,near-unmarked
  capacitor,110uF,,,other
  """

test "a spare of a lower voltage isn't shown, and one of an unknown voltage is in doubt" {
  (tolerance, needed, offered, in_doubt) = each(
    ("20%", "10", "equal higher", "unmarked loose loose-unmarked near-unmarked"),
    ("", "10", "", "equal higher unmarked loose loose-unmarked wide wide-unmarked"),
    ("20%", "", "low equal higher unmarked near-unmarked", "loose-low loose loose-unmarked"),
  )

  wanted = part_of(:capacitor, "100u", tolerance, needed)
  expect labels(replacements(parse(capacitors), :capacitor, wanted)) == offered
  expect labels(undecided(parse(capacitors), :capacitor, wanted)) == in_doubt
}

test "a spare that may be either of two parts is offered if both are, and hidden if both are" {
  listed = parse(capacitors)
  pair = [listed[each(0..listed.size)], listed[each(0..listed.size)]]
  either = [Spare { ..pair[0], parts: pair[0].parts + pair[1].parts }]
  wanted = listed[1].parts[0]

  offered = replacements(pair, :capacitor, wanted).size
  shown = offered + undecided(pair, :capacitor, wanted).size
  expect replacements(either, :capacitor, wanted).is_empty() == (offered < 2)
  expect undecided(either, :capacitor, wanted).is_empty() == (offered == 2 or shown == 0)
}

test "a jumper that may have some resistance is judged against the original's, if that's given" {
  links = parse("kind,value,tolerance,label\nresistor,0,,plain\nresistor,0,50m,rated\n")
  (tolerance, offered, in_doubt) =
    each(("", "plain", "rated"), ("49m", "plain", ""), ("50m", "plain rated", ""))

  jumper = part_of(:resistor, "0", tolerance)
  expect labels(replacements(links, :resistor, jumper)) == offered
  expect labels(undecided(links, :resistor, jumper)) == in_doubt
  expect parts_in(links) == ["0 Ω jumper", "0 Ω jumper ±50 mΩ"]
}
