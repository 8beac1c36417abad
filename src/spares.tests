const drawers = """
  kind,value,tolerance,label
  resistor,4.7k,5%,same
  resistor,4k75,1%,close
  resistor,4.7k,10%,loose
  resistor,4.7k,,unknown
  capacitor,4700F,1%,other kind
  """

fn original(tolerance: Str) -> Part {
  Part(value.exact(47, 2) else panic("bad value"), part.parse_tolerance(:resistor, tolerance))
}

fn labels(spares: [Spare]) -> Text { spares.map(spare => spare.label).join(" ") }

fn parts_in(spares: [Spare]) -> List<Text> {
  spares.flat_map(spare => spare.parts.map(each => each.text(spare.kind)))
}

test "only spares of the same kind whose range fits are offered" {
  expect labels(replacements(parse(drawers), :resistor, original("5%"))) == "same close"
  expect labels(undecided(parse(drawers), :resistor, original("5%"))) == "unknown"
}

test "nothing qualifies while the original's tolerance is unknown" {
  expect labels(replacements(parse(drawers), :resistor, original(""))) == ""
  expect labels(undecided(parse(drawers), :resistor, original(""))) == "same loose unknown"
}

const capacitors = """
  kind,value,tolerance,voltage,label
  capacitor,100uF,20%,9.9,low
  capacitor,100uF,20%,10,equal
  capacitor,100uF,20%,10.1,higher
  capacitor,100uF,20%,,unmarked
  capacitor,100uF,,9.9,loose-low
  capacitor,100uF,,10,loose
  capacitor,100uF,,,loose-unmarked
  capacitor,100uF,30%,10,wide
  capacitor,100uF,30%,,wide-unmarked
  capacitor,110uF,5%,,near-unmarked
  capacitor,110uF,,,other
  """

test "a spare of a lower voltage isn't shown, and one of an unknown voltage is in doubt" {
  (tolerance, needed, offered, in_doubt) = each(
    ("20%", "10", "equal higher", "unmarked loose loose-unmarked near-unmarked"),
    ("", "10", "", "equal higher unmarked loose loose-unmarked wide wide-unmarked"),
    ("20%", "", "low equal higher unmarked near-unmarked", "loose-low loose loose-unmarked"),
  )

  nominal = value.exact(100, -6) else panic("bad value")
  wanted = Part(nominal, part.parse_tolerance(:capacitor, tolerance), voltage.parse(needed))
  expect labels(replacements(parse(capacitors), :capacitor, wanted)) == offered
  expect labels(undecided(parse(capacitors), :capacitor, wanted)) == in_doubt
}

test "a spare that may be either of two parts is offered if both are, and hidden if both are" {
  listed = parse(capacitors)
  pair = [listed[each(0..listed.size)], listed[each(0..listed.size)]]
  either = [Spare { ..pair[0], parts: pair[0].parts + pair[1].parts }]
  wanted = listed[1].parts[0]

  offered = replacements(pair, :capacitor, wanted).size
  shown = offered + undecided(pair, :capacitor, wanted).size
  expect replacements(either, :capacitor, wanted).is_empty() == (offered < 2)
  expect undecided(either, :capacitor, wanted).is_empty() == (offered == 2 or shown == 0)
}

test "a jumper that may have some resistance is judged against the original's, if that's given" {
  links = parse("kind,value,tolerance,label\nresistor,0,,plain\nresistor,0,50m,rated\n")
  (tolerance, offered, in_doubt) =
    each(("", "plain", "rated"), ("49m", "plain", ""), ("50m", "plain rated", ""))

  jumper = Part(0, part.parse_tolerance(:resistor, tolerance))
  expect labels(replacements(links, :resistor, jumper)) == offered
  expect labels(undecided(links, :resistor, jumper)) == in_doubt
  expect parts_in(links) == ["0 Ω jumper", "0 Ω jumper ±50 mΩ"]
}

test "a spreadsheet's file is read, with its columns in any order" {
  text = "\u{feff}Value, Count, Tolerance, Kind\r\n\r\n\"4.7 kΩ\", 20, ±5%, Resistor\r\n"
  expect parse(text) == [Spare { kind: :resistor, parts: [original("5%")], label: "", line: 3 }]
  expect parse("kind,value,tolerance\n").is_empty()
}

test "a mistake is reported with its line" {
  row = each(
    "diode,1k,5%,x",
    "resistor,,5%,x",
    "capacitor,104,5%,x",
    "capacitor,0pF,5%,x",
    "capacitor,1.0000001p,5%,x",
    "resistor,1k,5,x",
    "resistor,1k",
    "resistor,1k,5%,\"x",
  )

  expect parse("{drawers}\n{row}\n") fails BadLine { line: 7, .. }
}

test "a capacitor's voltage is read if it has one, and a resistor's is ignored" {
  text = """
    kind,value,tolerance, Voltage
    capacitor,1u,5%, 6V3
    capacitor,1u,,1kV
    capacitor,1u,5%,
    resistor,1k,5%,200V
    resistor,1k,5%,n/a
    """
  expect parts_in(parse(text))
    == ["1 µF ±5%, 6.3 V", "1 µF, tolerance unknown, 1000 V", "1 µF ±5%", "1 kΩ ±5%", "1 kΩ ±5%"]
  expect parse("{text}\ncapacitor,1u,5%,{each("n/a", "250VAC", "0", "6.35")}") fails BadLine {
    line: 7,
    ..,
  }
}

test "a missing column is reported" {
  expect parse(each("", "kind,value,tol\nresistor,1k,5%\n")) fails BadLine { line: 1, .. }
  expect parse("\n\nkind,value\n") fails BadLine { line: 3, .. }
}

table EmptyCell | written: Str {
  bare          | ""
  space         | " "
  padding       | " \t "
  quoted        | `""`
  quoted_space  | `" "`
}

// It may have more or fewer cells than the header. With none, it's a blank line.
type EmptyRow = List<EmptyCell> where it.size <= 7

fn row_text(cells: [EmptyCell]) -> Text { cells.map(each => each.written).join(",") }

data Row { kind: Kind, part: Part, empty_before: List<EmptyRow>, has_two_lines: Bool }
  where kind == :resistor or part.value > 0

test "any good list is accepted, and its lines are counted as an editor would" (rows: List<Row>) {
  ending = each("\n", "\r\n")
  var text = "label,voltage,tolerance,kind,value{ending}", expected = List<Spare>()
  for row in rows {
    for empty in row.empty_before { text.add(row_text(empty) + ending) }
    label = if row.has_two_lines { "top,{ending}left" } else { "top" }
    line = text.count("\n") + 1
    rated = if row.kind == :capacitor { row.part.voltage } else { none }
    expected.push(Spare {
      kind: row.kind,
      parts: [Part(row.part.value, row.part.tolerance, rated)],
      label,
      line,
    })

    tolerance = row.part.tolerance?.text(row.kind) else ""
    rating = row.part.voltage.map(tenths => voltage.in_volts(tenths)) else ""
    nominal = value.text(row.kind, row.part.value)
    text.add("\"{label}\",{rating},{tolerance},{row.kind.name},{nominal}{ending}")
  }

  expect parse(text) == expected
  next_line = text.count("\n") + 1
  _ = parse("{text}top,,5%,resistor,4.7.7k") catch bad {
    expect bad.line == next_line
    return
  }

  panic("the mistake wasn't reported")
}

test "an empty row is passed over, but not if anything is put in it" (
  left: EmptyRow,
  right: EmptyRow,
) {
  start = "kind,value,tolerance,label,count\n"
  expect parse(start + row_text(left + right)).is_empty()

  filling = each("x", "0", " - ", `","`, `""""`, "resistor", "\u{a0}")
  cells = left.map(each => each.written) + [filling] + right.map(each => each.written)
  expect parse("{start},,,,\n{cells.join(",")}\n") fails BadLine { line: 3, .. }
}

table Remark     | written: Str     | is_ditto: Bool {
  empty          | ""               | false
  plain          | "tray"           | false
  with_comma     | `", left"`       | false
  with_quotes    | `"5"", ""A"""`   | false
  two_lines      | "\"top,\nleft\"" | false
  blank_lines    | "\" \n\""        | false
  ditto          | `"`              | true
  padded_ditto   | "\" \t"          | true
  indented_ditto | ` "`             | true
}

// A row as it's typed, with a remark in its first, middle and last columns.
fn remarked(remarks: [Remark; 3]) -> Text {
  "{remarks[0].written},resistor,{remarks[1].written},4k7,1%,{remarks[2].written}\n"
}

const remarked_header = "label,kind,box,value,tolerance,note\n"

test "every row that was typed is a spare, unless the list is refused for a ditto mark" {
  var rows = List.filled(3, [each(Remark.all); 3])
  for edit row in rows {
    for edit remark in row {
      if each(false, true) { remark = :ditto }
    }
  }

  text = remarked_header + rows.map(row => remarked(row)).join("")
  listed = parse(text.replace("\n", each("\n", "\r\n"))) catch _ {
    expect rows.any(row => row.any(remark => remark.is_ditto))
    return
  }

  expect listed.size == rows.size
}

test "no spare is lost, whichever cells of two rows are ditto marks" {
  cells = ["resistor", "4k7", "1%", "donor", "top", "bent"]
  var text = "kind,value,tolerance,label,box,note\n"
  for _ in 0..2 {
    text.add(cells.map(cell => each(cell, `"`)).join(",") + "\n")
  }

  listed = parse(text) catch _ { return }
  expect (text, listed.size) == (text, 2)
}

type GoodRemarks = [Remark; 3] where not it.any(remark => remark.is_ditto)

test "a ditto mark is reported on its line, whatever is in the rows around it" (
  above: List<GoodRemarks>,
  beside: GoodRemarks,
  below: List<[Remark; 3]>,
) {
  column = each(0..3)
  var first = beside, second = [Remark.plain; 3]
  for at in column..3 { first[at] = :plain }
  first[column] = each(Remark.all.filter(remark => remark.is_ditto))
  second[column] = each(Remark.all)

  start = remarked_header + above.map(row => remarked(row)).join("") + remarked(first)
  text = start + remarked(second) + below.map(row => remarked(row)).join("")
  expect bad_line_in(text.replace("\n", each("\n", "\r\n"))) == start.count("\n")
}

fn bad_line_in(text: Str) -> Int? {
  _ = parse(text) catch bad { return bad.line }
  none
}

// Returns every text of up to that many of the characters.
fn texts(characters: Str, most: Int) -> List<Text> {
  if most == 0 { return [""] }
  longer =
    texts(characters, most - 1).flat_map(start => characters.char_list().map(c => "{start}{c}"))
  longer + [""]
}

test "a quoted cell may span lines, unless a comma or a line's end comes first and it isn't blank" {
  for label in texts(" \t,\nx\"", 5) {
    bare = label.replace(" ", "").replace("\t", "")
    is_mistake = bare.has('\n') and bare.replace("\n", "") != "" and bare[0] is ',' | '\n'
    text = "{drawers}\nresistor,1k,5%,\"{label.replace(`"`, `""`)}\"\n"
    expect (label, bad_line_in(text)) == (label, if is_mistake { some(7) } else { none })
  }
}

test "a blank cell may span lines, unless it follows a pair of ditto marks in its row" {
  start = "kind,value,tolerance,label,note\nresistor,1k,5%,\",\","
  expect bad_line_in("{start}\nresistor,1k,5%,,\"\n\"\n") is none
  expect bad_line_in("{start}\"\n\"\n") == 2
}

test "a ditto mark is found in the header, and before a lone CR" {
  expect bad_line_in("\u{feff}\",kind,value,tolerance\n\",resistor,1k,5%\n") == 1
  expect bad_line_in("\nkind,value,tolerance,\"\nresistor,1k,5%,\"\n") == 2
  expect bad_line_in("{drawers}\nresistor,1k,5%,\"\rresistor,2k,5%,\"\n") == 7
}

test "a mistake that comes before a ditto mark is reported first" {
  dittos = "resistor,1k,5%,\"\nresistor,2k,5%,\"\n"
  expect bad_line_in("{drawers}\ndiode,1k,5%,x\n{dittos}") == 7
  expect parse("{drawers}\nresistor,1k,5%,reel of 7\"\n{dittos}") fails BadLine {
    line: 7,
    message: "an unquoted cell contains a quote",
  }
}

test "a row with only a label or an ignored cell is checked" {
  expect parse("kind,value,tolerance,label,count\n{each(",,,tray,", ",,,,3")}\n") fails BadLine {
    line: 2,
    message: "the kind has to be resistor or capacitor",
  }
}

test "a row that isn't empty needs a cell for each column" {
  expect parse(
    "kind,value,tolerance,label\n{each("resistor,1k,5%", "resistor,1k,5%,x,", ",,,,x")}\n"
  ) fails BadLine { line: 2, message: "a row has a different number of cells than the header" }
}

test "an empty row before the header isn't passed over" {
  expect parse(",,\nkind,value,tolerance\n") fails BadLine { line: 1, .. }
}

test "two columns can't have the same name" {
  expect parse("kind,value,tolerance,{each("value", " Value", "note,note")}\n") fails BadLine {
    line: 1,
    ..,
  }
}

test "a damaged list is read or refused, with no panic" (position: u16, new_byte: u8?) {
  var bytes = copy drawers.bytes
  at = Int(position) % bytes.size
  if new_byte is some(byte) { bytes[at] = byte } else { bytes.truncate(at) }
  _ = parse(bytes.utf8_lossy()) catch _ { return }
}
