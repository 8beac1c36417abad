import ./helpers { part_of }
import ./spares { drawers, parts_in }

test "a spreadsheet's file is read, with its columns in any order" {
  text = "\u{feff}Value, Count, Tolerance, Kind\r\n\r\n\"4.7 kΩ\", 20, ±5%, Resistor\r\n"
  listed = part_of(:resistor, "4.7k", "5%")
  expect parse(text) == [Spare { kind: :resistor, parts: [listed], label: "", line: 3 }]
  expect parse("kind,value,tolerance\n").is_empty()
}

test "a mistake is reported with its line" {
  row = each(
    "diode,1k,5%,x",
    "resistor,,5%,x",
    "capacitor,104,5%,x",
    "capacitor,0pF,5%,x",
    "capacitor,1.0000001p,5%,x",
    "resistor,1k,5,x",
    "resistor,1k",
    "resistor,1k,5%,\"x",
  )

  expect parse("{drawers}\n{row}\n") fails BadLine { line: 7, .. }
}

test "a capacitor's voltage is read if it has one, and a resistor's is ignored" {
  text = """
    kind,value,tolerance, Voltage
    capacitor,1u,5%, 6V3
    capacitor,1u,,1kV
    capacitor,1u,5%,
    resistor,1k,5%,200V
    resistor,1k,5%,n/a
    """
  expect parts_in(parse(text))
    == ["1 µF ±5%, 6.3 V", "1 µF, tolerance unknown, 1000 V", "1 µF ±5%", "1 kΩ ±5%", "1 kΩ ±5%"]
  expect parse("{text}\ncapacitor,1u,5%,{each("n/a", "250VAC", "0", "6.35")}") fails BadLine {
    line: 7,
    ..,
  }
}

test "a missing column is reported" {
  expect parse(each("", "kind,value,tol\nresistor,1k,5%\n")) fails BadLine { line: 1, .. }
  expect parse("\n\nkind,value\n") fails BadLine { line: 3, .. }
}

table EmptyCell | written: Str {
  bare          | ""
  space         | " "
  padding       | " \t "
  quoted        | `""`
  quoted_space  | `" "`
}

// It may have more or fewer cells than the header. With none, it's a blank line.
type EmptyRow = List<EmptyCell> where it.size <= 7

fn row_text(cells: [EmptyCell]) -> Text { cells.map(each => each.written).join(",") }

data Row { kind: Kind, part: Part, empty_before: List<EmptyRow>, has_two_lines: Bool }
  where kind == :resistor or part.value > 0

test "any good list is accepted, and its lines are counted as an editor would" (rows: List<Row>) {
  ending = each("\n", "\r\n")
  var text = "label,voltage,tolerance,kind,value{ending}", expected = List<Spare>()
  for row in rows {
    for empty in row.empty_before { text.add(row_text(empty) + ending) }
    label = if row.has_two_lines { "top,{ending}left" } else { "top" }
    line = text.count("\n") + 1
    rated = if row.kind == :capacitor { row.part.voltage } else { none }
    expected.push(Spare {
      kind: row.kind,
      parts: [Part(row.part.value, row.part.tolerance, rated)],
      label,
      line,
    })

    tolerance = row.part.tolerance?.text(row.kind) else ""
    rating = row.part.voltage.map(tenths => voltage.in_volts(tenths)) else ""
    nominal = value.text(row.kind, row.part.value)
    text.add("\"{label}\",{rating},{tolerance},{row.kind.name},{nominal}{ending}")
  }

  expect parse(text) == expected
  next_line = text.count("\n") + 1
  _ = parse("{text}top,,5%,resistor,4.7.7k") catch bad {
    expect bad.line == next_line
    return
  }

  panic("the mistake wasn't reported")
}

test "an empty row is passed over, but not if anything is put in it" (
  left: EmptyRow,
  right: EmptyRow,
) {
  start = "kind,value,tolerance,label,count\n"
  expect parse(start + row_text(left + right)).is_empty()

  filling = each("x", "0", " - ", `","`, `""""`, "resistor", "\u{a0}")
  cells = left.map(each => each.written) + [filling] + right.map(each => each.written)
  expect parse("{start},,,,\n{cells.join(",")}\n") fails BadLine { line: 3, .. }
}

test "a row with only a label or an ignored cell is checked" {
  expect parse("kind,value,tolerance,label,count\n{each(",,,tray,", ",,,,3")}\n") fails BadLine {
    line: 2,
    message: "the kind has to be resistor or capacitor",
  }
}

test "a row that isn't empty needs a cell for each column" {
  expect parse(
    "kind,value,tolerance,label\n{each("resistor,1k,5%", "resistor,1k,5%,x,", ",,,,x")}\n"
  ) fails BadLine { line: 2, message: "a row has a different number of cells than the header" }
}

test "an empty row before the header isn't passed over" {
  expect parse(",,\nkind,value,tolerance\n") fails BadLine { line: 1, .. }
}

test "two columns can't have the same name" {
  expect parse("kind,value,tolerance,{each("value", " Value", "note,note")}\n") fails BadLine {
    line: 1,
    ..,
  }
}

test "a damaged list is read or refused, with no panic" (position: u16, new_byte: u8?) {
  var bytes = copy drawers.bytes
  at = Int(position) % bytes.size
  if new_byte is some(byte) { bytes[at] = byte } else { bytes.truncate(at) }
  _ = parse(bytes.utf8_lossy()) catch _ { return }
}
