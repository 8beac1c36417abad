// Reads a list of spares from a CSV file.
import csv
import ./ditto
import ./list_file { BadLine }
import ./marking { Marking }
import ./notation
import ./part { Part }
import ./spare_marking { Stated }
import ./spares { Spare }
import ./value { Kind, Value }
import ./voltage { Voltage }

part proofs/spares_csv

// The cells of each row, as the csv library defines them, without the blank lines.
spec fn rows_in(text: [u8]) -> List<List<List<u8>>> {
  csv.table_of(csv.without_bom(text, true), ',')
}

spec fn heading(cell: [u8]) -> [u8] { cell.trim().lower_ascii() }

spec fn are_headings(names: [Text], header: [List<u8>]) -> Bool {
  names.size == header.size and every at, name in names { name == heading(header[at]) }
}

spec fn cell_under(column: [u8], header: [List<u8>], row: [List<u8>]) -> [u8] {
  at = header.find_where(cell => heading(cell) == column) else return []
  (row.get(at) else []).trim()
}

// Whether the part is exactly what its cells say. Any percentage of a jumper's 0 Ω is 0.
spec fn is_as_written(kind: Kind, listed: Part, nominal: [u8], tolerance: [u8]) -> Bool {
  is_jumper = part.counts_as_jumper(listed.value)
  notation.says_value(kind, nominal, listed.value)
    and part.can_exist(kind, listed.value)
    and match listed.tolerance {
      some(:relative(0, 0)) if is_jumper => tolerance == "" or tolerance.ends_with("%")
      some(meant) => notation.says_tolerance(kind, tolerance, meant)
      none => tolerance == "" and not is_jumper
    }
}

// A resistor's voltage is ignored, and a capacitor's is unknown only if its cell is empty.
spec fn is_rated_as_written(kind: Kind, rated: Voltage?, rating: [u8]) -> Bool {
  match rated {
    some(tenths) => kind == :capacitor and notation.says_voltage(rating, tenths)
    none => kind == :resistor or rating == ""
  }
}

// What the command line takes the text for. Only a proof's text can be too long to parse.
spec fn marking_in(typed: [u8]) -> Marking? {
  if typed.size > Size.max_items() { return none }
  marking.parse(try typed.utf8()) catch _ { return none }
}

spec fn is_as_marked(spare: Spare, typed: [u8], tolerance: [u8], rating: [u8]) -> Bool {
  marking_in(typed) is some(seen) and any stated: Stated {
    spare_marking.are_meanings(spare.parts, spare.kind, seen, stated)
      and is_rated_as_written(spare.kind, stated.voltage, rating)
      and match stated.tolerance {
        some(meant) => notation.says_tolerance(spare.kind, tolerance, meant)
        none => tolerance == ""
      }
  }
}

// The marking only counts if there's no value.
spec fn is_as_listed(
  spare: Spare,
  nominal: [u8],
  typed: [u8],
  tolerance: [u8],
  rating: [u8],
) -> Bool {
  if nominal == "" { return is_as_marked(spare, typed, tolerance, rating) }
  spare.parts is [only]
    and is_as_written(spare.kind, only, nominal, tolerance)
    and is_rated_as_written(spare.kind, only.voltage, rating)
}

spec fn is_row(spare: Spare, header: [List<u8>], row: [List<u8>]) -> Bool {
  spare.label == cell_under("label", header, row)
    and spare.kind.name == cell_under("kind", header, row).lower_ascii()
    and is_as_listed(
      spare,
      cell_under("value", header, row),
      cell_under("marking", header, row),
      cell_under("tolerance", header, row),
      cell_under("voltage", header, row),
    )
}

// The rows that have anything in any cell.
spec fn filled(rows: [List<List<u8>>]) -> List<List<List<u8>>> {
  rows.filter(row => any each in row { each.trim() != "" })
}

// Whether there's a spare for each filled row after the header, in order, and no other.
spec fn are_rows(spares: [Spare], rows: [List<List<u8>>]) -> Bool {
  rows.size > 0
    and filled(rows[1..]).size == spares.size
    and every at, spare in spares { is_row(spare, rows[0], filled(rows[1..])[at]) }
}

fn cell(names: [Text], row: [Text], column: Str) -> Text {
  require row.size == names.size

  at = names.find_where(name => name == column) else return ""
  row[at].trim()
}

fn parse_value(kind: Kind, written: Str, line: Int) -> Value? {
  if written.is_empty() { return none }
  nominal = value.parse(kind, written)
    else fail BadLine { line, message: value.complaint(kind, written) }
  if not part.is_made(kind, nominal) {
    fail BadLine { line, message: "a capacitor's value can't be 0" }
  }

  nominal
}

fn parse_marking(kind: Kind, typed: Str, stated: Stated, line: Int) -> List<Part> {
  if typed.is_empty() {
    fail BadLine { line, message: "a spare needs a value or a marking" }
  }

  seen = marking.parse(typed) catch e { fail BadLine { line, message: "{e}" } }
  spare_marking.read(kind, seen, stated) catch e { fail BadLine { line, message: e.message } }
}

fn parse_row(names: [Text], row: [Text], line: Int) -> Spare {
  require row.size == names.size
  claim if succeeds {
    result.line == line
      and result.label == cell(names, row, "label")
      and result.kind.name == cell(names, row, "kind").lower_ascii()
      and is_as_listed(
        result,
        cell(names, row, "value"),
        cell(names, row, "marking"),
        cell(names, row, "tolerance"),
        cell(names, row, "voltage"),
      )
  }

  claim if fails BadLine(bad) { bad.line == line }

  kind = Kind.from_name(cell(names, row, "kind").lower_ascii())
    else fail BadLine { line, message: "the kind has to be resistor or capacitor" }
  nominal = parse_value(kind, cell(names, row, "value"), line)

  written = cell(names, row, "tolerance")
  tolerance = part.parse_tolerance(kind, written)
  if tolerance is none and not written.is_empty() {
    fail BadLine { line, message: part.tolerance_complaint(written) }
  }

  rating = if kind == :capacitor { cell(names, row, "voltage") } else { "" }
  rated = voltage.parse(rating)
  if rated is none and not rating.is_empty() {
    fail BadLine { line, message: voltage.complaint(rating) }
  }

  parts: List<Part> = match nominal {
    some(given) => [Part(given, tolerance, rated)]
    none =>
      parse_marking(kind, cell(names, row, "marking"), Stated { tolerance, voltage: rated }, line)
  }

  Spare { kind, parts, label: cell(names, row, "label"), line }
}

// Returns the columns' names, in small letters.
fn parse_header(text: Str) -> List<Text> {
  claim if succeeds {
    rows_in(text).size > 0 and are_headings(result, rows_in(text)[0])
  }

  var header = csv.named_reader(text, ',')
  header.rename_columns(name => name.trim().lower_ascii())
  for column in ["kind", "value", "tolerance"] {
    if not header.names.has(column) {
      fail BadLine { line: header.line, message: "the header has no column called {column}" }
    }
  }

  header.names
}

fn parse_rows(text: Str) -> List<Spare> {
  claim if succeeds { are_rows(result, rows_in(text)) }

  names = parse_header(text)

  // A named reader would refuse an empty row that has more or fewer cells than the header.
  var rows = csv.reader(text, ','), spares = List<Spare>()
  _ = rows.next()  // This is the header again.
  spec all = rows_in(text)
  spec var done = 1
  while rows.next() {
    invariant 1 <= done <= all.size and all[done..] == csv.table_of(rows.remaining(), ',')
    invariant are_rows(spares, all[..done])

    spec cells = all[done]
    spec done += 1
    if rows.row.all(each => each.trim().is_empty()) { continue }
    if rows.row.size != names.size {
      fail csv.ParseError { line: rows.line, kind: :wrong_cell_count }
    }

    proof cell_is_under(names, rows.row, "kind", all[0], cells)
    proof cell_is_under(names, rows.row, "value", all[0], cells)
    proof cell_is_under(names, rows.row, "marking", all[0], cells)
    proof cell_is_under(names, rows.row, "tolerance", all[0], cells)
    proof cell_is_under(names, rows.row, "voltage", all[0], cells)
    proof cell_is_under(names, rows.row, "label", all[0], cells)
    spares.push(parse_row(names, rows.row, rows.line))
  }

  spares
}

// Fails with the first mistake that comes before the ditto mark at that position, if there is one.
// The text is cut just after the mark, so that CSV can still refuse it as a stray quote, as in
// `reel of 7"`. Otherwise the cut leaves the mark's own cell open, which is no mistake of the
// list's. No other quote can be unclosed, since `ditto.find` has paired all those before it.
fn check_rows_before(text: Str, mark: Int) {
  _ = parse_rows(text[..mark + 1]) catch csv.ParseError { kind: :unclosed_quote, .. } {}
}

fn check_for_ditto(text: Str) {
  mark = ditto.find(text) else return
  check_rows_before(text, mark)
  fail BadLine {
    line: list_file.line_at(text, mark),
    message: `a lone " joins the next lines into one cell. If it's a ditto mark, write the cell out`,
  }
}

// Reads CSV with the columns kind, value and tolerance, and perhaps marking, voltage and label.
// Others are ignored.
pub fn parse(text: Str) -> List<Spare> {
  // Only an empty row is skipped, and each other is taken exactly as it's written.
  claim if succeeds { are_rows(result, rows_in(text)) }

  {
    check_for_ditto(text)
    parse_rows(text)
  } catch csv.ParseError(e) {
    fail BadLine { line: e.line, message: "{e.kind.message()}" }
  }
}
