// The list of spare parts, and which of them can replace a part.
import csv
import ./notation
import ./part { Part }
import ./value { Kind }

part proofs/spares

pub data Spare { kind: Kind, part: Part, label: Text, line: Int }
pub data SpareList { name: Text, spares: List<Spare> }

pub data BadLine { line: Int, message: Text }

// The cells of each row, as the csv library defines them, without the blank lines.
spec fn rows_in(text: [u8]) -> List<List<List<u8>>> {
  csv.table_of(csv.without_bom(text, true), ',')
}

spec fn heading(cell: [u8]) -> [u8] { cell.trim().lower_ascii() }

spec fn cell_under(column: [u8], header: [List<u8>], row: [List<u8>]) -> [u8] {
  at = header.find_where(cell => heading(cell) == column) else return []
  (row.get(at) else []).trim()
}

// Whether the spare is exactly what its cells say. Only a resistor can be 0, and any percentage of
// that is 0.
spec fn is_as_written(spare: Spare, kind: [u8], nominal: [u8], tolerance: [u8]) -> Bool {
  kind.lower_ascii() == spare.kind.name
    and notation.says_value(spare.kind, nominal, spare.part.value)
    and (spare.kind == :resistor or spare.part.value > 0)
    and match spare.part.tolerance {
      some(:relative(0, 0)) if spare.part.value == 0 => tolerance == "" or tolerance.ends_with("%")
      some(meant) => notation.says_tolerance(spare.kind, tolerance, meant)
      none => tolerance == "" and spare.part.value > 0
    }
}

spec fn is_row(spare: Spare, header: [List<u8>], row: [List<u8>]) -> Bool {
  spare.label == cell_under("label", header, row)
    and is_as_written(
      spare,
      cell_under("kind", header, row),
      cell_under("value", header, row),
      cell_under("tolerance", header, row),
    )
}

// Whether there's a spare for each row after the header, in order, and no other.
spec fn are_rows(spares: [Spare], rows: [List<List<u8>>]) -> Bool {
  rows.size == spares.size + 1
    and every at, spare in spares { is_row(spare, rows[0], rows[at + 1]) }
}

fn cell(row: csv.Reader, column: Str) -> Text { (row.get(column) else "").trim() }

fn parse_row(row: csv.Reader) -> Spare {
  claim if succeeds {
    result.line == row.line
      and result.label == cell(row, "label")
      and is_as_written(result, cell(row, "kind"), cell(row, "value"), cell(row, "tolerance"))
  }

  claim if fails BadLine(bad) { bad.line == row.line }

  line = row.line
  kind = Kind.from_name(cell(row, "kind").lower_ascii())
    else fail BadLine { line, message: "the kind has to be resistor or capacitor" }
  nominal = value.parse(kind, cell(row, "value"))
    else fail BadLine { line, message: value.complaint(kind, cell(row, "value")) }
  if kind == :capacitor and nominal == 0 {
    fail BadLine { line, message: "a capacitor's value can't be 0" }
  }

  written = cell(row, "tolerance")
  tolerance = part.parse_tolerance(kind, written)
  if tolerance is none and not written.is_empty() {
    fail BadLine { line, message: part.tolerance_complaint(written) }
  }

  Spare { kind, part: Part(nominal, tolerance), label: cell(row, "label"), line }
}

fn parse_rows(text: Str) -> List<Spare> {
  claim if succeeds { are_rows(result, rows_in(text)) }

  var rows = csv.named_reader(text, ','), spares = List<Spare>()
  spec rest = rows.remaining()
  spec all = rows_in(text)
  rows.rename_columns(name => name.trim().lower_ascii())
  for column in ["kind", "value", "tolerance"] {
    if not rows.names.has(column) {
      fail BadLine { line: rows.line, message: "the header has no column called {column}" }
    }
  }

  prove all.size > 0 and all[1..] == csv.table_of(rest, ',')
  while rows.next() {
    invariant spares.size < all.size
      and all[spares.size + 1..] == csv.table_of(rows.remaining(), ',')

    // The spares so far are the rows so far.
    invariant every at, spare in spares { is_row(spare, all[0], all[at + 1]) }

    spec cells = all[spares.size + 1]
    proof cell_is_under(rows, "kind", all[0], cells)
    proof cell_is_under(rows, "value", all[0], cells)
    proof cell_is_under(rows, "tolerance", all[0], cells)
    proof cell_is_under(rows, "label", all[0], cells)
    spares.push(parse_row(rows))
  }

  spares
}

// Reads CSV with the columns kind, value and tolerance, and perhaps label. Others are ignored.
pub fn parse(text: Str) -> List<Spare> {
  // No row is skipped, and each is taken exactly as it's written.
  claim if succeeds { are_rows(result, rows_in(text)) }

  parse_rows(text) catch csv.ParseError(e) {
    fail BadLine { line: e.line, message: "{e.kind.message()}" }
  }
}

pub fn replacements(spares: [Spare], kind: Kind, original: Part) -> List<Spare> {
  claim every spare in result {
    spares.has(spare) and spare.kind == kind and part.is_safe_swap(spare.part, original)
  }

  claim every spare in spares {
    if spare.kind == kind and part.is_safe_swap(spare.part, original) { result.has(spare) }
  }

  spares.filter(spare => spare.kind == kind and spare.part.can_replace(original))
}

// Returns the spares of the same value that can't be judged, because a tolerance is unknown. A
// jumper's marking doesn't say how many ohms it may have, so that's unknown too.
pub fn undecided(spares: [Spare], kind: Kind, original: Part) -> List<Spare> {
  // No spare is both offered and in doubt.
  claim every spare in result {
    spares.has(spare) and spare.kind == kind and not part.is_safe_swap(spare.part, original)
  }

  spares.filter(
    spare => spare.kind == kind
      and spare.part.value == original.value
      and (spare.part.tolerance is none or original.tolerance is none or original.is_exact_jumper())
      and not spare.part.can_replace(original)
  )
}
