// The list of spare parts, and which of them can replace a part.
import csv
import ./part { Part }
import ./value { Kind }

pub data Spare { kind: Kind, part: Part, label: Text, line: Int }

pub data BadLine { line: Int, message: Text }

fn cell(row: csv.Reader, column: Str) -> Text { (row.get(column) else "").trim() }

fn parse_row(row: csv.Reader) -> Spare {
  line = row.line
  kind = Kind.from_name(cell(row, "kind").lower_ascii())
    else fail BadLine { line, message: "the kind has to be resistor or capacitor" }
  nominal = value.parse(kind, cell(row, "value"))
    else fail BadLine { line, message: value.complaint(kind, cell(row, "value")) }

  written = cell(row, "tolerance")
  tolerance = part.parse_tolerance(kind, written)
  if tolerance is none and not written.is_empty() {
    fail BadLine { line, message: part.tolerance_complaint(written) }
  }

  Spare { kind, part: Part(nominal, tolerance), label: cell(row, "label"), line }
}

fn parse_rows(text: Str) -> List<Spare> {
  var rows = csv.named_reader(text, ','), spares = List<Spare>()
  rows.rename_columns(name => name.trim().lower_ascii())
  for column in ["kind", "value", "tolerance"] {
    if not rows.names.has(column) {
      fail BadLine { line: 1, message: "the header has no column called {column}" }
    }
  }

  while rows.next() { spares.push(parse_row(rows)) }
  spares
}

// Reads CSV with the columns kind, value and tolerance, and perhaps label. Others are ignored.
pub fn parse(text: Str) -> List<Spare> {
  parse_rows(text) catch csv.ParseError(e) {
    fail BadLine { line: e.line, message: "{e.kind.message()}" }
  }
}

pub fn replacements(spares: [Spare], kind: Kind, original: Part) -> List<Spare> {
  claim every spare in result {
    spares.has(spare) and spare.kind == kind and part.is_safe_swap(spare.part, original)
  }

  claim every spare in spares {
    if spare.kind == kind and part.is_safe_swap(spare.part, original) { result.has(spare) }
  }

  spares.filter(spare => spare.kind == kind and spare.part.can_replace(original))
}

// Returns the spares of the same value that can't be judged, because a tolerance is unknown.
pub fn undecided(spares: [Spare], kind: Kind, original: Part) -> List<Spare> {
  spares.filter(
    spare => spare.kind == kind
      and spare.part.value == original.value
      and (spare.part.tolerance is none or original.tolerance is none)
  )
}
