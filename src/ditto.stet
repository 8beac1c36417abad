// Finds a ditto mark in a list. CSV takes one for an opening quote, so the rows up to the next
// quote would vanish into its cell. This looks at the text itself, since a CSV reader may give up
// at the cell's end, and name that line.

// An editor may show a lone CR as the end of a line too.
const line_ends = ascii_set("\r\n")

// Two ditto marks on one line make one cell of theirs and any between them.
fn joins_cells(cell: [u8]) -> Bool { cell.trim().starts_with(",") and cell.trim().ends_with(",") }

// Marks that end one line and start the next make a blank cell. Their row is then refused for its
// extra cells, unless other marks have joined some.
fn joins_rows(cell: [u8], has_joined_cells: Bool) -> Bool {
  end = cell.find_in(line_ends) else return false
  if cell.trim().is_empty() { return has_joined_cells }
  first_line = cell[..end].trim()
  first_line.is_empty() or first_line.starts_with(",")
}

// Two quotes together are part of the cell.
fn closing_quote(text: [u8], opening: Int) -> Int? {
  var at = opening + 1
  loop {
    at += try text[at..].find('"')
    if text.get(at + 1) != '"' { return at }
    at += 2
  }
}

// Returns the position of the first ditto mark that joins rows.
pub fn find(text: [u8]) -> Int? {
  var at = 0, has_joined_cells = false
  loop {
    opening = at + try text[at..].find('"')
    closing = try closing_quote(text, opening)
    cell = text[opening + 1..closing]
    if text[at..opening].has('\n') { has_joined_cells = false }
    if joins_rows(cell, has_joined_cells) { return opening }
    if joins_cells(cell) { has_joined_cells = true }
    at = closing + 1
  }
}
