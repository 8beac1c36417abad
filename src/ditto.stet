// Finds a ditto mark in a list. CSV takes one for an opening quote, so the rows up to the next
// quote would vanish into its cell. This looks at the text itself, since a CSV reader may give up at
// the cell's end, and name that line.

// An editor may show a lone CR as the end of a line too.
const line_ends = ascii_set("\r\n")

fn joins_rows(cell: [u8]) -> Bool {
  end = cell.find_in(line_ends) else return false
  first_line = cell[..end].trim()
  not cell.trim().is_empty() and (first_line.is_empty() or first_line.starts_with(","))
}

// Two quotes together are part of the cell.
fn closing_quote(text: [u8], opening: Int) -> Int? {
  var at = opening + 1
  loop {
    at += try text[at..].find('"')
    if text.get(at + 1) != '"' { return at }
    at += 2
  }
}

// Returns the position of the first ditto mark that joins rows.
pub fn find(text: [u8]) -> Int? {
  var at = 0
  loop {
    opening = at + try text[at..].find('"')
    closing = try closing_quote(text, opening)
    if joins_rows(text[opening + 1..closing]) { return opening }
    at = closing + 1
  }
}
