// Finds a ditto mark in a list. CSV takes one for an opening quote, so the rows up to the next
// quote would vanish into its cell. This looks at the text itself, since a CSV reader may give up
// at the cell's end, and name that line.

// An editor may show a lone CR as the end of a line too.
const line_ends = ascii_set("\r\n")

// What a pair of quotes encloses. In the examples, each " was typed as a ditto mark.
type Enclosed =
  // An ordinary cell, which may span lines.
  | words
  // The rest of a row, and some of the next. Here the 2k spare would be lost:
  //     resistor,1k,5%,"
  //     resistor,2k,5%,"
  | rows
  // The commas between cells. Here two cells become one, so the row is a cell short:
  //     resistor,1k,5%,","
  | commas
  // Only line breaks and spaces, as a real blank cell may have. Here two rows become one, which CSV
  // refuses for having too many cells:
  //     resistor,1k,5%,"
  //     ",2k,5%,tray
  | line_break

fn enclosed_in(cell: [u8]) -> Enclosed {
  if cell.find_in(line_ends) is some(end) {
    if cell.trim().is_empty() { return :line_break }
    first_line = cell[..end].trim()
    return if first_line.is_empty() or first_line.starts_with(",") { :rows } else { :words }
  }

  if cell.trim().starts_with(",") and cell.trim().ends_with(",") { :commas } else { :words }
}

// A line break gives a row too many cells, and commas give it too few, so CSV may not notice a row
// that has both. It takes these two rows of six cells for one good row of six:
//     resistor,4k7,1%,",","
//     ",",1%,donor,top,"
fn may_lose_a_row(enclosed: Enclosed, earlier_in_row: [Enclosed]) -> Bool {
  match enclosed {
    :rows => true
    :line_break => earlier_in_row.has(:commas)
    :words | :commas => false
  }
}

// Two quotes together are part of the cell.
fn closing_quote(text: [u8], opening: Int) -> Int? {
  var at = opening + 1
  loop {
    at += try text[at..].find('"')
    if text.get(at + 1) != '"' { return at }
    at += 2
  }
}

// Returns the position of the first ditto mark that joins rows.
pub fn find(text: [u8]) -> Int? {
  var at = 0, earlier_in_row = List<Enclosed>()
  loop {
    opening = at + try text[at..].find('"')
    closing = try closing_quote(text, opening)
    if text[at..opening].has('\n') { earlier_in_row.clear() }

    enclosed = enclosed_in(text[opening + 1..closing])
    if may_lose_a_row(enclosed, earlier_in_row) { return opening }
    earlier_in_row.push_unique(enclosed)
    at = closing + 1
  }
}
