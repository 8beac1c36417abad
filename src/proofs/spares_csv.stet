part of spares_csv

proof fn cell_is_under(
  names: [Text],
  row: [Text],
  column: Str,
  header: [List<u8>],
  cells: [List<u8>],
) {
  require are_headings(names, header), row.size == names.size
  require row.size == cells.size, every at, each in row { each == cells[at] }
  claim cell(names, row, column) == cell_under(column, header, cells)
}
