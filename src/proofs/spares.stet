part of spares

proof fn cell_is_under(reader: csv.Reader, column: Str, header: [List<u8>], row: [List<u8>]) {
  require reader.names.size == header.size,
    every at, name in reader.names { name == heading(header[at]) }
  require reader.row.size == row.size, every at, each in reader.row { each == row[at] }
  claim cell(reader, column) == cell_under(column, header, row)
}
