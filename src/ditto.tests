// These go through the lists' parser, since a ditto mark matters by what CSV makes of it.
import ./helpers { spellings }
import ./list_file { BadLine }
import ./spares { drawers }
import ./spares_csv { parse }

table Remark     | written: Str     | is_ditto: Bool {
  empty          | ""               | false
  plain          | "tray"           | false
  with_comma     | `", left"`       | false
  with_quotes    | `"5"", ""A"""`   | false
  two_lines      | "\"top,\nleft\"" | false
  blank_lines    | "\" \n\""        | false
  ditto          | `"`              | true
  padded_ditto   | "\" \t"          | true
  indented_ditto | ` "`             | true
}

// A row as it's typed, with a remark in its first, middle and last columns.
fn remarked(remarks: [Remark; 3]) -> Text {
  "{remarks[0].written},resistor,{remarks[1].written},4k7,1%,{remarks[2].written}\n"
}

const remarked_header = "label,kind,box,value,tolerance,note\n"

test "every row that was typed is a spare, unless the list is refused for a ditto mark" {
  var rows = List.filled(3, [each(Remark.all); 3])
  for edit row in rows {
    for edit remark in row {
      if each(false, true) { remark = :ditto }
    }
  }

  text = remarked_header + rows.map(row => remarked(row)).join("")
  listed = parse(text.replace("\n", each("\n", "\r\n"))) catch _ {
    expect rows.any(row => row.any(remark => remark.is_ditto))
    return
  }

  expect listed.size == rows.size
}

test "no spare is lost, whichever cells of two rows are ditto marks" {
  cells = ["resistor", "4k7", "1%", "donor", "top", "bent"]
  var text = "kind,value,tolerance,label,box,note\n"
  for _ in 0..2 {
    text.add(cells.map(cell => each(cell, `"`)).join(",") + "\n")
  }

  listed = parse(text) catch _ { return }
  expect (text, listed.size) == (text, 2)
}

type GoodRemarks = [Remark; 3] where not it.any(remark => remark.is_ditto)

test "a ditto mark is reported on its line, whatever is in the rows around it" (
  above: List<GoodRemarks>,
  beside: GoodRemarks,
  below: List<[Remark; 3]>,
) {
  column = each(0..3)
  var first = beside, second = [Remark.plain; 3]
  for at in column..3 { first[at] = :plain }
  first[column] = each(Remark.all.filter(remark => remark.is_ditto))
  second[column] = each(Remark.all)

  start = remarked_header + above.map(row => remarked(row)).join("") + remarked(first)
  text = start + remarked(second) + below.map(row => remarked(row)).join("")
  expect bad_line_in(text.replace("\n", each("\n", "\r\n"))) == start.count("\n")
}

fn bad_line_in(text: Str) -> Int? {
  _ = parse(text) catch bad { return bad.line }
  none
}

test "a quoted cell may span lines, unless a comma or a line's end comes first and it isn't blank" {
  for label in spellings(" \t,\nx\"", each(0..=5)) {
    bare = label.replace(" ", "").replace("\t", "")
    is_mistake = bare.has('\n') and bare.replace("\n", "") != "" and bare[0] is ',' | '\n'
    text = "{drawers}\nresistor,1k,5%,\"{label.replace(`"`, `""`)}\"\n"
    expect (label, bad_line_in(text)) == (label, if is_mistake { some(7) } else { none })
  }
}

test "a blank cell may span lines, unless it follows a pair of ditto marks in its row" {
  start = "kind,value,tolerance,label,note\nresistor,1k,5%,\",\","
  expect bad_line_in("{start}\nresistor,1k,5%,,\"\n\"\n") is none
  expect bad_line_in("{start}\"\n\"\n") == 2
}

test "a ditto mark with words after it is taken for an ordinary quoted cell" {
  listed = parse("kind,value,tolerance,label\nresistor,1k,5%,\" but bent\nresistor,2k,5%,\"\n")
  expect listed.map(spare => spare.label) == ["but bent\nresistor,2k,5%,"]
}

test "a ditto mark is found in the header, and before a lone CR" {
  expect bad_line_in("\u{feff}\",kind,value,tolerance\n\",resistor,1k,5%\n") == 1
  expect bad_line_in("\nkind,value,tolerance,\"\nresistor,1k,5%,\"\n") == 2
  expect bad_line_in("{drawers}\nresistor,1k,5%,\"\rresistor,2k,5%,\"\n") == 7
}

test "a mistake that comes before a ditto mark is reported first" {
  dittos = "resistor,1k,5%,\"\nresistor,2k,5%,\"\n"
  expect bad_line_in("{drawers}\ndiode,1k,5%,x\n{dittos}") == 7
  expect parse("{drawers}\nresistor,1k,5%,reel of 7\"\n{dittos}") fails BadLine {
    line: 7,
    message: "an unquoted cell contains a quote",
  }
}
