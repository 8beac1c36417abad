// Words the readings for the person at the terminal.
import printf
import ./common { CommonList }
import ./equivalents
import ./marking { Marking }
import ./part { Part }
import ./readings { Reading }
import ./spares { Spare, SpareList }
import ./value { Kind }

// What the readings are compared with.
pub data Context { kind: Kind, lists: List<CommonList>, stock: List<SpareList> }

pub fn heading(kind: Kind, seen: Marking, count: Int, shown: Int) -> Text {
  cut = if shown < count { " (showing {shown})" } else { "" }
  "{count.with_noun("reading", "readings")} of the {kind.name} marked {seen.text()}{cut}\n"
}

// The text may come from a file, so it's made safe for the terminal.
fn line(label: Str, text: Str) -> Text {
  "   {(label + ":").pad_end(12)} {printf.replace_control_chars(text)}\n"
}

fn markings_line(label: Str, markings: [Marking]) -> Text {
  if markings.is_empty() { "" } else { line(label, markings.map(each => each.text()).join(", ")) }
}

// The list is only named if there are several.
fn Context.spare_text(self, list: SpareList, spare: Spare) -> Text {
  label = if spare.label.is_empty() { "" } else { ", {spare.label}" }
  file = if @stock.size > 1 { "{list.name}, " } else { "" }
  parts = spare.parts.map(each => each.text(spare.kind)).join(" or ")
  "{parts}{label} ({file}line {spare.line})"
}

fn Context.spare_lines(self, original: Part) -> Text {
  var text = ""
  for list in @stock {
    for spare in spares.replacements(list.spares, @kind, original) {
      text.add(line("Spare", @spare_text(list, spare)))
    }
  }

  if original.tolerance is none {
    text.add(line("Spare", "none can qualify until you give --tolerance"))
  } else if text.is_empty() {
    text.add(line("Spare", "none qualifies"))
  }

  for list in @stock {
    for spare in spares.undecided(list.spares, @kind, original) {
      text.add(line("Can't judge", @spare_text(list, spare)))
    }
  }

  text
}

pub fn Context.entry(self, position: Int, reading: Reading) -> Text {
  var text = "\n{position}. {reading.part.text(@kind)}\n"
  if not reading.part.is_exact_jumper() and reading.part.range() is some(range) {
    text.add(line("Range", range.text(@kind)))
  }

  list = @lists.get(common.rank(@lists, reading.part.value))
  text.add(line("Listed in", list?.name else "no list of common values"))
  for source in reading.sources {
    direction = if source.direction == :reversed { ", from the other end" } else { "" }
    text.add(line("Read as", "{source.marking.text()} ({source.scheme.title}{direction})"))
  }

  markings = equivalents.of(@kind, reading.part)
  text.add(markings_line("Look for", markings.exact))
  text.add(markings_line("Same value", markings.value_only))
  if not @stock.is_empty() { text.add(@spare_lines(reading.part)) }
  text
}
