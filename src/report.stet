// Words the readings for the person at the terminal.
import printf
import ./common { CommonList }
import ./equivalents
import ./marking { Marking }
import ./part { Part }
import ./readings { Reading }
import ./spares { Spare }
import ./value { Kind }

// What the readings are compared with.
pub data Context { kind: Kind, lists: List<CommonList>, spares: List<Spare>? }

pub fn heading(kind: Kind, seen: Marking, count: Int, shown: Int) -> Text {
  cut = if shown < count { " (showing {shown})" } else { "" }
  "{count.with_noun("reading", "readings")} of the {kind.name} marked {seen.text()}{cut}\n"
}

// The text may come from a file, so it's made safe for the terminal.
fn line(label: Str, text: Str) -> Text {
  "   {(label + ":").pad_end(12)} {printf.replace_control_chars(text)}\n"
}

fn markings_line(label: Str, markings: [Marking]) -> Text {
  if markings.is_empty() { "" } else { line(label, markings.map(each => each.text()).join(", ")) }
}

fn spare_text(spare: Spare) -> Text {
  label = if spare.label.is_empty() { "" } else { ", {spare.label}" }
  "{spare.part.text(spare.kind)}{label} (line {spare.line})"
}

fn spare_lines(kind: Kind, original: Part, stock: [Spare]) -> Text {
  var text = ""
  for spare in spares.replacements(stock, kind, original) {
    text.add(line("Spare", spare_text(spare)))
  }

  if original.tolerance is none {
    text.add(line("Spare", "none can qualify until you give --tolerance"))
  } else if text.is_empty() {
    text.add(line("Spare", "none qualifies"))
  }

  for spare in spares.undecided(stock, kind, original) {
    text.add(line("Can't judge", spare_text(spare)))
  }

  text
}

pub fn Context.entry(self, position: Int, reading: Reading) -> Text {
  var text = "\n{position}. {reading.part.text(@kind)}\n"
  if reading.part.value > 0 and reading.part.range() is some(range) {
    text.add(line("Range", range.text(@kind)))
  }

  list = @lists.get(common.rank(@lists, reading.part.value))
  text.add(line("Listed in", list?.name else "no list of common values"))
  for source in reading.sources {
    direction = if source.direction == :reversed { ", from the other end" } else { "" }
    text.add(line("Read as", "{source.marking.text()} ({source.scheme.title}{direction})"))
  }

  markings = equivalents.of(@kind, reading.part)
  text.add(markings_line("Look for", markings.exact))
  text.add(markings_line("Same value", markings.value_only))
  if @spares is some(stock) { text.add(spare_lines(@kind, reading.part, stock)) }
  text
}
