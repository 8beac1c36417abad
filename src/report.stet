// Words the readings for the person at the terminal.
import printf
import ./common { CommonList }
import ./equivalents
import ./marking { Marking }
import ./readings { Reading }
import ./value { Kind }

// What the readings are compared with.
pub data Context { kind: Kind, lists: List<CommonList> }

pub fn heading(kind: Kind, seen: Marking, count: Int, shown: Int) -> Text {
  cut = if shown < count { " (showing {shown})" } else { "" }
  "{count.with_noun("reading", "readings")} of the {kind.name} marked {seen.text()}{cut}\n"
}

// The text may come from a file, so it's made safe for the terminal.
fn line(label: Str, text: Str) -> Text {
  "   {(label + ":").pad_end(12)} {printf.replace_control_chars(text)}\n"
}

fn markings_line(label: Str, markings: [Marking]) -> Text {
  if markings.is_empty() { "" } else { line(label, markings.map(each => each.text()).join(", ")) }
}

pub fn Context.entry(self, position: Int, reading: Reading) -> Text {
  part = reading.part
  var text = "\n{position}. {part.text(@kind)}\n"
  if part.value > 0 and part.range() is some(range) { text.add(line("Range", range.text(@kind))) }

  list = @lists.get(common.rank(@lists, part.value))
  text.add(line("Listed in", list?.name else "no list of common values"))
  for source in reading.sources {
    direction = if source.direction == :reversed { ", from the other end" } else { "" }
    text.add(line("Read as", "{source.marking.text()} ({source.scheme.title}{direction})"))
  }

  markings = equivalents.of(@kind, part)
  text.add(markings_line("Look for", markings.exact))
  text.add(markings_line("Same value", markings.value_only))
  text
}
