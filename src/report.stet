// Words the readings for the person at the terminal.
import ./marking { Marking }
import ./readings { Reading }
import ./value { Kind }

pub fn heading(kind: Kind, seen: Marking, count: Int) -> Text {
  "{count.with_noun("reading", "readings")} of the {kind.name} marked {seen.text()}\n"
}

fn line(label: Str, text: Str) -> Text { "   {(label + ":").pad_end(12)} {text}\n" }

pub fn entry(kind: Kind, position: Int, reading: Reading) -> Text {
  var text = "\n{position}. {reading.part.text(kind)}\n"
  for source in reading.sources {
    direction = if source.direction == :reversed { ", from the other end" } else { "" }
    text.add(line("Read as", "{source.marking.text()} ({source.scheme.title}{direction})"))
  }

  text
}
