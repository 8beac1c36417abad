// Words the readings for the person at the terminal.
import ./marking
import ./readings { Reading }
import ./value { Kind }

pub fn heading(kind: Kind, typed: [marking.Symbol], count: Int) -> Text {
  "{count.with_noun("reading", "readings")} of the {kind.name} marked {marking.text(typed)}\n"
}

fn line(label: Str, text: Str) -> Text { "   {(label + ":").pad_end(12)} {text}\n" }

pub fn entry(kind: Kind, position: Int, reading: Reading) -> Text {
  var text = "\n{position}. {reading.part.text(kind)}\n"
  for source in reading.sources {
    text.add(line("Read as", "{marking.text(source.marking)} ({source.scheme.title})"))
  }

  text
}
