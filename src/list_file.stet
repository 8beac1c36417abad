// What a list of common values and a list of spares share: their text, and how a mistake is told.

// The message is ready to print after the file's name and the line.
pub data BadLine { line: Int, message: Text }

// Returns the number of the line that has the byte at that position.
pub fn line_at(bytes: [u8], position: Int) -> Int { bytes[..position].count(c => c == '\n') + 1 }

pub fn text_of(take bytes: List<u8>) -> Text {
  if bytes.find_invalid_utf8() is some(at) {
    fail BadLine { line: line_at(bytes, at), message: "the line isn't UTF-8 text" }
  }

  bytes.into_text() else panic("the bytes are UTF-8")
}
