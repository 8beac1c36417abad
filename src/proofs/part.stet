part of part

proof fn cutting_keeps_number(text: [u8], start: Int, end: Int) {
  require 0 <= start <= end <= text.size
  require every at, c in text { start <= at < end or c < '.' }
  claim notation.number_in(text[start..end]) == notation.number_in(text)
}

proof fn trimming_keeps_number(text: [u8]) {
  claim notation.number_in(text.trim()) == notation.number_in(text)
}
