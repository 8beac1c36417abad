// What a written number means, for the claims about the parsers. It shares no code or table with
// them, and doesn't say which spellings they have to accept.
import ./part { Tolerance }
import ./value { Kind }

pub spec fn is_digit(c: u8) -> Bool { '0' <= c <= '9' }
pub spec fn digits_in(text: [u8]) -> [u8] { text.filter(c => is_digit(c)) }

// The point is wherever the first digits end, so it may be a letter, as in 4k7.
pub spec fn point_in(text: [u8]) -> Int { text.find_where(c => not is_digit(c)) else text.size }

// Whether the text's digits, each in its place, come to exactly figures × 10^exponent.
pub spec fn says_number(text: [u8], figures: Int, exponent: Int) -> Bool {
  digits = digits_in(text)
  digits.size > 0
    and value.are_equal(
      figures,
      exponent,
      value_of_digits(digits, 10),
      point_in(text) - digits.size,
    )
}

// Returns the text from its first letter on.
pub spec fn letters_in(text: [u8]) -> [u8] {
  text[text.find_where(c => not (is_digit(c) or c == '.' or c <= ' ')) else text.size..]
}

// Returns the power of ten that the start of the letters stands for.
pub spec fn scale_of(kind: Kind, letters: [u8]) -> Int? {
  is_ohms =
    letters.starts_with("\u{3a9}") or letters.starts_with("\u{2126}") or letters.starts_with("ohm")
  is_micro = letters.starts_with("\u{b5}") or letters.starts_with("\u{3bc}")
  match (kind, letters.first()) {
    (:resistor, some('G')) => 9
    (:resistor, some('M')) => 6
    (:resistor, some('k' | 'K')) => 3
    (:resistor, some('R' | 'r') | none) => 0
    (:resistor, _) if is_ohms => 0
    (:capacitor, some('F')) => 0
    (_, some('m')) => -3
    (:capacitor, some('u')) => -6
    (:capacitor, _) if is_micro => -6
    (:capacitor, some('n')) => -9
    (:capacitor, some('p')) => -12
    else => none
  }
}

// Whether the text's digits and prefix come to exactly count × 10^-18 ohms or farads.
pub spec fn says_value(kind: Kind, text: [u8], count: Int) -> Bool {
  scale_of(kind, letters_in(text)) is some(scale) and says_number(text, count, -18 - scale)
}

// Whether the text's digits, in kilovolts if it has a k, come to exactly `tenths` × 0.1 V.
pub spec fn says_voltage(text: [u8], tenths: Int) -> Bool {
  says_number(text, tenths, if text.has('k') or text.has('K') { -4 } else { -1 })
}

// Returns the text without its signs and spaces.
pub spec fn number_in(text: [u8]) -> [u8] { text.filter(c => is_digit(c) or c == '.') }

// Whether the text's number, as a percentage, is exactly `share` parts per million.
pub spec fn says_share(text: [u8], share: Int) -> Bool { says_number(number_in(text), share, -4) }

spec fn says_sides(minus: [u8], below: Int, plus: [u8], above: Int) -> Bool {
  minus.trim().starts_with("-")
    and says_share(minus, below)
    and plus.trim().starts_with("+")
    and says_share(plus, above)
}

pub spec fn says_tolerance(kind: Kind, text: [u8], tolerance: Tolerance) -> Bool {
  sign_size = if text.starts_with("±") { "±".size } else if text.starts_with("+/-") { 3 } else { 0 }
  match tolerance {
    :absolute(amount) => says_value(kind, text[sign_size..].trim(), amount)
    :relative(_, _) if not text.ends_with("%") => false
    :relative(below, above) => if text.cut('/') is (first, some(second))
        and not text.starts_with("+/-") {
      says_sides(first, below, second, above) or says_sides(second, below, first, above)
    } else {
      below == above and says_share(text[sign_size..], above)
    }
  }
}
