// Resistances and capacitances, held exactly as whole numbers.
import ./notation

part proofs/value

pub table Kind | unit: Str | examples: Str {
  resistor     | "Ω"       | "470, 4.7k or 4k7"
  capacitor    | "F"       | "22pF, 100n or 4u7"
}

// A count of 10^-18 ohms or farads. The top, 10 teraohms, leaves room to apply a tolerance.
pub type Value = i128 where 0 <= it <= max_value

pub const max_value: i128 = 10_000_000_000_000_000_000_000_000_000_000
pub const unit_exponent = -18

// A number written as figures × 10^exponent.
pub data Scientific { figures: i128, exponent: Int }

spec fn power_of_ten(exponent: Int) -> Int {
  claim result >= 1

  if exponent <= 0 { 1 } else { 10 * power_of_ten(exponent - 1) }
}

// Whether a × 10^a_exponent is exactly b × 10^b_exponent.
pub spec fn are_equal(a: Int, a_exponent: Int, b: Int, b_exponent: Int) -> Bool {
  a * power_of_ten(a_exponent - b_exponent) == b * power_of_ten(b_exponent - a_exponent)
}

// Returns how many times 10^unit goes into the number, or none if it doesn't go exactly, or if
// that's more than a Value can hold.
pub fn Scientific.count_of(self, unit: Int) -> Value? {
  // Nothing is rounded, and nothing that can be held is refused.
  claim if result is some(count) { are_equal(count, unit, @figures, @exponent) }
  claim every count: Value {
    if are_equal(count, unit, @figures, @exponent) { result == count }
  }

  var count = @figures
  for done in unit..@exponent {
    invariant count == @figures * power_of_ten(done - unit)

    proof powers_multiply(done - unit, @exponent - done)
    if count > max_value { return none }
    count *= 10
  }

  for done in @exponent..unit {
    invariant count * power_of_ten(done - @exponent) == @figures * power_of_ten(@exponent - unit)

    prove every whole: Value {
      if are_equal(whole, unit, @figures, @exponent) {
        count == 10 * (whole * power_of_ten(unit - done - 1))
      }
    }

    if count % 10 != 0 { return none }
    count /= 10
  }

  Value.of(count)
}

// Returns figures × 10^exponent ohms or farads, or none if that can't be held exactly.
pub fn exact(figures: i128, exponent: Int) -> Value? {
  Scientific { figures, exponent }.count_of(unit_exponent)
}

// Returns count × 10^exponent with no zeros at the end of its figures.
pub fn scientific(count: i128, exponent: Int = unit_exponent) -> Scientific {
  claim are_equal(result.figures, result.exponent, count, exponent)

  if count == 0 { return Scientific { figures: 0, exponent: 0 } }
  var number = Scientific { figures: count, exponent }

  // Most values end in a long run of zeros, which is quicker to drop six at a time.
  while number.figures % 1_000_000 == 0 {
    invariant number.exponent >= exponent
      and number.figures * power_of_ten(number.exponent - exponent) == count

    number.figures /= 1_000_000
    number.exponent += 6
  }

  while number.figures % 10 == 0 {
    number.figures /= 10
    number.exponent += 1
  }

  number
}

// Writes every figure, as in "0.047" or "4700".
pub fn Scientific.decimal_text(self) -> Text {
  if @exponent >= 0 { return "{@figures}" + "0".repeat(@exponent) }
  digits = "{@figures}".pad_start(1 - @exponent, '0')
  point = digits.size + @exponent
  "{digits[..point]}.{digits[point..]}"
}

data Prefix { letter: Str, exponent: Int }

// Each list goes from small to large.
const resistor_prefixes: List<Prefix> = [
  Prefix { letter: "m", exponent: -3 },
  Prefix { letter: "", exponent: 0 },
  Prefix { letter: "k", exponent: 3 },
  Prefix { letter: "M", exponent: 6 },
  Prefix { letter: "G", exponent: 9 },
]

const capacitor_prefixes: List<Prefix> = [
  Prefix { letter: "p", exponent: -12 },
  Prefix { letter: "n", exponent: -9 },
  Prefix { letter: "µ", exponent: -6 },
  Prefix { letter: "", exponent: 0 },
]

// Writes a number of ohms or farads with a prefix, as in "4.7 kΩ".
pub fn Scientific.text(self, kind: Kind) -> Text {
  prefixes = match kind {
    :resistor => resistor_prefixes[..]
    :capacitor => capacitor_prefixes[..]
  }

  magnitude = @exponent + "{@figures}".size - 1
  prefix = prefixes.last_where(each => each.exponent <= magnitude) else prefixes[0]
  scaled = Scientific { figures: @figures, exponent: @exponent - prefix.exponent }
  "{scaled.decimal_text()} {prefix.letter}{kind.unit}"
}

pub fn text(kind: Kind, value: Value) -> Text { scientific(value).text(kind) }

// Reads a plain decimal number, such as "47", "4.70" or ".5".
pub fn parse_number(written: Str) -> Scientific? {
  claim if result is some(number) {
    notation.says_number(written, number.figures, number.exponent)
  }

  claim if result is not none {
    every at, c in written.bytes {
      notation.is_digit(c) or (c == '.' and at == notation.point_in(written))
    }
  }

  (whole, after_point) = written.cut('.')
  fraction = after_point else ""
  digits = whole + fraction
  if digits.is_empty() or not digits.bytes.all(byte => byte.is_digit()) { return none }

  proof digits_around(written, whole, if after_point is none { "" } else { "." }, fraction, "")

  var significant = digits.size
  while significant > 0 and digits[significant - 1] == '0' {
    invariant value_of_digits(digits, 10)
      == value_of_digits(digits.bytes[..significant], 10) * power_of_ten(digits.size - significant)

    significant -= 1
  }

  var figures: i128 = 0
  for at, digit in digits.bytes[..significant] {
    invariant figures == value_of_digits(digits.bytes[..at], 10)

    if figures > max_value { return none }
    figures = figures * 10 + (digit - '0')
  }

  Scientific { figures, exponent: whole.size - significant }
}

// The letters that may follow a number or stand for its point. A capacitance always needs one,
// since a bare number might be in picofarads or in microfarads.
table letter_exponent(kind: Kind, letter: Str) -> Int? {
  :resistor  | "m"                  => -3
  :resistor  | "" or "R" or "r"     => 0
  :resistor  | "k" or "K"           => 3
  :resistor  | "M"                  => 6
  :resistor  | "G"                  => 9
  :capacitor | "p" or "pF"          => -12
  :capacitor | "n" or "nF"          => -9
  :capacitor | "u" or "µ" or "μ"    => -6
  :capacitor | "uF" or "µF" or "μF" => -6
  :capacitor | "m" or "mF"          => -3
  :capacitor | "F"                  => 0
  _          | _                    => none
}

// The ohm has two signs in Unicode, which look the same.
const ohm_names: List<Text> = ["\u{3a9}", "\u{2126}", "ohm", "ohms"]
const digit_set = ascii_set("0123456789")
pub const number_set = ascii_set("0123456789.")

spec fn is_ohm_name(text: [u8]) -> Bool {
  text == "\u{3a9}" or text == "\u{2126}" or text == "ohm" or text == "ohms"
}

fn without_ohms(letters: Str) -> Str {
  claim result == letters
    or (letters.starts_with(result) and is_ohm_name(letters.bytes[result.size..]))

  for name in ohm_names {
    if letters.strip_suffix(name) is some(prefix) { return prefix }
  }

  letters
}

// Reads a value as a parts list gives it, such as "470", "4.7 kΩ", "4k7" or "100nF". Returns none
// for anything else, and for a value that can't be held exactly.
pub fn parse(kind: Kind, written: Str) -> Value? {
  // A value is taken exactly as it's written.
  claim if result is some(count) { notation.says_value(kind, written, count) }

  head = written[..written.skip(0, number_set)]
  tail = written[head.size..]
  letters = tail[..tail.find_in(digit_set) else tail.size]
  after_letters = tail[letters.size..]
  if after_letters.is_empty() {
    spaced = if kind == :resistor { without_ohms(letters) } else { letters }
    prefix = spaced.trim_start()
    spec gap = spaced.bytes[..spaced.size - prefix.size]
    proof digits_before(written, head, letters)
    proof prefix_has_scale(kind, written, head + gap, prefix, letters.bytes[spaced.size..])
    number = try parse_number(head)
    return scaled(number, kind, prefix)
  }

  // The letter stands for the point.
  fraction = after_letters[..after_letters.skip(0, digit_set)]
  unit = after_letters[fraction.size..]
  leftover = if kind == :resistor { without_ohms(unit) } else { unit.trim_suffix("F") }
  if leftover != "" { return none }
  pointed = "{head}.{fraction}"
  number = try parse_number(pointed)

  // Both spellings have the same digits in the same places, and the letter gives the scale.
  proof prefix_has_scale(kind, written, head, letters, after_letters)
  proof digits_around(pointed, head, ".", fraction, "")
  proof digits_around(written, head, letters, fraction, unit)
  scaled(number, kind, letters)
}

// Says why `parse` refused the text.
pub fn complaint(kind: Kind, written: Str) -> Text {
  "'{written}' isn't a {kind.name} value that can be held exactly, such as {kind.examples}"
}

fn scaled(number: Scientific, kind: Kind, letter: Str) -> Value? {
  claim if result is some(count) {
    letter_exponent(kind, letter) is some(scale)
      and are_equal(count, -18 - scale, number.figures, number.exponent)
  }

  exact(number.figures, number.exponent + try letter_exponent(kind, letter))
}
