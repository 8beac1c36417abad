part of value

proof fn powers_multiply(a: Int, b: Int) {
  require a >= 0, b >= 0
  claim power_of_ten(a + b) == power_of_ten(a) * power_of_ten(b)
}

// Two numbers can be compared in any unit that's small enough for both.
proof fn equal_in_unit(a: Int, a_exponent: Int, b: Int, b_exponent: Int, unit: Int) {
  require unit <= a_exponent, unit <= b_exponent
  claim are_equal(a, a_exponent, b, b_exponent)
    == (a * power_of_ten(a_exponent - unit) == b * power_of_ten(b_exponent - unit))

  if a_exponent <= b_exponent {
    powers_multiply(b_exponent - a_exponent, a_exponent - unit)
  } else {
    powers_multiply(a_exponent - b_exponent, b_exponent - unit)
  }
}

// A text that says a number also says the same number in another unit.
proof fn says_equal_number(text: [u8], number: Scientific, count: Int, unit: Int) {
  about notation.says_number(text, number.figures, number.exponent),
    are_equal(count, unit, number.figures, number.exponent)
  claim if notation.says_number(text, number.figures, number.exponent)
      and are_equal(count, unit, number.figures, number.exponent) {
    notation.says_number(text, count, unit)
  }

  digits = notation.digits_in(text)
  (figures, exponent) = (value_of_digits(digits, 10), notation.point_in(text) - digits.size)
  least = min(unit, min(exponent, number.exponent))
  equal_in_unit(count, unit, number.figures, number.exponent, least)
  equal_in_unit(number.figures, number.exponent, figures, exponent, least)
  equal_in_unit(count, unit, figures, exponent, least)
}

// A number's digits are those on each side of its point, whatever stands for the point.
pub proof fn digits_around(text: [u8], whole: [u8], point: [u8], fraction: [u8], unit: [u8]) {
  require text == whole + point + fraction + unit
  require every c in whole { notation.is_digit(c) }, every c in fraction { notation.is_digit(c) }
  require every c in point { not notation.is_digit(c) },
    every c in unit { not notation.is_digit(c) }
  require point.size > 0 or fraction.size == 0
  claim notation.digits_in(text) == whole + fraction
  claim notation.point_in(text) == whole.size

  prove text.size == whole.size or not notation.is_digit(text[whole.size])
}

// An ending that has no digits doesn't change a number's digits or its point.
proof fn digits_before(text: [u8], number: [u8], ending: [u8]) {
  require text == number + ending, every c in ending { not notation.is_digit(c) }
  claim notation.digits_in(text) == notation.digits_in(number)
  claim notation.point_in(text) == notation.point_in(number)

  prove text.size == number.size or not notation.is_digit(text[number.size])
}

// The parser's table gives each prefix the scale that the notation does.
proof fn prefix_has_scale(kind: Kind, text: [u8], number: [u8], prefix: Str, rest: [u8]) {
  require text == number + prefix + rest
  require every c in number { notation.is_digit(c) or c == '.' or c <= ' ' }
  require prefix != "" or rest == "" or is_ohm_name(rest)
  claim if letter_exponent(kind, prefix) is some(scale) {
    notation.scale_of(kind, notation.letters_in(text)) == scale
  }

  if letter_exponent(kind, prefix) is some(scale) {
    letters = prefix + rest
    prove letters.size == 0 or letters[0] > '9'
  }
}
