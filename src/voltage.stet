// A capacitor's rated DC voltage.
import ./notation
import ./value { Scientific }

// A count of tenths of a volt, from 0.1 V to 100 kV.
pub type Voltage = Int where 1 <= it <= 1_000_000

// Writes the number of volts, as in "6.3" or "1000".
pub fn in_volts(tenths: Voltage) -> Text { value.scientific(tenths, -1).decimal_text() }

pub fn at_least(own: Voltage?, least: Voltage?) -> Voltage? {
  needed = least else return own
  if own is some(marked) and marked > needed { marked } else { needed }
}

table unit_exponent(unit: Str) -> Int? {
  "" or "v" or " v"    => 0
  "k" or "kv" or "k v" => 3
  " k" or " kv"        => 3
  _                    => none
}

// The number counts 10^exponent volts.
fn parse_scaled(written: Str, exponent: Int) -> Voltage? {
  claim if result is some(tenths) { notation.says_number(written, tenths, -1 - exponent) }

  number = try value.parse_number(written)
  Voltage.of(try number.count_of(-1 - exponent))
}

// Reads a voltage as an option or a list gives it, such as "16", "16 V", "6V3" or "1kV". Returns
// none for anything else, and for a voltage that can't be held exactly.
pub fn parse(written: Str) -> Voltage? {
  // A voltage is taken exactly as it's written.
  claim if result is some(tenths) { notation.says_voltage(written, tenths) }

  head = written[..written.skip(0, value.number_set)]
  tail = written[head.size..]
  if unit_exponent(tail.lower_ascii()) is some(exponent) { return parse_scaled(head, exponent) }

  // The V stands for the point.
  fraction = try (tail.strip_prefix("V") else tail.strip_prefix("v"))
  if head.is_empty() { return none }
  pointed = "{head}.{fraction}"
  tenths = try parse_scaled(pointed, 0)

  // Both spellings have the same digits in the same places.
  proof value.digits_around(pointed, head, ".", fraction, "")
  proof value.digits_around(written, head, tail.bytes[..1], fraction, "")
  tenths
}

// Says why the text was refused.
pub fn complaint(written: Str) -> Text {
  "'{written}' isn't a voltage in whole tenths from 0.1V to 100kV, such as 16V, 6.3V or 6V3"
}
