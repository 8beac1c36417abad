// A part's value, tolerance and voltage, and the rule for when one part can replace another.
import ./notation
import ./value { Kind, Value }
import ./voltage { Voltage }

part proofs/part

const million = 1_000_000

// A share of a value, in parts per million. Old electrolytics may be well over 100% high.
pub type Below = Int where 0 <= it <= million
pub type Above = Int where 0 <= it <= 10 * million

pub type Tolerance = relative(below: Below, above: Above) | absolute(Value)

// The tolerance or the voltage is none if nothing says what it is.
pub data Part { value: Value, tolerance: Tolerance?, voltage: Voltage? = none }

// Both ends count millionths of a Value's unit, so that no tolerance needs rounding.
pub data Range { low: i128, high: i128 }

pub fn plus_or_minus(share: Below) -> Tolerance { :relative(share, share) }

// A jumper is a plain link, which counts as a resistor of 0 Ω.
fn is_jumper(nominal: Value) -> Bool { nominal == 0 }

// The claims don't use `is_jumper`, so that a slip in it can't change them too.
pub spec fn counts_as_jumper(nominal: Value) -> Bool { nominal == 0 }

// Only a resistor can be a jumper, so there's no capacitor of 0 F.
pub fn is_made(kind: Kind, nominal: Value) -> Bool { kind == :resistor or not is_jumper(nominal) }

pub spec fn can_exist(kind: Kind, nominal: Value) -> Bool {
  kind == :resistor or not counts_as_jumper(nominal)
}

// A jumper is exactly 0 Ω unless it's given a tolerance in ohms.
pub fn Part.new(value: Value, tolerance: Tolerance?, voltage: Voltage? = none) -> Part {
  // The part may measure just what the tolerance that was given allows. A jumper needs none.
  claim result.value == value
    and (result.tolerance is none) == (tolerance is none and not counts_as_jumper(value))
  claim tolerance is none or every actual: i128 {
    could_measure(result, actual) == could_measure(Part { value, tolerance }, actual)
  }

  claim if counts_as_jumper(value) and tolerance is none { result.is_exact_jumper() }
  claim result.voltage == voltage

  is_exact = is_jumper(value) and tolerance is not some(:absolute(_))
  Part { value, tolerance: if is_exact { plus_or_minus(0) } else { tolerance }, voltage }
}

pub fn Part.is_exact_jumper(self) -> Bool { is_jumper(@value) and @tolerance == plus_or_minus(0) }

// Returns the tolerance that a reading has from its marking. A jumper's marking doesn't say how
// many ohms it may have, so that has none, though `Part.new` takes it for exactly 0 Ω.
pub fn Part.marked_tolerance(self) -> Tolerance? {
  if is_jumper(@value) { none } else { @tolerance }
}

pub spec fn has_marked_tolerance(marked: Part) -> Bool {
  not counts_as_jumper(marked.value) and marked.tolerance is not none
}

// Whether a part that's within its tolerance could measure `actual`, in a Range's units. A part
// whose tolerance is unknown could measure anything.
pub spec fn could_measure(part: Part, actual: i128) -> Bool {
  error = actual - part.value * 1_000_000
  actual >= 0 and match part.tolerance {
    some(:relative(below, above)) => -part.value * below <= error <= part.value * above
    some(:absolute(amount)) => -amount * 1_000_000 <= error <= amount * 1_000_000
    none => true
  }
}

// Both tolerances are known, and the spare can't measure anything that the original couldn't.
pub spec fn is_within(spare: Part, original: Part) -> Bool {
  spare.tolerance is not none and original.tolerance is not none and every actual: i128 {
    if could_measure(spare, actual) { could_measure(original, actual) }
  }
}

// The spare's range fits, and it's known to stand any voltage that the original is known to.
pub spec fn is_safe_swap(spare: Part, original: Part) -> Bool {
  is_within(spare, original)
    and if original.voltage is some(needed) { spare.voltage is some(rated) and rated >= needed }
}

// Whether the spare's range sticks out of the one that the original's marking gives by itself.
pub spec fn tolerance_forbids(marked: Part, spare: Part) -> Bool {
  has_marked_tolerance(marked) and not is_within(spare, marked)
}

// Returns the values that the part may really have, or none if its tolerance is unknown.
pub fn Part.range(self) -> Range? {
  claim (result is none) == (@tolerance is none)
  claim if result is some(range) {
    range.low <= range.high and every actual: i128 {
      could_measure(self, actual) == (range.low <= actual <= range.high)
    }
  }

  match try @tolerance {
    :relative(below, above) => Range {
      low: @value * (million - below),
      high: @value * (million + above),
    }
    // No resistance or capacitance is below zero, however wide its tolerance.
    :absolute(amount) => Range {
      low: max(@value - amount, 0) * million,
      high: (@value + amount) * million,
    }
  }
}

pub fn Range.has(self, nominal: Value) -> Bool { @low <= nominal * million <= @high }

pub fn Part.lies_within(self, original: Part) -> Bool {
  claim result == is_within(self, original)

  inner = @range() else return false
  outer = original.range() else return false

  // If the spare's range sticks out, that end is a value that the original couldn't measure.
  prove could_measure(self, inner.low) and could_measure(self, inner.high)
  outer.low <= inner.low and inner.high <= outer.high
}

// Whether the two may measure just the same values, however their tolerances are written.
pub fn Part.has_range_of(self, other: Part) -> Bool {
  @lies_within(other) and other.lies_within(self)
}

pub type Rating = enough | too_low | unknown

pub fn Part.rating_for(self, original: Part) -> Rating {
  needed = original.voltage else return :enough
  rated = @voltage else return :unknown
  if rated >= needed { :enough } else { :too_low }
}

pub fn Part.can_replace(self, original: Part) -> Bool {
  claim result == is_safe_swap(self, original)

  @lies_within(original) and @rating_for(original) == :enough
}

fn percent_text(share: Int) -> Text { value.scientific(share, -4).decimal_text() }

pub fn Tolerance.text(self, kind: Kind) -> Text {
  match self {
    :relative(below, above) if below == above => "±{percent_text(above)}%"
    :relative(below, above) => "-{percent_text(below)}/+{percent_text(above)}%"
    :absolute(amount) => "±{value.text(kind, amount)}"
  }
}

pub fn Range.text(self, kind: Kind) -> Text {
  low = value.scientific(@low, value.unit_exponent - 6)
  high = value.scientific(@high, value.unit_exponent - 6)
  "{low.text(kind)} to {high.text(kind)}"
}

pub fn Part.text(self, kind: Kind) -> Text {
  nominal = value.text(kind, @value) + if is_jumper(@value) { " jumper" } else { "" }
  if @is_exact_jumper() { return nominal }
  rating = if @voltage is some(rated) { ", {voltage.in_volts(rated)} V" } else { "" }
  tolerance = @tolerance else return "{nominal}, tolerance unknown{rating}"
  "{nominal} {tolerance.text(kind)}{rating}"
}

// Reads a percentage, with or without its sign, as parts per million.
fn parse_share(written: Str) -> Int? {
  claim if result is some(share) { notation.says_share(written, share) }

  spaced = written.trim().trim_suffix("%")
  bare = spaced.trim()
  number = try value.parse_number(bare)
  share = try number.count_of(-4)
  proof trimming_keeps_number(written)
  proof trimming_keeps_number(spaced)
  prove notation.number_in(bare) == bare
  Int.of(share)
}

// Reads one side of a lopsided tolerance, such as "-20" or "+80%".
fn parse_side(sign: Ascii, written: Str) -> Int? {
  require sign is '-' | '+'
  claim if result is some(share) {
    written.trim().starts_with([sign]) and notation.says_share(written, share)
  }

  signed = written.trim()
  if signed.get(0) != sign { return none }
  proof trimming_keeps_number(written)
  proof cutting_keeps_number(signed, 1, signed.size)
  parse_share(signed[1..])
}

// Reads "5%", "±0.25pF", "-20/+80%" or "+80/-20%". Returns none for anything else, and for a
// tolerance that can't be held exactly.
pub fn parse_tolerance(kind: Kind, written: Str) -> Tolerance? {
  // A tolerance is taken exactly as it's written, with each side where its sign puts it.
  claim if result is some(tolerance) { notation.says_tolerance(kind, written, tolerance) }

  if written.cut('/') is (first, some(second)) and not written.starts_with("+/-") {
    if not written.ends_with("%") { return none }
    (minus, plus) = if first.starts_with("-") { (first, second) } else { (second, first) }
    below = try Below.of(try parse_side('-', minus))
    above = try Above.of(try parse_side('+', plus))
    return :relative(below, above)
  }

  amount = written.strip_prefix("±") else written.trim_prefix("+/-")
  if amount.ends_with("%") { return plus_or_minus(try Below.of(try parse_share(amount))) }

  // A bare 5 is more likely to mean 5% than 5 Ω, so it's taken for neither.
  if value.parse_number(amount.trim()) is not none { return none }
  :absolute(try value.parse(kind, amount.trim()))
}

// Says why `parse_tolerance` refused the text.
pub fn tolerance_complaint(written: Str) -> Text {
  "'{written}' isn't a tolerance that can be held exactly, such as 5%, -20/+80% or 0.25pF"
}
