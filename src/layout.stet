// A layout is one shape of marking, such as two digits and then a multiplier. It lists what may
// stand in each place, and what that means there. This file says which part a row of signs stands
// for, which both reading and writing a marking rely on.
import ./marking { Marking, Style, Symbol }
import ./part { Part, Tolerance }
import ./value { Value }
import ./voltage { Voltage }

part layout/read, layout/write, proofs/layout

// A capacitor's tolerance code can mean picofarads on a small one, and a percentage on a large one.
pub type Sizes = any | up_to_10_pf | from_10_pf

const ten_pf: Value = 10_000_000

fn Sizes.has(self, size: Value) -> Bool {
  match self {
    :any => true
    :up_to_10_pf => size <= ten_pf
    :from_10_pf => size >= ten_pf
  }
}

pub type Meaning =
  | digit(Int)    // adds a digit to the end of the figures
  | figures(Int)  // gives all of the figures
  | power(Int)    // multiplies by this power of ten
  | tolerance(Tolerance, Sizes)
  | voltage(Voltage?)  // none for a color that gives no voltage
  | nothing

pub data Sign { symbol: Symbol, meaning: Meaning, is_case_sensitive: Bool = false }
pub type Place = List<Sign>

const left_open = Sign { symbol: :unreadable, meaning: :nothing }

// The figures count 10^exponent ohms or farads, before any sign multiplies them.
pub data Layout {
  style: Style = :printed,
  places: List<Place>,
  exponent: Int,
  tolerance: Tolerance? = none,  // what the scheme implies, if no sign gives one
}

// What the user knows, besides the marking.
pub data Known {
  is_first_band: Bool = false,   // the marking starts from its true first band
  tolerance: Tolerance? = none,  // used where no letter or band gives one, but never to loosen
  voltage: Voltage? = none,      // the least that's needed, used unless a reading's own is higher
}

spec fn figures_of(signs: [Sign]) -> Int {
  last = signs.last() else return 0
  before = figures_of(signs[..signs.size - 1])
  match last.meaning {
    :digit(digit) => before * 10 + digit
    :figures(all) => all
    else => before
  }
}

spec fn power_of(signs: [Sign]) -> Int {
  signs.sum(sign => if sign.meaning is :power(power) { power } else { 0 })
}

spec fn tolerance_of(signs: [Sign]) -> (Tolerance, Sizes)? {
  if (try signs.last()).meaning is :tolerance(meant, sizes) { return (meant, sizes) }
  tolerance_of(signs[..signs.size - 1])
}

spec fn voltage_of(signs: [Sign]) -> Voltage? {
  if (try signs.last()).meaning is :voltage(meant) { return meant }
  voltage_of(signs[..signs.size - 1])
}

// The tolerance where no sign gives one. The user's counts only if the scheme implies none, or if
// it allows no value that the scheme's doesn't.
spec fn Layout.tolerance_at(self, nominal: Value, known: Tolerance?) -> Tolerance? {
  is_as_tight = part.is_within(Part(nominal, known), Part(nominal, @tolerance))
  if known is not none and (@tolerance is none or is_as_tight) { known } else { @tolerance }
}

// Whether `rated` is the higher of the two voltages, or the only one.
spec fn is_higher_of(rated: Voltage?, own: Voltage?, least: Voltage?) -> Bool {
  (some(a), some(b)) = (own, least) else return rated == (own else least)
  rated == max(a, b)
}

// Whether the signs, and any voltage word after them, stand for exactly this part.
pub spec fn Layout.means(self, signs: [Sign], word: Voltage?, known: Known, meant: Part) -> Bool {
  value.are_equal(meant.value, value.unit_exponent, figures_of(signs), @exponent + power_of(signs))
    and (word is none or voltage_of(signs) is none or voltage_of(signs) == word)
    and is_higher_of(meant.voltage, voltage_of(signs) else word, known.voltage)
    and match tolerance_of(signs) {
      some((tolerance, sizes)) =>
        sizes.has(meant.value) and meant == Part(meant.value, tolerance, meant.voltage)
      none => meant == Part(meant.value, @tolerance_at(meant.value, known.tolerance), meant.voltage)
    }
}

// What a marking's signs say together.
data Said {
  figures: Int = 0,
  power: Int = 0,
  tolerance: Tolerance? = none,
  sizes: Sizes = :any,  // the parts on which that tolerance is used
  voltage: Voltage? = none,
}

fn said_by(signs: [Sign]) -> Said {
  claim is_said_by(result, signs)

  var said = Said {}
  for sign in signs {
    match sign.meaning {
      :digit(digit) => said.figures = said.figures * 10 + digit
      :figures(all) => said.figures = all
      :power(power) => said.power += power
      :tolerance(meant, used_on) => {
        said.tolerance = meant
        said.sizes = used_on
      }
      :voltage(meant) => said.voltage = meant
      :nothing => {}
    }
  }

  said
}

spec fn is_said_by(said: Said, signs: [Sign]) -> Bool {
  said.figures == figures_of(signs)
    and said.power == power_of(signs)
    and said.voltage == voltage_of(signs)
    and match tolerance_of(signs) {
      some((meant, used_on)) => said.tolerance == meant and said.sizes == used_on
      none => said.tolerance is none and said.sizes == :any
    }
}

fn Said.contradicts(self, word: Voltage?) -> Bool {
  word is not none and @voltage is not none and @voltage != word
}

// Returns the tolerance where no sign gives one. The user's may tighten the one that the scheme
// implies, but never loosens it.
fn Layout.unmarked_tolerance(self, nominal: Value, given: Tolerance?) -> Tolerance? {
  wanted = given else return @tolerance
  implied = @tolerance else return wanted
  if Part(nominal, wanted).lies_within(Part(nominal, implied)) { wanted } else { implied }
}

// Returns none if the value is too large to hold, as 47000G is, if the tolerance sign isn't used on
// a part of that size, or if a sign and the voltage word disagree.
fn Layout.part_for(self, signs: [Sign], word: Voltage? = none, known: Known = Known {}) -> Part? {
  claim every meant: Part { (result == meant) == @means(signs, word, known, meant) }

  said = said_by(signs)
  nominal = try value.exact(said.figures, @exponent + said.power)
  if not said.sizes.has(nominal) or said.contradicts(word) { return none }

  tolerance = said.tolerance else @unmarked_tolerance(nominal, known.tolerance)
  Part(nominal, tolerance, voltage.at_least(said.voltage else word, known.voltage))
}

fn Layout.marking_for(self, signs: [Sign], voltage_word: Voltage?) -> Marking {
  Marking { style: @style, symbols: signs.map(sign => sign.symbol), voltage_word }
}
