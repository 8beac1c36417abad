// A layout is one shape of marking, such as two digits and then a multiplier. It lists what may
// stand in each place, and what that means there.
import ./marking { Marking, Style, Symbol }
import ./part { Part, Tolerance }
import ./value { Value }
import ./voltage { Voltage }

part proofs/layout

// A capacitor's tolerance code can mean picofarads on a small one, and a percentage on a large one.
pub type Sizes = any | up_to_10_pf | from_10_pf

const ten_pf: Value = 10_000_000

fn Sizes.has(self, size: Value) -> Bool {
  match self {
    :any => true
    :up_to_10_pf => size <= ten_pf
    :from_10_pf => size >= ten_pf
  }
}

pub type Meaning =
  | digit(Int)    // adds a digit to the end of the figures
  | figures(Int)  // gives all of the figures
  | power(Int)    // multiplies by this power of ten
  | tolerance(Tolerance, Sizes)
  | voltage(Voltage?)  // none for a color that gives no voltage
  | nothing

pub data Sign { symbol: Symbol, meaning: Meaning, is_case_sensitive: Bool = false }
pub type Place = List<Sign>

const left_open = Sign { symbol: :unreadable, meaning: :nothing }

// The figures count 10^exponent ohms or farads, before any sign multiplies them.
pub data Layout {
  style: Style = :printed,
  places: List<Place>,
  exponent: Int,
  tolerance: Tolerance? = none,  // what the scheme implies, if no sign gives one
}

// What the user knows, besides the marking.
pub data Known {
  is_first_band: Bool = false,   // the marking starts from its true first band
  tolerance: Tolerance? = none,  // used where no letter or band gives one, but never to loosen
  voltage: Voltage? = none,      // the least that's needed, used unless a reading's own is higher
}

// A marking with its unreadable places filled in, and the part that it stands for.
pub data Decoded { marking: Marking, part: Part }

spec fn figures_of(signs: [Sign]) -> Int {
  last = signs.last() else return 0
  before = figures_of(signs[..signs.size - 1])
  match last.meaning {
    :digit(digit) => before * 10 + digit
    :figures(all) => all
    else => before
  }
}

spec fn power_of(signs: [Sign]) -> Int {
  signs.sum(sign => if sign.meaning is :power(power) { power } else { 0 })
}

spec fn tolerance_of(signs: [Sign]) -> (Tolerance, Sizes)? {
  if (try signs.last()).meaning is :tolerance(meant, sizes) { return (meant, sizes) }
  tolerance_of(signs[..signs.size - 1])
}

spec fn voltage_of(signs: [Sign]) -> Voltage? {
  if (try signs.last()).meaning is :voltage(meant) { return meant }
  voltage_of(signs[..signs.size - 1])
}

// The tolerance where no sign gives one. The user's counts only if the scheme implies none, or if
// it allows no value that the scheme's doesn't.
spec fn Layout.tolerance_at(self, nominal: Value, known: Tolerance?) -> Tolerance? {
  is_as_tight = part.is_within(Part(nominal, known), Part(nominal, @tolerance))
  if known is not none and (@tolerance is none or is_as_tight) { known } else { @tolerance }
}

// Whether `rated` is the higher of the two voltages, or the only one.
spec fn is_higher_of(rated: Voltage?, own: Voltage?, least: Voltage?) -> Bool {
  (some(a), some(b)) = (own, least) else return rated == (own else least)
  rated == max(a, b)
}

// Whether the signs, and any voltage word after them, stand for exactly this part.
pub spec fn Layout.means(self, signs: [Sign], word: Voltage?, known: Known, meant: Part) -> Bool {
  value.are_equal(meant.value, value.unit_exponent, figures_of(signs), @exponent + power_of(signs))
    and (word is none or voltage_of(signs) is none or voltage_of(signs) == word)
    and is_higher_of(meant.voltage, voltage_of(signs) else word, known.voltage)
    and match tolerance_of(signs) {
      some((tolerance, sizes)) =>
        sizes.has(meant.value) and meant == Part(meant.value, tolerance, meant.voltage)
      none => meant == Part(meant.value, @tolerance_at(meant.value, known.tolerance), meant.voltage)
    }
}

spec fn is_one_from_each(signs: [Sign], places: [Place]) -> Bool {
  signs.size == places.size and every at, sign in signs { places[at].has(sign) }
}

// Whether a part that's marked with these signs, in this layout, could have been seen that way.
pub spec fn Layout.could_show(self, signs: [Sign], seen: Marking) -> Bool {
  is_one_from_each(signs, @places)
    and seen.style == @style
    and seen.symbols.size == signs.size
    and every at, sign in signs {
      seen.symbols[at].could_be(sign.symbol, sign.is_case_sensitive)
    }
}

// Whether some marking in this layout stands for the part, and could have been seen that way.
pub spec fn Layout.allows(self, seen: Marking, known: Known, meant: Part) -> Bool {
  any signs: List<Sign> {
    @could_show(signs, seen) and @means(signs, seen.voltage_word, known, meant)
  }
}

// Whether `kept` has the meaning of every sign that could have been seen that way, and no other. A
// kept sign's symbol may be left open.
spec fn are_candidates(kept: [Sign], place: [Sign], seen: Symbol) -> Bool {
  none_is_missed = every sign in place {
    if seen.could_be(sign.symbol, sign.is_case_sensitive) {
      any each in kept { each.meaning == sign.meaning }
    }
  }

  none_is_missed and every each in kept {
    any sign in place { stands_for(each, sign, seen) }
  }
}

spec fn stands_for(kept: Sign, sign: Sign, seen: Symbol) -> Bool {
  seen.could_be(sign.symbol, sign.is_case_sensitive)
    and (kept == sign
      or (seen == :unreadable and kept == Sign { ..left_open, meaning: sign.meaning }))
}

// Returns the signs of a place that agree with what was seen there.
fn candidates(place: [Sign], seen: Symbol) -> List<Sign> {
  claim are_candidates(result, place, seen)

  if seen == :unreadable {
    // There's no use in guessing at a place that has no bearing on the part.
    if place.size > 1 and place.all(sign => sign.meaning == :nothing) { return [left_open] }

    return copy place
  }

  place.filter(sign => {
    if sign.is_case_sensitive { return sign.symbol == seen }
    sign.symbol.upper_case() == seen.upper_case()
  })
}

// Returns each way to pick one sign for every place.
fn combinations(choices: [Place]) -> List<List<Sign>> {
  claim every signs: List<Sign> { result.has(signs) == is_one_from_each(signs, choices) }

  var picked: List<List<Sign>> = [[]]
  for place in choices { picked = extended(picked, place) }

  picked
}

// Returns each start followed by each of the signs.
fn extended(starts: [List<Sign>], place: [Sign]) -> List<List<Sign>> {
  claim every signs: List<Sign> {
    result.has(signs)
      == (signs.size > 0
        and starts.has(signs[..signs.size - 1])
        and place.has(signs[signs.size - 1]))
  }

  starts.flat_map(start => place.map(sign => start + [sign]))
}

// A known tolerance is used if no sign gives one, but it never loosens the scheme's own.
// Returns none if the value is too large to hold, as 47000G is, if the tolerance sign isn't used on
// a part of that size, or if a sign and the voltage word disagree.
fn Layout.part_for(self, signs: [Sign], word: Voltage? = none, known: Known = Known {}) -> Part? {
  claim every meant: Part { (result == meant) == @means(signs, word, known, meant) }

  var figures = 0, exponent = @exponent
  var marked: Tolerance? = none, sizes = Sizes.any, coded: Voltage? = none
  for at, sign in signs {
    invariant figures == figures_of(signs[..at]) and exponent == @exponent + power_of(signs[..at])
    invariant coded == voltage_of(signs[..at])
    invariant match tolerance_of(signs[..at]) {
      some((meant, used_on)) => marked == meant and sizes == used_on
      none => marked is none and sizes == :any
    }

    match sign.meaning {
      :digit(digit) => figures = figures * 10 + digit
      :figures(all) => figures = all
      :power(power) => exponent += power
      :tolerance(meant, used_on) => {
        marked = meant
        sizes = used_on
      }
      :voltage(meant) => coded = meant
      :nothing => {}
    }
  }

  nominal = try value.exact(figures, exponent)
  if not sizes.has(nominal) { return none }
  if word is not none and coded is not none and coded != word { return none }
  rated = voltage.at_least(coded else word, known.voltage)
  if marked is not none or known.tolerance is none {
    return Part(nominal, marked else @tolerance, rated)
  }

  (given, implied) = (Part(nominal, known.tolerance, rated), Part(nominal, @tolerance, rated))
  if @tolerance is none or given.lies_within(implied) { given } else { implied }
}

fn Layout.marking_for(self, signs: [Sign], voltage_word: Voltage?) -> Marking {
  Marking { style: @style, symbols: signs.map(sign => sign.symbol), voltage_word }
}

pub fn Layout.read(self, seen: Marking, known: Known) -> List<Decoded> {
  claim every meant: Part {
    if @allows(seen, known, meant) {
      any decoded in result { decoded.part == meant }
    }
  }

  claim every decoded in result {
    @allows(seen, known, decoded.part)
      and @allows(decoded.marking, known, decoded.part)
      and seen.could_be(decoded.marking)
  }

  if @style != seen.style or @places.size != seen.symbols.size { return [] }
  var choices = List<Place>()
  for at, place in @places {
    invariant choices.size == at

    kept = candidates(place, seen.symbols[at])
    if kept.is_empty() { return [] }

    choices.push(kept)
  }

  picks = combinations(choices)
  found = picks.filter_map(signs => {
    meant = try @part_for(signs, seen.voltage_word, known)
    Decoded { part: meant, marking: @marking_for(signs, seen.voltage_word) }
  })

  // Every marking that fits has a pick with its meanings, and every pick has such a marking.
  prove every meant: Part {
    if @allows(seen, known, meant) {
      any signs in picks { @means(signs, seen.voltage_word, known, meant) }
    }
  } by {
    some_pick_means(self, seen, known, choices, picks, meant)
  }

  prove every signs in picks {
    every decoded in found {
      if @means(signs, seen.voltage_word, known, decoded.part)
          and @spells(signs, seen.voltage_word, decoded.marking) {
        @allows(seen, known, decoded.part)
          and @allows(decoded.marking, known, decoded.part)
          and seen.could_be(decoded.marking)
      }
    }
  } by {
    pick_is_allowed(self, seen, known, choices, signs, decoded)
  }

  prove every decoded in found {
    any signs in picks {
      @means(signs, seen.voltage_word, known, decoded.part)
        and @spells(signs, seen.voltage_word, decoded.marking)
    }
  }

  found
}

// Picks the signs that come nearest to saying figures × 10^power, though they may not say it.
fn Layout.propose(self, figures: Int, power: Int, wanted: Part) -> List<Sign>? {
  var signs = List<Sign>(), rest = figures
  for place in reverse @places {
    if wanted.tolerance is none and place[0].meaning is :tolerance(_, _) {
      signs.push(left_open)
      continue
    }

    sign = try place.first_where(each => match each.meaning {
      :digit(digit) => digit == rest % 10
      :figures(all) => all == rest
      :power(given) => given == power
      :tolerance(meant, sizes) => wanted.tolerance == meant and sizes.has(wanted.value)
      :voltage(meant) => wanted.voltage == meant
      :nothing => true
    })

    if sign.meaning is :digit(_) { rest /= 10 }
    signs.push(sign)
  }

  signs.reversed()
}

fn Layout.powers(self) -> List<Int> {
  multiplier = @places.first_where(place => place[0].meaning is :power(_)) else return [0]
  multiplier.filter_map(sign => if sign.meaning is :power(power) { power } else { none })
}

// Returns signs that mean exactly the wanted value, and its tolerance too if it has one.
fn Layout.signs_for(self, wanted: Part) -> List<Sign>? {
  claim if result is some(signs) {
    @part_for(signs) is some(meant)
      and meant.value == wanted.value
      and (wanted.tolerance is none or meant.tolerance == wanted.tolerance)
  }

  number = value.scientific(wanted.value)
  for power in @powers() {
    // This saves time, by passing over a power that needs more zeros than there are places.
    zeros = number.exponent - (@exponent + power)
    if number.figures != 0 and not (0 <= zeros <= @places.size) { continue }

    count = number.count_of(@exponent + power) else continue
    figures = Int.of(count) else continue
    signs = @propose(figures, power, wanted) else continue
    meant = @part_for(signs) else continue
    if meant.value != wanted.value { continue }
    if wanted.tolerance is none or meant.tolerance == wanted.tolerance { return signs }
  }

  none
}

// If the part has no tolerance, a place for one is written as a question mark. Printed characters
// that don't say its voltage get it as a word.
pub fn Layout.write(self, wanted: Part) -> Marking? {
  signs = try @signs_for(wanted)
  needs_word = @style == :printed and not signs.any(sign => sign.meaning is :voltage(_))
  @marking_for(signs, if needs_word { wanted.voltage } else { none })
}
