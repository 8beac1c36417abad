// A layout is one shape of marking, such as two digits and then a multiplier. It lists what may
// stand in each place, and what that means there.
import ./marking { Marking, Style, Symbol }
import ./part { Part, Tolerance }
import ./value { Value }

// A capacitor's tolerance code can mean picofarads on a small one, and a percentage on a large one.
pub type Sizes = any | up_to_10_pf | from_10_pf

const ten_pf: Value = 10_000_000

fn Sizes.has(self, size: Value) -> Bool {
  match self {
    :any => true
    :up_to_10_pf => size <= ten_pf
    :from_10_pf => size >= ten_pf
  }
}

pub type Meaning =
  | digit(Int)    // adds a digit to the end of the figures
  | figures(Int)  // gives all of the figures
  | power(Int)    // multiplies by this power of ten
  | tolerance(Tolerance, Sizes)
  | nothing

pub data Sign { symbol: Symbol, meaning: Meaning }
pub type Place = List<Sign>

const left_open = Sign { symbol: :unreadable, meaning: :nothing }

// The figures count 10^exponent ohms or farads, before any sign multiplies them.
pub data Layout {
  style: Style = :printed,
  places: List<Place>,
  exponent: Int,
  tolerance: Tolerance? = none,  // what the scheme implies, if no sign gives one
  is_case_sensitive: Bool = false,
}

// A marking with its unreadable places filled in, and the part that it stands for.
pub data Decoded { marking: Marking, part: Part }

// Returns the signs of a place that agree with what was seen there.
fn Layout.candidates(self, place: [Sign], seen: Symbol) -> List<Sign> {
  if seen == :unreadable {
    // There's no use in guessing at a place that has no bearing on the part.
    if place.size > 1 and place.all(sign => sign.meaning == :nothing) { return [left_open] }
    return copy place
  }

  if @is_case_sensitive { return place.filter(sign => sign.symbol == seen) }
  place.filter(sign => sign.symbol.upper_case() == seen.upper_case())
}

// Returns each way to pick one sign for every place.
fn combinations(choices: [Place]) -> List<List<Sign>> {
  var picked: List<List<Sign>> = [[]]
  for signs in choices {
    picked = picked.flat_map(start => signs.map(sign => start + [sign]))
  }

  picked
}

// `known` is the tolerance to use if no sign gives one. Returns none if the value is too large to
// hold, as 47000G is, or if the tolerance sign isn't used on a part of that size.
fn Layout.part_for(self, signs: [Sign], known: Tolerance? = none) -> Part? {
  var figures = 0, exponent = @exponent
  var tolerance = known else @tolerance, sizes = Sizes.any
  for sign in signs {
    match sign.meaning {
      :digit(digit) => figures = figures * 10 + digit
      :figures(all) => figures = all
      :power(power) => exponent += power
      :tolerance(meant, used_on) => {
        tolerance = meant
        sizes = used_on
      }
      :nothing => {}
    }
  }

  nominal = try value.exact(figures, exponent)
  if sizes.has(nominal) { Part(nominal, tolerance) } else { none }
}

fn Layout.marking_for(self, signs: [Sign]) -> Marking {
  Marking { style: @style, symbols: signs.map(sign => sign.symbol) }
}

pub fn Layout.read(self, seen: Marking, known: Tolerance?) -> List<Decoded> {
  if @style != seen.style or @places.size != seen.symbols.size { return [] }
  choices = List.filled_by(@places.size, at => @candidates(@places[at], seen.symbols[at]))
  combinations(choices).filter_map(signs => {
    Decoded { part: try @part_for(signs, known), marking: @marking_for(signs) }
  })
}

// Picks the signs that come nearest to saying figures × 10^power, though they may not say it.
fn Layout.propose(self, figures: Int, power: Int, wanted: Part) -> List<Sign>? {
  var signs = List<Sign>(), rest = figures
  for place in reverse @places {
    if wanted.tolerance is none and place[0].meaning is :tolerance(_, _) {
      signs.push(left_open)
      continue
    }

    sign = try place.first_where(each => match each.meaning {
      :digit(digit) => digit == rest % 10
      :figures(all) => all == rest
      :power(given) => given == power
      :tolerance(meant, sizes) => wanted.tolerance == meant and sizes.has(wanted.value)
      :nothing => true
    })

    if sign.meaning is :digit(_) { rest /= 10 }
    signs.push(sign)
  }

  signs.reversed()
}

fn Layout.powers(self) -> List<Int> {
  multiplier = @places.first_where(place => place[0].meaning is :power(_)) else return [0]
  multiplier.filter_map(sign => if sign.meaning is :power(power) { power } else { none })
}

// Returns signs that mean exactly the wanted value, and its tolerance too if it has one.
fn Layout.signs_for(self, wanted: Part) -> List<Sign>? {
  claim if result is some(signs) {
    @part_for(signs) is some(meant)
      and meant.value == wanted.value
      and (wanted.tolerance is none or meant.tolerance == wanted.tolerance)
  }

  number = value.scientific(wanted.value)
  for power in @powers() {
    count = number.count_of(@exponent + power) else continue
    figures = Int.of(count) else continue
    signs = @propose(figures, power, wanted) else continue
    meant = @part_for(signs) else continue
    if meant.value != wanted.value { continue }
    if wanted.tolerance is none or meant.tolerance == wanted.tolerance { return signs }
  }

  none
}

// If the part has no tolerance, a place for one is written as a question mark.
pub fn Layout.write(self, wanted: Part) -> Marking? { @marking_for(try @signs_for(wanted)) }
