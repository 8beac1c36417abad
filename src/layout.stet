// A layout is one shape of marking, such as two digits and then a multiplier. It lists what may
// stand in each place, and what that means there.
import ./marking { Marking, Symbol }
import ./part { Part, Tolerance }
import ./value { Value }

// A capacitor's tolerance code can mean picofarads on a small one, and a percentage on a large one.
pub type Sizes = any | up_to_10_pf | from_10_pf

const ten_pf: Value = 10_000_000

fn Sizes.has(self, size: Value) -> Bool {
  match self {
    :any => true
    :up_to_10_pf => size <= ten_pf
    :from_10_pf => size >= ten_pf
  }
}

pub type Meaning =
  | digit(Int)  // adds a digit to the end of the figures
  | power(Int)  // multiplies by this power of ten
  | tolerance(Tolerance, Sizes)
  | nothing

pub data Sign { symbol: Symbol, meaning: Meaning }
pub type Place = List<Sign>

// The figures count 10^exponent ohms or farads, before any sign multiplies them.
pub data Layout { places: List<Place>, exponent: Int }

// A marking with its unreadable places filled in, and the part that it stands for.
pub data Decoded { marking: Marking, part: Part }

fn Sign.fits(self, seen: Symbol) -> Bool {
  seen == :unreadable or seen.upper_case() == @symbol.upper_case()
}

// Returns each way to put a sign in every place that agrees with what was seen there.
fn fillings(places: [Place], seen: [Symbol]) -> List<List<Sign>> {
  if places.size != seen.size { return [] }
  var filled: List<List<Sign>> = [[]]
  for at, place in places {
    signs = place.filter(sign => sign.fits(seen[at]))
    filled = filled.flat_map(start => signs.map(sign => start + [sign]))
  }

  filled
}

// Returns none if the tolerance sign isn't used on a part of that size.
fn Layout.part_for(self, signs: [Sign]) -> Part? {
  var figures = 0, exponent = @exponent, tolerance: Tolerance? = none, sizes = Sizes.any
  for sign in signs {
    match sign.meaning {
      :digit(digit) => figures = figures * 10 + digit
      :power(power) => exponent += power
      :tolerance(meant, used_on) => {
        tolerance = meant
        sizes = used_on
      }
      :nothing => {}
    }
  }

  nominal = value.exact(figures, exponent) else panic("every layout's values can be held")
  if sizes.has(nominal) { Part(nominal, tolerance) } else { none }
}

pub fn Layout.read(self, seen: [Symbol]) -> List<Decoded> {
  fillings(@places, seen).filter_map(signs => {
    Decoded { part: try @part_for(signs), marking: signs.map(sign => sign.symbol) }
  })
}
