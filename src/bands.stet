// The layouts of color bands. A band after the tolerance is a capacitor's voltage, or a resistor's
// temperature coefficient, which isn't decoded.
import ./layout { Layout, Place, Sign }
import ./marking { Color }
import ./part
import ./tolerance_codes
import ./voltage_codes

fn digit_band(lowest: Int) -> Place {
  List.filled_by(10 - lowest, at => Sign {
    symbol: :band(Color.all[lowest + at]),
    meaning: :digit(lowest + at),
  })
}

fn power(color: Color, exponent: Int) -> Sign {
  Sign { symbol: :band(color), meaning: :power(exponent) }
}

fn powers_up_to(highest: Int) -> Place {
  List.filled_by(highest + 1, at => power(Color.all[at], at))
}

fn undecoded(colors: [Color]) -> Place {
  colors.map(color => Sign { symbol: :band(color), meaning: :nothing })
}

fn banded(take places: List<Place>, exponent: Int = 0) -> Layout {
  Layout { style: :bands, places, exponent }
}

const first: Place = digit_band(1)
const digit: Place = digit_band(0)

const ohms: Place = powers_up_to(9) + [power(:gold, -1), power(:silver, -2), power(:pink, -3)]
const temperature_coefficient: Place = undecoded(Color.all[..9])

pub const two_figure_resistor: List<Layout> = [
  banded([first, digit, ohms, tolerance_codes.resistor_bands]),
  Layout { ..banded([first, digit, ohms]), tolerance: part.plus_or_minus(200_000) },
  banded([[digit[0]]]),
]

pub const three_figure_resistor: List<Layout> = [
  banded([first, digit, digit, ohms, tolerance_codes.resistor_bands]),
  banded([first, digit, digit, ohms, tolerance_codes.resistor_bands, temperature_coefficient]),
]

const picofarads: Place =
  powers_up_to(6) + [power(:white, -1), power(:gray, -2), power(:gold, -1), power(:silver, -2)]

pub const capacitor: List<Layout> = [
  banded([first, digit, picofarads, tolerance_codes.capacitor_bands], -12),
  banded([first, digit, picofarads], -12),
  banded([first, digit, picofarads, tolerance_codes.capacitor_bands, voltage_codes.bands], -12),
]
