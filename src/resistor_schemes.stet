// The forms that a resistor's marking may have.
import ./bands
import ./form { Form, band_forms, with_tolerance }
import ./layout { Layout, Place, Sign }
import ./part
import ./series
import ./templates { digit_place, digit_powers, forms, letter_forms, numbers, power_place, r_point }
import ./tolerance_codes { resistor_letters }

const prefixes: Place = power_place("RKMGL", [0, 3, 6, 9, -3])

// The two digits number a value of the E96 series from 01 to 96, so each tens digit has a layout.
fn eia_96_form(tens: Int) -> Form {
  units = digit_place(0, 9).filter_map(sign => {
    :digit(digit) = sign.meaning else return none
    Sign { symbol: sign.symbol, meaning: :figures(try series.e96.get(tens * 10 + digit - 1)) }
  })

  places: List<Place> = [
    [Sign { symbol: :character(u8('0' + tens)), meaning: :nothing }],
    units,
    power_place("ABCDEFXYZHSR", [0, 1, 2, 3, 4, 5, -1, -2, -3, 1, -1, -2]),
  ]

  Form(:eia_96, Layout { places, exponent: 0, tolerance: part.plus_or_minus(10_000) })
}

const codes: List<Form> = forms(:three_digit, "000")
  + forms(:three_digit, "NPD PDD", r_point)
  + forms(:three_digit, "NDX", digit_powers)
  + forms(:three_digit, "0D0", exponent: -1)
  + forms(:four_digit, "0000")
  + forms(:four_digit, "NDPD NPDD PDDD", r_point)
  + forms(:four_digit, "NDDX", digit_powers)
  + letter_forms(:letter, prefixes)

// Precision resistors aren't marked with a plain number, so 10C is only an EIA-96 code.
const coarse_letters: Place =
  resistor_letters.filter(sign => sign.symbol is :character('J' | 'K' | 'M'))

// 470K is more often 470 kΩ than 47 Ω ±10%, so that shape comes ahead of the digit codes.
const round_kilohms: List<Form> = forms(:letter, "ND0P", power_place("K", [3]))

// A marking's usual meaning comes from the first of these that fits it.
pub const in_order: List<Form> = round_kilohms
  + with_tolerance(resistor_letters, codes)
  + List.filled_by(10, tens => eia_96_form(tens))
  + with_tolerance(coarse_letters, forms(:number, "0 00 {numbers}"))
  + with_tolerance(resistor_letters, letter_forms(:milliohm, power_place("M", [-3])))
  + band_forms(:two_figure_bands, bands.two_figure_resistor)
  + band_forms(:three_figure_bands, bands.three_figure_resistor)
