// The marking schemes for each kind of part, as lists of layouts.
import ./bands
import ./layout { Layout, Place, Sign }
import ./part
import ./series
import ./tolerance_codes { capacitor_letters, rare_capacitor_letters, resistor_letters }
import ./value { Kind }
import ./voltage_codes { tantalum_letters }

// A scheme isn't suggested for a replacement if its markings are rare, or usually mean something
// else. Suggestions are in this order.
pub table Scheme     | title: Str                          | is_suggested: Bool {
  tantalum           | "tantalum code"                     | true
  voltage_code       | "voltage code"                      | true
  three_digit        | "three-digit code"                  | true
  four_digit         | "four-digit code"                   | true
  letter             | "letter code"                       | true
  eia_96             | "EIA-96 code"                       | true
  eia_198            | "EIA-198 code"                      | true
  with_unit          | "value with its unit"               | true
  number             | "plain number"                      | false
  unit_and_tolerance | "value with its unit and tolerance" | false
  picofarad          | "picofarad code"                    | false
  microfarad         | "microfarad code"                   | false
  millifarad         | "millifarad code"                   | false
  farad              | "farad code"                        | false
  milliohm           | "milliohm code"                     | false
  two_figure_bands   | "two-figure bands"                  | true
  three_figure_bands | "three-figure bands"                | true
}

pub fn Scheme.needs_voltage(self) -> Bool { self is :tantalum | :voltage_code }

pub data Form { scheme: Scheme, layout: Layout }

const pico = -12
const micro = -6

fn digit_place(low: Int, high: Int) -> Place {
  List.filled_by(high - low + 1, at => Sign {
    symbol: :character(u8('0' + low + at)),
    meaning: :digit(low + at),
  })
}

// Each of the characters stands for the power of ten at the same position.
fn power_place(characters: Str, powers: [Int]) -> Place {
  require characters.size == powers.size

  List.filled_by(powers.size, at => Sign {
    symbol: :character(characters[at]),
    meaning: :power(powers[at]),
  })
}

// Builds a layout from a template, which has a character for each place:
//   N  a digit from 1 to 9          .  a point
//   D  any digit                    P  one of `powers`, which also stands for the point
//   0  a zero                       X  one of `powers`, as a multiplier
//   F  the F of farads
fn from_template(template: Str, powers: Place, exponent: Int) -> Layout {
  var layout = Layout { places: [], exponent }, is_fraction = false
  for c in template.bytes {
    layout.places.push(match c {
      'N' => digit_place(1, 9)
      'D' => digit_place(0, 9)
      '0' => digit_place(0, 0)
      '.' | 'F' => [Sign { symbol: :character(c), meaning: :nothing }]
      'P' | 'X' => powers
      else => panic("a template has an unknown place")
    })

    if is_fraction and c is 'N' | 'D' | '0' { layout.exponent -= 1 }
    if c is '.' | 'P' { is_fraction = true }
  }

  layout
}

// `templates` has spaces between its templates.
fn forms(scheme: Scheme, templates: Str, powers: Place = [], exponent: Int = 0) -> List<Form> {
  templates.words()
    .map(template => Form { scheme, layout: from_template(template, powers, exponent) })
}

fn band_forms(scheme: Scheme, layouts: [Layout]) -> List<Form> {
  layouts.map(layout => Form { scheme, layout })
}

fn Form.followed_by(self, last: Place) -> Form {
  Form { ..self, layout: Layout { ..@layout, places: @layout.places + [last] } }
}

fn Form.after(self, first: List<Place>) -> Form {
  Form { ..self, layout: Layout { ..@layout, places: first + @layout.places } }
}

fn in_one_case(place: Place) -> Place {
  place.map(sign => Sign { ..sign, is_case_sensitive: true })
}

fn Form.case_sensitive(self) -> Form {
  Form {
    ..self,
    layout: Layout { ..@layout, places: @layout.places.map(place => in_one_case(place)) },
  }
}

// Returns each form as it is, and then with a tolerance letter at its end.
fn with_tolerance(letters: Place, plain: List<Form>) -> List<Form> {
  plain.flat_map(form => [form, form.followed_by(letters)])
}

fn each_with_suffix(templates: Str, suffix: Str) -> Text {
  templates.words().map(template => template + suffix).join(" ")
}

const resistor_prefixes: Place = power_place("RKMGL", [0, 3, 6, 9, -3])
const capacitor_prefixes: Place = power_place("pnu", [pico, -9, micro])
const milli: Place = power_place("m", [-3])
const r_point: Place = power_place("R", [0])
const digit_powers: Place = power_place("0123456789", [0, 1, 2, 3, 4, 5, 6, 7, 8, 9])

// Ceramic capacitors use 8 and 9 for small values, while tantalum ones keep them as powers. An 8 is
// more often a power, and a 9 more often a tenth.
const capacitor_digit_powers: Place = power_place("9", [-1]) + digit_powers + power_place("8", [-2])

// The two digits number a value of the E96 series from 01 to 96, so each tens digit has a layout.
fn eia_96_form(tens: Int) -> Form {
  units = digit_place(0, 9).filter_map(sign => {
    :digit(digit) = sign.meaning else return none
    Sign { symbol: sign.symbol, meaning: :figures(try series.e96.get(tens * 10 + digit - 1)) }
  })

  places: List<Place> = [
    [Sign { symbol: :character(u8('0' + tens)), meaning: :nothing }],
    units,
    power_place("ABCDEFXYZHSR", [0, 1, 2, 3, 4, 5, -1, -2, -3, 1, -1, -2]),
  ]

  Form {
    scheme: :eia_96,
    layout: Layout { places, exponent: 0, tolerance: part.plus_or_minus(10_000) },
  }
}

// A letter gives the figures. The capitals are the E24 series, and the small letters fill its gaps.
fn eia_198_form() -> Form {
  letters = "ABCDEFGHJKLMNPQRSTUVWXYZabdefmnty"
  figures = series.e24 + [250, 350, 400, 450, 500, 600, 700, 800, 900]
  first = List.filled_by(letters.size, at => Sign {
    symbol: :character(letters[at]),
    meaning: :figures(figures[at]),
  })

  places: List<Place> = [first, power_place("0123456789", [0, 1, 2, 3, 4, 5, 6, 7, 8, -1])]
  Form { scheme: :eia_198, layout: Layout { places, exponent: pico - 2 } }.case_sensitive()
}

// These are the shapes of a number that has up to three significant figures, with up to seven
// digits before its point and six after. The best to write come first.
const decimals =
  "N.D ND.D N.DD 0.D 0.DD 0.DDD .D .DD .DDD .0DDD 0.0DDD .00DDD 0.00DDD .000DDD 0.000DDD"

const numbers = "N ND NDD {decimals} NDD0 NDD00 NDD000 NDD0000"

const letter_codes = "NPD NDP NDDP NDPD NPDD 0P PDD PDDD P0DDD NP PD 0PD 0PDD 0PDDD NDD0P "
  + "NDD00P NDD000P NDD0000P P00DDD P000DDD 0P0DDD 0P00DDD 0P000DDD"

// The letter stands for the point, or follows a number that has one.
fn letter_forms(scheme: Scheme, letters: Place) -> List<Form> {
  forms(scheme, "{letter_codes} {each_with_suffix(decimals, "X")}", letters)
}

fn unit_forms(scheme: Scheme, prefixes: Place = capacitor_prefixes) -> List<Form> {
  forms(scheme, each_with_suffix(numbers, "XF"), prefixes)
}

const resistor_codes: List<Form> = forms(:three_digit, "000")
  + forms(:three_digit, "NPD PDD", r_point)
  + forms(:three_digit, "NDX", digit_powers)
  + forms(:three_digit, "0D0", exponent: -1)
  + forms(:four_digit, "0000")
  + forms(:four_digit, "NDPD NPDD PDDD", r_point)
  + forms(:four_digit, "NDDX", digit_powers)
  + letter_forms(:letter, resistor_prefixes)

// Precision resistors aren't marked with a plain number, so 10C is only an EIA-96 code.
const coarse_letters: Place =
  resistor_letters.filter(sign => sign.symbol is :character('J' | 'K' | 'M'))

// 470K is more often 470 kΩ than 47 Ω ±10%, so that shape comes ahead of the digit codes.
const round_kilohms: List<Form> = forms(:letter, "ND0P", power_place("K", [3]))

const resistor_forms: List<Form> = round_kilohms
  + with_tolerance(resistor_letters, resistor_codes)
  + List.filled_by(10, tens => eia_96_form(tens))
  + with_tolerance(coarse_letters, forms(:number, "0 00 {numbers}"))
  + with_tolerance(resistor_letters, letter_forms(:milliohm, power_place("M", [-3])))
  + band_forms(:two_figure_bands, bands.two_figure_resistor)
  + band_forms(:three_figure_bands, bands.three_figure_resistor)

const capacitor_three_digits: List<Form> = forms(:three_digit, "NDX", capacitor_digit_powers, pico)
  + forms(:three_digit, "0N0", exponent: pico - 1)

const capacitor_digit_codes: List<Form> =
  forms(:three_digit, "NPD PDD 0PD", r_point, pico) + capacitor_three_digits

const other_capacitor_codes: List<Form> = letter_forms(:letter, capacitor_prefixes)
  + forms(:number, numbers, exponent: pico)
  + letter_forms(:picofarad, power_place("R", [pico]))
  + forms(:microfarad, numbers, exponent: micro)
  + letter_forms(:microfarad, power_place("R", [micro]))
  + forms(:microfarad, "NDX", digit_powers[..3], micro)
  + forms(:microfarad, "0N0", exponent: micro - 1)

// An m or an F and one digit is left to EIA-198, or 0.3 F would outrank the 5 nF that f3 means.
fn large_letter_forms(scheme: Scheme, letter: Place) -> List<Form> {
  eia_198_shape: List<Place> = [letter, digit_place(0, 9)]
  letter_forms(scheme, letter).filter(form => form.layout.places != eia_198_shape)
}

// Only a small m means milli, since an M is a tolerance, and an old part's MF is microfarads.
fn millifarad_forms() -> List<Form> {
  with_tolerance(
    capacitor_letters,
    unit_forms(:millifarad, milli) + large_letter_forms(:millifarad, milli),
  ).map(form => form.case_sensitive())
}

// Puts the F of farads after each form whose prefix stands for the point, as in 4u7F.
fn with_unit_after_fraction(codes: List<Form>) -> List<Form> {
  codes
    .filter(form => form.layout.places.last()?.first()?.meaning is some(:digit(_)))
    .map(form => form.followed_by([Sign { symbol: :character('F'), meaning: :nothing }]))
}

// Only a capital is a tolerance here, so that the everyday 100n and 100p keep their one meaning.
const rare_tolerance_codes: List<Form> =
  capacitor_three_digits.map(form => form.followed_by(in_one_case(rare_capacitor_letters)))

const three_digit_codes: List<Form> = with_tolerance(capacitor_letters, capacitor_digit_codes)

fn voltage_code_forms(prefix: List<Place>) -> List<Form> {
  (three_digit_codes + rare_tolerance_codes).map(form => Form {
    ..form.after(prefix),
    scheme: :voltage_code,
  })
}

// The letter is best written after the digits.
fn tantalum_forms(powers: Place) -> List<Form> {
  forms(:tantalum, "NDX", powers, pico)
    .flat_map(form => [form.followed_by(tantalum_letters), form.after([copy tantalum_letters])])
}

const tantalum_from_10_uf: List<Form> = tantalum_forms(power_place("678", [6, 7, 8]))
const tantalum_below_10_uf: List<Form> = tantalum_forms(power_place("45", [4, 5]))

// The unit comes before the letter code, so that the F in 100nF is first taken for farads. After a
// fraction it comes later, so that the F in 4u7F is first a tolerance.
const capacitor_forms: List<Form> = tantalum_from_10_uf
  + three_digit_codes
  + [eia_198_form()]
  + unit_forms(:with_unit)
  + unit_forms(:unit_and_tolerance).map(form => form.followed_by(capacitor_letters))
  + with_tolerance(capacitor_letters, other_capacitor_codes)
  + millifarad_forms()
  + with_tolerance(capacitor_letters, large_letter_forms(:farad, power_place("F", [0])))
  + with_unit_after_fraction(letter_forms(:with_unit, capacitor_prefixes))
  + with_unit_after_fraction(large_letter_forms(:millifarad, milli))
    .map(form => form.case_sensitive())
  + rare_tolerance_codes
  + voltage_codes.prefixes.flat_map(prefix => voltage_code_forms(prefix))
  + tantalum_below_10_uf
  + band_forms(:two_figure_bands, bands.capacitor)

// The forms are in order from the most usual scheme to the least.
pub fn forms_for(kind: Kind) -> [Form] {
  match kind {
    :resistor => resistor_forms[..]
    :capacitor => capacitor_forms[..]
  }
}
