// The forms that a capacitor's marking may have.
import ./bands
import ./form { Form, Scheme, band_forms, in_one_case, with_tolerance }
import ./layout { Layout, Place, Sign }
import ./series
import ./templates { digit_place, digit_powers, forms, letter_forms, numbers, power_place, r_point }
import ./tolerance_codes { capacitor_letters, rare_capacitor_letters }
import ./voltage_codes { tantalum_letters }

const pico = -12
const micro = -6

const capacitor_prefixes: Place = power_place("pnu", [pico, -9, micro])
const milli: Place = power_place("m", [-3])

// Ceramic capacitors use 8 and 9 for small values, while tantalum ones keep them as powers. An 8 is
// more often a power, and a 9 more often a tenth.
const capacitor_digit_powers: Place = power_place("9", [-1]) + digit_powers + power_place("8", [-2])

// A letter gives the figures. The capitals are the E24 series, and the small letters fill its gaps.
fn eia_198_form() -> Form {
  letters = "ABCDEFGHJKLMNPQRSTUVWXYZabdefmnty"
  figures = series.e24 + [250, 350, 400, 450, 500, 600, 700, 800, 900]
  first = List.filled_by(letters.size, at => Sign {
    symbol: :character(letters[at]),
    meaning: :figures(figures[at]),
  })

  places: List<Place> = [first, power_place("0123456789", [0, 1, 2, 3, 4, 5, 6, 7, 8, -1])]
  Form(:eia_198, Layout { places, exponent: pico - 2 })
}

fn unit_forms(scheme: Scheme, prefixes: Place = capacitor_prefixes) -> List<Form> {
  forms(scheme, templates.each_with_suffix(numbers, "XF"), prefixes)
}

const capacitor_three_digits: List<Form> = forms(:three_digit, "NDX", capacitor_digit_powers, pico)
  + forms(:three_digit, "0N0", exponent: pico - 1)

const capacitor_digit_codes: List<Form> =
  forms(:three_digit, "NPD PDD 0PD", r_point, pico) + capacitor_three_digits

const other_capacitor_codes: List<Form> = letter_forms(:letter, capacitor_prefixes)
  + forms(:number, numbers, exponent: pico)
  + letter_forms(:picofarad, power_place("R", [pico]))
  + forms(:microfarad, numbers, exponent: micro)
  + letter_forms(:microfarad, power_place("R", [micro]))
  + forms(:microfarad, "NDX", digit_powers[..3], micro)
  + forms(:microfarad, "0N0", exponent: micro - 1)

// An m or an F and one digit is left to EIA-198, or 0.3 F would outrank the 5 nF that f3 means.
fn large_letter_forms(scheme: Scheme, letter: Place) -> List<Form> {
  letter_forms(scheme, letter, except: "PD")
}

const millifarad_codes: List<Form> = large_letter_forms(:millifarad, milli)

// Puts the F of farads after each form whose prefix stands for the point, as in 4u7F.
fn with_unit_after_fraction(codes: List<Form>) -> List<Form> {
  codes
    .filter(form => form.layout.places.last()?.first()?.meaning is some(:digit(_)))
    .map(form => form.followed_by([Sign { symbol: :character('F'), meaning: :nothing }]))
}

// Only a capital is a tolerance here, so that the everyday 100n and 100p keep their one meaning.
const rare_tolerance_codes: List<Form> =
  capacitor_three_digits.map(form => form.followed_by(in_one_case(rare_capacitor_letters)))

const three_digit_codes: List<Form> = with_tolerance(capacitor_letters, capacitor_digit_codes)

fn voltage_code_forms(prefix: List<Place>) -> List<Form> {
  (three_digit_codes + rare_tolerance_codes).map(
    form => Form(:voltage_code, form.after(prefix).layout)
  )
}

// The letter is best written after the digits.
fn tantalum_forms(powers: Place) -> List<Form> {
  forms(:tantalum, "NDX", powers, pico)
    .flat_map(form => [form.followed_by(tantalum_letters), form.after([copy tantalum_letters])])
}

const tantalum_from_10_uf: List<Form> = tantalum_forms(power_place("678", [6, 7, 8]))
const tantalum_below_10_uf: List<Form> = tantalum_forms(power_place("45", [4, 5]))

// The unit comes before the letter code, so that the F in 100nF is first taken for farads. After a
// fraction it comes later, so that the F in 4u7F is first a tolerance.
pub const in_order: List<Form> = tantalum_from_10_uf
  + three_digit_codes
  + [eia_198_form()]
  + unit_forms(:with_unit)
  + unit_forms(:unit_and_tolerance).map(form => form.followed_by(capacitor_letters))
  + with_tolerance(capacitor_letters, other_capacitor_codes)
  + with_tolerance(capacitor_letters, unit_forms(:millifarad, milli) + millifarad_codes)
  + with_tolerance(capacitor_letters, large_letter_forms(:farad, power_place("F", [0])))
  + with_unit_after_fraction(letter_forms(:with_unit, capacitor_prefixes))
  + with_unit_after_fraction(millifarad_codes)
  + rare_tolerance_codes
  + voltage_codes.prefixes.flat_map(prefix => voltage_code_forms(prefix))
  + tantalum_below_10_uf
  + band_forms(:two_figure_bands, bands.capacitor)
