// The forms that a capacitor's marking may have.
import ./bands
import ./form { Form, Scheme, band_forms, in_one_case, with_tolerance }
import ./layout { Layout, Place, Sign }
import ./series
import ./templates { digit_place, digit_powers, forms, letter_forms, numbers, power_place, r_point }
import ./tolerance_codes { capacitor_letters, rare_capacitor_letters }
import ./voltage_codes { tantalum_letters }

// A marking's usual meaning comes from the first of these that fits it. That settles ties between
// readings, and which markings are suggested, so moving a line changes the program's answers.
pub const in_order: List<Form> = [
  // From 10 µF up, a letter after three digits is most often a voltage, so 476J is first 6.3 V.
  tantalum_from_10_uf,
  // 104K is first 100 nF, and only later the plain number 104.
  three_digit_forms,
  // R5 is first 430 nF, and only later 0.5 pF.
  [eia_198_form()],
  // The unit comes before the letter codes, so the F of 100nF is first farads.
  unit_forms(:with_unit, prefixes),
  unit_forms(:unit_and_tolerance, prefixes).map(form => form.followed_by(capacitor_letters)),
  // The smaller units come first, so 0.22F is picofarads, then microfarads, and then farads.
  with_tolerance(capacitor_letters, letter_codes + picofarad_numbers + microfarad_numbers),
  with_tolerance(capacitor_letters, unit_forms(:millifarad, milli) + millifarad_codes),
  with_tolerance(capacitor_letters, farad_codes),
  // After a fraction the unit comes later, so the F of 4u7F or 4m7F is first a tolerance.
  with_unit_after_fraction(letter_forms(:with_unit, prefixes) + millifarad_codes),
  // These come after the letter codes, so 100N is first 100 nF.
  rare_tolerance_forms,
  voltage_codes.digit_and_letter.flat_map(code => voltage_code_forms(code)),
  // Below 10 µF, that letter is most often a tolerance, so 104J is first ±5%.
  tantalum_below_10_uf,
  band_forms(:two_figure_bands, bands.capacitor),
].join([])

const pico = -12
const micro = -6

const prefixes: Place = power_place("pnu", [pico, -9, micro])
const milli: Place = power_place("m", [-3])

// Ceramic capacitors use 8 and 9 for small values, while tantalum ones keep them as powers. An 8 is
// more often a power, and a 9 more often a tenth.
const multipliers: Place = power_place("9", [-1]) + digit_powers + power_place("8", [-2])

// A three-digit code is two figures and a multiplier, as in 104 or 010, or has an R, as in 4R7.
const multiplier_codes: List<Form> =
  forms(:three_digit, "NDX", multipliers, pico) + forms(:three_digit, "0N0", exponent: pico - 1)

const r_point_codes: List<Form> = forms(:three_digit, "NPD PDD 0PD", r_point, pico)

const three_digit_forms: List<Form> =
  with_tolerance(capacitor_letters, r_point_codes + multiplier_codes)

// As in 223H. Only a capital counts, so that the everyday 100n and 100p keep their one meaning.
const rare_tolerance_forms: List<Form> =
  multiplier_codes.map(form => form.followed_by(in_one_case(rare_capacitor_letters)))

// As in 2A104J.
fn voltage_code_forms(code: List<Place>) -> List<Form> {
  (three_digit_forms + rare_tolerance_forms).map(
    form => Form(:voltage_code, form.after(code).layout)
  )
}

// As in 107A or A107. The letter is best written after the digits.
fn tantalum_forms(powers: Place) -> List<Form> {
  forms(:tantalum, "NDX", powers, pico)
    .flat_map(form => [form.followed_by(tantalum_letters), form.after([copy tantalum_letters])])
}

const tantalum_from_10_uf: List<Form> = tantalum_forms(power_place("678", [6, 7, 8]))
const tantalum_below_10_uf: List<Form> = tantalum_forms(power_place("45", [4, 5]))

// As in A5. The letter gives the figures: the capitals are the E24 series, and the small letters
// fill its gaps.
fn eia_198_form() -> Form {
  letters = "ABCDEFGHJKLMNPQRSTUVWXYZabdefmnty"
  figures = series.e24 + [250, 350, 400, 450, 500, 600, 700, 800, 900]
  first = List.filled_by(letters.size, at => Sign {
    symbol: :character(letters[at]),
    meaning: :figures(figures[at]),
  })

  places: List<Place> = [first, power_place("0123456789", [0, 1, 2, 3, 4, 5, 6, 7, 8, -1])]
  Form(:eia_198, Layout { places, exponent: pico - 2 })
}

// As in 100nF.
fn unit_forms(scheme: Scheme, letters: Place) -> List<Form> {
  forms(scheme, templates.each_with_suffix(numbers, "XF"), letters)
}

// As in 4n7 or 100n.
const letter_codes: List<Form> = letter_forms(:letter, prefixes)

// A number that has no prefix, such as 47 or 47R5, may count picofarads or microfarads.
const picofarad_numbers: List<Form> =
  forms(:number, numbers, exponent: pico) + letter_forms(:picofarad, power_place("R", [pico]))

const microfarad_numbers: List<Form> = forms(:microfarad, numbers, exponent: micro)
  + letter_forms(:microfarad, power_place("R", [micro]))
  + forms(:microfarad, "NDX", digit_powers[..3], micro)
  + forms(:microfarad, "0N0", exponent: micro - 1)

// As in 4m7 or 1F5. An m or an F and one digit is left to EIA-198, or 0.3 F would outrank the 5 nF
// that f3 means.
const millifarad_codes: List<Form> = letter_forms(:millifarad, milli, except: "PD")
const farad_codes: List<Form> = letter_forms(:farad, power_place("F", [0]), except: "PD")

// Puts the F of farads after each form whose prefix stands for the point, as in 4u7F.
fn with_unit_after_fraction(codes: List<Form>) -> List<Form> {
  codes
    .filter(form => form.layout.places.last()?.first()?.meaning is some(:digit(_)))
    .map(form => form.followed_by([Sign { symbol: :character('F'), meaning: :nothing }]))
}
