// A short way to write the forms of printed markings, and the shapes that both kinds of part use.
import ./form { Form, Scheme }
import ./layout { Layout, Place, Sign }

pub fn digit_place(low: Int, high: Int) -> Place {
  List.filled_by(high - low + 1, at => Sign {
    symbol: :character(u8('0' + low + at)),
    meaning: :digit(low + at),
  })
}

// Each of the characters stands for the power of ten at the same position.
pub fn power_place(characters: Str, powers: [Int]) -> Place {
  require characters.size == powers.size

  List.filled_by(powers.size, at => Sign {
    symbol: :character(characters[at]),
    meaning: :power(powers[at]),
  })
}

// Builds a layout from a template, which has a character for each place:
//   N  a digit from 1 to 9          .  a point
//   D  any digit                    P  one of `powers`, which also stands for the point
//   0  a zero                       X  one of `powers`, as a multiplier
//   F  the F of farads
fn from_template(template: Str, powers: Place, exponent: Int) -> Layout {
  var layout = Layout { places: [], exponent }, is_fraction = false
  for c in template.bytes {
    layout.places.push(match c {
      'N' => digit_place(1, 9)
      'D' => digit_place(0, 9)
      '0' => digit_place(0, 0)
      '.' | 'F' => [Sign { symbol: :character(c), meaning: :nothing }]
      'P' | 'X' => powers
      else => panic("a template has an unknown place")
    })

    if is_fraction and c is 'N' | 'D' | '0' { layout.exponent -= 1 }
    if c is '.' | 'P' { is_fraction = true }
  }

  layout
}

// `templates` has spaces between its templates.
pub fn forms(scheme: Scheme, templates: Str, powers: Place = [], exponent: Int = 0) -> List<Form> {
  templates.words().map(template => Form(scheme, from_template(template, powers, exponent)))
}

pub fn each_with_suffix(templates: Str, suffix: Str) -> Text {
  templates.words().map(template => template + suffix).join(" ")
}

pub const r_point: Place = power_place("R", [0])
pub const digit_powers: Place = power_place("0123456789", [0, 1, 2, 3, 4, 5, 6, 7, 8, 9])

// These are the shapes of a number that has up to three significant figures, with up to seven
// digits before its point and six after. The best to write come first.
const decimals =
  "N.D ND.D N.DD 0.D 0.DD 0.DDD .D .DD .DDD .0DDD 0.0DDD .00DDD 0.00DDD .000DDD 0.000DDD"

pub const numbers = "N ND NDD {decimals} NDD0 NDD00 NDD000 NDD0000"

const letter_codes = "NPD NDP NDDP NDPD NPDD 0P PDD PDDD P0DDD NP PD 0PD 0PDD 0PDDD NDD0P "
  + "NDD00P NDD000P NDD0000P P00DDD P000DDD 0P0DDD 0P00DDD 0P000DDD"

// The letter stands for the point, or follows a number that has one. `except` is a template to
// leave out.
pub fn letter_forms(scheme: Scheme, letters: Place, except: Str = "") -> List<Form> {
  all = "{letter_codes} {each_with_suffix(decimals, "X")}"
  forms(scheme, all.words().filter(template => template != except).join(" "), letters)
}
