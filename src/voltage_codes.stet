// What a capacitor's voltage letter, code or band means.
import ./layout { Place, Sign }
import ./marking { Color, Symbol }
import ./voltage

fn sign(symbol: Symbol, volts: Str?) -> Sign {
  meant = volts.map(written => voltage.parse(written) else panic("a table has a bad voltage"))
  Sign { symbol, meaning: :voltage(meant) }
}

// Each of the characters stands for the voltage at the same position.
fn letter_place(characters: Str, volts: [Str]) -> Place {
  require characters.size == volts.size

  List.filled_by(volts.size, at => sign(:character(characters[at]), volts[at]))
}

// H comes before T, so that it's the one that's written for 50 V.
pub const tantalum_letters: Place = letter_place("eGJACDEVHT", [
  "2.5", "4", "6.3", "10", "16", "20", "25", "35", "50", "50",
]).map(letter => Sign { ..letter, is_case_sensitive: letter.symbol is :character('e' | 'E') })

fn codes_with(digit: u8, letters: Str, volts: Str) -> List<Place> {
  first = Sign { symbol: :character(digit), meaning: :nothing }
  [[first], letter_place(letters, volts.words().list())]
}

// These go from the lowest voltage to the highest, which is the order of readings that tie.
const code_letters = "ABCDEFVGWHJK"

// The two places of a voltage code, such as 2A. What the letter means depends on the digit, so each
// digit has its own pair.
pub const digit_and_letter: List<List<Place>> = [
  codes_with('0', "EGJ", "2.5 4 6.3"),
  codes_with('1', code_letters, "10 12.5 16 20 25 31.5 35 40 45 50 63 80"),
  codes_with('2', code_letters, "100 125 160 200 250 315 350 400 450 500 630 800"),
  codes_with('3', code_letters, "1000 1250 1600 2000 2500 3150 3500 4000 4500 5000 6300 8000"),
]

table band_volts(color: Color) -> Str? {
  :brown  => "100"
  :red    => "250"
  :yellow => "400"
  :blue   => "630"
  _       => none
}

pub const bands: Place = Color.all.map(color => sign(:band(color), band_volts(color)))
