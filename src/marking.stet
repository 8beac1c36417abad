// What's on a part, one symbol for each place.
import ./voltage { Voltage }

// The first ten are in the order of the digits that they stand for.
pub type Color =
  | black
  | brown
  | red
  | orange
  | yellow
  | green
  | blue
  | violet
  | gray
  | white
  | gold
  | silver
  | pink

pub type Symbol = unreadable | character(u8) | band(Color)
pub type Style = printed | bands

pub data Marking {
  style: Style,
  symbols: List<Symbol>,
  voltage_word: Voltage? = none,  // what a second word says, as in 100 6V
}

pub type Error =
  | empty
  | bad_character(Char)
  | bad_color(Text)
  | bad_voltage(Text)
  | unreadable_voltage

pub Error is Shown {
  fn text(self) -> Text {
    match self {
      :empty => "the marking is empty"
      :bad_character(c) => "a marking has only letters, digits, points and ?, and not '{c}'"
      :bad_color(word) => "'{word}' isn't a band's color. The colors are {color_names()}"
      :bad_voltage(word) => voltage.complaint(word)
      :unreadable_voltage => "a voltage word can't have a ?. Leave it off if you can't read it"
    }
  }
}

fn color_names() -> Text { Color.all.map(color => color.name).join(", ") }

fn parse_color(word: Str) -> Color? {
  name = word.lower_ascii()
  if name == "grey" { :gray } else if name == "purple" { :violet } else { Color.from_name(name) }
}

fn parse_band(word: Str) -> Symbol {
  if word == "?" { return :unreadable }
  :band(parse_color(word) else fail Error.bad_color(word))
}

// Micro is held as u, which is how most people type it.
fn parse_character(c: Char) -> Symbol {
  match c {
    '?' => :unreadable
    'µ' | 'μ' => :character('u')
    '0'..='9' | 'a'..='z' | 'A'..='Z' | '.' => :character(u8(Int(c)))
    else => fail Error.bad_character(c)
  }
}

fn parse_printed(word: Str) -> Marking {
  Marking { style: :printed, symbols: word.char_list().map(c => parse_character(c)) }
}

fn parse_voltage_word(word: Str) -> Voltage {
  if word.has('?') { fail Error.unreadable_voltage }
  if not word.upper_ascii().has('V') { fail Error.bad_voltage(word) }
  voltage.parse(word) else fail Error.bad_voltage(word)
}

// Whether several words are meant for bands, though they may be misspelled.
fn look_like_bands(words: [Str]) -> Bool {
  words.any(word => parse_color(word) is not none)
    or words.all(word => word == "?" or word.bytes.all(c => c.is_letter()))
}

const separators = ascii_set(" \t,-")

// One word that isn't a color is printed characters, and a voltage word may follow it. Anything
// else is bands.
pub fn parse(typed: Str) -> Marking {
  words = typed.split_in(separators).filter(word => not word.is_empty())
  if words.is_empty() { fail Error.empty }

  // Only a space comes before a voltage word, or 6,3V would be taken for 3 V.
  if typed.words().list() is [first, second] and words.size > 1 and not look_like_bands(words) {
    return Marking { ..parse_printed(first), voltage_word: parse_voltage_word(second) }
  }

  if words.size > 1 or parse_color(words[0]) is not none {
    return Marking { style: :bands, symbols: words.map(word => parse_band(word)) }
  }

  parse_printed(typed.trim())
}

// Whether a place that was seen as this could really have `actual` in it.
pub spec fn Symbol.could_be(self, actual: Symbol, is_case_sensitive: Bool) -> Bool {
  if self == :unreadable or self == actual { return true }
  (:character(a), :character(b)) = (self, actual) else return false
  not is_case_sensitive and 'A' <= min(a, b) <= 'Z' and max(a, b) - min(a, b) == 'a' - 'A'
}

// Whether `actual` has what was seen in every readable place, in either case.
pub spec fn Marking.could_be(self, actual: Marking) -> Bool {
  @style == actual.style
    and @voltage_word == actual.voltage_word
    and @symbols.size == actual.symbols.size
    and every at, symbol in @symbols { symbol.could_be(actual.symbols[at], false) }
}

pub fn Symbol.upper_case(self) -> Symbol {
  if self is :character(c) { :character(c.upper_ascii()) } else { self }
}

fn Symbol.text(self) -> Text {
  match self {
    :unreadable => "?"
    :character('u') => "µ"
    :character(c) => "{Char(c)}"
    :band(color) => color.name
  }
}

pub fn Marking.text(self) -> Text {
  places = @symbols.map(symbol => symbol.text()).join(if @style == :bands { "-" } else { "" })
  if @voltage_word is some(rated) { "{places} {voltage.in_volts(rated)}V" } else { places }
}

expect parse(" 4?7K ").text() == "4?7K"
expect parse("4u7").text() == "4µ7"
expect parse("4µ7") == parse("4μ7")
expect parse("Red, grey purple-?").text() == "red-gray-violet-?"
expect parse("black").style == :bands
expect parse("? ? ?").style == :bands
expect parse("???").style == :printed
expect parse(" ") fails :empty
expect parse("47Ω") fails :bad_character('Ω')
expect parse("red beige red") fails :bad_color("beige")

test "a second word after printed characters is a voltage" {
  expect parse(each("4?7 6V3", " 4?7\t 6.3v ")).text() == "4?7 6.3V"
  expect parse("? 1kV") == Marking { style: :printed, symbols: [:unreadable], voltage_word: 10_000 }
  expect parse(each("104 ?", "104 1?V", "104 16?", "? ?V", "??? ?")) fails :unreadable_voltage
  expect parse("104 {each("16", "1k", "V", "250VAC", "0V", "-16V", "6,3V")}") fails :bad_voltage(_)
}

test "bands take no voltage word, and only a space comes before one" {
  expect parse(each("? ?", "red ?", "? red", "?-? ?", "red, red-?")).style == :bands
  expect parse(each("red 16V", "red red red 16V", "red-red-red 16V")) fails :bad_color("16V")
  expect parse(each("rde blak", "rde ?")) fails :bad_color("rde")
  expect parse(each("104 16 V", "104 16V 16V", "104-16V", "104,3V")) fails :bad_color("104")
}

test "each printed character becomes one place, in order" {
  typed = ".0123456789?ABCDEFGHIJKLMNOPQRSTUVWXYZabcdefghijklmnopqrstuvwxyz"
  expect parse(typed).symbols
    == typed.bytes.map(c => if c == '?' { Symbol.unreadable } else { :character(c) })
}
