// What's on a part, one symbol for each place.

// The first ten are in the order of the digits that they stand for.
pub type Color =
  | black
  | brown
  | red
  | orange
  | yellow
  | green
  | blue
  | violet
  | gray
  | white
  | gold
  | silver
  | pink

pub type Symbol = unreadable | character(u8) | band(Color)
pub type Style = printed | bands
pub data Marking { style: Style, symbols: List<Symbol> }

pub type Error = empty | bad_character(Char) | bad_color(Text)

pub Error is Shown {
  fn text(self) -> Text {
    match self {
      :empty => "the marking is empty"
      :bad_character(c) => "a marking has only letters, digits, points and ?, and not '{c}'"
      :bad_color(word) => "'{word}' isn't a band's color. The colors are {color_names()}"
    }
  }
}

fn color_names() -> Text { Color.all.map(color => color.name).join(", ") }

fn parse_color(word: Str) -> Color? {
  name = word.lower_ascii()
  if name == "grey" { :gray } else if name == "purple" { :violet } else { Color.from_name(name) }
}

fn parse_band(word: Str) -> Symbol {
  if word == "?" { return :unreadable }
  :band(parse_color(word) else fail Error.bad_color(word))
}

// Micro is held as u, which is how most people type it.
fn parse_character(c: Char) -> Symbol {
  match c {
    '?' => :unreadable
    'µ' | 'μ' => :character('u')
    '0'..='9' | 'a'..='z' | 'A'..='Z' | '.' => :character(u8(Int(c)))
    else => fail Error.bad_character(c)
  }
}

const separators = ascii_set(" \t,-")

// Several words, or one that's a color, are bands. Any other word is printed characters.
pub fn parse(typed: Str) -> Marking {
  words = typed.split_in(separators).filter(word => not word.is_empty())
  if words.is_empty() { fail Error.empty }
  if words.size > 1 or parse_color(words[0]) is not none {
    return Marking { style: :bands, symbols: words.map(word => parse_band(word)) }
  }

  Marking { style: :printed, symbols: typed.trim().char_list().map(c => parse_character(c)) }
}

// Whether a place that was seen as this could really have `actual` in it.
pub spec fn Symbol.could_be(self, actual: Symbol, is_case_sensitive: Bool) -> Bool {
  if self == :unreadable or self == actual { return true }
  (:character(a), :character(b)) = (self, actual) else return false
  not is_case_sensitive and 'A' <= min(a, b) <= 'Z' and max(a, b) - min(a, b) == 'a' - 'A'
}

// Whether `actual` has what was seen in every readable place, in either case.
pub spec fn Marking.could_be(self, actual: Marking) -> Bool {
  @style == actual.style
    and @symbols.size == actual.symbols.size
    and every at, symbol in @symbols { symbol.could_be(actual.symbols[at], false) }
}

pub fn Symbol.upper_case(self) -> Symbol {
  if self is :character(c) { :character(c.upper_ascii()) } else { self }
}

fn Symbol.text(self) -> Text {
  match self {
    :unreadable => "?"
    :character('u') => "µ"
    :character(c) => "{Char(c)}"
    :band(color) => color.name
  }
}

pub fn Marking.text(self) -> Text {
  @symbols.map(symbol => symbol.text()).join(if @style == :bands { "-" } else { "" })
}

expect parse(" 4?7K ").text() == "4?7K"
expect parse("4u7").text() == "4µ7"
expect parse("4µ7") == parse("4μ7")
expect parse("Red, grey purple-?").text() == "red-gray-violet-?"
expect parse("black").style == :bands
expect parse("? ? ?").style == :bands
expect parse("???").style == :printed
expect parse(" ") fails :empty
expect parse("47Ω") fails :bad_character('Ω')
expect parse("red beige red") fails :bad_color("beige")

test "each printed character becomes one place, in order" {
  typed = ".0123456789?ABCDEFGHIJKLMNOPQRSTUVWXYZabcdefghijklmnopqrstuvwxyz"
  expect parse(typed).symbols
    == typed.bytes.map(c => if c == '?' { Symbol.unreadable } else { :character(c) })
}
