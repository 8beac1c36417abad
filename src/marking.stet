// What's on a part, one symbol for each place.

pub type Symbol = unreadable | character(u8)
pub type Marking = List<Symbol>

pub type Error = empty | bad_character(Char)

pub Error is Shown {
  fn text(self) -> Text {
    match self {
      :empty => "the marking is empty"
      :bad_character(c) => "a marking has only letters, digits, points and ?, and not '{c}'"
    }
  }
}

// Micro is held as u, which is how most people type it.
fn parse_character(c: Char) -> Symbol {
  match c {
    '?' => :unreadable
    'µ' | 'μ' => :character('u')
    '0'..='9' | 'a'..='z' | 'A'..='Z' | '.' => :character(u8(Int(c)))
    else => fail Error.bad_character(c)
  }
}

pub fn parse(typed: Str) -> Marking {
  if typed.is_blank() { fail Error.empty }
  typed.trim().char_list().map(c => parse_character(c))
}

pub fn Symbol.upper_case(self) -> Symbol {
  if self is :character(c) { :character(c.upper_ascii()) } else { self }
}

fn Symbol.text(self) -> Text {
  match self {
    :unreadable => "?"
    :character('u') => "µ"
    :character(c) => "{Char(c)}"
  }
}

pub fn text(marking: [Symbol]) -> Text { marking.map(symbol => symbol.text()).join("") }

expect text(parse(" 4?7K ")) == "4?7K"
expect text(parse("4u7")) == "4µ7"
expect parse("4µ7") == parse("4μ7")
expect parse(" ") fails :empty
expect parse("47Ω") fails :bad_character('Ω')
