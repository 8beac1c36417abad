// A slow, plain decoder for markings that can be read in full. It shares no table or arithmetic
// with the program. It gives every meaning of a marking and no other, so it finds a reading that's
// missed as well as one that's wrong. It was written without a copy of the standards, so a code
// could be wrong or missing in both.
import ./marking { Marking, Style, Symbol }
import ./part { Part }
import ./value { Kind }

// The value counts 10^-18 ohms or farads. The tolerance is empty if the marking gives none.
pub data Meant { value: i128, tolerance: Text, decivolts: Int? = none }

pub fn of_part(kind: Kind, part: Part) -> Meant {
  is_marked = part.value > 0 and part.tolerance is not none
  Meant {
    value: part.value,
    tolerance: if is_marked { part.tolerance?.text(kind) else "" } else { "" },
    decivolts: part.voltage,
  }
}

fn scaled(figures: Int, exponent: Int) -> i128 {
  require exponent >= -18

  var count = i128(figures)
  for _ in 0..exponent + 18 { count *= 10 }
  count
}

// Looks up a key in a table that's written as "key=entry|key=entry".
fn entries(listing: Str, key: Str) -> List<Text> {
  listing.split('|').filter_map(pair => pair.strip_prefix("{key}=").map(entry => "{entry}"))
}

fn numbers(listing: Str, key: Str) -> List<Int> {
  entries(listing, key).map(entry => entry.to_int() else panic("not a number"))
}

fn digits(text: Str) -> Int? { text.parse_digits(10).map(number => Int(number)) }

fn to_decivolts(volts: Str) -> Int {
  digits(if volts.has('.') { volts.replace(".", "") } else { "{volts}0" })
    else panic("not a voltage")
}

fn voltage_in(listing: Str, key: Str) -> Int? { to_decivolts(try entries(listing, key).first()) }

// Reads a number that has at most three significant figures, and no zero in front of another digit
// before its point.
fn decimal(text: Str, exponent: Int) -> i128? {
  (whole, after_point) = text.cut('.')
  fraction = after_point else ""
  if whole.size > 7 or fraction.size > 6 or after_point == "" { return none }
  if whole.size > 1 and whole.starts_with("0") { return none }

  figures = try digits(whole + fraction)
  var significant = figures
  while fraction == "" and significant > 0 and significant % 10 == 0 { significant /= 10 }
  nominal = scaled(figures, exponent - fraction.size)
  if significant <= 999 and nominal <= scaled(1, 13) { nominal } else { none }
}

fn plain_values(kind: Kind, text: Str) -> List<i128> {
  match kind {
    :resistor => if text == "00" { [0] } else { [0].filter_map(unit => decimal(text, unit)) }
    :capacitor => [-12, -6].filter_map(unit => decimal(text, unit))
  }
}

// The last digit counts the zeros that follow the others.
fn digit_code_values(kind: Kind, text: Str) -> List<i128> {
  if not (text.size == 3 or (text.size == 4 and kind == :resistor)) { return [] }
  all = digits(text) else return []
  (figures, zeros) = (all / 10, all % 10)
  if text.starts_with("0") and all > 0 and not (text.size == 3 and zeros == 0) { return [] }
  if kind == :resistor { return [scaled(figures, zeros)] }

  var found: List<i128> = [scaled(figures, zeros - 12)]
  if zeros >= 8 { found.push(scaled(figures, zeros - 22)) }
  found
}

// Any code for picofarads that ends in 0, 1 or 2 may count microfarads.
fn microfarad_code_values(kind: Kind, text: Str) -> List<i128> {
  if kind != :capacitor or text.last_bytes(1) is not "0" | "1" | "2" { return [] }
  digit_code_values(kind, text).map(nominal => nominal * 1_000_000)
}

fn letter_code_values(kind: Kind, text: Str) -> List<i128> {
  at = text.bytes.find_where(c => c.is_letter()) else return []
  (before, letter, after) = (text[..at], text[at..at + 1], text[at + 1..])
  letters = match kind {
    :resistor => "R=0|K=3|M=6|G=9|L=-3|M=-3"
    :capacitor => "R=-12|R=-6|P=-12|N=-9|U=-6|m=-3|F=0"
  }

  if letter is "m" | "F" and before == "" and after.size == 1 { return [] }
  is_last = after == "" or (after == "F" and letter is "P" | "N" | "U" | "m")
  number = if is_last { "{before}" } else { "{before}.{after}" }
  numbers(letters, letter).filter_map(exponent => decimal(number, exponent))
}

fn code_values(kind: Kind, text: Str) -> List<i128> {
  digit_code_values(kind, text)
    + microfarad_code_values(kind, text)
    + letter_code_values(kind, text)
}

// The unit may follow a number whose prefix stands for its point, but then no tolerance does.
fn pointed_unit_values(kind: Kind, text: Str) -> List<i128> {
  code = text.strip_suffix("F") else return []
  at = code.find_in(ascii_set("PNUm")) else return []
  if kind != :capacitor or digits(code[at + 1..]) is none { return [] }
  letter_code_values(kind, code)
}

// A capacitor's code has one table for 10 pF and below, and another for 10 pF and above.
fn by_size(nominal: i128, key: Str, small: Str, large: Str) -> List<Text> {
  var found = List<Text>()
  if nominal <= scaled(10, -12) { found += entries(small, key) }
  if nominal >= scaled(10, -12) { found += entries(large, key) }
  found
}

fn letter_tolerances(kind: Kind, nominal: i128, letter: Str) -> List<Text> {
  fine = "B=±0.1%|C=±0.25%|D=±0.5%|F=±1%|G=±2%"
  coarse = "J=±5%|K=±10%|M=±20%"
  match kind {
    :resistor => entries("W=±0.05%|{fine}|{coarse}", letter)
    :capacitor => entries("{coarse}|Z=-20/+80%", letter)
      + by_size(nominal, letter, "B=±0.1 pF|C=±0.25 pF|D=±0.5 pF|F=±1 pF|G=±2 pF", fine)
  }
}

fn eia_96(text: Str) -> List<Meant> {
  if text.size != 3 { return [] }
  index = digits(text[..2]) else return []
  if not (1 <= index <= 96) { return [] }
  figures = (100.0 * F64(10).pow(F64(index - 1) / 96.0)).round().to_int() else panic("it's small")
  numbers("Z=-3|Y=-2|R=-2|X=-1|S=-1|A=0|B=1|H=1|C=2|D=3|E=4|F=5", text[2..])
    .map(exponent => Meant { value: scaled(figures, exponent), tolerance: "±1%" })
}

fn eia_198(text: Str) -> List<Meant> {
  if text.size != 2 { return [] }
  power = digits(text[1..]) else return []
  listing = "A=10|B=11|C=12|D=13|E=15|F=16|G=18|H=20|J=22|K=24|a=25|L=27|M=30|N=33|b=35|P=36|Q=39|"
    + "d=40|R=43|e=45|S=47|f=50|T=51|U=56|m=60|V=62|W=68|n=70|X=75|t=80|Y=82|y=90|Z=91"
  numbers(listing, text[..1]).map(tenths => Meant {
    value: scaled(tenths, if power == 9 { -14 } else { power - 13 }),
    tolerance: "",
  })
}

// Reads a value, and perhaps a tolerance letter after it.
fn value_and_tolerance(kind: Kind, text: Str) -> List<Meant> {
  var found = List<Meant>()
  values = code_values(kind, text) + plain_values(kind, text) + pointed_unit_values(kind, text)
  for nominal in values { found.push(Meant { value: nominal, tolerance: "" }) }

  (body, letter) = (text[..text.size - 1], text[text.size - 1..])
  var nominals = code_values(kind, body)
  if kind == :capacitor or letter is "J" | "K" | "M" { nominals += plain_values(kind, body) }
  for nominal in nominals {
    for tolerance in letter_tolerances(kind, nominal, letter) {
      found.push(Meant { value: nominal, tolerance: if nominal == 0 { "" } else { tolerance } })
    }
  }

  found
}

// On a capacitor, a capital H, N or P may follow three digits that count picofarads.
fn rare_tolerance_code(text: Str) -> List<Meant> {
  if text.size != 4 { return [] }
  [tolerance] = entries("H=±3%|N=±30%|P=-0/+100%", text[3..]) else return []
  digit_code_values(:capacitor, text[..3]).map(nominal => Meant { value: nominal, tolerance })
}

// A capacitor's three-digit code counts picofarads, and its first or second place may be an R.
fn three_digit_code(text: Str) -> List<Meant> {
  if not (3 <= text.size <= 4) { return [] }
  (code, letter) = (text[..3].upper_ascii(), text[3..].upper_ascii())
  var nominals = digit_code_values(:capacitor, code), found = rare_tolerance_code(text)
  if code[..2].has('R') and decimal(code.replace("R", "."), -12) is some(small) {
    nominals.push(small)
  }

  for nominal in nominals {
    if letter == "" { found.push(Meant { value: nominal, tolerance: "" }) }
    for tolerance in letter_tolerances(:capacitor, nominal, letter) {
      found.push(Meant { value: nominal, tolerance })
    }
  }

  found
}

// The digit is a power of ten, and the letters are listed in hundredths of a volt.
fn coded_decivolts(code: Str) -> Int? {
  power = try digits(code.first_bytes(1))
  if not (1 <= power <= 3 or code is "0E" | "0G" | "0J") { return none }
  letters = "A=100|B=125|C=160|D=200|E=250|F=315|G=400|H=500|J=630|K=800|V=350|W=450"
  hundredths = try numbers(letters, code[1..]).first()
  hundredths * Int(10).pow(power) / 10
}

fn voltage_code(text: Str) -> List<Meant> {
  decivolts = coded_decivolts(text.first_bytes(2).upper_ascii()) else return []
  three_digit_code(text[2..]).map(meant => Meant { ..meant, decivolts })
}

fn tantalum_code(text: Str) -> List<Meant> {
  if text.size != 4 { return [] }
  (letter, code) = if text[0].is_digit() { (text[3..], text[..3]) } else { (text[..1], text[1..]) }
  key = if letter == "e" { "e" } else { letter.upper_ascii() }
  decivolts = voltage_in("e=2.5|G=4|J=6.3|A=10|C=16|D=20|E=25|V=35|H=50|T=50", key) else return []
  all = digits(code) else return []
  if all < 100 or not (4 <= all % 10 <= 8) { return [] }
  [Meant { value: scaled(all / 10, all % 10 - 12), tolerance: "", decivolts }]
}

fn printed(kind: Kind, shown: Str) -> List<Meant> {
  typed = shown.replace("µ", "u")
  text = typed.upper_ascii()
  var found = if kind == :resistor {
    eia_96(text)
  } else {
    eia_198(typed) + rare_tolerance_code(typed) + voltage_code(typed) + tantalum_code(typed)
  }

  found += value_and_tolerance(kind, text)

  // Millifarads are only read in the case that was typed.
  if typed.has('m') { found += value_and_tolerance(kind, typed) }
  found.filter(meant => kind == :resistor or meant.value > 0)
}

const digit_colors =
  "black=0|brown=1|red=2|orange=3|yellow=4|green=5|blue=6|violet=7|gray=8|white=9"

fn band_tolerances(kind: Kind, nominal: i128, color: Str) -> List<Text> {
  if color == "?" { return [""] }
  entries("gold=±5%|silver=±10%", color) + match kind {
    :resistor => entries("brown=±1%|red=±2%|orange=±0.05%|yellow=±0.02%|green=±0.5%", color)
      + entries("blue=±0.25%|violet=±0.1%|gray=±0.01%|gray=±0.05%", color)
    :capacitor => entries("gray=-20/+80%", color) + by_size(
      nominal,
      color,
      "black=±2 pF|brown=±0.1 pF|red=±0.25 pF|green=±0.5 pF|white=±1 pF",
      "black=±20%|brown=±1%|red=±2%|green=±5%|white=±10%",
    )
  }
}

// Reads from the first band only.
fn bands(kind: Kind, shown: Str) -> List<Meant> {
  colors = shown.split('-').list()
  is_resistor = kind == :resistor
  if is_resistor and shown == "black" { return [Meant { value: 0, tolerance: "" }] }
  if not (3 <= colors.size <= if is_resistor { 6 } else { 5 }) or colors[0] == "black" { return [] }
  if colors.size == 6 and colors[5] is "white" | "gold" | "silver" | "pink" { return [] }

  count = if is_resistor and colors.size >= 5 { 3 } else { 2 }
  var figures = 0
  for color in colors[..count] {
    [digit] = numbers(digit_colors, color) else return []
    figures = figures * 10 + digit
  }

  multipliers = if is_resistor {
    "{digit_colors}|pink=-3"
  } else {
    "black=0|brown=1|red=2|orange=3|yellow=4|green=5|blue=6|gray=-2|white=-1"
  }

  [exponent] = numbers("{multipliers}|gold=-1|silver=-2", colors[count]) else return []
  nominal = scaled(figures, if is_resistor { exponent } else { exponent - 12 })
  if colors.size == 3 {
    return [Meant { value: nominal, tolerance: if is_resistor { "±20%" } else { "" } }]
  }

  fifth = if is_resistor { "" } else { colors.get(4) else "" }
  decivolts = voltage_in("brown=100|red=250|yellow=400|blue=630", fifth)
  band_tolerances(kind, nominal, colors[count + 1])
    .map(tolerance => Meant { value: nominal, tolerance, decivolts })
}

pub fn decode(kind: Kind, marking: Marking) -> List<Meant> {
  shown = marking.text()
  if marking.style == :bands { return bands(kind, shown) }
  (first, some(second)) = shown.cut(' ') else return printed(kind, shown)
  decivolts = to_decivolts(second.trim_suffix("V"))
  printed(kind, first)
    .filter(meant => meant.decivolts is none or meant.decivolts == decivolts)
    .map(meant => Meant { ..meant, decivolts })
}

pub fn unreadable(style: Style, places: Int) -> Marking {
  Marking { style, symbols: List.filled(places, Symbol.unreadable) }
}
