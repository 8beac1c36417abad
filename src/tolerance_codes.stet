// What a tolerance letter or band means. Each list goes from the most usual to the least.
import ./layout { Place, Sign, Sizes }
import ./marking { Symbol }
import ./part

fn sign(symbol: Symbol, tolerance: Str, sizes: Sizes = :any) -> Sign {
  meant = part.parse_tolerance(:capacitor, tolerance) else panic("a table has a bad tolerance")
  Sign { symbol, meaning: :tolerance(meant, sizes) }
}

pub const resistor_letters: Place = [
  sign(:character('J'), "5%"),
  sign(:character('F'), "1%"),
  sign(:character('K'), "10%"),
  sign(:character('M'), "20%"),
  sign(:character('G'), "2%"),
  sign(:character('D'), "0.5%"),
  sign(:character('C'), "0.25%"),
  sign(:character('B'), "0.1%"),
  sign(:character('W'), "0.05%"),
]

// Makers differ over what these mean at exactly 10 pF, so there both meanings are read.
pub const capacitor_letters: Place = [
  sign(:character('K'), "10%"),
  sign(:character('J'), "5%"),
  sign(:character('M'), "20%"),
  sign(:character('Z'), "-20/+80%"),
  sign(:character('G'), "2%", :from_10_pf),
  sign(:character('F'), "1%", :from_10_pf),
  sign(:character('D'), "0.5pF", :up_to_10_pf),
  sign(:character('C'), "0.25pF", :up_to_10_pf),
  sign(:character('B'), "0.1pF", :up_to_10_pf),
  sign(:character('F'), "1pF", :up_to_10_pf),
  sign(:character('G'), "2pF", :up_to_10_pf),
  sign(:character('D'), "0.5%", :from_10_pf),
  sign(:character('C'), "0.25%", :from_10_pf),
  sign(:character('B'), "0.1%", :from_10_pf),
]

// These only follow three digits, and mean the same at any size.
pub const rare_capacitor_letters: Place = [
  sign(:character('H'), "3%"),
  sign(:character('N'), "30%"),
  sign(:character('P'), "-0/+100%"),
]

pub const resistor_bands: Place = [
  sign(:band(:gold), "5%"),
  sign(:band(:brown), "1%"),
  sign(:band(:silver), "10%"),
  sign(:band(:red), "2%"),
  sign(:band(:green), "0.5%"),
  sign(:band(:blue), "0.25%"),
  sign(:band(:violet), "0.1%"),
  sign(:band(:orange), "0.05%"),
  sign(:band(:yellow), "0.02%"),
  sign(:band(:gray), "0.01%"),
  sign(:band(:gray), "0.05%"),  // its meaning before the standard changed in 2016
]

pub const capacitor_bands: Place = [
  sign(:band(:white), "10%", :from_10_pf),
  sign(:band(:black), "20%", :from_10_pf),
  sign(:band(:green), "5%", :from_10_pf),
  sign(:band(:red), "2%", :from_10_pf),
  sign(:band(:brown), "1%", :from_10_pf),
  sign(:band(:gold), "5%"),
  sign(:band(:silver), "10%"),
  sign(:band(:gray), "-20/+80%"),
  sign(:band(:white), "1pF", :up_to_10_pf),
  sign(:band(:black), "2pF", :up_to_10_pf),
  sign(:band(:green), "0.5pF", :up_to_10_pf),
  sign(:band(:red), "0.25pF", :up_to_10_pf),
  sign(:band(:brown), "0.1pF", :up_to_10_pf),
]
