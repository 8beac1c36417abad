// What a tolerance letter or band means. Each list goes from the most usual to the least.
import ./layout { Place, Sign, Sizes }
import ./marking { Symbol }
import ./part
import ./value { Kind }

fn sign(kind: Kind, symbol: Symbol, tolerance: Str, sizes: Sizes = :any) -> Sign {
  meant = part.parse_tolerance(kind, tolerance) else panic("a table has a bad tolerance")
  Sign { symbol, meaning: :tolerance(meant, sizes) }
}

pub const resistor_letters: Place = [
  sign(:resistor, :character('J'), "5%"),
  sign(:resistor, :character('F'), "1%"),
  sign(:resistor, :character('K'), "10%"),
  sign(:resistor, :character('M'), "20%"),
  sign(:resistor, :character('G'), "2%"),
  sign(:resistor, :character('D'), "0.5%"),
  sign(:resistor, :character('C'), "0.25%"),
  sign(:resistor, :character('B'), "0.1%"),
  sign(:resistor, :character('W'), "0.05%"),
]

// Makers differ over what these mean at exactly 10 pF, so there both meanings are read.
pub const capacitor_letters: Place = [
  sign(:capacitor, :character('K'), "10%"),
  sign(:capacitor, :character('J'), "5%"),
  sign(:capacitor, :character('M'), "20%"),
  sign(:capacitor, :character('Z'), "-20/+80%"),
  sign(:capacitor, :character('G'), "2%", :from_10_pf),
  sign(:capacitor, :character('F'), "1%", :from_10_pf),
  sign(:capacitor, :character('D'), "0.5pF", :up_to_10_pf),
  sign(:capacitor, :character('C'), "0.25pF", :up_to_10_pf),
  sign(:capacitor, :character('B'), "0.1pF", :up_to_10_pf),
  sign(:capacitor, :character('F'), "1pF", :up_to_10_pf),
  sign(:capacitor, :character('G'), "2pF", :up_to_10_pf),
  sign(:capacitor, :character('D'), "0.5%", :from_10_pf),
  sign(:capacitor, :character('C'), "0.25%", :from_10_pf),
  sign(:capacitor, :character('B'), "0.1%", :from_10_pf),
]

// These only follow three digits, and mean the same at any size.
pub const rare_capacitor_letters: Place = [
  sign(:capacitor, :character('H'), "3%"),
  sign(:capacitor, :character('N'), "30%"),
  sign(:capacitor, :character('P'), "-0/+100%"),
]

pub const resistor_bands: Place = [
  sign(:resistor, :band(:gold), "5%"),
  sign(:resistor, :band(:brown), "1%"),
  sign(:resistor, :band(:silver), "10%"),
  sign(:resistor, :band(:red), "2%"),
  sign(:resistor, :band(:green), "0.5%"),
  sign(:resistor, :band(:blue), "0.25%"),
  sign(:resistor, :band(:violet), "0.1%"),
  sign(:resistor, :band(:orange), "0.05%"),
  sign(:resistor, :band(:yellow), "0.02%"),
  sign(:resistor, :band(:gray), "0.01%"),
  sign(:resistor, :band(:gray), "0.05%"),  // its meaning before the standard changed in 2016
]

pub const capacitor_bands: Place = [
  sign(:capacitor, :band(:white), "10%", :from_10_pf),
  sign(:capacitor, :band(:black), "20%", :from_10_pf),
  sign(:capacitor, :band(:green), "5%", :from_10_pf),
  sign(:capacitor, :band(:red), "2%", :from_10_pf),
  sign(:capacitor, :band(:brown), "1%", :from_10_pf),
  sign(:capacitor, :band(:gold), "5%"),
  sign(:capacitor, :band(:silver), "10%"),
  sign(:capacitor, :band(:gray), "-20/+80%"),
  sign(:capacitor, :band(:white), "1pF", :up_to_10_pf),
  sign(:capacitor, :band(:black), "2pF", :up_to_10_pf),
  sign(:capacitor, :band(:green), "0.5pF", :up_to_10_pf),
  sign(:capacitor, :band(:red), "0.25pF", :up_to_10_pf),
  sign(:capacitor, :band(:brown), "0.1pF", :up_to_10_pf),
]
