// What a capacitor's voltage letter, code or band means.
import ./layout { Place, Sign }
import ./marking { Color, Symbol }
import ./voltage

fn sign(symbol: Symbol, volts: Str?) -> Sign {
  meant = volts.map(written => voltage.parse(written) else panic("a table has a bad voltage"))
  Sign { symbol, meaning: :voltage(meant) }
}

table band_volts(color: Color) -> Str? {
  :brown  => "100"
  :red    => "250"
  :yellow => "400"
  :blue   => "630"
  _       => none
}

pub const bands: Place = Color.all.map(color => sign(:band(color), band_volts(color)))
