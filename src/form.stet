// The marking schemes, and their forms. A form is one shape that a scheme's markings may have.
import ./layout { Layout, Place, Sign }

// A scheme isn't suggested for a replacement if its markings are rare, or usually mean something
// else. Suggestions are in this order.
pub table Scheme     | title: Str                          | is_suggested: Bool {
  tantalum           | "tantalum code"                     | true
  voltage_code       | "voltage code"                      | true
  three_digit        | "three-digit code"                  | true
  four_digit         | "four-digit code"                   | true
  letter             | "letter code"                       | true
  eia_96             | "EIA-96 code"                       | true
  eia_198            | "EIA-198 code"                      | true
  with_unit          | "value with its unit"               | true
  number             | "plain number"                      | false
  unit_and_tolerance | "value with its unit and tolerance" | false
  picofarad          | "picofarad code"                    | false
  microfarad         | "microfarad code"                   | false
  millifarad         | "millifarad code"                   | false
  farad              | "farad code"                        | false
  milliohm           | "milliohm code"                     | false
  two_figure_bands   | "two-figure bands"                  | true
  three_figure_bands | "three-figure bands"                | true
}

pub fn Scheme.needs_voltage(self) -> Bool { self is :tantalum | :voltage_code }

// An EIA-198 code's small letters are other values. Only a small m means milli, since an M is a
// tolerance, and an old part's MF is microfarads.
fn Scheme.is_case_sensitive(self) -> Bool { self is :eia_198 | :millifarad }

pub type Form { pub readonly scheme: Scheme, pub readonly layout: Layout }

pub fn Form.new(scheme: Scheme, take layout: Layout) -> Form {
  if scheme.is_case_sensitive() {
    layout.places = layout.places.map(place => in_one_case(place))
  }

  Form { scheme, layout }
}

pub fn in_one_case(place: Place) -> Place {
  place.map(sign => Sign { ..sign, is_case_sensitive: true })
}

pub fn band_forms(scheme: Scheme, layouts: [Layout]) -> List<Form> {
  layouts.map(layout => Form(scheme, layout))
}

pub fn Form.followed_by(self, last: Place) -> Form {
  Form(@scheme, Layout { ..@layout, places: @layout.places + [last] })
}

pub fn Form.after(self, first: List<Place>) -> Form {
  Form(@scheme, Layout { ..@layout, places: first + @layout.places })
}

// Returns each form as it is, and then with a tolerance letter at its end.
pub fn with_tolerance(letters: Place, plain: List<Form>) -> List<Form> {
  plain.flat_map(form => [form, form.followed_by(letters)])
}
