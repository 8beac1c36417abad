// The marking schemes for each kind of part, as lists of forms.
import ./capacitor_schemes
import ./form { Form }
import ./resistor_schemes
import ./value { Kind }

// The forms are in order from the most usual scheme to the least.
pub fn forms_for(kind: Kind) -> [Form] {
  match kind {
    :resistor => resistor_schemes.in_order[..]
    :capacitor => capacitor_schemes.in_order[..]
  }
}
