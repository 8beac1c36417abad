// The markings to look for on a replacement.
import ./marking { Marking }
import ./part { Part }
import ./schemes { Scheme }
import ./value { Kind }

pub data Equivalents {
  exact: List<Marking>,       // the same value and the same tolerance
  value_only: List<Marking>,  // the same value, but the tolerance has to be checked some other way
}

// Uses the first of the scheme's layouts that can say it exactly.
fn write(kind: Kind, scheme: Scheme, wanted: Part) -> Marking? {
  for form in schemes.forms_for(kind) {
    if form.scheme != scheme { continue }
    if form.layout.write(wanted) is some(marking) { return marking }
  }

  none
}

// A scheme with too few figures for the value is left out.
pub fn of(kind: Kind, part: Part) -> Equivalents {
  var found = Equivalents { exact: [], value_only: [] }
  for scheme in Scheme.all {
    if not scheme.is_suggested { continue }
    bare = write(kind, scheme, Part { value: part.value, tolerance: none }) else continue
    if part.tolerance is not none and write(kind, scheme, part) is some(full) {
      found.exact.push_unique(full)

      // Printed parts often leave off the tolerance letter, but banded ones keep all their bands.
      if bare.style == :bands or bare == full { continue }
    }

    found.value_only.push_unique(bare)
  }

  found
}
