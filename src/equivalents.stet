// The markings to look for on a replacement.
import ./form { Scheme }
import ./marking { Marking }
import ./part { Part }
import ./readings
import ./schemes
import ./value { Kind }

// Each marking says the part's voltage too, if it has one.
pub data Equivalents {
  exact: List<Marking>,       // the same value and the same tolerance
  value_only: List<Marking>,  // the same value, but the tolerance has to be checked some other way
}

// Uses the first of the scheme's layouts that can say it exactly, with a marking that doesn't
// usually mean something else. So 100 nF ±1% is µ10F, since the F of 100nF is taken for farads.
fn write(kind: Kind, scheme: Scheme, wanted: Part) -> Marking? {
  claim if result is some(marking) {
    readings.usual(kind, marking) is some(meant)
      and meant.value == wanted.value
      and meant.voltage == wanted.voltage
      and (wanted.tolerance is none or meant == wanted)
  }

  for form in schemes.forms_for(kind) {
    if form.scheme != scheme { continue }
    marking = form.layout.write(wanted) else continue
    if marking.style == :printed and marking.symbols.has(:unreadable) { continue }
    meant = readings.usual(kind, marking) else continue
    if meant.value != wanted.value or meant.voltage != wanted.voltage { continue }
    if wanted.tolerance is none or meant == wanted { return marking }
  }

  none
}

// A scheme with too few figures for the value is left out.
pub fn of(kind: Kind, part: Part) -> Equivalents {
  // Each marking usually means exactly this part, or exactly its value.
  claim every marking in result.exact { readings.usual(kind, marking) == part }
  claim every marking in result.value_only { readings.usual(kind, marking)?.value == part.value }
  claim part.tolerance is not none or result.exact.is_empty()

  // No marking usually means another voltage, or leaves the part's unsaid.
  claim every marking in result.exact + result.value_only {
    readings.usual(kind, marking) is some(meant) and meant.voltage == part.voltage
  }

  var found = Equivalents { exact: [], value_only: [] }
  for scheme in Scheme.all {
    if not scheme.is_suggested or (scheme.needs_voltage() and part.voltage is none) { continue }
    bare = write(kind, scheme, Part { ..part, tolerance: none }) else continue
    if part.tolerance is not none and write(kind, scheme, part) is some(full) {
      found.exact.push_unique(full)

      // Printed parts often leave off the tolerance letter, but banded ones keep all their bands.
      if bare.style == :bands or bare == full { continue }
    }

    found.value_only.push_unique(bare)
  }

  found
}
