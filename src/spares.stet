// Spare parts, and which of them can replace a part.
import ./part { Part, Range }
import ./value { Kind }

// All that a spare may be. There's more than one part if its marking has several readings.
pub type Parts = List<Part> where it.size > 0

pub data Spare { kind: Kind, parts: Parts, label: Text, line: Int }
pub data SpareList { name: Text, spares: List<Spare> }

// Whether the spare is safe to use, whichever of its parts it really is.
spec fn is_sure_swap(spare: Spare, original: Part) -> Bool {
  every each in spare.parts { part.is_safe_swap(each, original) }
}

// Most spares are ruled out by their value alone, which is much quicker than comparing ranges.
fn Spare.is_outside(self, allowed: Range?) -> Bool {
  claim if result and allowed is some(range) {
    every each in @parts {
      part.could_measure(each, each.value * 1_000_000) and not range.has(each.value)
    }
  }

  allowed is some(range) and not @parts.any(each => range.has(each.value))
}

fn Spare.can_replace(self, original: Part) -> Bool {
  @parts.all(each => each.can_replace(original))
}

pub fn replacements(spares: [Spare], kind: Kind, original: Part) -> List<Spare> {
  claim every spare in result {
    spares.has(spare) and spare.kind == kind and is_sure_swap(spare, original)
  }

  claim every spare in spares {
    if spare.kind == kind and is_sure_swap(spare, original) { result.has(spare) }
  }

  allowed = original.range()
  spares.filter(spare => {
    spare.kind == kind and not spare.is_outside(allowed) and spare.can_replace(original)
  })
}

// Returns the spares that can't be judged: those of the same value where a tolerance is unknown,
// those that only lack a voltage, and those that suit on only some readings of their marking. A
// jumper's marking doesn't say how many ohms it may have, so that's unknown too.
pub fn undecided(spares: [Spare], kind: Kind, original: Part) -> List<Spare> {
  // No spare is both offered and in doubt.
  claim every spare in result {
    spares.has(spare) and spare.kind == kind and not is_sure_swap(spare, original)
  }

  // A spare of too low a voltage is never shown.
  claim if original.voltage is some(needed) {
    every spare in result {
      any each in spare.parts { not (each.voltage is some(rated) and rated < needed) }
    }
  }

  // One that isn't offered, but may well do, isn't hidden.
  claim every spare in spares {
    if spare.kind == kind and not is_sure_swap(spare, original) {
      every each in spare.parts {
        if part.is_safe_swap(each, original)
            or (each.voltage is none and part.is_within(each, original)) {
          result.has(spare)
        }
      }
    }
  }

  allowed = original.range()
  spares.filter(spare => {
    spare.kind == kind
      and not spare.is_outside(allowed)
      and spare.parts.any(each => may_suit(each, original))
      and not spare.can_replace(original)
  })
}

fn may_suit(spare: Part, original: Part) -> Bool {
  lacks_tolerance = spare.value == original.value
    and (spare.tolerance is none or original.tolerance is none or original.is_exact_jumper())
  (lacks_tolerance or spare.lies_within(original)) and spare.rating_for(original) != :too_low
}
