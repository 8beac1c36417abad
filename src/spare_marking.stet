// Finds what a spare may be, from the marking that its row in a list gives.
import ./common
import ./layout { Known }
import ./lookup
import ./marking { Marking }
import ./part { Part, Tolerance }
import ./readings { Reading }
import ./value { Kind }
import ./voltage { Voltage }

// What the row's own cells say.
pub data Stated { tolerance: Tolerance? = none, voltage: Voltage? = none }

pub data Mistake { message: Text }

// The readings that the command line lists with no options, in its order.
spec fn plain_readings(kind: Kind, seen: Marking) -> List<Reading> {
  common.ranked(lookup.plain_ranking(kind), readings.read(kind, seen))
}

// Whether the row only repeats what the reading gives, or adds to it.
spec fn is_agreed(own: Part, stated: Stated) -> Bool {
  by_row = Part(own.value, stated.tolerance)
  (own.voltage is none or stated.voltage is none or own.voltage == stated.voltage)
    and if part.has_marked_tolerance(own) and stated.tolerance is not none {
      part.is_within(own, by_row) and part.is_within(by_row, own)
    }
}

// Whether `meant` has all that the reading gives, and takes just the rest from the row.
spec fn is_completed(meant: Part, own: Part, stated: Stated) -> Bool {
  meant.value == own.value
    and meant.voltage == (own.voltage else stated.voltage)
    and if part.has_marked_tolerance(own) {
      meant.tolerance == own.tolerance
    } else {
      meant.tolerance == Part(own.value, stated.tolerance).tolerance
    }
}

spec fn has_agreed_reading(kind: Kind, seen: Marking, stated: Stated) -> Bool {
  any own: Part {
    readings.could_mean(kind, seen, Known {}, own) and is_agreed(own, stated)
  }
}

// Whether the part comes from the marking's first reading with no options, or from another that the
// row agrees with.
spec fn may_be(meant: Part, kind: Kind, seen: Marking, stated: Stated) -> Bool {
  (plain_readings(kind, seen).first() is some(first) and is_completed(meant, first.part, stated))
    or any own: Part {
      readings.could_mean(kind, seen, Known {}, own)
        and is_agreed(own, stated)
        and is_completed(meant, own, stated)
    }
}

spec fn is_usable(kind: Kind, seen: Marking) -> Bool {
  not seen.symbols.has(:unreadable) and (kind == :capacitor or seen.voltage_word is none)
}

pub spec fn are_meanings(parts: [Part], kind: Kind, seen: Marking, stated: Stated) -> Bool {
  opaque

  is_usable(kind, seen)
    and has_agreed_reading(kind, seen, stated)
    and every meant: Part { parts.has(meant) == may_be(meant, kind, seen, stated) }
}

// Whether a spare that has this reading is unfit to replace the original, whatever a row may add.
spec fn can_never_replace(own: Part, original: Part) -> Bool {
  not part.could_measure(original, own.value * 1_000_000)
    or (part.has_marked_tolerance(own) and not part.is_within(own, original))
    or (own.voltage is some(rated) and original.voltage is some(needed) and rated < needed)
}

// Fills in what a reading doesn't give.
fn completed(own: Part, stated: Stated) -> Part {
  claim every meant: Part { (result == meant) == is_completed(meant, own, stated) }

  Part(own.value, own.marked_tolerance() else stated.tolerance, own.voltage else stated.voltage)
}

fn agrees(own: Part, stated: Stated) -> Bool {
  claim result == is_agreed(own, stated)

  meant = completed(own, stated)
  (stated.voltage is none or stated.voltage == meant.voltage)
    and (stated.tolerance is none or Part(own.value, stated.tolerance).has_range_of(meant))
}

// Returns the first reading and each other that the row agrees with, in the order that they have
// with no options. The first is always kept, since the row's cell may be mistyped.
pub fn read(kind: Kind, seen: Marking, stated: Stated) -> List<Part> {
  // No reading is lost or made up, and a good marking is refused only if the row differs from all.
  claim if succeeds { result.size > 0 and are_meanings(result, kind, seen, stated) }
  claim if fails and is_usable(kind, seen) { not has_agreed_reading(kind, seen, stated) }

  // Whatever the row says, the spare is never a sure swap where its first reading rules it out.
  claim if succeeds and plain_readings(kind, seen).first() is some(first) {
    every original: Part {
      if can_never_replace(first.part, original) {
        any each in result { not part.is_safe_swap(each, original) }
      }
    }
  }

  if seen.symbols.has(:unreadable) { fail Mistake { message: "a spare's marking can't have a ?" } }

  found = lookup.find(kind, seen, Known {}, lookup.plain_ranking(kind)) catch refusal {
    fail Mistake { message: "{refusal}" }
  }

  prove every own: Part {
    readings.lists(found, own) == readings.could_mean(kind, seen, Known {}, own)
  }

  if not found.any(reading => agrees(reading.part, stated)) {
    meanings = found.map(reading => reading.part.text(kind)).join(" or ")
    fail Mistake {
      message: "the tolerance or voltage differs from {seen.text()}, which means {meanings}",
    }
  }

  var parts: List<Part> = [completed(found[0].part, stated)]
  for at, reading in found {
    invariant every meant: Part {
      parts.has(meant)
        == (is_completed(meant, found[0].part, stated) or any done in found[..at] {
          is_agreed(done.part, stated) and is_completed(meant, done.part, stated)
        })
    }

    if agrees(reading.part, stated) { parts.push_unique(completed(reading.part, stated)) }
  }

  parts
}
