// Finds every part that a marking could stand for.
import ./form { Form, Scheme }
import ./layout { Known, Sign }
import ./marking { Marking }
import ./part { Part, can_exist, is_made }
import ./schemes
import ./value { Kind }

part proofs/readings

pub type Direction = as_given | reversed

// One way in which the marking gives a part. This marking starts from its true first place.
pub data Source { marking: Marking, scheme: Scheme, direction: Direction }

pub data Reading { part: Part, sources: List<Source> }

// A marking's usual meaning is read from its first place, with nothing else known.
const from_first = Known { is_first_band: true }

// Whether some scheme gives the part a marking that could have been seen this way, from its first
// place to its last.
pub spec fn fits(kind: Kind, seen: Marking, known: Known, part: Part) -> Bool {
  can_exist(kind, part.value)
    and any form in schemes.forms_for(kind) { form.layout.allows(seen, known, part) }
}

spec fn from_other_end(seen: Marking) -> Marking {
  Marking { ..seen, symbols: seen.symbols.reversed() }
}

spec fn may_be_turned(seen: Marking, known: Known) -> Bool {
  seen.style == :bands and not known.is_first_band
}

// Bands may have been seen from either end, unless the first is known.
pub spec fn could_mean(kind: Kind, seen: Marking, known: Known, part: Part) -> Bool {
  fits(kind, seen, known, part)
    or (may_be_turned(seen, known) and fits(kind, from_other_end(seen), known, part))
}

// Whether the source means the part, and has what was seen in every readable place.
spec fn explains(source: Source, kind: Kind, seen: Marking, known: Known, part: Part) -> Bool {
  fits(kind, source.marking, known, part) and match source.direction {
    :as_given => seen.could_be(source.marking)
    :reversed => may_be_turned(seen, known) and from_other_end(seen).could_be(source.marking)
  }
}

pub spec fn lists(readings: [Reading], part: Part) -> Bool {
  any reading in readings { reading.part == part }
}

type Found = Map<Part, List<Source>>

spec fn are_explained(found: Found, kind: Kind, seen: Marking, known: Known) -> Bool {
  every part, sources in found {
    sources.size > 0 and every source in sources { explains(source, kind, seen, known, part) }
  }
}

fn add_source(edit found: Found, part: Part, take source: Source) {
  claim every other: Part { other == part or found.get(other) == (old found).get(other) }
  claim found.get(part) is some(sources) and sources.size > 0 and every each in sources {
    each == source or ((old found).get(part) is some(earlier) and earlier.has(each))
  }

  claim found.entry_list().first()?.key == ((old found).entry_list().first()?.key else part)

  edit sources = found.get_or_insert(part, [])
  if not sources.any(each => each.marking == source.marking) { sources.push(source) }
}

// Adds the readings in one direction.
fn add_readings(edit found: Found, kind: Kind, seen: Marking, known: Known, direction: Direction) {
  proved require direction == :as_given or may_be_turned(seen, known)
  proved require are_explained(found, kind, seen, known)
  claim are_explained(found, kind, seen, known)
  claim every part: Part {
    found.has(part)
      == ((old found).has(part)
        or fits(
          kind,
          if direction == :as_given { seen } else { from_other_end(seen) },
          known,
          part,
        ))
  }

  claim if direction == :as_given and (old found).is_empty() {
    is_first(found.entry_list().first()?.key, schemes.forms_for(kind), kind, seen, known)
  }

  var oriented = copy seen
  if direction == :reversed { oriented.symbols = seen.symbols.reversed() }
  forms = schemes.forms_for(kind)
  for at, form in forms {
    invariant are_explained(found, kind, seen, known)
    invariant every part: Part {
      found.has(part)
        == ((old found).has(part)
          or (is_made(kind, part.value)
            and any done in forms[..at] { done.layout.allows(oriented, known, part) }))
    }

    invariant if (old found).is_empty() {
      is_first(found.entry_list().first()?.key, forms[..at], kind, oriented, known)
    }

    spec before = found
    matches = form.layout.read(oriented, known)
    for next, decoded in matches {
      invariant are_explained(found, kind, seen, known)
      invariant every part: Part {
        found.has(part)
          == (before.has(part)
            or (is_made(kind, part.value) and any done in matches[..next] { done.part == part }))
      }

      invariant found.entry_list().first()?.key
        == (before.entry_list().first()?.key
          else matches[..next].first_where(done => is_made(kind, done.part.value))?.part)

      if not is_made(kind, decoded.part.value) { continue }
      source = Source { marking: decoded.marking, scheme: form.scheme, direction }
      prove explains(source, kind, seen, known, decoded.part)
      add_source(edit found, decoded.part, source)
    }
  }
}

// Each part is listed once, and those from the more usual schemes come first.
pub fn read(kind: Kind, seen: Marking, known: Known = Known {}) -> List<Reading> {
  // A part is listed if and only if its marking could have been seen this way.
  claim every part: Part { lists(result, part) == could_mean(kind, seen, known, part) }

  // Every reading says how it was read, and that agrees with each place that could be read.
  claim every reading in result {
    reading.sources.size > 0
      and every source in reading.sources { explains(source, kind, seen, known, reading.part) }
  }

  // No part is listed twice.
  claim every later in 0..result.size {
    every at in 0..later { result[at].part != result[later].part }
  }

  claim if known.is_first_band {
    is_first(result.first()?.part, schemes.forms_for(kind), kind, seen, known)
  }

  var found = Found()
  add_readings(edit found, kind, seen, known, :as_given)
  if seen.style == :bands and not known.is_first_band {
    add_readings(edit found, kind, seen, known, :reversed)
  }

  found.map((part, sources) => Reading { part, sources })
}

fn first_in(form: Form, kind: Kind, seen: Marking, known: Known) -> Part? {
  form.layout.read(seen, known).first_where(decoded => is_made(kind, decoded.part.value))?.part
}

// Whether `first` is the first part that any of the forms gives, or none if they give none.
spec fn is_first(first: Part?, forms: [Form], kind: Kind, seen: Marking, known: Known) -> Bool {
  at = forms.find_where(form => first_in(form, kind, seen, known) is not none)
    else return first is none
  first == first_in(forms[at], kind, seen, known)
}

// Returns what a marking usually means, which is its first reading from its first place. It stops
// there, so it's much quicker than `read`.
pub fn usual(kind: Kind, seen: Marking) -> Part? {
  claim is_first(result, schemes.forms_for(kind), kind, seen, from_first)
  claim if result is some(part) { fits(kind, seen, from_first, part) }

  for form in schemes.forms_for(kind) {
    if first_in(form, kind, seen, from_first) is some(part) { return part }
  }

  none
}

// A suggested marking is judged by the reading that `read` would put first, before any ranking.
pub proof fn usual_is_first_reading(kind: Kind, seen: Marking) {
  claim usual(kind, seen) == read(kind, seen, Known { is_first_band: true }).first()?.part
}

// Whatever tolerance the user gives, a spare that suits a reading also suits what the marking says
// by itself, unless that's a jumper or has no tolerance.
pub proof fn given_tolerance_passes_no_bad_spare(
  kind: Kind,
  seen: Marking,
  known: Known,
  original: Part,
  spare: Part,
) {
  require part.is_safe_swap(spare, original)
  claim if lists(read(kind, seen, known), original) {
    any own in read(kind, seen, Known { ..known, tolerance: none }) {
      own.part.value == original.value and not part.tolerance_forbids(own.part, spare)
    }
  }

  own_fit_allows_spare(kind, seen, known, original, spare)
  own_fit_allows_spare(kind, from_other_end(seen), known, original, spare)
}

// Whatever voltage the user gives, a spare that suits a reading also suits one of the same value
// and tolerance that the marking gives without it.
pub proof fn given_voltage_passes_no_bad_spare(
  kind: Kind,
  seen: Marking,
  known: Known,
  original: Part,
  spare: Part,
) {
  require part.is_safe_swap(spare, original)
  claim if lists(read(kind, seen, known), original) {
    any own in read(kind, seen, Known { ..known, voltage: none }) {
      own.part == Part { ..original, voltage: own.part.voltage }
        and part.is_safe_swap(spare, own.part)
    }
  }

  own_voltage_is_no_higher(kind, seen, known, original)
  own_voltage_is_no_higher(kind, from_other_end(seen), known, original)
  prove if lists(read(kind, seen, known), original) {
    any own: Part {
      lists(read(kind, seen, Known { ..known, voltage: none }), own)
        and layout.is_raised_from(original, own)
    }
  }
}

// A spare that suits a reading stands the voltage that the user needs, and any voltage word's.
pub proof fn no_spare_is_underrated(
  kind: Kind,
  seen: Marking,
  known: Known,
  original: Part,
  spare: Part,
) {
  require part.is_safe_swap(spare, original)
  claim if lists(read(kind, seen, known), original) {
    every stated in [known.voltage, seen.voltage_word] {
      if stated is some(needed) { spare.voltage is some(rated) and rated >= needed }
    }
  }
}

// Whatever a place really says, putting a ? there loses no reading.
pub proof fn doubt_loses_nothing(
  kind: Kind,
  clear: Marking,
  worn: Marking,
  known: Known,
  part: Part,
) {
  require is_worn_from(worn, clear)
  claim if lists(read(kind, clear, known), part) { lists(read(kind, worn, known), part) }

  // The signs that fit the clear marking fit the worn one too, from either end.
  wear_keeps_fit(kind, clear, worn, known, part)
  wear_keeps_fit(kind, from_other_end(clear), from_other_end(worn), known, part)
}

// Whether the two differ only in places that are unreadable in `worn`.
spec fn is_worn_from(worn: Marking, clear: Marking) -> Bool {
  worn.style == clear.style
    and worn.voltage_word == clear.voltage_word
    and worn.symbols.size == clear.symbols.size
    and every at, symbol in worn.symbols { symbol == :unreadable or symbol == clear.symbols[at] }
}
