// Reads a marking in one layout: finds each part that it could stand for.
part of layout

// A marking with its unreadable places filled in, and the part that it stands for.
pub data Decoded { marking: Marking, part: Part }

spec fn is_one_from_each(signs: [Sign], places: [Place]) -> Bool {
  signs.size == places.size and every at, sign in signs { places[at].has(sign) }
}

// Whether a part that's marked with these signs, in this layout, could have been seen that way.
pub spec fn Layout.could_show(self, signs: [Sign], seen: Marking) -> Bool {
  is_one_from_each(signs, @places)
    and seen.style == @style
    and seen.symbols.size == signs.size
    and every at, sign in signs {
      seen.symbols[at].could_be(sign.symbol, sign.is_case_sensitive)
    }
}

// Whether some marking in this layout stands for the part, and could have been seen that way.
pub spec fn Layout.allows(self, seen: Marking, known: Known, meant: Part) -> Bool {
  any signs: List<Sign> {
    @could_show(signs, seen) and @means(signs, seen.voltage_word, known, meant)
  }
}

// Whether `kept` has the meaning of every sign that could have been seen that way, and no other. A
// kept sign's symbol may be left open.
spec fn are_candidates(kept: [Sign], place: [Sign], seen: Symbol) -> Bool {
  none_is_missed = every sign in place {
    if seen.could_be(sign.symbol, sign.is_case_sensitive) {
      any each in kept { each.meaning == sign.meaning }
    }
  }

  none_is_missed and every each in kept {
    any sign in place { stands_for(each, sign, seen) }
  }
}

spec fn stands_for(kept: Sign, sign: Sign, seen: Symbol) -> Bool {
  seen.could_be(sign.symbol, sign.is_case_sensitive)
    and (kept == sign
      or (seen == :unreadable and kept == Sign { ..left_open, meaning: sign.meaning }))
}

// Returns the signs of a place that agree with what was seen there.
fn candidates(place: [Sign], seen: Symbol) -> List<Sign> {
  claim are_candidates(result, place, seen)

  if seen == :unreadable {
    // There's no use in guessing at a place that has no bearing on the part.
    if place.size > 1 and place.all(sign => sign.meaning == :nothing) { return [left_open] }

    return copy place
  }

  capital = seen.upper_case()
  place.filter(sign => {
    if sign.is_case_sensitive { return sign.symbol == seen }
    sign.symbol.upper_case() == capital
  })
}

// Returns each way to pick one sign for every place.
fn combinations(choices: [Place]) -> List<List<Sign>> {
  claim every signs: List<Sign> { result.has(signs) == is_one_from_each(signs, choices) }

  var picked: List<List<Sign>> = [[]]
  for place in choices { picked = extended(picked, place) }

  picked
}

// Returns each start followed by each of the signs.
fn extended(starts: [List<Sign>], place: [Sign]) -> List<List<Sign>> {
  claim every signs: List<Sign> {
    result.has(signs)
      == (signs.size > 0
        and starts.has(signs[..signs.size - 1])
        and place.has(signs[signs.size - 1]))
  }

  starts.flat_map(start => place.map(sign => start + [sign]))
}

// Returns each part that the marking could stand for in this layout, and no other.
pub fn Layout.read(self, seen: Marking, known: Known) -> List<Decoded> {
  claim every meant: Part {
    if @allows(seen, known, meant) {
      any decoded in result { decoded.part == meant }
    }
  }

  claim every decoded in result {
    @allows(seen, known, decoded.part)
      and @allows(decoded.marking, known, decoded.part)
      and seen.could_be(decoded.marking)
  }

  if @style != seen.style or @places.size != seen.symbols.size { return [] }
  var choices = List<Place>()
  for at, place in @places {
    invariant choices.size == at

    kept = candidates(place, seen.symbols[at])
    if kept.is_empty() { return [] }

    choices.push(kept)
  }

  picks = combinations(choices)
  found = picks.filter_map(signs => {
    meant = try @part_for(signs, seen.voltage_word, known)
    Decoded { part: meant, marking: @marking_for(signs, seen.voltage_word) }
  })

  proof picks_give_every_reading(self, seen, known, choices, picks)
  proof picks_give_only_readings(self, seen, known, choices, picks, found)
  found
}
