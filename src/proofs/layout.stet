part of layout

// Only the signs' meanings bear on the part, and not their symbols.
proof fn only_meanings_matter(a: [Sign], b: [Sign]) {
  require a.size == b.size, every at in 0..a.size { a[at].meaning == b[at].meaning }
  claim figures_of(a) == figures_of(b) and power_of(a) == power_of(b)
  claim tolerance_of(a) == tolerance_of(b) and voltage_of(a) == voltage_of(b)

  if a.size > 0 { only_meanings_matter(a[..a.size - 1], b[..b.size - 1]) }
}

spec fn Layout.are_choices(self, choices: [Place], seen: Marking) -> Bool {
  seen.style == @style
    and choices.size == @places.size
    and seen.symbols.size == @places.size
    and every at, kept in choices { are_candidates(kept, @places[at], seen.symbols[at]) }
}

spec fn Layout.spells(self, signs: [Sign], word: Voltage?, shown: Marking) -> Bool {
  shown.style == @style
    and shown.symbols == signs.map(sign => sign.symbol)
    and shown.voltage_word == word
}

// Whatever signs a part really has, some pick of the candidates has the same meanings.
proof fn some_pick_means(
  layout: Layout,
  seen: Marking,
  known: Known,
  choices: [Place],
  picks: [List<Sign>],
  meant: Part,
) {
  require layout.are_choices(choices, seen), layout.allows(seen, known, meant)
  require every signs: List<Sign> { picks.has(signs) == is_one_from_each(signs, choices) }
  claim any signs in picks { layout.means(signs, seen.voltage_word, known, meant) }

  prove every actual: List<Sign> {
    if layout.could_show(actual, seen) and layout.means(actual, seen.voltage_word, known, meant) {
      any signs in picks { layout.means(signs, seen.voltage_word, known, meant) }
    }
  } by {
    pick = range_list(0, actual.size).map(at => with_meaning(choices[at], actual[at].meaning))
    prove every at in 0..actual.size {
      choices[at].has(pick[at]) and pick[at].meaning == actual[at].meaning
    }

    only_meanings_matter(pick, actual)
    prove is_one_from_each(pick, choices)
  }
}

spec fn with_meaning(place: [Sign], meaning: Meaning) -> Sign {
  place.first_where(sign => sign.meaning == meaning) else left_open
}

spec fn sign_behind(kept: Sign, place: [Sign], seen: Symbol) -> Sign {
  place.first_where(sign => stands_for(kept, sign, seen)) else kept
}

// Each pick of the candidates stands for signs that a part could really have.
proof fn pick_is_allowed(
  layout: Layout,
  seen: Marking,
  known: Known,
  choices: [Place],
  pick: [Sign],
  decoded: Decoded,
) {
  require layout.are_choices(choices, seen), is_one_from_each(pick, choices)
  require layout.means(pick, seen.voltage_word, known, decoded.part)
  require layout.spells(pick, seen.voltage_word, decoded.marking)
  claim layout.allows(seen, known, decoded.part)
  claim layout.allows(decoded.marking, known, decoded.part)
  claim seen.could_be(decoded.marking)

  actual =
    range_list(0, pick.size).map(at => sign_behind(pick[at], layout.places[at], seen.symbols[at]))
  prove every at in 0..pick.size {
    layout.places[at].has(actual[at]) and stands_for(pick[at], actual[at], seen.symbols[at])
  }

  only_meanings_matter(pick, actual)
  prove layout.could_show(actual, seen) and layout.could_show(actual, decoded.marking)
}

// Every marking that fits has a pick with its meanings.
proof fn picks_give_every_reading(
  layout: Layout,
  seen: Marking,
  known: Known,
  choices: [Place],
  picks: [List<Sign>],
) {
  require layout.are_choices(choices, seen)
  require every signs: List<Sign> { picks.has(signs) == is_one_from_each(signs, choices) }
  claim every meant: Part {
    if layout.allows(seen, known, meant) {
      any signs in picks { layout.means(signs, seen.voltage_word, known, meant) }
    }
  } by {
    some_pick_means(layout, seen, known, choices, picks, meant)
  }
}

// Whatever was decoded from a pick has a marking that fits.
proof fn picks_give_only_readings(
  layout: Layout,
  seen: Marking,
  known: Known,
  choices: [Place],
  picks: [List<Sign>],
  found: [Decoded],
) {
  require layout.are_choices(choices, seen)
  require every signs: List<Sign> { picks.has(signs) == is_one_from_each(signs, choices) }
  require every decoded in found {
    any signs in picks {
      layout.means(signs, seen.voltage_word, known, decoded.part)
        and layout.spells(signs, seen.voltage_word, decoded.marking)
    }
  }

  claim every decoded in found {
    layout.allows(seen, known, decoded.part)
      and layout.allows(decoded.marking, known, decoded.part)
      and seen.could_be(decoded.marking)
  }

  prove every signs in picks {
    every decoded in found {
      if layout.means(signs, seen.voltage_word, known, decoded.part)
          and layout.spells(signs, seen.voltage_word, decoded.marking) {
        layout.allows(seen, known, decoded.part)
          and layout.allows(decoded.marking, known, decoded.part)
          and seen.could_be(decoded.marking)
      }
    }
  } by {
    pick_is_allowed(layout, seen, known, choices, signs, decoded)
  }
}

// The signs that give a part with the user's tolerance give one without it, which doesn't rule out
// any of the first one's spares.
pub proof fn own_meaning_allows_spare(
  layout: Layout,
  seen: Marking,
  known: Known,
  original: Part,
  spare: Part,
) {
  require part.is_safe_swap(spare, original), layout.allows(seen, known, original)
  claim any own: Part {
    layout.allows(seen, Known { ..known, tolerance: none }, own)
      and own.value == original.value
      and not part.tolerance_forbids(own, spare)
  }
}

// Whether the two are the same part, except that `raised` may need a higher voltage.
pub spec fn is_raised_from(raised: Part, own: Part) -> Bool {
  own == Part { ..raised, voltage: own.voltage } and (own.voltage else 0) <= (raised.voltage else 0)
}

// The signs that give a part with the user's voltage give one without it, which needs no more.
pub proof fn own_meaning_is_no_higher(layout: Layout, seen: Marking, known: Known, original: Part) {
  require layout.allows(seen, known, original)
  claim any own: Part {
    layout.allows(seen, Known { ..known, voltage: none }, own) and is_raised_from(original, own)
  }

  prove every signs: List<Sign> {
    own = Part { ..original, voltage: voltage_of(signs) else seen.voltage_word }
    if layout.means(signs, seen.voltage_word, known, original) {
      layout.means(signs, seen.voltage_word, Known { ..known, voltage: none }, own)
        and is_raised_from(original, own)
    }
  }
}
