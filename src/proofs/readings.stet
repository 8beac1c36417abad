part of readings

proof fn wear_keeps_fit(kind: Kind, clear: Marking, worn: Marking, known: Known, part: Part) {
  require is_worn_from(worn, clear)
  claim if fits(kind, clear, known, part) { fits(kind, worn, known, part) }

  prove every form in schemes.forms_for(kind) {
    every signs: List<Sign> {
      if form.layout.could_show(signs, clear) { form.layout.could_show(signs, worn) }
    }
  }
}

proof fn own_fit_allows_spare(
  kind: Kind,
  seen: Marking,
  known: Known,
  original: Part,
  spare: Part,
) {
  require part.is_safe_swap(spare, original)
  claim if fits(kind, seen, known, original) {
    any own: Part {
      fits(kind, seen, Known { ..known, tolerance: none }, own)
        and own.value == original.value
        and not part.tolerance_forbids(own, spare)
    }
  }

  prove every form in schemes.forms_for(kind) {
    if form.layout.allows(seen, known, original) {
      any own: Part {
        form.layout.allows(seen, Known { ..known, tolerance: none }, own)
          and own.value == original.value
          and not part.tolerance_forbids(own, spare)
      }
    }
  } by {
    layout.own_meaning_allows_spare(form.layout, seen, known, original, spare)
  }
}

proof fn own_voltage_is_no_higher(kind: Kind, seen: Marking, known: Known, original: Part) {
  claim if fits(kind, seen, known, original) {
    any own: Part {
      fits(kind, seen, Known { ..known, voltage: none }, own)
        and layout.is_raised_from(original, own)
    }
  }

  prove every form in schemes.forms_for(kind) {
    if form.layout.allows(seen, known, original) {
      any own: Part {
        form.layout.allows(seen, Known { ..known, voltage: none }, own)
          and layout.is_raised_from(original, own)
      }
    }
  } by {
    layout.own_meaning_is_no_higher(form.layout, seen, known, original)
  }
}
