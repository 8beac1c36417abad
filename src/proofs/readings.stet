part of readings

proof fn wear_keeps_fit(
  kind: Kind,
  clear: Marking,
  worn: Marking,
  tolerance: Tolerance?,
  part: Part,
) {
  require is_worn_from(worn, clear)
  claim if fits(kind, clear, tolerance, part) { fits(kind, worn, tolerance, part) }

  prove every form in schemes.forms_for(kind) {
    every signs: List<Sign> {
      if form.layout.could_show(signs, clear) { form.layout.could_show(signs, worn) }
    }
  }
}

proof fn own_fit_allows_spare(
  kind: Kind,
  seen: Marking,
  tolerance: Tolerance?,
  original: Part,
  spare: Part,
) {
  require part.is_safe_swap(spare, original)
  claim if fits(kind, seen, tolerance, original) {
    any own: Part {
      fits(kind, seen, none, own) and own.value == original.value and not part.rules_out(own, spare)
    }
  }

  prove every form in schemes.forms_for(kind) {
    if form.layout.allows(seen, tolerance, original) {
      any own: Part {
        form.layout.allows(seen, none, own)
          and own.value == original.value
          and not part.rules_out(own, spare)
      }
    }
  } by {
    layout.own_meaning_allows_spare(form.layout, seen, tolerance, original, spare)
  }
}
