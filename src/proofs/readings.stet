part of readings

proof fn wear_keeps_fit(
  kind: Kind,
  clear: Marking,
  worn: Marking,
  tolerance: Tolerance?,
  part: Part,
) {
  require is_worn_from(worn, clear)
  claim if fits(kind, clear, tolerance, part) { fits(kind, worn, tolerance, part) }

  prove every form in schemes.forms_for(kind) {
    every signs: List<Sign> {
      if form.layout.could_show(signs, clear) { form.layout.could_show(signs, worn) }
    }
  }
}
