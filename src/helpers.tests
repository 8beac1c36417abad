// Helpers that several modules' tests share.
import ./part { Part }
import ./value { Kind }
import ./voltage

// Builds a part from what a list's cells would say. An empty tolerance or voltage is unknown.
pub fn part_of(kind: Kind, nominal: Str, tolerance: Str = "", volts: Str = "") -> Part {
  Part(
    value.parse(kind, nominal) else panic("bad value"),
    part.parse_tolerance(kind, tolerance),
    voltage.parse(volts),
  )
}

// Returns every text of that size that can be made from the characters.
pub fn spellings(characters: Str, size: Int) -> List<Text> {
  if size == 0 { return [""] }
  spellings(characters, size - 1).flat_map(start => characters.char_list().map(c => "{start}{c}"))
}
