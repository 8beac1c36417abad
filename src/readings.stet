// Finds every part that a marking could stand for.
import ./marking { Marking }
import ./part { Part, Tolerance }
import ./schemes { Scheme }
import ./value { Kind }

pub type Direction = as_given | reversed

// One way in which the marking gives a part. This marking starts from its true first place.
pub data Source { marking: Marking, scheme: Scheme, direction: Direction }

pub data Reading { part: Part, sources: List<Source> }

// What the user knows, besides the marking.
pub data Known {
  is_first_band: Bool = false,   // the marking starts from its true first band
  tolerance: Tolerance? = none,  // used where no letter or band gives one
}

fn orientations(seen: Marking, is_first_band_known: Bool) -> List<(Direction, Marking)> {
  if seen.style == :printed or is_first_band_known { return [(:as_given, seen)] }
  [(:as_given, seen), (:reversed, Marking { ..seen, symbols: seen.symbols.reversed() })]
}

// Each part is listed once, and those from the more usual schemes come first.
pub fn read(kind: Kind, seen: Marking, known: Known = Known {}) -> List<Reading> {
  var found = Map<Part, List<Source>>()
  for (direction, oriented) in orientations(seen, known.is_first_band) {
    for form in schemes.forms_for(kind) {
      for decoded in form.layout.read(oriented, known.tolerance) {
        // A resistor of 0 Ω is a jumper, but there's no capacitor of 0 F.
        if kind == :capacitor and decoded.part.value == 0 { continue }
        edit sources = found.get_or_insert(decoded.part, [])
        if not sources.any(source => source.marking == decoded.marking) {
          sources.push(Source { marking: decoded.marking, scheme: form.scheme, direction })
        }
      }
    }
  }

  found.map((part, sources) => Reading { part, sources })
}
