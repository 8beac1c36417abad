// Finds every part that a marking could stand for.
import ./marking { Marking, Symbol }
import ./part { Part }
import ./schemes { Scheme }
import ./value { Kind }

// One way in which the marking gives a part.
pub data Source { marking: Marking, scheme: Scheme }

pub data Reading { part: Part, sources: List<Source> }

// Each part is listed once, and those from the more usual schemes come first.
pub fn read(kind: Kind, seen: [Symbol]) -> List<Reading> {
  var found = Map<Part, List<Source>>()
  for form in schemes.forms_for(kind) {
    for decoded in form.layout.read(seen) {
      // A resistor of 0 Ω is a jumper, but there's no capacitor of 0 F.
      if kind == :capacitor and decoded.part.value == 0 { continue }
      edit sources = found.get_or_insert(decoded.part, [])
      if not sources.any(source => source.marking == decoded.marking) {
        sources.push(Source { marking: decoded.marking, scheme: form.scheme })
      }
    }
  }

  found.map((part, sources) => Reading { part, sources })
}
