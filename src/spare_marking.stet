// Finds what a spare may be, from the marking that its row in a list gives.
import ./common { CommonList }
import ./marking { Marking }
import ./part { Part, Tolerance }
import ./readings
import ./value { Kind }
import ./voltage { Voltage }

// What the row's own cells say.
pub data Stated { tolerance: Tolerance? = none, voltage: Voltage? = none }

pub data Mistake { message: Text }

const resistor_ranks: List<CommonList> = common.built_in(:resistor)
const capacitor_ranks: List<CommonList> = common.built_in(:capacitor)

// Fills in what a reading doesn't give. Returns none if the row differs from what it does give.
fn completed(own: Part, stated: Stated) -> Part? {
  // A jumper's marking doesn't say how many ohms it may have.
  marked = if own.value == 0 { none } else { own.tolerance }
  by_marking = Part(own.value, marked else stated.tolerance, own.voltage else stated.voltage)
  by_row = Part(own.value, stated.tolerance else marked, stated.voltage else own.voltage)
  if by_marking.range() != by_row.range() or by_marking.voltage != by_row.voltage { return none }
  by_marking
}

// Returns each reading that the row agrees with, in the order that it has with no options.
pub fn read(kind: Kind, seen: Marking, stated: Stated) -> List<Part> {
  if seen.symbols.has(:unreadable) { fail Mistake { message: "a spare's marking can't have a ?" } }

  if kind == :resistor and seen.voltage_word is not none {
    fail Mistake { message: "a voltage is only for a capacitor" }
  }

  ranks = if kind == :resistor { resistor_ranks[..] } else { capacitor_ranks[..] }
  found = common.ranked(ranks, readings.read(kind, seen))
  if found.is_empty() {
    fail Mistake { message: "no {kind.name} scheme fits {seen.text()}" }
  }

  var parts = List<Part>()
  for reading in found {
    if completed(reading.part, stated) is some(meant) { parts.push_unique(meant) }
  }

  if parts.is_empty() {
    meanings = found.map(reading => reading.part.text(kind)).join(" or ")
    fail Mistake {
      message: "the tolerance or voltage differs from {seen.text()}, which means {meanings}",
    }
  }

  parts
}
