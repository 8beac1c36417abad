// Looks up a marking, and ranks its readings. The command line and a list of spares both do that
// here, so a marking means the same in each.
import ./common { CommonList }
import ./layout { Known }
import ./marking { Marking }
import ./readings { Reading }
import ./value { Kind }

pub type Refusal = voltage_on_resistor | no_scheme(Kind, Marking)

pub Refusal is Shown {
  fn text(self) -> Text {
    match self {
      :voltage_on_resistor => "a voltage is only for a capacitor"
      :no_scheme(kind, seen) => "no {kind.name} scheme fits {seen.text()}"
    }
  }
}

// Returns the lists that rank a kind's readings, with the user's own ahead of the built-in series.
pub fn ranking(kind: Kind, take own_lists: List<CommonList> = []) -> List<CommonList> {
  own_lists + common.built_in(kind)
}

const resistor_ranking: List<CommonList> = ranking(:resistor)
const capacitor_ranking: List<CommonList> = ranking(:capacitor)

// This is the ranking with no options. It's built ahead, since each row of a list may need it.
pub fn plain_ranking(kind: Kind) -> [CommonList] {
  match kind {
    :resistor => resistor_ranking[..]
    :capacitor => capacitor_ranking[..]
  }
}

pub fn check_voltage(kind: Kind, seen: Marking, has_voltage_option: Bool = false) {
  if kind == :resistor and (seen.voltage_word is not none or has_voltage_option) {
    fail Refusal.voltage_on_resistor
  }
}

// Returns the readings, with the most common first. There's at least one.
pub fn find(kind: Kind, seen: Marking, known: Known, lists: [CommonList]) -> List<Reading> {
  check_voltage(kind, seen, known.voltage is not none)
  found = common.ranked(lists, readings.read(kind, seen, known))
  if found.is_empty() { fail Refusal.no_scheme(kind, seen) }
  found
}
