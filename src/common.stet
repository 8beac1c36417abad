// Lists of commonly made values, and the ranking of readings by them.
import ./list_file { BadLine }
import ./notation
import ./readings { Reading }
import ./series
import ./value { Kind, Value }

pub data CommonList { name: Text, values: Set<Value> }

// What a line has before any comment. A comment can't run past a lone CR, which an editor may show
// as the end of a line.
spec fn entry_in(line: Str) -> Str {
  if line.trim().has('\r') { line.trim() } else { line.cut('#').0.trim() }
}

// Reads a list that has a value on each line. A # starts a comment.
pub fn parse(kind: Kind, name: Str, text: Str) -> CommonList {
  // No line is skipped or rounded, and no value is made up.
  claim if succeeds {
    every line in text.lines() {
      entry_in(line) == "" or any listed: Value {
        result.values.has(listed) and notation.says_value(kind, entry_in(line), listed)
      }
    }
  }

  claim if succeeds {
    every listed in result.values {
      any line in text.lines() { notation.says_value(kind, entry_in(line), listed) }
    }
  }

  // A list is refused only for a line that isn't a value, and that's the line that's named.
  claim if fails BadLine(bad) {
    text.lines().get(bad.line - 1) is some(line)
      and entry_in(line) != ""
      and value.parse(kind, entry_in(line)) is none
      and bad.message == value.complaint(kind, entry_in(line))
  }

  var values = Set<Value>()
  lines = text.lines()
  for at, line in lines {
    invariant every done in lines[..at] {
      entry_in(done) == "" or any listed: Value {
        values.has(listed) and notation.says_value(kind, entry_in(done), listed)
      }
    }

    written = if line.trim().has('\r') { line.trim() } else { line.cut('#').0.trim() }
    if written.is_empty() { continue }
    listed = value.parse(kind, written)
      else fail BadLine { line: at + 1, message: value.complaint(kind, written) }
    values.add(listed)
  }

  CommonList { name, values }
}

// Returns a series' values from 10^lowest to 10^highest ohms or farads.
fn decades(name: Str, series: [Int], lowest: Int, highest: Int) -> CommonList {
  var values = Set<Value>()
  for decade in lowest..=highest {
    for figures in if decade < highest { series } else { series[..1] } {
      values.add(value.exact(figures, decade - 2) else panic("a series' values can be held"))
    }
  }

  CommonList { name, values }
}

// Each list is more common than the next.
pub fn built_in(kind: Kind) -> List<CommonList> {
  match kind {
    :resistor => [
      CommonList { name: "jumpers", values: Set.of([0]) },
      decades("E6", series.e6, -2, 7),
      decades("E12", series.e12, -2, 7),
      decades("E24", series.e24, -2, 7),
      decades("E96", series.e96, 0, 7),
      decades("E192", series.e192, 0, 7),
      decades("E24, at a rare size", series.e24, -4, 12),
    ]
    :capacitor => [
      decades("E6", series.e6, -12, -2),
      decades("E12", series.e12, -12, -2),
      decades("E24", series.e24, -12, -2),
      decades("E24, at a rare size", series.e24, -13, 0),
    ]
  }
}

// Returns the position of the first list that has the value, or `lists.size` if none has.
pub fn rank(lists: [CommonList], wanted: Value) -> Int {
  claim 0 <= result <= lists.size
  claim every at in 0..result { not lists[at].values.has(wanted) }
  claim result == lists.size or lists[result].values.has(wanted)

  lists.find_where(list => list.values.has(wanted)) else lists.size
}

// Readings of the same rank stay in their order.
pub fn ranked(lists: [CommonList], take found: List<Reading>) -> List<Reading> {
  claim is_permutation(result, old found)
  claim every at in 1..result.size {
    rank(lists, result[at - 1].part.value) <= rank(lists, result[at].part.value)
  }

  claim keeps_ties(
    result,
    old found,
    (a, b) => rank(lists, a.part.value) < rank(lists, b.part.value),
  )

  found.sort_by_int(reading => rank(lists, reading.part.value))
  found
}
