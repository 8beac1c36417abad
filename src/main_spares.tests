// How the command judges and prints the spares that a list gives by their values.
import server/scenarios
import ./main { drawers, printed, run_tool, run_with_spares }

test "each reading is checked against the spares" with scenarios {
  expected = """
    2 readings of the resistor marked 472

    1. 4.7 kΩ ±5%
       Range:       4.465 kΩ to 4.935 kΩ
       Listed in:   E6
       Read as:     472 (three-digit code)
       Look for:    472J, 4701J, 4K7J, yellow-violet-red-gold, yellow-violet-black-brown-gold
       Same value:  472, 4701, 4K7
       Spare:       4.75 kΩ ±1%, drawer 3 (line 2)
       Can't judge: 4.7 kΩ, tolerance unknown, loose\u{fffd}[2J (line 4)

    2. 472 Ω ±5%
       Range:       448.4 Ω to 495.6 Ω
       Listed in:   no list of common values
       Read as:     472 (plain number)
       Look for:    4720J, 472RJ, yellow-violet-red-black-gold
       Same value:  4720, 472R
       Spare:       none qualifies

    """
  expect run_with_spares("resistor 472 --tolerance 5%", drawers) == printed(expected)
}

test "no spare is offered for an unknown tolerance" with scenarios {
  output = run_with_spares("resistor 472 --top 1", drawers).stdout
  expect output.count("Spare:") == 1
  expect output.contains("Spare:       none can qualify until you give --tolerance")
  expect output.contains("Can't judge: 4.7 kΩ ±10%, drawer 4 (line 3)")
}

test "--tolerance doesn't loosen an EIA-96 code" with scenarios {
  expected = """
    1 reading of the resistor marked 01C

    1. 10 kΩ ±1%
       Range:       9.9 kΩ to 10.1 kΩ
       Listed in:   E6
       Read as:     01C (EIA-96 code)
       Look for:    103F, 1002F, 10KF, 01C, brown-black-orange-brown, brown-black-black-red-brown
       Same value:  103, 1002, 10K
       Spare:       10 kΩ ±1%, film (line 3)

    """
  stock = "kind,value,tolerance,label\nresistor,10k,5%,carbon\nresistor,10k,1%,film\n"
  expect run_with_spares("resistor 01C --tolerance 5%", stock) == printed(expected)
}

test "a spare is judged by each end of a lopsided tolerance" with scenarios {
  stock = """
    kind,marking,value,tolerance,voltage,label
    capacitor,,18n,5%,,"too low,
    top drawer"
    capacitor,33nM,,,,disc
    capacitor,,39n,5%,,too high

    """
  expected = """
    1 reading of the capacitor marked 22nZ

    1. 22 nF -20/+80%
       Range:       17.6 nF to 39.6 nF
       Listed in:   E6
       Read as:     22nZ (letter code)
       Look for:    223Z, 22nZ, red-red-orange-gray
       Same value:  223, 22n, J4, 22nF
       Spare:       33 nF ±20%, disc (line 4)

    """
  expect run_with_spares("capacitor 22nZ", stock) == printed(expected)
}

test "a jumper's tolerance in ohms counts" with scenarios {
  stock = "kind,value,tolerance,label\nresistor,0,50m,thin\n"
  expect run_with_spares("resistor 000 --tolerance 10m", stock).stdout
    .ends_with("Spare:       none qualifies\n")
}

test "a spare jumper is exactly 0 Ω, unless its tolerance is in ohms" with scenarios {
  stock = """
    kind,marking,value,tolerance,voltage,label
    resistor,black,,5%,,banded
    resistor,0R,,50m,,rated
    resistor,,0,,,wire
    resistor,R010F,,,,shunt

    """
  expected = """
    1 reading of the resistor marked 000

    1. 0 Ω jumper
       Listed in:   jumpers
       Read as:     000 (three-digit code)
       Look for:    000, 0000, 0R, black
       Spare:       0 Ω jumper, banded (line 2)
       Spare:       0 Ω jumper, wire (line 4)
       Can't judge: 0 Ω jumper ±50 mΩ, rated (line 3)

    """
  expect run_with_spares("resistor 000", stock) == printed(expected)
}

test "a spreadsheet's empty rows are passed over" with scenarios {
  expected = """
    2 readings of the resistor marked 472J (showing 1)

    1. 4.7 kΩ ±5%
       Range:       4.465 kΩ to 4.935 kΩ
       Listed in:   E6
       Read as:     472J (three-digit code)
       Look for:    472J, 4701J, 4K7J, yellow-violet-red-gold, yellow-violet-black-brown-gold
       Same value:  472, 4701, 4K7
       Spare:       4.7 kΩ ±5%, drawer 1 (line 2)
       Spare:       4.7 kΩ ±1%, drawer 2 (line 4)

    """
  stock = "kind,value,tolerance,label\r\nresistor,4.7k,5%,drawer 1\r\n,,,\r\n"
    + "resistor,4.7k,1%,drawer 2\r\n, ,,\r\n"
  expect run_with_spares("resistor 472J --top 1", stock) == printed(expected)
}

test "a second list of spares doesn't hide the first" with scenarios {
  files = [("spares.csv", drawers), ("box.csv", "kind,value,tolerance\nresistor,1k,1%\n")]
  expect run_tool("resistor 472J --spares spares.csv --spares box.csv --top 1", files).stdout
    .contains("Spare:       4.75 kΩ ±1%, drawer 3 (spares.csv, line 2)")
}

test "a spare that can't be judged is shown from a second list" with scenarios {
  expected = """
    2 readings of the resistor marked 472J (showing 1)

    1. 4.7 kΩ ±5%
       Range:       4.465 kΩ to 4.935 kΩ
       Listed in:   E6
       Read as:     472J (three-digit code)
       Look for:    472J, 4701J, 4K7J, yellow-violet-red-gold, yellow-violet-black-brown-gold
       Same value:  472, 4701, 4K7
       Spare:       4.7 kΩ ±1%, film (a.csv, line 2)
       Can't judge: 4.7 kΩ, tolerance unknown, loose (b.csv, line 2)

    """
  files = [
    ("a.csv", "kind,value,tolerance,label\nresistor,4.7k,1%,film\n"),
    ("b.csv", "kind,value,tolerance,label\nresistor,4.7k,,loose\n"),
  ]

  expect run_tool("resistor 472J --top 1 --spares a.csv --spares b.csv", files) == printed(expected)
}

type Shelf = top | middle | bottom

table Fit  | tolerance: Str | label: Str {
  within   | "1%"           | "Spare"
  too_wide | "10%"          | ""
  unknown  | ""             | "Can't judge"
}

data Stocked { shelf: Shelf, fit: Fit }

// Each spare's label is its position in the whole stock.
fn list_of(shelf: Shelf, stock: [Stocked]) -> Text {
  var rows = "kind,value,tolerance,label\n"
  for at, spare in stock {
    if spare.shelf == shelf { rows.add("resistor,4k7,{spare.fit.tolerance},<{at}>\n") }
  }

  rows
}

test "every spare that fits or can't be judged is shown once, whichever list it's in" (
  stock: List<Stocked>,
) with scenarios {
  lists = Shelf.all.map(shelf => ("{shelf.name}.csv", list_of(shelf, stock)))
  options = lists.map(list => "--spares {list.0}").join(" ")
  output =
    run_tool("resistor 472J --top 1 {options}", lists.map(list => (list.0[..], list.1[..]))).stdout
  for at, spare in stock {
    expect output.count("<{at}>") == if spare.fit == :too_wide { 0 } else { 1 }
    for line in output.lines().filter(line => line.contains("<{at}>")) {
      expect line.cut(':').0.trim() == spare.fit.label
      expect line.contains("({spare.shelf.name}.csv, line ")
    }
  }

  expect output.contains("none qualifies") == stock.all(spare => spare.fit != :within)
}
