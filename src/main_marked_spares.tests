// How the command judges and prints the spares that a list gives by their markings.
import server/scenarios
import ./main { printed, run_tool, run_with_spares }
import ./value { Kind }

test "a spare resistor may be listed by its marking" with scenarios {
  stock = """
    kind,marking,value,tolerance,voltage,label
    resistor,4K7J,,,,donor A
    resistor,4K7K,,,,donor B
    resistor,gold red violet yellow,,,,banded
    resistor, 66B ,,,,tiny
    resistor,4K7,,,,loose

    """
  expected = """
    1 reading of the resistor marked 4K7J

    1. 4.7 kΩ ±5%
       Range:       4.465 kΩ to 4.935 kΩ
       Listed in:   E6
       Read as:     4K7J (letter code)
       Look for:    472J, 4701J, 4K7J, yellow-violet-red-gold, yellow-violet-black-brown-gold
       Same value:  472, 4701, 4K7
       Spare:       4.7 kΩ ±5%, donor A (line 2)
       Spare:       4.7 kΩ ±5%, banded (line 4)
       Spare:       4.75 kΩ ±1%, tiny (line 5)
       Can't judge: 4.7 kΩ, tolerance unknown, loose (line 6)

    """
  expect run_with_spares("resistor 4K7J", stock) == printed(expected)
}

test "a spare capacitor's marking may give its voltage" with scenarios {
  stock = """
    kind,marking,value,tolerance,voltage,label
    capacitor,2A104J,,,,green film
    capacitor,1H104J,,,,small film
    capacitor,2E104K,,10%,250,red film
    capacitor,2E104,,,,old film

    """
  expected = """
    1 reading of the capacitor marked 2A104K

    1. 100 nF ±10%, 100 V
       Range:       90 nF to 110 nF
       Listed in:   E6
       Read as:     2A104K (voltage code)
       Look for:    2A104K, 104K 100V, 100nK 100V, brown-black-yellow-white-brown
       Same value:  2A104, 104 100V, 100n 100V, A5 100V, 100nF 100V
       Spare:       100 nF ±5%, 100 V, green film (line 2)
       Spare:       100 nF ±10%, 250 V, red film (line 4)
       Can't judge: 100 nF, tolerance unknown, 250 V, old film (line 5)

    """
  expect run_with_spares("capacitor 2A104K", stock) == printed(expected)
}

test "a row's cells supply what its marking doesn't, and --tolerance doesn't" with scenarios {
  stock = """
    kind,marking,value,tolerance,voltage,label
    capacitor,C107,,20%,,reel
    capacitor,G107,,20%,,low
    capacitor,107A,,,,pulled
    capacitor,100uM 16V,,,,can
    capacitor,100uK,,,25V,bag
    capacitor,100uK,,,,no bag

    """
  expected = """
    1 reading of the capacitor marked 107A

    1. 100 µF ±20%, 10 V
       Range:       80 µF to 120 µF
       Listed in:   E6
       Read as:     107A (tantalum code)
       Look for:    1A107M, 107M 10V, 100µM 10V
       Same value:  107A, 1A107, 107 10V, 100µ 10V, A8 10V, 100µF 10V
       Spare:       100 µF ±20%, 16 V, reel (line 2)
       Spare:       100 µF ±20%, 16 V, can (line 5)
       Spare:       100 µF ±10%, 25 V, bag (line 6)
       Can't judge: 100 µF, tolerance unknown, 10 V, pulled (line 4)
       Can't judge: 100 µF ±10%, no bag (line 7)

    """
  expect run_with_spares("capacitor 107A --tolerance 20%", stock) == printed(expected)
}

test "a row that has a value is read without its marking" with scenarios {
  stock = """
    kind,value,tolerance,label,Marking
    resistor,4.75k,1%,drawer 3,rubbed off?
    resistor,10k,5%,drawer 4,4K7J
    resistor,,,drawer 5,4k75f

    """
  expected = """
    1 reading of the resistor marked 4K7J

    1. 4.7 kΩ ±5%
       Range:       4.465 kΩ to 4.935 kΩ
       Listed in:   E6
       Read as:     4K7J (letter code)
       Look for:    472J, 4701J, 4K7J, yellow-violet-red-gold, yellow-violet-black-brown-gold
       Same value:  472, 4701, 4K7
       Spare:       4.75 kΩ ±1%, drawer 3 (line 2)
       Spare:       4.75 kΩ ±1%, drawer 5 (line 4)

    """
  expect run_with_spares("resistor 4K7J", stock) == printed(expected)
}

test "a spare with several readings is offered only if they all suit" with scenarios {
  stock = """
    kind,marking,value,tolerance,label
    capacitor,100 6V,,10%,can
    capacitor,1H100D,,,disc
    capacitor,100 6V,10pF,10%,measured

    """
  expected = [
    "   Spare:       10 pF ±0.5 pF, 50 V or 10 pF ±0.5%, 50 V, disc (line 3)",
    "   Spare:       10 pF ±10%, measured (line 4)",
    "   Can't judge: 10 pF ±10%, 6 V or 100 pF ±10%, 6 V or 100 µF ±10%, 6 V or 10 µF ±10%, 6 V, "
      + "can (line 2)",
  ]

  output = run_with_spares("capacitor 10pK", stock).stdout
  expect output.lines().filter(line => line.contains("(line ")).join("\n") == expected.join("\n")
}

test "a capacitor's 010 is 1 pF or 1 µF" with scenarios {
  stock = """
    kind,marking,value,tolerance,voltage,label
    capacitor,010M 50V,,,,can
    capacitor,1H010M,,,,disc

    """
  expected = """
    2 readings of the capacitor marked 010M 50V

    1. 1 pF ±20%, 50 V
       Range:       0.8 pF to 1.2 pF
       Listed in:   E6
       Read as:     010M 50V (three-digit code)
       Look for:    1H1R0M, 1R0M 50V, 1p0M 50V
       Same value:  1H1R0, 1R0 50V, 1p0 50V, A0 50V, 1pF 50V
       Spare:       1 pF ±20%, 50 V, disc (line 3)
       Can't judge: 1 pF ±20%, 50 V or 1 µF ±20%, 50 V, can (line 2)

    2. 1 µF ±20%, 50 V
       Range:       800 nF to 1.2 µF
       Listed in:   E6
       Read as:     010M 50V (microfarad code)
       Look for:    1H105M, 105M 50V, 1µ0M 50V
       Same value:  H105, 1H105, 105 50V, 1µ0 50V, A6 50V, 1µF 50V
       Spare:       none qualifies
       Can't judge: 1 pF ±20%, 50 V or 1 µF ±20%, 50 V, can (line 2)

    """
  expect run_with_spares("capacitor 010M 50V", stock) == printed(expected)
}

test "the F of 4u7F is first a tolerance, and then farads" with scenarios {
  stock = """
    kind,marking,value,tolerance,voltage,label
    capacitor,4u7F,,,,bag
    capacitor,4u7F,,20%,,can

    """
  expected = """
    2 readings of the capacitor marked 4µ7F

    1. 4.7 µF ±1%
       Range:       4.653 µF to 4.747 µF
       Listed in:   E6
       Read as:     4µ7F (letter code)
       Look for:    475F, 4µ7F, yellow-violet-green-brown
       Same value:  475, 4µ7, S6, 4.7µF
       Spare:       none qualifies
       Can't judge: 4.7 µF ±1% or 4.7 µF, tolerance unknown, bag (line 2)
       Can't judge: 4.7 µF ±1% or 4.7 µF ±20%, can (line 3)

    2. 4.7 µF ±20%
       Range:       3.76 µF to 5.64 µF
       Listed in:   E6
       Read as:     4µ7F (value with its unit)
       Look for:    475M, 4µ7M, yellow-violet-green-black
       Same value:  475, 4µ7, S6, 4.7µF
       Spare:       4.7 µF ±1% or 4.7 µF ±20%, can (line 3)
       Can't judge: 4.7 µF ±1% or 4.7 µF, tolerance unknown, bag (line 2)

    """
  expect run_with_spares("capacitor 4u7F --tolerance 20%", stock) == printed(expected)
}

test "a mistyped tolerance doesn't turn a spare resistor into another value" with scenarios {
  stock = """
    kind,marking,value,tolerance,voltage,label
    resistor,103K,,1%,,mistyped
    resistor,100K,,5%,,plain

    """
  expected = """
    2 readings of the resistor marked 104J (showing 1)

    1. 100 kΩ ±5%
       Range:       95 kΩ to 105 kΩ
       Listed in:   E6
       Read as:     104J (three-digit code)
       Look for:    104J, 1003J, 100KJ, brown-black-yellow-gold, brown-black-black-orange-gold
       Same value:  104, 1003, 100K, 01D
       Spare:       100 kΩ ±5%, plain (line 3)
       Can't judge: 10 kΩ ±10% or 103 kΩ ±1%, mistyped (line 2)

    """
  expect run_with_spares("resistor 104J --top 1", stock) == printed(expected)
}

test "a mistyped tolerance doesn't tighten a spare capacitor" with scenarios {
  stock = """
    kind,marking,value,tolerance,voltage,label
    capacitor,104J,,1%,,mistyped
    capacitor,104J,,1%,6.3,rated

    """
  expected = """
    1 reading of the capacitor marked 100nG

    1. 100 nF ±2%
       Range:       98 nF to 102 nF
       Listed in:   E6
       Read as:     100nG (letter code)
       Look for:    104G, 100nG, brown-black-yellow-red
       Same value:  104, 100n, A5, 100nF
       Spare:       none qualifies
       Can't judge: 100 nF ±5% or 100 nF ±1%, 6.3 V, mistyped (line 2)
       Can't judge: 100 nF ±5%, 6.3 V or 100 nF ±1%, 6.3 V, rated (line 3)

    """
  expect run_with_spares("capacitor 100nG", stock) == printed(expected)
}

// Returns the parts that the readings are headed with.
fn parts_printed(output: Str) -> List<Text> {
  output.split_text("\n\n").map(entry => "{entry.lines()[0].cut(' ').1 else ""}")[1..]
}

test "a spare's marking means what it does on the command line, whatever the options"
    with scenarios {
  kind = each(Kind.all)
  typed = each(
    "472",
    "18R",
    "476J",
    "4µ7",
    "4m7",
    "107e",
    "100 6v3",
    "104-16V",
    "107A 16V",
    "47Ω",
    "Red, black red-brown",
    "yellow purple red grey",
    "red beige red",
  )

  stock = "kind,value,tolerance,marking\n{kind.name},,,\"{typed}\"\n"
  values: Str = if kind == :resistor { "472\n18\n" } else { "472p\n100u\n" }
  files = [("s.csv", stock[..]), ("c.txt", values)]
  options = "--common c.txt --tolerance 0.1%" + if kind == :resistor { "" } else { " --voltage 1" }
  alone = run_tool("{kind.name} '{typed}'")
  if alone.exit_code != 0 {
    refused = run_tool("{kind.name} 472 {options} --spares s.csv", files)
    expect refused.exit_code == 2 and refused.stderr.starts_with("markings: s.csv:2: ")
    return
  }

  flag = if typed.contains("red") { "--first-band" } else { "" }
  expect run_tool("{kind.name} '{typed}' {options} {flag} --spares s.csv", files).stdout
    .contains("Can't judge: {parts_printed(alone.stdout).join(" or ")} (line 2)\n")
}
