// These tests run the real main on a simulated machine.
import server/scenarios { CommandResult, run_command, start_command }
import ./readings

const drawers = """
  kind,value,tolerance,label
  resistor,4.75k,1%,drawer 3
  resistor,4.7k,10%,drawer 4
  resistor,4.7k,,loose\u{1b}[2J
  """

const not_dc =
  "'250VAC' isn't a voltage in whole tenths from 0.1V to 100kV, such as 16V, 6.3V or 6V3"

const lone_quote =
  "a lone \" joins the next lines into one cell. If it's a ditto mark, write the cell out"

// Runs one command on a new machine, which has just these files. Each is a name and its bytes.
fn run_with_bytes(arguments: Str, files: [(Str, [u8])]) -> CommandResult {
  var outcome = CommandResult {}
  scenarios.run(main, autostart: false, files: files, () => { outcome = run_command(arguments) })
  outcome
}

fn run_tool(arguments: Str, files: [(Str, Str)] = []) -> CommandResult {
  run_with_bytes(arguments, files.map(file => (file.0, file.1.bytes)))
}

// Adds `--spares s.csv` to the command, with the stock in that file.
fn run_with_spares(arguments: Str, stock: [u8]) -> CommandResult {
  run_with_bytes("{arguments} --spares s.csv", [("s.csv", stock)])
}

fn printed(stdout: Str) -> CommandResult { CommandResult { stdout } }

fn refusal(exit_code: u8, message: Str) -> CommandResult {
  CommandResult { exit_code, stderr: "markings: {message}\n" }
}

test "each reading is printed" with scenarios {
  expected = """
    2 readings of the resistor marked 472

    1. 4.7 kΩ, tolerance unknown
       Listed in:   E6
       Read as:     472 (three-digit code)
       Same value:  472, 4701, 4K7, yellow-violet-red-?, yellow-violet-black-brown-?

    2. 472 Ω, tolerance unknown
       Listed in:   no list of common values
       Read as:     472 (plain number)
       Same value:  4720, 472R, yellow-violet-red-black-?

    """
  expect run_tool("resistor 472") == printed(expected)
}

test "a reading that's found in three ways lists all three" with scenarios {
  expected = """
    9 readings of the resistor marked 01? (showing 1)

    1. 1 Ω ±1%
       Range:       990 mΩ to 1.01 Ω
       Listed in:   E6
       Read as:     010 (three-digit code)
       Read as:     01Y (EIA-96 code)
       Read as:     01R (EIA-96 code)
       Look for:    1R0F, 1R00F, 01Y, brown-black-gold-brown, brown-black-black-silver-brown
       Same value:  1R0, 1R00

    """
  expect run_tool("resistor '01?' --tolerance 1% --top 1") == printed(expected)
}

test "each way in which a reading was found is printed under it, in order" with scenarios {
  (kind, typed) = each((Kind.resistor, "??0?"), (Kind.capacitor, "?1?"), (Kind.resistor, "red ? ?"))
  found = common.ranked(common.built_in(kind), readings.read(kind, marking.parse(typed)))
  output = run_tool("{kind.name} '{typed}'").stdout
  entries = output.split_text("\n\n").map(entry => "{entry}")[1..]
  expect entries.size == found.size
  for at, entry in entries {
    printed = entry.lines()
      .filter_map(line => line.strip_prefix("   Read as:").map(rest => "{rest.trim().cut(' ').0}"))
    expect printed == found[at].sources.map(source => source.marking.text())
  }
}

test "bands are tried from the other end, unless the first is known" with scenarios {
  expect run_tool("resistor gold red violet yellow").stdout
    .contains("yellow-violet-red-gold (two-figure bands, from the other end)")
  expect run_tool("resistor gold red violet yellow --first-band").exit_code == 1
}

test "a capacitor's P may be its tolerance" with scenarios {
  expected = """
    2 readings of the capacitor marked 104P

    1. 100 nF -0/+100%
       Range:       100 nF to 200 nF
       Listed in:   E6
       Read as:     104P (three-digit code)
       Same value:  104, 100n, A5, 100nF, brown-black-yellow-?

    2. 104 pF, tolerance unknown
       Listed in:   no list of common values
       Read as:     104p (letter code)
       Same value:  104p, 104pF

    """
  expect run_tool("capacitor 104P") == printed(expected)
}

test "a capacitor's N is first its nanofarads, and then its tolerance" with scenarios {
  expected = """
    2 readings of the capacitor marked 100N

    1. 100 nF, tolerance unknown
       Listed in:   E6
       Read as:     100n (letter code)
       Same value:  104, 100n, A5, 100nF, brown-black-yellow-?

    2. 10 pF ±30%
       Range:       7 pF to 13 pF
       Listed in:   E6
       Read as:     100N (three-digit code)
       Same value:  100, 10p, A1, 10pF, brown-black-black-?

    """
  expect run_tool("capacitor 100N") == printed(expected)
}

test "a capacitor's H is its tolerance, and is suggested" with scenarios {
  expected = """
    1 reading of the capacitor marked 223H

    1. 22 nF ±3%
       Range:       21.34 nF to 22.66 nF
       Listed in:   E6
       Read as:     223H (three-digit code)
       Look for:    223H
       Same value:  223, 22n, J4, 22nF, red-red-orange-?

    """
  expect run_tool("capacitor 223H") == printed(expected)
}

test "the user's list ranks first, and --top says what it left out" with scenarios {
  output = run_tool("resistor 472 --common board.txt --top 1", [("board.txt", "472\n")]).stdout
  lines = output.lines()
  expect lines[0] == "2 readings of the resistor marked 472 (showing 1)"
  expect lines[2..4] == ["1. 472 Ω, tolerance unknown", "   Listed in:   board.txt"]
  expect not lines.any(line => line.starts_with("2. "))
}

test "the user's lists rank in the order given" with scenarios {
  files = [("board.txt", "472\n"), ("stock.txt", "4k7\n")]
  expect run_tool("resistor 472 --common board.txt --common stock.txt", files).stdout
    .contains("1. 472 Ω")
  expect run_tool("resistor 472 --common stock.txt --common board.txt", files).stdout
    .contains("1. 4.7 kΩ")
}

test "each marking to look for gives the same part when it's typed back in" with scenarios {
  for command in [
    "capacitor 104F", "capacitor 0R5C", "capacitor 10000uFM", "resistor 47RK", "resistor 121F",
  ] {
    lines = run_tool("{command} --top 1").stdout.lines().map(line => "{line.trim()}")
    [listed] = lines.filter_map(line => line.strip_prefix("Look for:").map(rest => "{rest.trim()}"))
      else panic("no markings")
    for typed in listed.split_text(", ") {
      flag = if typed.has('-') { " --first-band" } else { "" }
      expect run_tool("{command.cut(' ').0} {typed}{flag}").stdout.lines()[2] == lines[2]
    }
  }
}

test "each reading is checked against the spares" with scenarios {
  expected = """
    2 readings of the resistor marked 472

    1. 4.7 kΩ ±5%
       Range:       4.465 kΩ to 4.935 kΩ
       Listed in:   E6
       Read as:     472 (three-digit code)
       Look for:    472J, 4701J, 4K7J, yellow-violet-red-gold, yellow-violet-black-brown-gold
       Same value:  472, 4701, 4K7
       Spare:       4.75 kΩ ±1%, drawer 3 (line 2)
       Can't judge: 4.7 kΩ, tolerance unknown, loose\u{fffd}[2J (line 4)

    2. 472 Ω ±5%
       Range:       448.4 Ω to 495.6 Ω
       Listed in:   no list of common values
       Read as:     472 (plain number)
       Look for:    4720J, 472RJ, yellow-violet-red-black-gold
       Same value:  4720, 472R
       Spare:       none qualifies

    """
  expect run_with_spares("resistor 472 --tolerance 5%", drawers) == printed(expected)
}

test "--tolerance doesn't loosen an EIA-96 code" with scenarios {
  expected = """
    1 reading of the resistor marked 01C

    1. 10 kΩ ±1%
       Range:       9.9 kΩ to 10.1 kΩ
       Listed in:   E6
       Read as:     01C (EIA-96 code)
       Look for:    103F, 1002F, 10KF, 01C, brown-black-orange-brown, brown-black-black-red-brown
       Same value:  103, 1002, 10K
       Spare:       10 kΩ ±1%, film (line 3)

    """
  stock = "kind,value,tolerance,label\nresistor,10k,5%,carbon\nresistor,10k,1%,film\n"
  expect run_with_spares("resistor 01C --tolerance 5%", stock) == printed(expected)
}

test "each reading takes --tolerance or keeps its own, whatever the others do" with scenarios {
  expected = """
    2 readings of the resistor marked 18R

    1. 1.5 Ω ±1%
       Range:       1.485 Ω to 1.515 Ω
       Listed in:   E6
       Read as:     18R (EIA-96 code)
       Look for:    1R5F, 1R50F, 18Y, brown-green-gold-brown, brown-green-black-silver-brown
       Same value:  1R5, 1R50

    2. 18 Ω ±5%
       Range:       17.1 Ω to 18.9 Ω
       Listed in:   E12
       Read as:     18R (letter code)
       Look for:    180J, 18R0J, 18RJ, brown-gray-black-gold, brown-gray-black-gold-gold
       Same value:  180, 18R0, 18R

    """
  expect run_tool("resistor 18R --tolerance 5%") == printed(expected)
}

test "a second list of spares doesn't hide the first" with scenarios {
  files = [("spares.csv", drawers), ("box.csv", "kind,value,tolerance\nresistor,1k,1%\n")]
  expect run_tool("resistor 472J --spares spares.csv --spares box.csv --top 1", files).stdout
    .contains("Spare:       4.75 kΩ ±1%, drawer 3 (spares.csv, line 2)")
}

test "a spare that can't be judged is shown from a second list" with scenarios {
  expected = """
    2 readings of the resistor marked 472J (showing 1)

    1. 4.7 kΩ ±5%
       Range:       4.465 kΩ to 4.935 kΩ
       Listed in:   E6
       Read as:     472J (three-digit code)
       Look for:    472J, 4701J, 4K7J, yellow-violet-red-gold, yellow-violet-black-brown-gold
       Same value:  472, 4701, 4K7
       Spare:       4.7 kΩ ±1%, film (a.csv, line 2)
       Can't judge: 4.7 kΩ, tolerance unknown, loose (b.csv, line 2)

    """
  files = [
    ("a.csv", "kind,value,tolerance,label\nresistor,4.7k,1%,film\n"),
    ("b.csv", "kind,value,tolerance,label\nresistor,4.7k,,loose\n"),
  ]

  expect run_tool("resistor 472J --top 1 --spares a.csv --spares b.csv", files) == printed(expected)
}

type Shelf = top | middle | bottom

table Fit  | tolerance: Str | label: Str {
  within   | "1%"           | "Spare"
  too_wide | "10%"          | ""
  unknown  | ""             | "Can't judge"
}

data Stocked { shelf: Shelf, fit: Fit }

// Each spare's label is its position in the whole stock.
fn list_of(shelf: Shelf, stock: [Stocked]) -> Text {
  var rows = "kind,value,tolerance,label\n"
  for at, spare in stock {
    if spare.shelf == shelf { rows.add("resistor,4k7,{spare.fit.tolerance},<{at}>\n") }
  }

  rows
}

test "every spare that fits or can't be judged is shown once, whichever list it's in" (
  stock: List<Stocked>,
) with scenarios {
  lists = Shelf.all.map(shelf => ("{shelf.name}.csv", list_of(shelf, stock)))
  options = lists.map(list => "--spares {list.0}").join(" ")
  output =
    run_tool("resistor 472J --top 1 {options}", lists.map(list => (list.0[..], list.1[..]))).stdout
  for at, spare in stock {
    expect output.count("<{at}>") == if spare.fit == :too_wide { 0 } else { 1 }
    for line in output.lines().filter(line => line.contains("<{at}>")) {
      expect line.cut(':').0.trim() == spare.fit.label
      expect line.contains("({spare.shelf.name}.csv, line ")
    }
  }

  expect output.contains("none qualifies") == stock.all(spare => spare.fit != :within)
}

test "no list that's named is passed over" with scenarios {
  (option, text) = each(("--spares", drawers), ("--common", "472\n"))
  var names = List.filled(3, "good")
  names[each(0..3)] = "none"
  options = names.map(name => "{option} {name}").join(" ")
  expect run_tool("resistor 472 {options}", [("good", text)])
    == refusal(2, "none: no such file or folder")
}

test "a jumper's tolerance in ohms counts" with scenarios {
  stock = "kind,value,tolerance,label\nresistor,0,50m,thin\n"
  expect run_with_spares("resistor 000 --tolerance 10m", stock).stdout
    .ends_with("Spare:       none qualifies\n")
}

test "a capacitor of 0 F isn't offered as a jumper" with scenarios {
  expect run_with_spares("capacitor 0R5D", "kind,value,tolerance\ncapacitor,0pF,5pF\n")
    == refusal(2, "s.csv:2: a capacitor's value can't be 0")
}

test "no spare is offered for an unknown tolerance" with scenarios {
  output = run_with_spares("resistor 472 --top 1", drawers).stdout
  expect output.count("Spare:") == 1
  expect output.contains("Spare:       none can qualify until you give --tolerance")
  expect output.contains("Can't judge: 4.7 kΩ ±10%, drawer 4 (line 3)")
}

test "a spreadsheet's empty rows are passed over" with scenarios {
  expected = """
    2 readings of the resistor marked 472J (showing 1)

    1. 4.7 kΩ ±5%
       Range:       4.465 kΩ to 4.935 kΩ
       Listed in:   E6
       Read as:     472J (three-digit code)
       Look for:    472J, 4701J, 4K7J, yellow-violet-red-gold, yellow-violet-black-brown-gold
       Same value:  472, 4701, 4K7
       Spare:       4.7 kΩ ±5%, drawer 1 (line 2)
       Spare:       4.7 kΩ ±1%, drawer 2 (line 4)

    """
  stock = "kind,value,tolerance,label\r\nresistor,4.7k,5%,drawer 1\r\n,,,\r\n"
    + "resistor,4.7k,1%,drawer 2\r\n, ,,\r\n"
  expect run_with_spares("resistor 472J --top 1", stock) == printed(expected)
}

test "ditto marks are reported at the first of them" with scenarios {
  (stock, line) = each(
    (
      "kind,marking,value,tolerance,voltage,label\nresistor,,1k,1%,,\"donor A,\nleft side\"\n"
        + "resistor,,2k,1%,,\"\nresistor,,4k7,1%,,\"\n",
      4,
    ),
    (
      "label,kind,value,tolerance\r\ndonor A,resistor,1k,1%\r\n"
        + "\",resistor,4k7,1%\r\n\",resistor,2k,1%\r\n",
      3,
    ),
  )

  expect run_with_spares("resistor 4K7J", stock) == refusal(2, "s.csv:{line}: {lone_quote}")
}

test "a second word gives a capacitor's voltage" with scenarios {
  expected = """
    4 readings of the capacitor marked 100 6V (showing 1)

    1. 100 µF, tolerance unknown, 6 V
       Listed in:   c.txt
       Read as:     100 6V (microfarad code)
       Same value:  107 6V, 100µ 6V, A8 6V, 100µF 6V

    """
  expect run_tool("capacitor 100 6V --common c.txt --top 1", [("c.txt", "100uF\n")])
    == printed(expected)
}

test "a capacitor's 010 is 1 pF or 1 µF" with scenarios {
  stock = """
    kind,marking,value,tolerance,voltage,label
    capacitor,010M 50V,,,,can
    capacitor,1H010M,,,,disc

    """
  expected = """
    2 readings of the capacitor marked 010M 50V

    1. 1 pF ±20%, 50 V
       Range:       0.8 pF to 1.2 pF
       Listed in:   E6
       Read as:     010M 50V (three-digit code)
       Look for:    1H1R0M, 1R0M 50V, 1p0M 50V
       Same value:  1H1R0, 1R0 50V, 1p0 50V, A0 50V, 1pF 50V
       Spare:       1 pF ±20%, 50 V, disc (line 3)
       Can't judge: 1 pF ±20%, 50 V or 1 µF ±20%, 50 V, can (line 2)

    2. 1 µF ±20%, 50 V
       Range:       800 nF to 1.2 µF
       Listed in:   E6
       Read as:     010M 50V (microfarad code)
       Look for:    1H105M, 105M 50V, 1µ0M 50V
       Same value:  H105, 1H105, 105 50V, 1µ0 50V, A6 50V, 1µF 50V
       Spare:       none qualifies
       Can't judge: 1 pF ±20%, 50 V or 1 µF ±20%, 50 V, can (line 2)

    """
  expect run_with_spares("capacitor 010M 50V", stock) == printed(expected)
}

test "a voltage word that can't be used exits with 2" with scenarios {
  expect run_tool("resistor 472 16V") == refusal(2, "a voltage is only for a capacitor")
  expect run_tool("capacitor 104 250VAC") == refusal(2, not_dc)
  expect run_tool("capacitor 104 '1?V'")
    == refusal(2, "a voltage word can't have a ?. Leave it off if you can't read it")
}

test "a spare's bad voltage is reported with its line" with scenarios {
  stock = """
    kind,value,tolerance,voltage,label
    capacitor,100uF,20%,16V,good
    capacitor,100nF,10%,250VAC,mains

    """
  expect run_with_spares("capacitor 107A", stock) == refusal(2, "s.csv:3: {not_dc}")
}

test "--voltage raises a reading's voltage and never lowers it, and the last one counts"
    with scenarios {
  (given, volts, offered) = each(
    ("--voltage 10", "10", 3),
    ("--voltage '25 V'", "25", 1),
    ("16V --voltage 10", "16", 2),
    ("16V --voltage 16v", "16", 2),
    ("16V --voltage 16V1", "16.1", 1),
    ("16V --voltage 100kV", "100000", 0),
    ("--voltage 25 --voltage 10", "10", 3),
  )

  rows = [10, 16, 25].map(rated => "capacitor,4n7,10%,{rated}\n")
  stock = "kind,value,tolerance,voltage\n" + rows.join("")
  output = run_with_spares("capacitor 4n7K {given}", stock).stdout
  expect output.lines()[2] == "1. 4.7 nF ±10%, {volts} V"
  expect output.count("(line ") == offered
  expect output.contains("none qualifies") == (offered == 0)
}

test "a --voltage that can't be used exits with 2" with scenarios {
  expect run_tool("resistor 472 --voltage 16") == refusal(2, "a voltage is only for a capacitor")
  expect run_tool("capacitor 104 --voltage 250VAC") == refusal(2, not_dc)
  expect run_tool("capacitor 104 --voltage ''").exit_code == 2
}

test "voltage codes that --voltage makes alike are one reading" with scenarios {
  expected = """
    2 readings of the capacitor marked ?A104J

    1. 100 nF ±5%, 100 V
       Range:       95 nF to 105 nF
       Listed in:   E6
       Read as:     1A104J (voltage code)
       Read as:     2A104J (voltage code)
       Look for:    2A104J, 104J 100V, 100nJ 100V, brown-black-yellow-green-brown
       Same value:  2A104, 104 100V, 100n 100V, A5 100V, 100nF 100V

    2. 100 nF ±5%, 1000 V
       Range:       95 nF to 105 nF
       Listed in:   E6
       Read as:     3A104J (voltage code)
       Look for:    3A104J, 104J 1000V, 100nJ 1000V
       Same value:  3A104, 104 1000V, 100n 1000V, A5 1000V, 100nF 1000V

    """
  expect run_tool("capacitor '?A104J' --voltage 100") == printed(expected)
}

test "a voltage code's unreadable digit gives each power of ten" with scenarios {
  stock = """
    kind,marking,value,tolerance,voltage,label
    capacitor,,100n,5%,50,small
    capacitor,2W104J,,,,film
    capacitor,2K104J,,,,big film

    """
  expected = """
    3 readings of the capacitor marked ?H104K

    1. 100 nF ±10%, 50 V
       Range:       90 nF to 110 nF
       Listed in:   E6
       Read as:     1H104K (voltage code)
       Look for:    1H104K, 104K 50V, 100nK 50V
       Same value:  H104, 1H104, 104 50V, 100n 50V, A5 50V, 100nF 50V
       Spare:       100 nF ±5%, 50 V, small (line 2)
       Spare:       100 nF ±5%, 450 V, film (line 3)
       Spare:       100 nF ±5%, 800 V, big film (line 4)

    2. 100 nF ±10%, 500 V
       Range:       90 nF to 110 nF
       Listed in:   E6
       Read as:     2H104K (voltage code)
       Look for:    2H104K, 104K 500V, 100nK 500V
       Same value:  2H104, 104 500V, 100n 500V, A5 500V, 100nF 500V
       Spare:       100 nF ±5%, 800 V, big film (line 4)

    3. 100 nF ±10%, 5000 V
       Range:       90 nF to 110 nF
       Listed in:   E6
       Read as:     3H104K (voltage code)
       Look for:    3H104K, 104K 5000V, 100nK 5000V
       Same value:  3H104, 104 5000V, 100n 5000V, A5 5000V, 100nF 5000V
       Spare:       none qualifies

    """
  expect run_with_spares("capacitor '?H104K'", stock) == printed(expected)
}

test "a part and its spares may have codes in kilovolts" with scenarios {
  stock = """
    kind,marking,value,tolerance,voltage,label
    capacitor,3B102K,,,,low
    capacitor,3f102k,,,,disc

    """
  expected = """
    1 reading of the capacitor marked 3D102K

    1. 1 nF ±10%, 2000 V
       Range:       900 pF to 1.1 nF
       Listed in:   E6
       Read as:     3D102K (voltage code)
       Look for:    3D102K, 102K 2000V, 1n0K 2000V
       Same value:  3D102, 102 2000V, 1n0 2000V, A3 2000V, 1nF 2000V
       Spare:       1 nF ±10%, 3150 V, disc (line 3)

    """
  expect run_with_spares("capacitor 3D102K", stock) == printed(expected)
}

test "a fifth band's voltage rules out a spare" with scenarios {
  stock = """
    kind,value,tolerance,voltage,label
    capacitor,100nF,5%,50V,ceramic
    capacitor,100nF,10%,1kV,film

    """
  expected = """
    1 reading of the capacitor marked brown-black-yellow-white-red

    1. 100 nF ±10%, 250 V
       Range:       90 nF to 110 nF
       Listed in:   E6
       Read as:     brown-black-yellow-white-red (two-figure bands)
       Look for:    2E104K, 104K 250V, 100nK 250V, brown-black-yellow-white-red
       Same value:  2E104, 104 250V, 100n 250V, A5 250V, 100nF 250V
       Spare:       100 nF ±10%, 1000 V, film (line 3)

    """
  expect run_with_spares("capacitor brown black yellow white red --first-band", stock)
    == printed(expected)
}

test "spares are judged by a tantalum code's voltage, though --voltage is lower" with scenarios {
  stock = """
    kind,value,tolerance,voltage,label
    capacitor,100uF,20%,6V3,low
    capacitor,100uF,20%,10,equal
    capacitor,100uF,10%,16 V,higher
    capacitor,100uF,20%,,unmarked
    capacitor,100uF,,4V,loose and low
    capacitor,100uF,,25v,loose
    capacitor,100uF,-20/+80%,,wide
    capacitor,110uF,5%,,near
    resistor,100,5%,n/a,other

    """
  expected = """
    1 reading of the capacitor marked 107A

    1. 100 µF ±20%, 10 V
       Range:       80 µF to 120 µF
       Listed in:   E6
       Read as:     107A (tantalum code)
       Look for:    1A107M, 107M 10V, 100µM 10V
       Same value:  107A, 1A107, 107 10V, 100µ 10V, A8 10V, 100µF 10V
       Spare:       100 µF ±20%, 10 V, equal (line 3)
       Spare:       100 µF ±10%, 16 V, higher (line 4)
       Can't judge: 100 µF ±20%, unmarked (line 5)
       Can't judge: 100 µF, tolerance unknown, 25 V, loose (line 7)
       Can't judge: 110 µF ±5%, near (line 9)

    """
  expect run_with_spares("capacitor 107A --tolerance 20% --voltage 4V", stock) == printed(expected)
}

test "a large capacitor's J is first its voltage" with scenarios {
  expected = """
    4 readings of the capacitor marked 476J (showing 2)

    1. 47 µF, tolerance unknown, 6.3 V
       Listed in:   E6
       Read as:     476J (tantalum code)
       Same value:  476J, 0J476, 476 6.3V, 47µ 6.3V, S7 6.3V, 47µF 6.3V

    2. 47 µF ±5%
       Range:       44.65 µF to 49.35 µF
       Listed in:   E6
       Read as:     476J (three-digit code)
       Look for:    47µJ, yellow-violet-blue-green
       Same value:  476, 47µ, S7, 47µF

    """
  expect run_tool("capacitor 476J --top 2") == printed(expected)
}

test "a small capacitor's J is first its tolerance" with scenarios {
  expected = """
    4 readings of the capacitor marked 105J (showing 2)

    1. 1 µF ±5%
       Range:       950 nF to 1.05 µF
       Listed in:   E6
       Read as:     105J (three-digit code)
       Look for:    105J, 1µ0J, brown-black-green-green
       Same value:  105, 1µ0, A6, 1µF

    2. 1 µF, tolerance unknown, 6.3 V
       Listed in:   E6
       Read as:     105J (tantalum code)
       Same value:  J105, 0J105, 105 6.3V, 1µ0 6.3V, A6 6.3V, 1µF 6.3V

    """
  expect run_tool("capacitor 105J --top 2") == printed(expected)
}

test "a voltage word leaves J as a tolerance" with scenarios {
  expected = """
    3 readings of the capacitor marked 476J 16V (showing 1)

    1. 47 µF ±5%, 16 V
       Range:       44.65 µF to 49.35 µF
       Listed in:   E6
       Read as:     476J 16V (three-digit code)
       Look for:    1C476J, 476J 16V, 47µJ 16V
       Same value:  476C, 1C476, 476 16V, 47µ 16V, S7 16V, 47µF 16V

    """
  expect run_tool("capacitor '476J 16V' --top 1") == printed(expected)
}

test "a spare resistor may be listed by its marking" with scenarios {
  stock = """
    kind,marking,value,tolerance,voltage,label
    resistor,4K7J,,,,donor A
    resistor,4K7K,,,,donor B
    resistor,gold red violet yellow,,,,banded
    resistor, 66B ,,,,tiny
    resistor,4K7,,,,loose

    """
  expected = """
    1 reading of the resistor marked 4K7J

    1. 4.7 kΩ ±5%
       Range:       4.465 kΩ to 4.935 kΩ
       Listed in:   E6
       Read as:     4K7J (letter code)
       Look for:    472J, 4701J, 4K7J, yellow-violet-red-gold, yellow-violet-black-brown-gold
       Same value:  472, 4701, 4K7
       Spare:       4.7 kΩ ±5%, donor A (line 2)
       Spare:       4.7 kΩ ±5%, banded (line 4)
       Spare:       4.75 kΩ ±1%, tiny (line 5)
       Can't judge: 4.7 kΩ, tolerance unknown, loose (line 6)

    """
  expect run_with_spares("resistor 4K7J", stock) == printed(expected)
}

test "a spare capacitor's marking may give its voltage" with scenarios {
  stock = """
    kind,marking,value,tolerance,voltage,label
    capacitor,2A104J,,,,green film
    capacitor,1H104J,,,,small film
    capacitor,2E104K,,10%,250,red film
    capacitor,2E104,,,,old film

    """
  expected = """
    1 reading of the capacitor marked 2A104K

    1. 100 nF ±10%, 100 V
       Range:       90 nF to 110 nF
       Listed in:   E6
       Read as:     2A104K (voltage code)
       Look for:    2A104K, 104K 100V, 100nK 100V, brown-black-yellow-white-brown
       Same value:  2A104, 104 100V, 100n 100V, A5 100V, 100nF 100V
       Spare:       100 nF ±5%, 100 V, green film (line 2)
       Spare:       100 nF ±10%, 250 V, red film (line 4)
       Can't judge: 100 nF, tolerance unknown, 250 V, old film (line 5)

    """
  expect run_with_spares("capacitor 2A104K", stock) == printed(expected)
}

test "a row's cells supply what its marking doesn't, and --tolerance doesn't" with scenarios {
  stock = """
    kind,marking,value,tolerance,voltage,label
    capacitor,C107,,20%,,reel
    capacitor,G107,,20%,,low
    capacitor,107A,,,,pulled
    capacitor,100uM 16V,,,,can
    capacitor,100uK,,,25V,bag
    capacitor,100uK,,,,no bag

    """
  expected = """
    1 reading of the capacitor marked 107A

    1. 100 µF ±20%, 10 V
       Range:       80 µF to 120 µF
       Listed in:   E6
       Read as:     107A (tantalum code)
       Look for:    1A107M, 107M 10V, 100µM 10V
       Same value:  107A, 1A107, 107 10V, 100µ 10V, A8 10V, 100µF 10V
       Spare:       100 µF ±20%, 16 V, reel (line 2)
       Spare:       100 µF ±20%, 16 V, can (line 5)
       Spare:       100 µF ±10%, 25 V, bag (line 6)
       Can't judge: 100 µF, tolerance unknown, 10 V, pulled (line 4)
       Can't judge: 100 µF ±10%, no bag (line 7)

    """
  expect run_with_spares("capacitor 107A --tolerance 20%", stock) == printed(expected)
}

test "a mistyped tolerance doesn't turn a spare resistor into another value" with scenarios {
  stock = """
    kind,marking,value,tolerance,voltage,label
    resistor,103K,,1%,,mistyped
    resistor,100K,,5%,,plain

    """
  expected = """
    2 readings of the resistor marked 104J (showing 1)

    1. 100 kΩ ±5%
       Range:       95 kΩ to 105 kΩ
       Listed in:   E6
       Read as:     104J (three-digit code)
       Look for:    104J, 1003J, 100KJ, brown-black-yellow-gold, brown-black-black-orange-gold
       Same value:  104, 1003, 100K, 01D
       Spare:       100 kΩ ±5%, plain (line 3)
       Can't judge: 10 kΩ ±10% or 103 kΩ ±1%, mistyped (line 2)

    """
  expect run_with_spares("resistor 104J --top 1", stock) == printed(expected)
}

test "a mistyped tolerance doesn't tighten a spare capacitor" with scenarios {
  stock = """
    kind,marking,value,tolerance,voltage,label
    capacitor,104J,,1%,,mistyped
    capacitor,104J,,1%,6.3,rated

    """
  expected = """
    1 reading of the capacitor marked 100nG

    1. 100 nF ±2%
       Range:       98 nF to 102 nF
       Listed in:   E6
       Read as:     100nG (letter code)
       Look for:    104G, 100nG, brown-black-yellow-red
       Same value:  104, 100n, A5, 100nF
       Spare:       none qualifies
       Can't judge: 100 nF ±5% or 100 nF ±1%, 6.3 V, mistyped (line 2)
       Can't judge: 100 nF ±5%, 6.3 V or 100 nF ±1%, 6.3 V, rated (line 3)

    """
  expect run_with_spares("capacitor 100nG", stock) == printed(expected)
}

test "the F of 4u7F is first a tolerance, and then farads" with scenarios {
  stock = """
    kind,marking,value,tolerance,voltage,label
    capacitor,4u7F,,,,bag
    capacitor,4u7F,,20%,,can

    """
  expected = """
    2 readings of the capacitor marked 4µ7F

    1. 4.7 µF ±1%
       Range:       4.653 µF to 4.747 µF
       Listed in:   E6
       Read as:     4µ7F (letter code)
       Look for:    475F, 4µ7F, yellow-violet-green-brown
       Same value:  475, 4µ7, S6, 4.7µF
       Spare:       none qualifies
       Can't judge: 4.7 µF ±1% or 4.7 µF, tolerance unknown, bag (line 2)
       Can't judge: 4.7 µF ±1% or 4.7 µF ±20%, can (line 3)

    2. 4.7 µF ±20%
       Range:       3.76 µF to 5.64 µF
       Listed in:   E6
       Read as:     4µ7F (value with its unit)
       Look for:    475M, 4µ7M, yellow-violet-green-black
       Same value:  475, 4µ7, S6, 4.7µF
       Spare:       4.7 µF ±1% or 4.7 µF ±20%, can (line 3)
       Can't judge: 4.7 µF ±1% or 4.7 µF, tolerance unknown, bag (line 2)

    """
  expect run_with_spares("capacitor 4u7F --tolerance 20%", stock) == printed(expected)
}

test "a row that has a value is read without its marking" with scenarios {
  stock = """
    kind,value,tolerance,label,Marking
    resistor,4.75k,1%,drawer 3,rubbed off?
    resistor,10k,5%,drawer 4,4K7J
    resistor,,,drawer 5,4k75f

    """
  expected = """
    1 reading of the resistor marked 4K7J

    1. 4.7 kΩ ±5%
       Range:       4.465 kΩ to 4.935 kΩ
       Listed in:   E6
       Read as:     4K7J (letter code)
       Look for:    472J, 4701J, 4K7J, yellow-violet-red-gold, yellow-violet-black-brown-gold
       Same value:  472, 4701, 4K7
       Spare:       4.75 kΩ ±1%, drawer 3 (line 2)
       Spare:       4.75 kΩ ±1%, drawer 5 (line 4)

    """
  expect run_with_spares("resistor 4K7J", stock) == printed(expected)
}

test "a mistake in a spare's marking is reported with its line" with scenarios {
  (command, rows, message) = each(
    (
      "resistor 4K7J",
      "resistor,4K7J,,,,good\nresistor,4K?J,,,,scratched\n",
      "a spare's marking can't have a ?",
    ),
    (
      "resistor 4K7J",
      "resistor,4K7J,,,,good\nresistor,2A104J,,,,wrong kind\n",
      "no resistor scheme fits 2A104J",
    ),
    (
      "capacitor 107A",
      "capacitor,107A,,20%,10V,good\ncapacitor,107A,,20%,16V,mistyped\n",
      "the tolerance or voltage differs from 107A, which means 100 µF, tolerance unknown, 10 V",
    ),
    (
      "resistor 4K7J",
      "resistor,4K7J,,5%,,good\nresistor,4K7K,,5%,,mistyped\n",
      "the tolerance or voltage differs from 4K7K, which means 4.7 kΩ ±10%",
    ),
    (
      "resistor 4K7J",
      "resistor,4K7J,,,n/a,good\nresistor, , ,5%,,blank\n",
      "a spare needs a value or a marking",
    ),
    (
      "resistor 4K7J",
      ",,,,,\ncapacitor,100uM 1?V,,,,dented\n",
      "a voltage word can't have a ?. Leave it off if you can't read it",
    ),
  )

  stock = "kind,marking,value,tolerance,voltage,label\n{rows}"
  expect run_with_spares(command, stock) == refusal(2, "s.csv:3: {message}")
}

test "a spare with several readings is offered only if they all suit" with scenarios {
  stock = """
    kind,marking,value,tolerance,label
    capacitor,100 6V,,10%,can
    capacitor,1H100D,,,disc
    capacitor,100 6V,10pF,10%,measured

    """
  expected = [
    "   Spare:       10 pF ±0.5 pF, 50 V or 10 pF ±0.5%, 50 V, disc (line 3)",
    "   Spare:       10 pF ±10%, measured (line 4)",
    "   Can't judge: 10 pF ±10%, 6 V or 100 pF ±10%, 6 V or 100 µF ±10%, 6 V or 10 µF ±10%, 6 V, "
      + "can (line 2)",
  ]

  output = run_with_spares("capacitor 10pK", stock).stdout
  expect output.lines().filter(line => line.contains("(line ")).join("\n") == expected.join("\n")
}

// Returns the parts that the readings are headed with.
fn parts_printed(output: Str) -> List<Text> {
  output.split_text("\n\n").map(entry => "{entry.lines()[0].cut(' ').1 else ""}")[1..]
}

test "a spare's marking means what it does on the command line, whatever the options"
    with scenarios {
  kind = each(Kind.all)
  typed = each(
    "472",
    "18R",
    "476J",
    "4µ7",
    "4m7",
    "107e",
    "100 6v3",
    "104-16V",
    "107A 16V",
    "47Ω",
    "Red, black red-brown",
    "yellow purple red grey",
    "red beige red",
  )

  stock = "kind,value,tolerance,marking\n{kind.name},,,\"{typed}\"\n"
  values: Str = if kind == :resistor { "472\n18\n" } else { "472p\n100u\n" }
  files = [("s.csv", stock[..]), ("c.txt", values)]
  options = "--common c.txt --tolerance 0.1%" + if kind == :resistor { "" } else { " --voltage 1" }
  alone = run_tool("{kind.name} '{typed}'")
  if alone.exit_code != 0 {
    refused = run_tool("{kind.name} 472 {options} --spares s.csv", files)
    expect refused.exit_code == 2 and refused.stderr.starts_with("markings: s.csv:2: ")
    return
  }

  flag = if typed.contains("red") { "--first-band" } else { "" }
  expect run_tool("{kind.name} '{typed}' {options} {flag} --spares s.csv", files).stdout
    .contains("Can't judge: {parts_printed(alone.stdout).join(" or ")} (line 2)\n")
}

test "a list that can't be used exits with 2" with scenarios {
  expect run_with_spares("resistor 472", "kind,value,tolerance\nresistor,1k,5\n") == refusal(
    2,
    "s.csv:2: '5' isn't a tolerance that can be held exactly, such as 5%, -20/+80% or 0.25pF",
  )
  expect run_tool("resistor 472 --common none.txt")
    == refusal(2, "none.txt: no such file or folder")
  expect run_tool("resistor 472 --common typo.txt", [("typo.txt", "1k\n4,7k\n")]) == refusal(
    2,
    "typo.txt:2: '4,7k' isn't a resistor value that can be held exactly, such as 470, 4.7k or 4k7",
  )
}

test "a list that isn't UTF-8 is reported with its line" with scenarios {
  // A spreadsheet on Windows saves µ as this one byte.
  bytes = concat(["kind,value,tolerance\r\ncapacitor,1", [0xb5], "F,10%\r\n"])
  expect run_with_spares("capacitor 105K", bytes)
    == refusal(2, "s.csv:2: the line isn't UTF-8 text")
}

test "whatever byte damages a list, it's read or that byte's line is named" (position: u8, byte: u8)
    with scenarios {
  (option, text) = each(("--spares", drawers), ("--common", "# mine\r\n4k7\n\n1 kΩ # R3\n470"))
  var bytes = copy text.bytes
  at = Int(position) % bytes.size
  bytes[at] = byte
  line = bytes[..at].count(c => c == '\n') + 1
  outcome = run_with_bytes("resistor 472 {option} damaged", [("damaged", bytes[..])])
  if outcome.exit_code == 0 { return }
  expect outcome.exit_code == 2

  // A new line break, or a header with a column too many, may first show on the next line.
  may_show_later = byte == '\n' or (line == 1 and bytes.utf8() is not none)
  expect outcome.stderr.starts_with("markings: damaged:{line}: ")
    or (may_show_later and outcome.stderr.starts_with("markings: damaged:{line + 1}: "))
}

test "a marking with no reading exits with 1" with scenarios {
  expect run_tool("resistor 4QQ")
    == refusal(1, "no resistor scheme fits 4QQ. Put ? for any place in doubt")
  expect run_tool("capacitor 107A 16V")
    == refusal(1, "no capacitor scheme fits 107A 16V. Put ? for any place in doubt")
}

test "a wrong command line exits with 2" with scenarios {
  expect run_tool("resistor ''") == refusal(2, "the marking is empty")
  expect run_tool("resistor '4*7'")
    == refusal(2, "a marking has only letters, digits, points and ?, and not '*'")
  expect run_tool("resistor 472 --first-band") == refusal(2, "--first-band is only for color bands")
  expect run_tool("resistor red beige red").stderr.contains("'beige' isn't a band's color")
  expect run_tool("resistor 472 --top 0").exit_code == 2
  expect run_tool("resistor 472 --tolerance 5").exit_code == 2
  expect run_tool("inductor 472").exit_code == 2
  expect run_tool("resistor").exit_code == 2
}

test "a reader that goes away ends the tool with 141" with scenarios {
  scenarios.run(main, autostart: false, () => {
    process = start_command("resistor 472")
    process.close_output()
    expect process.wait_for_exit(1m) == 141
  })
}

test "the F of 4m7F is first a tolerance, and then farads" with scenarios {
  expected = """
    2 readings of the capacitor marked 4m7F 16V

    1. 4700 µF ±1%, 16 V
       Range:       4653 µF to 4747 µF
       Listed in:   E6
       Read as:     4m7F 16V (millifarad code)
       Look for:    1C478F, 478F 16V
       Same value:  478C, 1C478, 478 16V, 4700µ 16V, 4700µF 16V

    2. 4700 µF, tolerance unknown, 16 V
       Listed in:   E6
       Read as:     4m7F 16V (millifarad code)
       Same value:  478C, 1C478, 478 16V, 4700µ 16V, 4700µF 16V

    """
  expect run_tool("capacitor 4m7F 16V") == printed(expected)
}

test "a capital M isn't milli, even before the F of farads" with scenarios {
  expect run_tool("capacitor 4M7F")
    == refusal(1, "no capacitor scheme fits 4M7F. Put ? for any place in doubt")
}

test "bands that read from both ends give a reading for each" with scenarios {
  expected = """
    2 readings of the resistor marked brown-black-black-red-brown

    1. 10 kΩ ±1%
       Range:       9.9 kΩ to 10.1 kΩ
       Listed in:   E6
       Read as:     brown-black-black-red-brown (three-figure bands)
       Look for:    103F, 1002F, 10KF, 01C, brown-black-orange-brown, brown-black-black-red-brown
       Same value:  103, 1002, 10K

    2. 120 Ω ±1%
       Range:       118.8 Ω to 121.2 Ω
       Listed in:   E12
       Read as:     brown-red-black-black-brown (three-figure bands, from the other end)
       Look for:    121F, 1200F, 120RF, brown-red-brown-brown, brown-red-black-black-brown
       Same value:  121, 1200, 120R

    """
  expect run_tool("resistor brown black black red brown") == printed(expected)
}

test "a spare jumper is exactly 0 Ω, unless its tolerance is in ohms" with scenarios {
  stock = """
    kind,marking,value,tolerance,voltage,label
    resistor,black,,5%,,banded
    resistor,0R,,50m,,rated
    resistor,,0,,,wire
    resistor,R010F,,,,shunt

    """
  expected = """
    1 reading of the resistor marked 000

    1. 0 Ω jumper
       Listed in:   jumpers
       Read as:     000 (three-digit code)
       Look for:    000, 0000, 0R, black
       Spare:       0 Ω jumper, banded (line 2)
       Spare:       0 Ω jumper, wire (line 4)
       Can't judge: 0 Ω jumper ±50 mΩ, rated (line 3)

    """
  expect run_with_spares("resistor 000", stock) == printed(expected)
}

test "a spare is judged by each end of a lopsided tolerance" with scenarios {
  stock = """
    kind,marking,value,tolerance,voltage,label
    capacitor,,18n,5%,,"too low,
    top drawer"
    capacitor,33nM,,,,disc
    capacitor,,39n,5%,,too high

    """
  expected = """
    1 reading of the capacitor marked 22nZ

    1. 22 nF -20/+80%
       Range:       17.6 nF to 39.6 nF
       Listed in:   E6
       Read as:     22nZ (letter code)
       Look for:    223Z, 22nZ, red-red-orange-gray
       Same value:  223, 22n, J4, 22nF
       Spare:       33 nF ±20%, disc (line 4)

    """
  expect run_with_spares("capacitor 22nZ", stock) == printed(expected)
}

test "a bad marking is reported ahead of the ditto marks below it" with scenarios {
  stock = """
    kind,marking,value,tolerance,voltage,label
    resistor,4K7J,,,,good
    resistor,4K7J 16V,,,,rated
    resistor,,2k,1%,,"
    resistor,,4k7,1%,,"

    """
  expect run_with_spares("resistor 4K7J", stock)
    == refusal(2, "s.csv:3: a voltage is only for a capacitor")
}

test "a blank cell that spans lines is refused after a pair of ditto marks" with scenarios {
  stock = """
    kind,value,tolerance,label,box,note
    resistor,4k7,1%,",","
    ",",1%,donor,top,"

    """
  expect run_with_spares("resistor 4K7J", stock) == refusal(2, "s.csv:2: {lone_quote}")
}

test "a code isn't a value in a list of common values" with scenarios {
  values = "# one board\n100n\n\n104 # C7\n"
  expect run_tool("capacitor 104K --common c.txt", [("c.txt", values)]) == refusal(
    2,
    "c.txt:4: '104' isn't a capacitor value that can be held exactly, such as 22pF, 100n or 4u7",
  )
}

test "a resistor's voltage is refused first, and a marking with no reading last" with scenarios {
  expect run_tool("resistor {each("4QQ 16V", "4QQ --voltage x")} --tolerance x --spares none")
    == refusal(2, "a voltage is only for a capacitor")
  expect run_tool("resistor 4QQ --spares none") == refusal(2, "none: no such file or folder")
}
