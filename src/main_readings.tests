// The command's readings, their order, and the markings that it suggests.
import server/scenarios
import ./common
import ./main { printed, run_tool }
import ./marking
import ./readings
import ./value { Kind }

test "each reading is printed" with scenarios {
  expected = """
    2 readings of the resistor marked 472

    1. 4.7 kΩ, tolerance unknown
       Listed in:   E6
       Read as:     472 (three-digit code)
       Same value:  472, 4701, 4K7, yellow-violet-red-?, yellow-violet-black-brown-?

    2. 472 Ω, tolerance unknown
       Listed in:   no list of common values
       Read as:     472 (plain number)
       Same value:  4720, 472R, yellow-violet-red-black-?

    """
  expect run_tool("resistor 472") == printed(expected)
}

test "a reading that's found in three ways lists all three" with scenarios {
  expected = """
    9 readings of the resistor marked 01? (showing 1)

    1. 1 Ω ±1%
       Range:       990 mΩ to 1.01 Ω
       Listed in:   E6
       Read as:     010 (three-digit code)
       Read as:     01Y (EIA-96 code)
       Read as:     01R (EIA-96 code)
       Look for:    1R0F, 1R00F, 01Y, brown-black-gold-brown, brown-black-black-silver-brown
       Same value:  1R0, 1R00

    """
  expect run_tool("resistor '01?' --tolerance 1% --top 1") == printed(expected)
}

test "each way in which a reading was found is printed under it, in order" with scenarios {
  (kind, typed) = each((Kind.resistor, "??0?"), (Kind.capacitor, "?1?"), (Kind.resistor, "red ? ?"))
  found = common.ranked(common.built_in(kind), readings.read(kind, marking.parse(typed)))
  output = run_tool("{kind.name} '{typed}'").stdout
  entries = output.split_text("\n\n").map(entry => "{entry}")[1..]
  expect entries.size == found.size
  for at, entry in entries {
    printed = entry.lines()
      .filter_map(line => line.strip_prefix("   Read as:").map(rest => "{rest.trim().cut(' ').0}"))
    expect printed == found[at].sources.map(source => source.marking.text())
  }
}

test "bands are tried from the other end, unless the first is known" with scenarios {
  expect run_tool("resistor gold red violet yellow").stdout
    .contains("yellow-violet-red-gold (two-figure bands, from the other end)")
  expect run_tool("resistor gold red violet yellow --first-band").exit_code == 1
}

test "bands that read from both ends give a reading for each" with scenarios {
  expected = """
    2 readings of the resistor marked brown-black-black-red-brown

    1. 10 kΩ ±1%
       Range:       9.9 kΩ to 10.1 kΩ
       Listed in:   E6
       Read as:     brown-black-black-red-brown (three-figure bands)
       Look for:    103F, 1002F, 10KF, 01C, brown-black-orange-brown, brown-black-black-red-brown
       Same value:  103, 1002, 10K

    2. 120 Ω ±1%
       Range:       118.8 Ω to 121.2 Ω
       Listed in:   E12
       Read as:     brown-red-black-black-brown (three-figure bands, from the other end)
       Look for:    121F, 1200F, 120RF, brown-red-brown-brown, brown-red-black-black-brown
       Same value:  121, 1200, 120R

    """
  expect run_tool("resistor brown black black red brown") == printed(expected)
}

test "a capacitor's P may be its tolerance" with scenarios {
  expected = """
    2 readings of the capacitor marked 104P

    1. 100 nF -0/+100%
       Range:       100 nF to 200 nF
       Listed in:   E6
       Read as:     104P (three-digit code)
       Same value:  104, 100n, A5, 100nF, brown-black-yellow-?

    2. 104 pF, tolerance unknown
       Listed in:   no list of common values
       Read as:     104p (letter code)
       Same value:  104p, 104pF

    """
  expect run_tool("capacitor 104P") == printed(expected)
}

test "a capacitor's N is first its nanofarads, and then its tolerance" with scenarios {
  expected = """
    2 readings of the capacitor marked 100N

    1. 100 nF, tolerance unknown
       Listed in:   E6
       Read as:     100n (letter code)
       Same value:  104, 100n, A5, 100nF, brown-black-yellow-?

    2. 10 pF ±30%
       Range:       7 pF to 13 pF
       Listed in:   E6
       Read as:     100N (three-digit code)
       Same value:  100, 10p, A1, 10pF, brown-black-black-?

    """
  expect run_tool("capacitor 100N") == printed(expected)
}

test "a capacitor's H is its tolerance, and is suggested" with scenarios {
  expected = """
    1 reading of the capacitor marked 223H

    1. 22 nF ±3%
       Range:       21.34 nF to 22.66 nF
       Listed in:   E6
       Read as:     223H (three-digit code)
       Look for:    223H
       Same value:  223, 22n, J4, 22nF, red-red-orange-?

    """
  expect run_tool("capacitor 223H") == printed(expected)
}

test "the F of 4m7F is first a tolerance, and then farads" with scenarios {
  expected = """
    2 readings of the capacitor marked 4m7F 16V

    1. 4700 µF ±1%, 16 V
       Range:       4653 µF to 4747 µF
       Listed in:   E6
       Read as:     4m7F 16V (millifarad code)
       Look for:    1C478F, 478F 16V
       Same value:  478C, 1C478, 478 16V, 4700µ 16V, 4700µF 16V

    2. 4700 µF, tolerance unknown, 16 V
       Listed in:   E6
       Read as:     4m7F 16V (millifarad code)
       Same value:  478C, 1C478, 478 16V, 4700µ 16V, 4700µF 16V

    """
  expect run_tool("capacitor 4m7F 16V") == printed(expected)
}

test "each reading takes --tolerance or keeps its own, whatever the others do" with scenarios {
  expected = """
    2 readings of the resistor marked 18R

    1. 1.5 Ω ±1%
       Range:       1.485 Ω to 1.515 Ω
       Listed in:   E6
       Read as:     18R (EIA-96 code)
       Look for:    1R5F, 1R50F, 18Y, brown-green-gold-brown, brown-green-black-silver-brown
       Same value:  1R5, 1R50

    2. 18 Ω ±5%
       Range:       17.1 Ω to 18.9 Ω
       Listed in:   E12
       Read as:     18R (letter code)
       Look for:    180J, 18R0J, 18RJ, brown-gray-black-gold, brown-gray-black-gold-gold
       Same value:  180, 18R0, 18R

    """
  expect run_tool("resistor 18R --tolerance 5%") == printed(expected)
}

test "the user's list ranks first, and --top says what it left out" with scenarios {
  output = run_tool("resistor 472 --common board.txt --top 1", [("board.txt", "472\n")]).stdout
  lines = output.lines()
  expect lines[0] == "2 readings of the resistor marked 472 (showing 1)"
  expect lines[2..4] == ["1. 472 Ω, tolerance unknown", "   Listed in:   board.txt"]
  expect not lines.any(line => line.starts_with("2. "))
}

test "the user's lists rank in the order given" with scenarios {
  files = [("board.txt", "472\n"), ("stock.txt", "4k7\n")]
  expect run_tool("resistor 472 --common board.txt --common stock.txt", files).stdout
    .contains("1. 472 Ω")
  expect run_tool("resistor 472 --common stock.txt --common board.txt", files).stdout
    .contains("1. 4.7 kΩ")
}

test "each marking to look for gives the same part when it's typed back in" with scenarios {
  for command in [
    "capacitor 104F", "capacitor 0R5C", "capacitor 10000uFM", "resistor 47RK", "resistor 121F",
  ] {
    lines = run_tool("{command} --top 1").stdout.lines().map(line => "{line.trim()}")
    [listed] = lines.filter_map(line => line.strip_prefix("Look for:").map(rest => "{rest.trim()}"))
      else panic("no markings")
    for typed in listed.split_text(", ") {
      flag = if typed.has('-') { " --first-band" } else { "" }
      expect run_tool("{command.cut(' ').0} {typed}{flag}").stdout.lines()[2] == lines[2]
    }
  }
}
