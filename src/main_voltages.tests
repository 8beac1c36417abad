// Voltages on the command line: words, codes, bands and --voltage, and the spares that they allow.
import server/scenarios
import ./main { printed, run_tool, run_with_spares }

test "a second word gives a capacitor's voltage" with scenarios {
  expected = """
    4 readings of the capacitor marked 100 6V (showing 1)

    1. 100 µF, tolerance unknown, 6 V
       Listed in:   c.txt
       Read as:     100 6V (microfarad code)
       Same value:  107 6V, 100µ 6V, A8 6V, 100µF 6V

    """
  expect run_tool("capacitor 100 6V --common c.txt --top 1", [("c.txt", "100uF\n")])
    == printed(expected)
}

test "a voltage word leaves J as a tolerance" with scenarios {
  expected = """
    3 readings of the capacitor marked 476J 16V (showing 1)

    1. 47 µF ±5%, 16 V
       Range:       44.65 µF to 49.35 µF
       Listed in:   E6
       Read as:     476J 16V (three-digit code)
       Look for:    1C476J, 476J 16V, 47µJ 16V
       Same value:  476C, 1C476, 476 16V, 47µ 16V, S7 16V, 47µF 16V

    """
  expect run_tool("capacitor '476J 16V' --top 1") == printed(expected)
}

test "a large capacitor's J is first its voltage" with scenarios {
  expected = """
    4 readings of the capacitor marked 476J (showing 2)

    1. 47 µF, tolerance unknown, 6.3 V
       Listed in:   E6
       Read as:     476J (tantalum code)
       Same value:  476J, 0J476, 476 6.3V, 47µ 6.3V, S7 6.3V, 47µF 6.3V

    2. 47 µF ±5%
       Range:       44.65 µF to 49.35 µF
       Listed in:   E6
       Read as:     476J (three-digit code)
       Look for:    47µJ, yellow-violet-blue-green
       Same value:  476, 47µ, S7, 47µF

    """
  expect run_tool("capacitor 476J --top 2") == printed(expected)
}

test "a small capacitor's J is first its tolerance" with scenarios {
  expected = """
    4 readings of the capacitor marked 105J (showing 2)

    1. 1 µF ±5%
       Range:       950 nF to 1.05 µF
       Listed in:   E6
       Read as:     105J (three-digit code)
       Look for:    105J, 1µ0J, brown-black-green-green
       Same value:  105, 1µ0, A6, 1µF

    2. 1 µF, tolerance unknown, 6.3 V
       Listed in:   E6
       Read as:     105J (tantalum code)
       Same value:  J105, 0J105, 105 6.3V, 1µ0 6.3V, A6 6.3V, 1µF 6.3V

    """
  expect run_tool("capacitor 105J --top 2") == printed(expected)
}

test "--voltage raises a reading's voltage and never lowers it, and the last one counts"
    with scenarios {
  (given, volts, offered) = each(
    ("--voltage 10", "10", 3),
    ("--voltage '25 V'", "25", 1),
    ("16V --voltage 10", "16", 2),
    ("16V --voltage 16v", "16", 2),
    ("16V --voltage 16V1", "16.1", 1),
    ("16V --voltage 100kV", "100000", 0),
    ("--voltage 25 --voltage 10", "10", 3),
  )

  rows = [10, 16, 25].map(rated => "capacitor,4n7,10%,{rated}\n")
  stock = "kind,value,tolerance,voltage\n" + rows.join("")
  output = run_with_spares("capacitor 4n7K {given}", stock).stdout
  expect output.lines()[2] == "1. 4.7 nF ±10%, {volts} V"
  expect output.count("(line ") == offered
  expect output.contains("none qualifies") == (offered == 0)
}

test "voltage codes that --voltage makes alike are one reading" with scenarios {
  expected = """
    2 readings of the capacitor marked ?A104J

    1. 100 nF ±5%, 100 V
       Range:       95 nF to 105 nF
       Listed in:   E6
       Read as:     1A104J (voltage code)
       Read as:     2A104J (voltage code)
       Look for:    2A104J, 104J 100V, 100nJ 100V, brown-black-yellow-green-brown
       Same value:  2A104, 104 100V, 100n 100V, A5 100V, 100nF 100V

    2. 100 nF ±5%, 1000 V
       Range:       95 nF to 105 nF
       Listed in:   E6
       Read as:     3A104J (voltage code)
       Look for:    3A104J, 104J 1000V, 100nJ 1000V
       Same value:  3A104, 104 1000V, 100n 1000V, A5 1000V, 100nF 1000V

    """
  expect run_tool("capacitor '?A104J' --voltage 100") == printed(expected)
}

test "a voltage code's unreadable digit gives each power of ten" with scenarios {
  stock = """
    kind,marking,value,tolerance,voltage,label
    capacitor,,100n,5%,50,small
    capacitor,2W104J,,,,film
    capacitor,2K104J,,,,big film

    """
  expected = """
    3 readings of the capacitor marked ?H104K

    1. 100 nF ±10%, 50 V
       Range:       90 nF to 110 nF
       Listed in:   E6
       Read as:     1H104K (voltage code)
       Look for:    1H104K, 104K 50V, 100nK 50V
       Same value:  H104, 1H104, 104 50V, 100n 50V, A5 50V, 100nF 50V
       Spare:       100 nF ±5%, 50 V, small (line 2)
       Spare:       100 nF ±5%, 450 V, film (line 3)
       Spare:       100 nF ±5%, 800 V, big film (line 4)

    2. 100 nF ±10%, 500 V
       Range:       90 nF to 110 nF
       Listed in:   E6
       Read as:     2H104K (voltage code)
       Look for:    2H104K, 104K 500V, 100nK 500V
       Same value:  2H104, 104 500V, 100n 500V, A5 500V, 100nF 500V
       Spare:       100 nF ±5%, 800 V, big film (line 4)

    3. 100 nF ±10%, 5000 V
       Range:       90 nF to 110 nF
       Listed in:   E6
       Read as:     3H104K (voltage code)
       Look for:    3H104K, 104K 5000V, 100nK 5000V
       Same value:  3H104, 104 5000V, 100n 5000V, A5 5000V, 100nF 5000V
       Spare:       none qualifies

    """
  expect run_with_spares("capacitor '?H104K'", stock) == printed(expected)
}

test "a part and its spares may have codes in kilovolts" with scenarios {
  stock = """
    kind,marking,value,tolerance,voltage,label
    capacitor,3B102K,,,,low
    capacitor,3f102k,,,,disc

    """
  expected = """
    1 reading of the capacitor marked 3D102K

    1. 1 nF ±10%, 2000 V
       Range:       900 pF to 1.1 nF
       Listed in:   E6
       Read as:     3D102K (voltage code)
       Look for:    3D102K, 102K 2000V, 1n0K 2000V
       Same value:  3D102, 102 2000V, 1n0 2000V, A3 2000V, 1nF 2000V
       Spare:       1 nF ±10%, 3150 V, disc (line 3)

    """
  expect run_with_spares("capacitor 3D102K", stock) == printed(expected)
}

test "a fifth band's voltage rules out a spare" with scenarios {
  stock = """
    kind,value,tolerance,voltage,label
    capacitor,100nF,5%,50V,ceramic
    capacitor,100nF,10%,1kV,film

    """
  expected = """
    1 reading of the capacitor marked brown-black-yellow-white-red

    1. 100 nF ±10%, 250 V
       Range:       90 nF to 110 nF
       Listed in:   E6
       Read as:     brown-black-yellow-white-red (two-figure bands)
       Look for:    2E104K, 104K 250V, 100nK 250V, brown-black-yellow-white-red
       Same value:  2E104, 104 250V, 100n 250V, A5 250V, 100nF 250V
       Spare:       100 nF ±10%, 1000 V, film (line 3)

    """
  expect run_with_spares("capacitor brown black yellow white red --first-band", stock)
    == printed(expected)
}

test "spares are judged by a tantalum code's voltage, though --voltage is lower" with scenarios {
  stock = """
    kind,value,tolerance,voltage,label
    capacitor,100uF,20%,6V3,low
    capacitor,100uF,20%,10,equal
    capacitor,100uF,10%,16 V,higher
    capacitor,100uF,20%,,unmarked
    capacitor,100uF,,4V,loose and low
    capacitor,100uF,,25v,loose
    capacitor,100uF,-20/+80%,,wide
    capacitor,110uF,5%,,near
    resistor,100,5%,n/a,other

    """
  expected = """
    1 reading of the capacitor marked 107A

    1. 100 µF ±20%, 10 V
       Range:       80 µF to 120 µF
       Listed in:   E6
       Read as:     107A (tantalum code)
       Look for:    1A107M, 107M 10V, 100µM 10V
       Same value:  107A, 1A107, 107 10V, 100µ 10V, A8 10V, 100µF 10V
       Spare:       100 µF ±20%, 10 V, equal (line 3)
       Spare:       100 µF ±10%, 16 V, higher (line 4)
       Can't judge: 100 µF ±20%, unmarked (line 5)
       Can't judge: 100 µF, tolerance unknown, 25 V, loose (line 7)
       Can't judge: 110 µF ±5%, near (line 9)

    """
  expect run_with_spares("capacitor 107A --tolerance 20% --voltage 4V", stock) == printed(expected)
}
