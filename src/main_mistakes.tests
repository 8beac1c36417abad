// What the command refuses, with its message and its exit code.
import server/scenarios { CommandResult }
import ./main { drawers, run_tool, run_with_bytes, run_with_spares }

const not_dc =
  "'250VAC' isn't a voltage in whole tenths from 0.1V to 100kV, such as 16V, 6.3V or 6V3"

const lone_quote =
  "a lone \" joins the next lines into one cell. If it's a ditto mark, write the cell out"

fn refusal(exit_code: u8, message: Str) -> CommandResult {
  CommandResult { exit_code, stderr: "markings: {message}\n" }
}

test "a marking with no reading exits with 1" with scenarios {
  expect run_tool("resistor 4QQ")
    == refusal(1, "no resistor scheme fits 4QQ. Put ? for any place in doubt")
  expect run_tool("capacitor 107A 16V")
    == refusal(1, "no capacitor scheme fits 107A 16V. Put ? for any place in doubt")
}

test "a capital M isn't milli, even before the F of farads" with scenarios {
  expect run_tool("capacitor 4M7F")
    == refusal(1, "no capacitor scheme fits 4M7F. Put ? for any place in doubt")
}

test "a wrong command line exits with 2" with scenarios {
  expect run_tool("resistor ''") == refusal(2, "the marking is empty")
  expect run_tool("resistor '4*7'")
    == refusal(2, "a marking has only letters, digits, points and ?, and not '*'")
  expect run_tool("resistor 472 --first-band") == refusal(2, "--first-band is only for color bands")
  expect run_tool("resistor red beige red").stderr.contains("'beige' isn't a band's color")
  expect run_tool("resistor 472 --top 0").exit_code == 2
  expect run_tool("resistor 472 --tolerance 5").exit_code == 2
  expect run_tool("inductor 472").exit_code == 2
  expect run_tool("resistor").exit_code == 2
}

test "a voltage word that can't be used exits with 2" with scenarios {
  expect run_tool("resistor 472 16V") == refusal(2, "a voltage is only for a capacitor")
  expect run_tool("capacitor 104 250VAC") == refusal(2, not_dc)
  expect run_tool("capacitor 104 '1?V'")
    == refusal(2, "a voltage word can't have a ?. Leave it off if you can't read it")
}

test "a --voltage that can't be used exits with 2" with scenarios {
  expect run_tool("resistor 472 --voltage 16") == refusal(2, "a voltage is only for a capacitor")
  expect run_tool("capacitor 104 --voltage 250VAC") == refusal(2, not_dc)
  expect run_tool("capacitor 104 --voltage ''").exit_code == 2
}

test "a resistor's voltage is refused first, and a marking with no reading last" with scenarios {
  expect run_tool("resistor {each("4QQ 16V", "4QQ --voltage x")} --tolerance x --spares none")
    == refusal(2, "a voltage is only for a capacitor")
  expect run_tool("resistor 4QQ --spares none") == refusal(2, "none: no such file or folder")
}

test "no list that's named is passed over" with scenarios {
  (option, text) = each(("--spares", drawers), ("--common", "472\n"))
  var names = List.filled(3, "good")
  names[each(0..3)] = "none"
  options = names.map(name => "{option} {name}").join(" ")
  expect run_tool("resistor 472 {options}", [("good", text)])
    == refusal(2, "none: no such file or folder")
}

test "a list that can't be used exits with 2" with scenarios {
  expect run_with_spares("resistor 472", "kind,value,tolerance\nresistor,1k,5\n") == refusal(
    2,
    "s.csv:2: '5' isn't a tolerance that can be held exactly, such as 5%, -20/+80% or 0.25pF",
  )
  expect run_tool("resistor 472 --common none.txt")
    == refusal(2, "none.txt: no such file or folder")
  expect run_tool("resistor 472 --common typo.txt", [("typo.txt", "1k\n4,7k\n")]) == refusal(
    2,
    "typo.txt:2: '4,7k' isn't a resistor value that can be held exactly, such as 470, 4.7k or 4k7",
  )
}

test "a code isn't a value in a list of common values" with scenarios {
  values = "# one board\n100n\n\n104 # C7\n"
  expect run_tool("capacitor 104K --common c.txt", [("c.txt", values)]) == refusal(
    2,
    "c.txt:4: '104' isn't a capacitor value that can be held exactly, such as 22pF, 100n or 4u7",
  )
}

test "a capacitor of 0 F isn't offered as a jumper" with scenarios {
  expect run_with_spares("capacitor 0R5D", "kind,value,tolerance\ncapacitor,0pF,5pF\n")
    == refusal(2, "s.csv:2: a capacitor's value can't be 0")
}

test "a spare's bad voltage is reported with its line" with scenarios {
  stock = """
    kind,value,tolerance,voltage,label
    capacitor,100uF,20%,16V,good
    capacitor,100nF,10%,250VAC,mains

    """
  expect run_with_spares("capacitor 107A", stock) == refusal(2, "s.csv:3: {not_dc}")
}

test "a mistake in a spare's marking is reported with its line" with scenarios {
  (command, rows, message) = each(
    (
      "resistor 4K7J",
      "resistor,4K7J,,,,good\nresistor,4K?J,,,,scratched\n",
      "a spare's marking can't have a ?",
    ),
    (
      "resistor 4K7J",
      "resistor,4K7J,,,,good\nresistor,2A104J,,,,wrong kind\n",
      "no resistor scheme fits 2A104J",
    ),
    (
      "capacitor 107A",
      "capacitor,107A,,20%,10V,good\ncapacitor,107A,,20%,16V,mistyped\n",
      "the tolerance or voltage differs from 107A, which means 100 µF, tolerance unknown, 10 V",
    ),
    (
      "resistor 4K7J",
      "resistor,4K7J,,5%,,good\nresistor,4K7K,,5%,,mistyped\n",
      "the tolerance or voltage differs from 4K7K, which means 4.7 kΩ ±10%",
    ),
    (
      "resistor 4K7J",
      "resistor,4K7J,,,n/a,good\nresistor, , ,5%,,blank\n",
      "a spare needs a value or a marking",
    ),
    (
      "resistor 4K7J",
      ",,,,,\ncapacitor,100uM 1?V,,,,dented\n",
      "a voltage word can't have a ?. Leave it off if you can't read it",
    ),
  )

  stock = "kind,marking,value,tolerance,voltage,label\n{rows}"
  expect run_with_spares(command, stock) == refusal(2, "s.csv:3: {message}")
}

test "ditto marks are reported at the first of them" with scenarios {
  (stock, line) = each(
    (
      "kind,marking,value,tolerance,voltage,label\nresistor,,1k,1%,,\"donor A,\nleft side\"\n"
        + "resistor,,2k,1%,,\"\nresistor,,4k7,1%,,\"\n",
      4,
    ),
    (
      "label,kind,value,tolerance\r\ndonor A,resistor,1k,1%\r\n"
        + "\",resistor,4k7,1%\r\n\",resistor,2k,1%\r\n",
      3,
    ),
  )

  expect run_with_spares("resistor 4K7J", stock) == refusal(2, "s.csv:{line}: {lone_quote}")
}

test "a blank cell that spans lines is refused after a pair of ditto marks" with scenarios {
  stock = """
    kind,value,tolerance,label,box,note
    resistor,4k7,1%,",","
    ",",1%,donor,top,"

    """
  expect run_with_spares("resistor 4K7J", stock) == refusal(2, "s.csv:2: {lone_quote}")
}

test "a bad marking is reported ahead of the ditto marks below it" with scenarios {
  stock = """
    kind,marking,value,tolerance,voltage,label
    resistor,4K7J,,,,good
    resistor,4K7J 16V,,,,rated
    resistor,,2k,1%,,"
    resistor,,4k7,1%,,"

    """
  expect run_with_spares("resistor 4K7J", stock)
    == refusal(2, "s.csv:3: a voltage is only for a capacitor")
}

test "a list that isn't UTF-8 is reported with its line" with scenarios {
  // A spreadsheet on Windows saves µ as this one byte.
  bytes = concat(["kind,value,tolerance\r\ncapacitor,1", [0xb5], "F,10%\r\n"])
  expect run_with_spares("capacitor 105K", bytes)
    == refusal(2, "s.csv:2: the line isn't UTF-8 text")
}

test "whatever byte damages a list, it's read or that byte's line is named" (position: u8, byte: u8)
    with scenarios {
  (option, text) = each(("--spares", drawers), ("--common", "# mine\r\n4k7\n\n1 kΩ # R3\n470"))
  var bytes = copy text.bytes
  at = Int(position) % bytes.size
  bytes[at] = byte
  line = bytes[..at].count(c => c == '\n') + 1
  outcome = run_with_bytes("resistor 472 {option} damaged", [("damaged", bytes[..])])
  if outcome.exit_code == 0 { return }
  expect outcome.exit_code == 2

  // A new line break, or a header with a column too many, may first show on the next line.
  may_show_later = byte == '\n' or (line == 1 and bytes.utf8() is not none)
  expect outcome.stderr.starts_with("markings: damaged:{line}: ")
    or (may_show_later and outcome.stderr.starts_with("markings: damaged:{line + 1}: "))
}
