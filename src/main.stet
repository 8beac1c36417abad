// markings KIND MARKING...
//
// Reads the command line, and prints each reading of the marking.
import cli
import io
import system
import ./common { CommonList }
import ./layout { Known }
import ./list_file { BadLine }
import ./lookup { Refusal }
import ./marking
import ./part { Tolerance }
import ./report
import ./spares { SpareList }
import ./spares_csv
import ./value { Kind }
import ./voltage { Voltage }

// Lists every reading of a resistor's or a capacitor's marking.
data Options {
  kind: Kind,        // resistor or capacitor
  marking: Words,    // such as 472, 100 6V or red red brown, with ? for each unreadable place
  first_band: Bool,  // the first color given is the first band, so don't try the other direction
  tolerance: Text?,  // the tolerance, such as 5%, for a marking with no letter or band for it
  voltage: Text?,    // the least voltage that you need of a capacitor, such as 16V
  // a CSV list of spares, with the columns kind, value, tolerance, marking, voltage and label
  spares: List<cli.File>,
  common: List<cli.File>,  // a list of common values, to rank ahead of the standard series
  top: Count?,             // print only the first N readings
}

type Count = Int where it >= 1, "has to be 1 or more"
type Words = List<Text> where it.size > 0

Options is cli.Cli { kind as "KIND", marking as "MARKING", top as "--top N" }

table Problem | exit_code: u8 {
  no_reading  | 1
  bad_input   | 2
  lost_output | 3
}

data Failure { problem: Problem, message: Text }

fn bad_input(message: Str) -> Failure { Failure { problem: :bad_input, message } }

fn refused(refusal: Refusal) -> Failure {
  match refusal {
    :voltage_on_resistor => bad_input("{refusal}")
    :no_scheme(_, _) => Failure {
      problem: :no_reading,
      message: "{refusal}. Put ? for any place in doubt",
    }
  }
}

fn read_list<T: Owned>(file: cli.File, parse: fn(Str) -> T fails BadLine) -> T {
  bytes = io.read(file.path()) catch e { fail bad_input(e.unquoted()) }
  parse(list_file.text_of(bytes)) catch bad {
    fail bad_input("{file.text()}:{bad.line}: {bad.message}")
  }
}

fn read_common(kind: Kind, file: cli.File) -> CommonList {
  read_list(file, text => common.parse(kind, file.text(), text))
}

fn read_spares(file: cli.File) -> SpareList {
  SpareList { name: file.text(), spares: read_list(file, text => spares_csv.parse(text)) }
}

fn read_tolerance(kind: Kind, written: Str) -> Tolerance {
  part.parse_tolerance(kind, written) else fail bad_input(part.tolerance_complaint(written))
}

fn read_voltage(written: Str) -> Voltage {
  voltage.parse(written) else fail bad_input(voltage.complaint(written))
}

fn run(options: Options) {
  kind = options.kind
  seen = marking.parse(options.marking.join(" ")) catch e { fail bad_input("{e}") }
  if options.first_band and seen.style != :bands {
    fail bad_input("--first-band is only for color bands")
  }

  // This is refused before any option's text or any file is read.
  lookup.check_voltage(kind, seen, options.voltage is not none) catch e { fail refused(e) }

  known = Known {
    is_first_band: options.first_band,
    tolerance: options.tolerance.map(written => read_tolerance(kind, written)),
    voltage: options.voltage.map(written => read_voltage(written)),
  }

  lists = lookup.ranking(kind, options.common.map(file => read_common(kind, file)))
  stock = options.spares.map(file => read_spares(file))
  found = lookup.find(kind, seen, known, lists) catch e { fail refused(e) }

  context = report.Context { kind, lists, stock }
  shown = found.first_items(options.top else found.size)
  io.with_stdout(print => {
    print(report.heading(kind, seen, found.size, shown.size))
    for at, reading in shown { print(context.entry(at + 1, reading)) }
  }) catch e {
    fail Failure { problem: :lost_output, message: "the output is incomplete: {e}" }
  }
}

fn main() -> u8 {
  options = cli.read<Options>("markings") catch e { return cli.report(e) }
  run(options) catch failure {
    return io.report(failure.problem.exit_code, "markings: {system.unquoted_line(failure.message)}")
  }

  0
}
