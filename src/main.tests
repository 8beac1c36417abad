// Helpers that run the real main on a simulated machine. The tests that use them are in the files
// main_*.tests, one for each subject.
import server/scenarios { CommandResult, run_command, start_command }

// The last label has a terminal's escape code in it.
pub const drawers = """
  kind,value,tolerance,label
  resistor,4.75k,1%,drawer 3
  resistor,4.7k,10%,drawer 4
  resistor,4.7k,,loose\u{1b}[2J
  """

// Runs one command on a new machine, which has just these files. Each is a name and its bytes.
pub fn run_with_bytes(arguments: Str, files: [(Str, [u8])]) -> CommandResult {
  var outcome = CommandResult {}
  scenarios.run(main, autostart: false, files: files, () => { outcome = run_command(arguments) })
  outcome
}

pub fn run_tool(arguments: Str, files: [(Str, Str)] = []) -> CommandResult {
  run_with_bytes(arguments, files.map(file => (file.0, file.1.bytes)))
}

// Adds `--spares s.csv` to the command, with the stock in that file.
pub fn run_with_spares(arguments: Str, stock: [u8]) -> CommandResult {
  run_with_bytes("{arguments} --spares s.csv", [("s.csv", stock)])
}

pub fn printed(stdout: Str) -> CommandResult { CommandResult { stdout } }

test "a reader that goes away ends the tool with 141" with scenarios {
  scenarios.run(main, autostart: false, () => {
    process = start_command("resistor 472")
    process.close_output()
    expect process.wait_for_exit(1m) == 141
  })
}
