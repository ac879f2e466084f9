// Helpers and colonies for the tests in command/, which run the real main on a simulated machine.
import server/scenarios { CommandResult, run_command }

pub fn with_tool(scene: fn()) { scenarios.run(main, autostart: false, scene) }

// Returns what a run prints, which has to succeed, with just `stderr` on standard error.
pub fn output_of(arguments: Str, stderr: Str = "") -> Text {
  run = run_command(arguments)
  expect (run.exit_code, run.stderr) == (0, stderr)
  run.stdout
}

// Returns the lines that a run prints, with one space between words, as the models write them.
pub fn unaligned_lines_of(arguments: Str) -> List<Text> {
  output_of(arguments).lines().map(line => line.words().list().join(" "))
}

pub fn expect_refusal(arguments: Str, message: Str) {
  expect run_command(arguments)
    == CommandResult { exit_code: 2, stderr: "lastcats: {message} (see --help)\n" }
}

// Returns the first column of the table of evenings, or none if there's no table.
pub fn rows_in(output: Str) -> List<Text>? {
  table = try output.cut_text("Places unused\n").1
  table.cut_text("\n\n").0.lines().map(line => copy line.trim().cut(' ').0)
}

// The colony of README.md's examples. Five of its 12 cats are unneutered.
pub const readme_colony = "--bold 8 --bold-neutered 6 --bold-enters 60 --bold-reenters 80 "
  + "--shy 4 --shy-neutered 1 --shy-enters 30 --shy-reenters 5"

// A neutered cat that always comes, and a shy one that comes half the time. With one trap, the shy
// one is caught on a quarter of all evenings.
pub const rivals = "--bold 1 --bold-neutered 1 --bold-enters 80 --bold-reenters 100 "
  + "--shy 1 --shy-enters 50% --shy-reenters 2.5 --traps 1 --places 2"

// Two bold cats and one shy one are unneutered. Only they come, and one is caught on each evening.
pub const three_left = "--bold 3 --bold-neutered 1 --bold-enters 100 --bold-reenters 0 "
  + "--shy 3 --shy-neutered 2 --shy-enters 100 --shy-reenters 0 --traps 1 --places 1"
