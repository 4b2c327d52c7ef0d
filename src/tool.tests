// Runs the real main on a simulated machine, and checks its answers.
import server/scenarios { CommandResult, run_command }
import ./main
import ./plain { game_after, spelled_out, table_of_steps }
import ./reader { expect_diagram }

// The status of untangled ropes, and of one twist.
pub const at_zero = "Now 0: Ann, Ben, Cat, Dan. That's the goal.\n"
pub const at_one = "Now 1: Ann, Cat, Ben, Dan. 2 moves to 0.\n"

pub fn with_tool(scene: fn()) { scenarios.run(main.main, autostart: false, scene) }

pub fn expect_output(arguments: Str, lines: Str) {
  expect run_command(arguments) == CommandResult { stdout: "{lines}\n" }
}

pub fn expect_start(arguments: Str, start: Str) {
  ran = run_command(arguments)
  expect ran.exit_code == 0 and ran.stderr == ""
  expect ran.stdout.first_bytes(start.size) == start
}

pub fn expect_end(arguments: Str, lines: Str) {
  ran = run_command(arguments)
  expect ran.exit_code == 0 and ran.stderr == ""
  expect ran.stdout.last_bytes(lines.size + 1) == "{lines}\n"
}

// `refused` has the numbers of the lines that have to be refused.
pub fn expect_session(arguments: Str, input: Str, output: Str, refused: [Int] = []) {
  ran = run_command(arguments, input)
  expect ran.stdout == "{output}\n"
  expect ran.exit_code == if refused.is_empty() { 0 } else { 2 }
  messages = ran.stderr.lines()
  expect messages.size == refused.size
  for at, number in refused { expect messages[at].starts_with("untangle: line {number}: ") }
}

// Returns the moves on a line such as "To undo:  R TT  (3 moves)", after checking their count.
pub fn moves_on(line: Str, label: Str) -> Text {
  expect line.starts_with(label)
  if line == "{label}no moves" { return "" }
  (printed, count) = line.trim_prefix(label).cut_text("  ")
  letters = spelled_out(printed)
  expect count == "({letters.size.with_noun("move", "moves").replace(",", "")})"
  letters
}

pub fn expect_verdict(first: Str, first_fraction: Str, second: Str, second_fraction: Str) {
  expect run_command("same '{first}' '{second}'")
    == if first_fraction == second_fraction {
      CommandResult { stdout: "The same tangle: both are {first_fraction}.\n" }
    } else {
      CommandResult {
        exit_code: 1,
        stdout: "Different tangles: the first is {first_fraction}, and the second is {second_fraction}.\n",
      }
    }
}

// Runs `show`, and checks every line that it prints against the plain game, which plays the moves
// on the "To tie" line. Returns those moves.
pub fn expect_show(tangle: Str, fraction: Str, steps: Int, size: Int) -> Text {
  ran = run_command("show '{tangle}' --names a,b,c,d --steps {steps} --size {size}")
  expect ran.exit_code == 0 and ran.stderr == ""
  lines = ran.stdout.lines().map(line => "{line}")
  heading = lines.find_where(line => line.starts_with("Step")) else panic("there's no table")

  tying = moves_on(lines[1], "To tie:   ")
  game = game_after(tying)
  expect game.fraction() == fraction
  expect lines[0] == "Fraction: {fraction}"

  expect lines[3] == "" and lines[heading - 1] == ""
  expect_diagram(lines[4..heading - 1], fraction, game.people, size)

  expect lines[heading..] == table_of_steps(game, moves_on(lines[2], "To undo:  "), "0", steps)
  tying
}
