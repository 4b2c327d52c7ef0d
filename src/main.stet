// The command line. README.md says how to use it.
import cli
import io
import system
import ./notation
import ./report

// Tracks two tangled ropes as a fraction, and finds the moves that undo them.
//
// A tangle is the moves that tie it, such as TTRT or "T5 R (TRT)3", or its fraction, such as -3/5
// or infinity. T is a twist, which adds one. R is a rotation, which takes the negative reciprocal.
type Command =
  | show(tangle: Words)              // print a tangle, and the moves that tie and undo it
  | same(first: Text, second: Text)  // say whether two tangles are the same, and exit with 1 if not

type Words = List<Text> where it.size > 0

Command is cli.Cli

fn run(command: Command) -> u8 {
  match command {
    :show(words) => {
      report.show(notation.parse(words.join(" ")).tying_moves())
      0
    }
    :same(first, second) => {
      first_tying = notation.parse(first).tying_moves()
      second_tying = notation.parse(second).tying_moves()
      if report.compare(first_tying, second_tying) { 0 } else { 1 }
    }
  }
}

fn main() -> u8 {
  command = cli.read<Command>("untangle") catch e { return cli.report(e) }
  run(command) catch mistake {
    io.report(2, "untangle: {system.unquoted_line("{mistake}")}")
  }
}
