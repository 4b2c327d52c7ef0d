// The command line. README.md says how to use it.
must only panic explicitly

import cli
import io
import system
import ./lead
import ./names { Names }
import ./notation
import ./options { Options }
import ./output
import ./same
import ./show

// Tracks two tangled ropes as a fraction, and finds the moves that undo them.
//
// A tangle is the moves that tie it, such as TTRT or "T5 R (TRT)3", or its fraction, such as -3/5
// or infinity. Seen from above, the ropes start out level, one along the top and one along the
// bottom.
//   T  Twist: the two on the right swap, with the bottom one's rope going over. This adds one.
//   R  Rotate: everyone moves one place clockwise. This takes the negative reciprocal.
type Command =
  // print a tangle, who stands where, and the moves that tie and undo it
  | show(tangle: Words, Options)
  | same(first: Text, second: Text)  // say whether two tangles are the same, and exit with 1 if not
  // lead a live session from a tangle, or from untangled ropes, answering each line of input
  //
  // MOVES        make the moves, such as TTRT or "twist, rotate"
  // back         forget the last line of moves that still stands
  // goal TANGLE  aim for that tangle, in place of 0
  // hint         print the first move of the shortest way to the goal
  // plan         print that whole way, and list up to --steps of its moves
  // show         print what the show command would for the moves so far
  // quit         end the session
  | lead(tangle: List<Text>, Options)

type Words = List<Text> where it.size > 0

Command is cli.Cli

fn run(command: Command) -> u8 {
  // The options reach the report as they were given.
  claim before show.report(_, given, names) {
    command is :show(_, options) | :lead(_, options)
      and given == options
      and names == Names(options.names)
  }

  // Each tangle that was typed reaches it too. A session's own claims say what it passes on.
  claim before show.report(tying, _) {
    command is :lead(_, _)
      or (command is :show(words, _) and tying == notation.parse(words.join(" ")).tying_moves())
  }

  claim before lead.run(tying, given) {
    command is :lead(words, options)
      and tying == notation.parse(words.join(" ")).tying_moves()
      and given == options
  }

  claim before same.compare(first_tying, second_tying) {
    command is :same(first, second)
      and first_tying == notation.parse(first).tying_moves()
      and second_tying == notation.parse(second).tying_moves()
  }

  // A command only fails if one of its tangles can't be read. A session goes on after a bad line.
  claim fails == (notation.parse failed _ and lead.run never called)

  // `lead` leads a session, and exits with its code.
  claim if succeeds and command is :lead(_, _) {
    any lead.run(_, _) returned code { result == code }
  }

  // `show` makes its report, and exits with 0.
  claim if succeeds and command is :show(_, _) { show.report.calls.size == 1 and result == 0 }

  // `same` exits with 0 if the tangles are the same, and with 1 if they aren't.
  claim if succeeds and command is :same(_, _) {
    (result == 0 and same.compare returned true) or (result == 1 and same.compare returned false)
  }

  match command {
    :show(words, options) => {
      tying = notation.parse(words.join(" ")).tying_moves()
      show.report(tying, options, Names(options.names), line => Console.print(line))
      0
    }
    :same(first, second) => {
      first_tying = notation.parse(first).tying_moves()
      second_tying = notation.parse(second).tying_moves()
      if same.compare(first_tying, second_tying) { 0 } else { 1 }
    }
    :lead(words, options) => lead.run(notation.parse(words.join(" ")).tying_moves(), options)
  }
}

// cli knows that -3 isn't an option, but would take -inf for one.
fn without_dash_on_infinity(argument: Str) -> Str {
  if notation.is_infinity(argument) { argument.trim_prefix("-") } else { argument }
}

fn main() -> u8 {
  claim never panics except ["deep recursion"]

  // The exit code is the one that was chosen, unless the answer was lost.
  claim if Stdout.flush returned :failed(_) {
    result == 101
  } else {
    every run(_) returned chosen { result == chosen }
  }

  claim if run failed _ { result == 2 }

  arguments = Env.args()
  words = arguments.map(argument => without_dash_on_infinity(argument))
  command = cli.parse<Command>("untangle", words) catch e { return cli.report(e) }
  code = run(command) catch mistake {
    return io.report(2, "untangle: {system.unquoted_line("{mistake}")}")
  }

  // The runtime only reports lost output if the code is 0, and 1 is an answer too.
  if Stdout.flush() is :failed(_) { return output.report_loss() }
  code
}
