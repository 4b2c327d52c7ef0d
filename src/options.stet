// The options of `show` and `lead`. The comments on their fields are the help.
import cli
import ./names { Roll }

pub data Options {
  names: Roll = usual_names,  // who starts where, clockwise from the top left
  steps: StepLimit = 40,      // list up to N undoing moves one by one
  size: SizeLimit = 10,       // draw up to N crossings across, and N down
  home: Bool,                 // end show's undoing with the first person back at the top left
}

pub Options is cli.Cli {
  names as "--names A,B,C,D", steps as "--steps N", size as "--size N"
}

const usual_names: Roll = "Ann,Ben,Cat,Dan"

pub type StepLimit = Int where 0 <= it <= 1_000_000
pub type SizeLimit = Int where 1 <= it <= 500

// An answer only advises an option if a larger value would be accepted. These ask the option's own
// type about the next value, so that the advice can't disagree with the command line's limit.
pub fn can_raise_steps(steps: StepLimit) -> Bool { StepLimit.of(steps + 1) is not none }

pub fn can_raise_size(size: SizeLimit) -> Bool { SizeLimit.of(size + 1) is not none }
