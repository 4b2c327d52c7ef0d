// The verdict of the `same` command.
import io
import ./fraction { Fraction }
import ./model { played }
import ./moves { Run, spelled }

// Says whether two sequences make the same tangle, and returns true if they do.
pub fn compare(first_tying: [Run], second_tying: [Run]) -> Bool {
  claim result == model.is_equal(
    played(model.untangled(), spelled(first_tying)),
    played(model.untangled(), spelled(second_tying)),
  )

  // What's printed agrees with what's returned.
  claim io.printed() is some(verdict)
    and verdict.starts_with(if result { "The same tangle" } else { "Different tangles" })

  first = Fraction.tied_by(first_tying)
  second = Fraction.tied_by(second_tying)
  is_same = first.is_same(second)
  if is_same {
    Console.print("The same tangle: both are {first}.")
  } else {
    Console.print("Different tangles: the first is {first}, and the second is {second}.")
  }

  is_same
}
