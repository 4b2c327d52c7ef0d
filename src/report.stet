// What the commands print.
import ./euclid
import ./fraction { Fraction }
import ./model
import ./moves { Run }
import ./notation

// Describes the tangle that `tying` makes from untangled ropes, and how to undo it.
pub fn show(tying: [Run]) {
  fraction = Fraction.tied_by(tying)
  undoing = euclid.undoing_moves(fraction)
  Console.print("Fraction: {fraction}")
  Console.print("To tie:   {describe_moves(tying)}")
  Console.print("To undo:  {describe_moves(undoing)}")
}

fn describe_moves(runs: [Run]) -> Text {
  count = moves.count_moves(runs)
  match count.to_u64() {
    some(0) => "no moves"
    some(1) => "{notation.format_moves(runs)}  (1 move)"
    else => "{notation.format_moves(runs)}  ({count} moves)"
  }
}

// Says whether two sequences make the same tangle, and returns true if they do.
pub fn compare(first_tying: [Run], second_tying: [Run]) -> Bool {
  claim result == model.is_equal(
    model.played(model.untangled(), moves.spelled(first_tying)),
    model.played(model.untangled(), moves.spelled(second_tying)),
  )

  first = Fraction.tied_by(first_tying)
  second = Fraction.tied_by(second_tying)
  is_same = first.is_same(second)
  if is_same {
    Console.print("The same tangle: both are {first}.")
  } else {
    Console.print("Different tangles: the first is {first}, and the second is {second}.")
  }

  is_same
}
