// Euclid's algorithm, which finds the moves that undo a tangle or tie one.
//
// Write a negative fraction as -a/b. A twist makes it -(a - b)/b, and a bottom twist makes it
// -a/(b - a). So each quotient in Euclid's algorithm is the length of a run. subtraction.stet
// describes it a figure at a time, and the claims here say that the runs are those figures.
must only panic explicitly

import big { Integer, Nat }
import ./figures { copies, figures_of }
import ./fraction { Fraction }
import ./model { Ratio, played }
import ./moves { Move, Run, spelled }
import ./shortcut
import ./subtraction { descent, descent_by_bottom_twists, descent_by_twists }

// A fraction to tie, as the leader gave it. It needn't be reduced.
pub data Target { top: Integer, bottom: Integer } where not (top.is_zero() and bottom.is_zero())

pub spec fn Target.ratio(self) -> Ratio { Ratio { top: @top.value(), bottom: @bottom.value() } }

pub fn undoing_moves(fraction: Fraction) -> List<Run> {
  claim model.is_zero(played(fraction.ratio(), spelled(result)))
  claim figures_of(result) == subtraction.undoing(fraction.ratio())
  claim every run in result { run.count.value() > 0 }
  claim terminates
  claim never panics except ["deep recursion"]

  moves_to_zero(fraction.top, fraction.bottom)
}

pub proof fn undoing_is_shortest(fraction: Fraction, other: [Move]) {
  require model.is_zero(played(fraction.ratio(), other))
  claim spelled(undoing_moves(fraction)).size <= other.size

  figures.moves_are_spelled(undoing_moves(fraction))
  shortcut.undoing_is_shortest(fraction.ratio(), other)
}

// Returns moves that make the target from untangled ropes. They're the moves that undo its mirror
// image, made in the opposite order.
pub fn tying_moves(target: Target) -> List<Run> {
  claim model.is_equal(played(model.untangled(), spelled(result)), target.ratio())
  claim spelled(result).size == shortcut.length(subtraction.undoing(model.mirrored(target.ratio())))
  claim terminates
  claim never panics except ["deep recursion"]

  undoing = moves_to_zero(target.top.neg(), target.bottom)
  proof figures.moves_are_spelled(undoing)
  proof moves.runs_reverse(undoing)
  proof model.reversal_ties(target.ratio(), spelled(undoing))
  undoing.reversed()
}

pub proof fn tying_is_shortest(target: Target, other: [Move]) {
  require model.is_equal(played(model.untangled(), other), target.ratio())
  claim spelled(tying_moves(target)).size <= other.size

  model.reversal_undoes(target.ratio(), other)
  shortcut.undoing_is_shortest(model.mirrored(target.ratio()), other.reversed())
}

// The fraction that's reported for a target has the target's value.
pub proof fn target_is_kept(target: Target) {
  claim model.is_equal(Fraction.tied_by(tying_moves(target)).ratio(), target.ratio())
}

// Ropes that are tied and then undone are untangled, judging by the moves alone.
pub proof fn ropes_come_free(tying: [Run]) {
  claim model.is_zero(
    played(
      played(model.untangled(), spelled(tying)),
      spelled(undoing_moves(Fraction.tied_by(tying))),
    )
  )

  fraction = Fraction.tied_by(tying)
  model.scale_is_kept(
    played(model.untangled(), spelled(tying)),
    -1,
    spelled(undoing_moves(fraction)),
  )
}

// The fraction top/bottom needn't be reduced.
fn moves_to_zero(top: Integer, bottom: Integer) -> List<Run> {
  spec start = Ratio { top: top.value(), bottom: bottom.value() }
  proved require top.value() != 0 or bottom.value() != 0
  claim figures_of(result) == subtraction.undoing(start)
  claim model.is_zero(played(start, spelled(result))) by {
    figures.moves_are_spelled(result)
    subtraction.undoing_reaches_zero(start)
  }

  claim every run in result { run.count.value() > 0 }
  claim terminates
  claim never panics except ["deep recursion"]

  var runs = List<Run>(), a = top.magnitude, b = bottom.magnitude

  // A rotation makes a positive fraction negative, and makes infinity zero.
  if not top.is_zero() and (bottom.is_zero() or top.negative == bottom.negative) {
    runs.push(Run.once(:rotate))
    swap(edit a, edit b)
  }

  while not a.is_zero() {
    // The runs so far have brought the tangle to -a/b, which isn't infinity.
    invariant figures_of(runs) + descent(a.value(), b.value()) == subtraction.undoing(start)
    decreases a.value() + b.value()

    runs.push(divide(edit a, edit b))
  }

  runs
}

// Takes the smaller of a and b from the larger as often as it can, and returns the run that does
// the same to -a/b.
fn divide(edit a: Nat, edit b: Nat) -> Run {
  proved require a.value() > 0 and b.value() > 0
  claim b.value() > 0 and a.value() + b.value() < (old a).value() + (old b).value()
  claim descent((old a).value(), (old b).value())
    == copies(result.figure, result.count.value()) + descent(a.value(), b.value())
  claim result.count.value() > 0

  if a.compare(b) >= 0 {
    division = a.div_rem(b) else panic("b is positive")
    proof descent_by_twists(division.remainder.value(), b.value(), division.quotient.value())
    a = division.remainder
    return Run { figure: :twist, count: division.quotient }
  }

  // This leaves b at least 1. Taking it to 0 would end at infinity, and not at zero.
  one = Nat.from_u64(1)
  division = b.checked_sub(one)?.div_rem(a) else panic("a and b are positive")
  b = division.remainder.add(one)
  proof descent_by_bottom_twists(a.value(), b.value(), division.quotient.value())
  Run { figure: :bottom_twist, count: division.quotient }
}
