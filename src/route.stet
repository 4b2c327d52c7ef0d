// The shortest way from one tangle to another.
//
// One way is to undo the first and tie the second. But wherever the tying retraces the undoing,
// both can be left out, and what remains is the shortest way.
must only panic explicitly

import big { Nat }
import ./euclid
import ./fraction { Fraction }
import ./moves { Figure, Run }

pub fn between(from: Fraction, goal: Fraction) -> List<Run> {
  if from.is_same(goal) { return [] }

  // The goal is tied by making `back` in the opposite order, so the two meet at their last runs.
  var out = euclid.undoing_moves(from), back = euclid.undoing_moves(goal.mirrored())

  // Unless one tangle is zero or infinity, they meet by twisting from -1 to 0 and on to 1. A
  // rotation does the same.
  if last_figure(out) == :twist and last_figure(back) == :twist {
    drop_last(edit out, Nat.from_u64(1))
    drop_last(edit back, Nat.from_u64(1))
    drop_retraced(edit out, edit back)
    turn(edit out, edit back)
  }

  for run in back.reversed() { add(edit out, run) }

  out
}

// A twist on one side of a rotation cancels a bottom twist on the other, as TRTRT is the same as R.
fn drop_retraced(edit out: List<Run>, edit back: List<Run>) {
  while out.last() is some(leaving) and back.last() is some(arriving) {
    if not are_opposite(leaving.figure, arriving.figure) { return }
    count = if leaving.count.compare(arriving.count) < 0 { leaving.count } else { arriving.count }
    drop_last(edit out, count)
    drop_last(edit back, count)
  }
}

fn are_opposite(first: Figure, second: Figure) -> Bool {
  (first, second) is (:twist, :bottom_twist) | (:bottom_twist, :twist)
}

// Puts a rotation between the two, and joins it with its neighbors if it can.
fn turn(edit out: List<Run>, edit back: List<Run>) {
  one = Nat.from_u64(1)
  match (last_figure(out), last_figure(back)) {
    (some(:rotate), _) => drop_last(edit out, one)
    (_, some(:rotate)) => drop_last(edit back, one)

    // T R T is a bottom twist, and TRT R TRT is the same as T.
    (some(figure), some(_)) => {
      drop_last(edit out, one)
      drop_last(edit back, one)
      add(edit out, Run.once(if figure == :twist { :bottom_twist } else { :twist }))
    }
    else => add(edit out, Run.once(:rotate))
  }
}

fn last_figure(runs: [Run]) -> Figure? { runs.last()?.figure }

// Takes `count` figures off the last run, and removes it if that's all of them.
fn drop_last(edit runs: List<Run>, count: Nat) {
  last = runs.pop() else panic("there's a run to shorten")
  rest = last.count.checked_sub(count) else panic("the run is long enough")
  if not rest.is_zero() { runs.push(Run { ..last, count: rest }) }
}

// Adds a run to the end, as part of the last one if they have the same figure.
fn add(edit runs: List<Run>, run: Run) {
  if edit runs.last() is some(last) and last.figure == run.figure {
    last.count = last.count.add(run.count)
  } else {
    runs.push(run)
  }
}
