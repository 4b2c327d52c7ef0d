// The shortest way from one tangle to another.
//
// One way is to undo the first and tie the second. But wherever the tying retraces the undoing,
// both can be left out, and what remains is the shortest way.
must only panic explicitly

import big { Nat }
import ./euclid
import ./figures { copies, figures_of }
import ./fraction { Fraction }
import ./model { alike, played }
import ./moves { Figure, Move, Run, spelled }
import ./shortcut { turned }

pub fn between(from: Fraction, goal: Fraction) -> List<Run> {
  spec way = shortcut.way(from.ratio(), goal.ratio())
  claim alike(played(from.ratio(), spelled(result)), goal.ratio())
  claim spelled(result) == figures.moves_of(way)
  claim terminates
  claim never panics except ["deep recursion"]

  proof shortcut.way_arrives(from.ratio(), goal.ratio())
  proof shortcut.way_ends_at_goal(goal.ratio())
  if from.is_same(goal) { return [] }

  // The goal is tied by making `back` in the opposite order, so the two meet at their last runs.
  var out = euclid.undoing_moves(from), back = euclid.undoing_moves(goal.mirrored())

  // Unless one tangle is zero or infinity, they meet by twisting from -1 to 0 and on to 1. A
  // rotation does the same.
  if last_figure(out) == :twist and last_figure(back) == :twist {
    drop_last(edit out, Nat.from_u64(1))
    drop_last(edit back, Nat.from_u64(1))
    drop_retraced(edit out, edit back)
    turn(edit out, edit back)
  }

  prove figures_of(out) + figures_of(back).reversed() == way
  add_reversed(edit out, back)
  proof figures.moves_are_spelled(out)
  out
}

pub proof fn between_is_shortest(from: Fraction, goal: Fraction, other: [Move]) {
  require model.is_equal(played(from.ratio(), other), goal.ratio())
  claim spelled(between(from, goal)).size <= other.size

  shortcut.way_is_shortest(from.ratio(), goal.ratio(), other)
}

spec fn has_no_empty_run(runs: [Run]) -> Bool {
  every run in runs { run.count.value() > 0 }
}

// A twist on one side of a rotation cancels a bottom twist on the other, as TRTRT is the same as R.
fn drop_retraced(edit out: List<Run>, edit back: List<Run>) {
  proved require has_no_empty_run(out) and has_no_empty_run(back)
  claim has_no_empty_run(out) and has_no_empty_run(back)
  claim turned(figures_of(out), figures_of(back))
    == turned(figures_of(old out), figures_of(old back))
  claim if out.last() is some(leaving) and back.last() is some(arriving) {
    not are_opposite(leaving.figure, arriving.figure)
  }

  while out.last() is some(leaving) and back.last() is some(arriving) {
    // Cancelling doesn't change the way that the two stand for.
    invariant turned(figures_of(out), figures_of(back))
      == turned(figures_of(old out), figures_of(old back))
    invariant has_no_empty_run(out) and has_no_empty_run(back)
    decreases figures_of(out).size

    if not are_opposite(leaving.figure, arriving.figure) { return }
    count = if leaving.count.compare(arriving.count) < 0 { leaving.count } else { arriving.count }
    spec pair = (leaving.figure, arriving.figure)
    drop_last(edit out, count)
    drop_last(edit back, count)
    proof shortcut.runs_cancel(figures_of(out), figures_of(back), pair.0, pair.1, count.value())
  }
}

fn are_opposite(first: Figure, second: Figure) -> Bool {
  (first, second) is (:twist, :bottom_twist) | (:bottom_twist, :twist)
}

// Puts a rotation between the two, and joins it with its neighbors if it can.
fn turn(edit out: List<Run>, edit back: List<Run>) {
  proved require has_no_empty_run(out) and has_no_empty_run(back)
  proved require if out.last() is some(leaving) and back.last() is some(arriving) {
    not are_opposite(leaving.figure, arriving.figure)
  }

  claim figures_of(out) + figures_of(back).reversed()
    == turned(figures_of(old out), figures_of(old back))

  one = Nat.from_u64(1)
  match (last_figure(out), last_figure(back)) {
    (some(:rotate), _) => drop_last(edit out, one)
    (_, some(:rotate)) => drop_last(edit back, one)

    // T R T is a bottom twist, and TRT R TRT is the same as T.
    (some(figure), some(_)) => {
      drop_last(edit out, one)
      drop_last(edit back, one)
      add(edit out, Run.once(if figure == :twist { :bottom_twist } else { :twist }))
    }
    else => add(edit out, Run.once(:rotate))
  }
}

fn last_figure(runs: [Run]) -> Figure? {
  claim result == runs.last()?.figure
  claim if has_no_empty_run(runs) { result == figures_of(runs).last() }

  runs.last()?.figure
}

// Takes `count` figures off the last run, and removes it if that's all of them.
fn drop_last(edit runs: List<Run>, count: Nat) {
  proved require runs.last() is some(run) and count.value() <= run.count.value()
  claim if has_no_empty_run(old runs) { has_no_empty_run(runs) }
  claim (old runs).last() is some(run)
    and figures_of(old runs) == figures_of(runs) + copies(run.figure, count.value())

  last = runs.pop() else panic("there's a run to shorten")
  rest = last.count.checked_sub(count) else panic("the run is long enough")
  if not rest.is_zero() { runs.push(Run { ..last, count: rest }) }
}

fn add_reversed(edit runs: List<Run>, more: [Run]) {
  claim figures_of(runs) == figures_of(old runs) + figures_of(more).reversed()

  for at, run in reverse more {
    invariant figures_of(runs) + figures_of(more[..at]).reversed()
      == figures_of(old runs) + figures_of(more).reversed()

    add(edit runs, run)
  }
}

// Adds a run to the end, as part of the last one if they have the same figure.
fn add(edit runs: List<Run>, run: Run) {
  claim figures_of(runs) == figures_of(old runs) + copies(run.figure, run.count.value())

  if edit runs.last() is some(last) and last.figure == run.figure {
    last.count = last.count.add(run.count)
  } else {
    runs.push(run)
  }
}
