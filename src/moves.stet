// The two permitted moves, and runs of them.
must only panic explicitly

import big

pub type Move = twist | rotate

// A few moves that are repeated as one. Twist, rotate, twist has the same effect on the ropes as
// twisting the two bottom ends, which nobody may do directly.
pub type Figure = twist | rotate | bottom_twist

pub fn Figure.moves(self) -> List<Move> {
  match self {
    :twist => [:twist]
    :rotate => [:rotate]
    :bottom_twist => [:twist, :rotate, :twist]
  }
}

// A figure, made `count` times in a row. Sequences are kept as runs because a short fraction can
// take more moves than would fit in memory.
pub data Run { figure: Figure, count: big.Nat }

pub fn Run.once(figure: Figure) -> Run { Run { figure, count: big.Nat.from_u64(1) } }

pub fn Run.single(move: Move) -> Run {
  match move {
    :twist => Run.once(:twist)
    :rotate => Run.once(:rotate)
  }
}

pub spec fn repeated(figure: Figure, count: Int) -> [Move] {
  claim result.size == max(count, 0) * figure.moves().size

  if count <= 0 { [] } else { repeated(figure, count - 1) + figure.moves() }
}

// The single moves that the runs stand for.
pub spec fn spelled(runs: [Run]) -> [Move] {
  last = runs.last() else return []
  spelled(runs[..runs.size - 1]) + repeated(last.figure, last.count.value())
}

pub fn count_moves(runs: [Run]) -> big.Nat {
  claim result.value() == spelled(runs).size

  var total = big.Nat.zero()
  for run in runs {
    total = total.add(run.count.mul(big.Nat.from_u64(u64(run.figure.moves().size))))
  }

  total
}

// Returns the single moves that the runs begin with, up to `limit` of them.
pub fn first_moves(runs: [Run], limit: Size) -> List<Move> {
  claim result == spelled(runs)[..min(limit, spelled(runs).size)]
  claim terminates

  var singles = List<Move>()
  for at, run in runs {
    invariant singles.is_prefix_of(spelled(runs[..at]))
    invariant singles.size >= limit or singles == spelled(runs[..at])

    var done: u64 = 0
    spec was_full = singles.size >= limit
    spec earlier = singles
    while singles.size < limit and big.Nat.from_u64(done).compare(run.count) < 0 {
      invariant singles == earlier + repeated(run.figure, done)
      invariant if was_full { done == 0 }
      decreases run.count.value() - done

      singles.extend(run.figure.moves())
      done += 1
    }

    proof shorter_run_is_prefix(run.figure, done, run.count.value())
  }

  singles.truncate(limit)
  singles
}

proof fn shorter_run_is_prefix(figure: Figure, fewer: Int, count: Int) {
  require 0 <= fewer <= count
  claim repeated(figure, fewer).is_prefix_of(repeated(figure, count))
  decreases count

  if fewer < count { shorter_run_is_prefix(figure, fewer, count - 1) }
}

// Every figure reads the same in both directions, so to reverse the moves is to reverse the runs.
pub proof fn runs_reverse(runs: [Run]) {
  claim spelled(runs.reversed()) == spelled(runs).reversed()
  decreases runs.size

  if runs.last() is some(last) {
    earlier = runs[..runs.size - 1]
    runs_reverse(earlier)
    prove runs.reversed() == [last] + earlier.reversed()
    spelled_in_turn([last], earlier.reversed())
    run_is_palindrome(last.figure, last.count.value())
  }
}

pub proof fn spelled_in_turn(first: [Run], second: [Run]) {
  claim spelled(first + second) == spelled(first) + spelled(second)
}

proof fn run_is_palindrome(figure: Figure, count: Int) {
  claim repeated(figure, count).reversed() == repeated(figure, count)
  claim figure.moves() + repeated(figure, count) == repeated(figure, count) + figure.moves()
  decreases count

  if count > 0 { run_is_palindrome(figure, count - 1) }
}
