// What the moves do to a fraction, in the words of SPEC.md. Only claims and proofs use this.
import ./moves { Figure, Move, Run, repeated, spelled }

// The fraction top/bottom, which needn't be reduced. It's infinity if only `bottom` is 0.
pub spec data Ratio { top: Int, bottom: Int }

pub spec fn untangled() -> Ratio { Ratio { top: 0, bottom: 1 } }

pub spec fn is_zero(ratio: Ratio) -> Bool { ratio.top == 0 and ratio.bottom != 0 }

pub spec fn is_equal(a: Ratio, b: Ratio) -> Bool { a.top * b.bottom == b.top * a.bottom }

// A twist adds one, and a rotation takes the negative reciprocal.
pub spec fn moved(ratio: Ratio, move: Move) -> Ratio {
  match move {
    :twist => Ratio { top: ratio.top + ratio.bottom, bottom: ratio.bottom }
    :rotate => Ratio { top: -ratio.bottom, bottom: ratio.top }
  }
}

pub spec fn played(ratio: Ratio, moves: [Move]) -> Ratio {
  last = moves.last() else return ratio
  moved(played(ratio, moves[..moves.size - 1]), last)
}

pub spec fn scaled(ratio: Ratio, factor: Int) -> Ratio {
  Ratio { top: factor * ratio.top, bottom: factor * ratio.bottom }
}

// True if the two differ at most by changing both signs, as -1/2 and 1/-2 do.
pub spec fn alike(a: Ratio, b: Ratio) -> Bool { a == b or a == scaled(b, -1) }

// What a figure does when it's made `count` times, without going through the moves.
pub spec fn leaped(ratio: Ratio, figure: Figure, count: Int) -> Ratio {
  match figure {
    :twist => Ratio { top: ratio.top + count * ratio.bottom, bottom: ratio.bottom }
    :rotate => if count % 2 == 0 { ratio } else { moved(ratio, :rotate) }
    :bottom_twist => Ratio { top: ratio.top, bottom: ratio.bottom + count * ratio.top }
  }
}

pub proof fn played_in_turn(ratio: Ratio, first: [Move], second: [Move]) {
  claim played(ratio, first + second) == played(played(ratio, first), second)
}

pub proof fn scale_is_kept(ratio: Ratio, factor: Int, moves: [Move]) {
  claim played(scaled(ratio, factor), moves) == scaled(played(ratio, moves), factor)
}

pub proof fn leap_is_right(ratio: Ratio, figure: Figure, count: Int) {
  require count >= 0
  claim alike(played(ratio, repeated(figure, count)), leaped(ratio, figure, count))
  decreases count

  if count > 0 {
    leap_is_right(ratio, figure, count - 1)
    played_in_turn(ratio, repeated(figure, count - 1), figure.moves())
  }
}

// If `runs` take `start` to `reached`, then one more run leaps on from there.
pub proof fn leap_after(start: Ratio, runs: [Run], run: Run, reached: Ratio) {
  require alike(played(start, spelled(runs)), reached)
  claim alike(played(start, spelled(runs + [run])), leaped(reached, run.figure, run.count.value()))

  played_in_turn(start, spelled(runs), repeated(run.figure, run.count.value()))
  scale_is_kept(reached, -1, repeated(run.figure, run.count.value()))
  leap_is_right(reached, run.figure, run.count.value())
}

pub spec fn mirrored(ratio: Ratio) -> Ratio { Ratio { top: -ratio.top, bottom: ratio.bottom } }

// Seen in a mirror, each move takes itself back.
proof fn mirror_retraces(ratio: Ratio, moves: [Move]) {
  claim played(mirrored(played(ratio, moves)), moves.reversed()) == mirrored(ratio)
  decreases moves.size

  if moves.last() is some(last) {
    earlier = moves[..moves.size - 1]
    mirror_retraces(ratio, earlier)
    prove moves.reversed() == [last] + earlier.reversed()
    played_in_turn(mirrored(played(ratio, moves)), [last], earlier.reversed())
  }
}

pub proof fn reversal_ties(target: Ratio, undoing: [Move]) {
  require is_zero(played(mirrored(target), undoing))
  claim is_equal(played(untangled(), undoing.reversed()), target)

  mirror_retraces(mirrored(target), undoing)
  scale_is_kept(untangled(), played(mirrored(target), undoing).bottom, undoing.reversed())
}
