// What the moves do to a fraction, in the words of SPEC.md. Only claims and proofs use this.
import ./moves { Figure, Move, Run, repeated, spelled }

// The fraction top/bottom, which needn't be reduced. It's infinity if only `bottom` is 0.
pub spec data Ratio { top: Int, bottom: Int }

pub spec fn untangled() -> Ratio { Ratio { top: 0, bottom: 1 } }

pub spec fn is_zero(ratio: Ratio) -> Bool { ratio.top == 0 and ratio.bottom != 0 }

pub spec fn is_equal(a: Ratio, b: Ratio) -> Bool { a.top * b.bottom == b.top * a.bottom }

// Two numbers have no common factor exactly when multiples of them add up to 1.
pub spec data Multiples { of_top: Int, of_bottom: Int }

pub spec fn make_one(multiples: Multiples, ratio: Ratio) -> Bool {
  multiples.of_top * ratio.top + multiples.of_bottom * ratio.bottom == 1
}

pub spec fn is_reduced(ratio: Ratio) -> Bool {
  any multiples: Multiples { make_one(multiples, ratio) }
}

// A twist adds one, and a rotation takes the negative reciprocal.
pub spec fn moved(ratio: Ratio, move: Move) -> Ratio {
  match move {
    :twist => Ratio { top: ratio.top + ratio.bottom, bottom: ratio.bottom }
    :rotate => Ratio { top: -ratio.bottom, bottom: ratio.top }
  }
}

pub spec fn played(ratio: Ratio, moves: [Move]) -> Ratio {
  last = moves.last() else return ratio
  moved(played(ratio, moves[..moves.size - 1]), last)
}

pub spec fn scaled(ratio: Ratio, factor: Int) -> Ratio {
  Ratio { top: factor * ratio.top, bottom: factor * ratio.bottom }
}

// True if the two differ at most by changing both signs, as -1/2 and 1/-2 do.
pub spec fn alike(a: Ratio, b: Ratio) -> Bool { a == b or a == scaled(b, -1) }

// Conway's rule for where the rope that starts at the top left ends. That's at the top right if the
// fraction's top is even, at the bottom left if its bottom is even, and otherwise at the far
// corner.
pub spec fn has_ends(
  tangle: Ratio,
  top_right: Bool,
  bottom_right: Bool,
  bottom_left: Bool,
) -> Bool {
  top_right == (tangle.top % 2 == 0)
    and bottom_left == (tangle.bottom % 2 == 0)
    and bottom_right == (not top_right and not bottom_left)
    and not (top_right and bottom_left)
}

// What a figure does when it's made `count` times, without going through the moves.
pub spec fn leaped(ratio: Ratio, figure: Figure, count: Int) -> Ratio {
  match figure {
    :twist => Ratio { top: ratio.top + count * ratio.bottom, bottom: ratio.bottom }
    :rotate => if count % 2 == 0 { ratio } else { moved(ratio, :rotate) }
    :bottom_twist => Ratio { top: ratio.top, bottom: ratio.bottom + count * ratio.top }
  }
}

pub proof fn played_in_turn(ratio: Ratio, first: [Move], second: [Move]) {
  claim played(ratio, first + second) == played(played(ratio, first), second)
}

pub proof fn scale_is_kept(ratio: Ratio, factor: Int, moves: [Move]) {
  claim played(scaled(ratio, factor), moves) == scaled(played(ratio, moves), factor)
}

pub proof fn leap_is_right(ratio: Ratio, figure: Figure, count: Int) {
  require count >= 0
  claim alike(played(ratio, repeated(figure, count)), leaped(ratio, figure, count))
  decreases count

  if count > 0 { leap_is_right(ratio, figure, count - 1) }
}

pub spec fn mirrored(ratio: Ratio) -> Ratio { Ratio { top: -ratio.top, bottom: ratio.bottom } }

// Seen in a mirror, each move takes itself back.
pub proof fn mirror_retraces(ratio: Ratio, moves: [Move]) {
  claim played(mirrored(played(ratio, moves)), moves.reversed()) == mirrored(ratio)
  decreases moves.size

  if moves.last() is some(last) {
    earlier = moves[..moves.size - 1]
    mirror_retraces(ratio, earlier)
    played_in_turn(mirrored(played(ratio, moves)), [last], earlier.reversed())
  }
}

pub proof fn reversal_ties(target: Ratio, undoing: [Move]) {
  require is_zero(played(mirrored(target), undoing))
  claim is_equal(played(untangled(), undoing.reversed()), target)

  mirror_retraces(mirrored(target), undoing)
  scale_is_kept(untangled(), played(mirrored(target), undoing).bottom, undoing.reversed())
}

pub proof fn reversal_undoes(target: Ratio, tying: [Move]) {
  require is_equal(played(untangled(), tying), target)
  claim played(mirrored(target), tying.reversed()).top == 0

  mirror_retraces(untangled(), tying)
  equals_stay_equal(mirrored(played(untangled(), tying)), mirrored(target), tying.reversed())
}

proof fn equals_stay_equal(a: Ratio, b: Ratio, moves: [Move]) {
  require is_equal(a, b)
  claim is_equal(played(a, moves), played(b, moves))
  decreases moves.size

  if moves.size > 0 { equals_stay_equal(a, b, moves[..moves.size - 1]) }
}

// No move brings in a common factor, so a tangle's fraction never needs reducing.
pub proof fn leap_stays_reduced(ratio: Ratio, figure: Figure, count: Int) {
  require is_reduced(ratio)
  claim is_reduced(leaped(ratio, figure, count))

  prove every m: Multiples {
    if make_one(m, ratio) { is_reduced(leaped(ratio, figure, count)) }
  } by {
    next = match figure {
      :twist => Multiples { ..m, of_bottom: m.of_bottom - count * m.of_top }
      :rotate => if count % 2 == 0 {
        m
      } else {
        Multiples { of_top: -m.of_bottom, of_bottom: m.of_top }
      }
      :bottom_twist => Multiples { ..m, of_top: m.of_top - count * m.of_bottom }
    }

    prove make_one(next, leaped(ratio, figure, count))
  }
}

pub proof fn played_stays_reduced(ratio: Ratio, moves: [Move]) {
  require is_reduced(ratio)
  claim is_reduced(played(ratio, moves))
  decreases moves.size

  if moves.last() is some(last) {
    earlier = moves[..moves.size - 1]
    played_stays_reduced(ratio, earlier)
    leap_stays_reduced(played(ratio, earlier), if last == :twist { :twist } else { :rotate }, 1)
  }
}

pub proof fn signs_stay_reduced(ratio: Ratio) {
  require is_reduced(ratio)
  claim is_reduced(scaled(ratio, -1))

  prove every m: Multiples {
    if make_one(m, ratio) { is_reduced(scaled(ratio, -1)) }
  } by {
    prove make_one(Multiples { of_top: -m.of_top, of_bottom: -m.of_bottom }, scaled(ratio, -1))
  }
}

pub proof fn mirror_stays_reduced(ratio: Ratio) {
  require is_reduced(ratio)
  claim is_reduced(mirrored(ratio))

  prove every m: Multiples {
    if make_one(m, ratio) { is_reduced(mirrored(ratio)) }
  } by {
    prove make_one(Multiples { ..m, of_top: -m.of_top }, mirrored(ratio))
  }
}

pub proof fn some_part_is_odd(ratio: Ratio) {
  require is_reduced(ratio)
  claim ratio.top % 2 != 0 or ratio.bottom % 2 != 0
}

// Equal fractions are multiples of their reduced form. If both are reduced, each is a multiple of
// the other.
pub proof fn reduced_form_is_unique(a: Ratio, b: Ratio) {
  require is_reduced(a), is_reduced(b), is_equal(a, b)
  claim alike(a, b)

  prove every m: Multiples {
    if make_one(m, a) { alike(a, b) }
  } by {
    // b is a times `up`, and a is b times `down`, so both of those are 1 or both are -1.
    prove every n: Multiples {
      if make_one(n, b) { alike(a, b) }
    } by {
      up = m.of_top * b.top + m.of_bottom * b.bottom
      down = n.of_top * a.top + n.of_bottom * a.bottom
      prove b == scaled(a, up)
      prove up * down == 1
      prove up == 1 or up == -1
    }
  }
}
