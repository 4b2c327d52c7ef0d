// Euclid's algorithm, described as one subtraction for each figure, and why it reaches zero. Only
// claims and proofs use this.
//
// euclid.stet makes the same figures by division, and shortcut.stet shows that they're shortest.
import ./figures { copies, moves_of }
import ./model { Ratio, played }
import ./moves { Figure }

// The figures that undo any tangle. A rotation makes a positive fraction negative, and makes
// infinity zero.
pub spec fn undoing(ratio: Ratio) -> [Figure] {
  a = max(ratio.top, -ratio.top)
  b = max(ratio.bottom, -ratio.bottom)
  is_negative = (ratio.top < 0 and ratio.bottom > 0) or (ratio.top > 0 and ratio.bottom < 0)
  if a == 0 { [] } else if is_negative { descent(a, b) } else { [Figure.rotate] + descent(b, a) }
}

// The figures that take -a/b to zero.
pub spec fn descent(a: Int, b: Int) -> [Figure] {
  if a <= 0 or b <= 0 { [] } else { approach(a, b) + [Figure.twist] }
}

// The figures that take -a/b to -1. A twist takes b from a, and a bottom twist takes a from b.
pub spec fn approach(a: Int, b: Int) -> [Figure] {
  decreases max(a + b, 0)

  if a <= 0 or b <= 0 or a == b { return [] }
  if a > b {
    [Figure.twist] + approach(a - b, b)
  } else {
    [Figure.bottom_twist] + approach(a, b - a)
  }
}

pub proof fn descent_by_twists(a: Int, b: Int, count: Int) {
  require a >= 0, b > 0, count >= 0
  claim descent(a + count * b, b) == copies(:twist, count) + descent(a, b)
  decreases count

  if count > 0 { descent_by_twists(a, b, count - 1) }
}

pub proof fn descent_by_bottom_twists(a: Int, b: Int, count: Int) {
  require a > 0, b > 0, count >= 0
  claim descent(a, b + count * a) == copies(:bottom_twist, count) + descent(a, b)
  decreases count

  if count > 0 { descent_by_bottom_twists(a, b, count - 1) }
}

pub proof fn undoing_reaches_zero(ratio: Ratio) {
  require ratio.top != 0 or ratio.bottom != 0
  claim model.is_zero(played(ratio, moves_of(undoing(ratio))))

  a = max(ratio.top, -ratio.top)
  b = max(ratio.bottom, -ratio.bottom)
  if a == 0 or b == 0 { return }
  if (ratio.top > 0) != (ratio.bottom > 0) {
    descent_reaches_zero(ratio, a, b)
  } else {
    figures.first_figure_leaps(ratio, :rotate, descent(b, a))

    // The rotation has made it -b/a.
    descent_reaches_zero(model.moved(ratio, :rotate), b, a)
  }
}

proof fn descent_reaches_zero(ratio: Ratio, a: Int, b: Int) {
  require a > 0, b > 0, model.alike(ratio, Ratio { top: -a, bottom: b })
  claim model.is_zero(played(ratio, moves_of(descent(a, b))))
  decreases a + b

  if a > b {
    figures.first_figure_leaps(ratio, :twist, descent(a - b, b))
    descent_reaches_zero(model.leaped(ratio, :twist, 1), a - b, b)
  } else if a < b {
    figures.first_figure_leaps(ratio, :bottom_twist, descent(a, b - a))
    descent_reaches_zero(model.leaped(ratio, :bottom_twist, 1), a, b - a)
  }
}
