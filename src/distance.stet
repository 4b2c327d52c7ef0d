// How many moves a tangle is from zero. Only claims and proofs use this.
//
// `distance` counts the moves that Euclid's algorithm makes. No move brings it down by more than
// one, so no other way to zero is shorter.
import ./model { Ratio, played }
import ./moves { Move }

// The distance of -a/b.
pub spec fn descent(a: Int, b: Int) -> Int {
  claim result >= 0
  decreases max(a + b, 0)

  if a <= 0 or b <= 0 { 0 } else if a >= b { 1 + descent(a - b, b) } else { 3 + descent(a, b - a) }
}

pub spec fn distance(ratio: Ratio) -> Int {
  a = max(ratio.top, -ratio.top)
  b = max(ratio.bottom, -ratio.bottom)
  is_negative = (ratio.top < 0 and ratio.bottom > 0) or (ratio.top > 0 and ratio.bottom < 0)
  if a == 0 { 0 } else if is_negative { descent(a, b) } else { 1 + descent(b, a) }
}

pub proof fn descent_by_twists(a: Int, b: Int, count: Int) {
  require a >= 0, b > 0, count >= 0
  claim descent(a + count * b, b) == count + descent(a, b)
  decreases count

  if count > 0 { descent_by_twists(a, b, count - 1) }
}

pub proof fn descent_by_bottom_twists(a: Int, b: Int, count: Int) {
  require a > 0, b > 0, count >= 0
  claim descent(a, b + count * a) == 3 * count + descent(a, b)
  decreases count

  if count > 0 { descent_by_bottom_twists(a, b, count - 1) }
}

pub proof fn no_shortcut(ratio: Ratio, moves: [Move]) {
  claim distance(ratio) <= moves.size + distance(played(ratio, moves))
  decreases moves.size

  if moves.last() is some(last) {
    earlier = moves[..moves.size - 1]
    no_shortcut(ratio, earlier)
  }
}
