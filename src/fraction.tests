import ./helpers { SmallCount, run_of, runs_of, single_moves }
import ./moves { Figure }

fn tied(figures: [(Figure, SmallCount)]) -> Text { "{Fraction.tied_by(runs_of(figures))}" }

test "a twist adds one, and a rotation takes the negative reciprocal" {
  expect tied([]) == "0"
  expect tied([(:twist, 3)]) == "3"
  expect tied([(:twist, 3), (:rotate, 1)]) == "-1/3"
  expect tied([(:twist, 3), (:rotate, 1), (:twist, 2)]) == "5/3"
}

test "infinity is an ordinary tangle" {
  expect tied([(:rotate, 1)]) == "infinity"
  expect tied([(:rotate, 1), (:twist, 5)]) == "infinity"
  expect tied([(:rotate, 1), (:twist, 5), (:rotate, 1)]) == "0"
  expect tied([(:twist, 1), (:rotate, 1), (:bottom_twist, 1)]) == "infinity"
}

test "a fraction can outgrow 64 bits" {
  many = run_of(:twist, 10_000_000_000)
  fraction = Fraction.tied_by([many, Run.once(:rotate), many])
  expect "{fraction}" == "99999999999999999999/10000000000"
}

test "runs do what their moves do one at a time" (figures: List<(Figure, SmallCount)>) {
  runs = runs_of(figures)
  var top = Integer.from_int(0), bottom = Integer.from_int(1)
  for move in single_moves(runs) {
    match move {
      :twist => top = top.add(bottom)
      :rotate => {
        swap(edit top, edit bottom)
        top = top.neg()
      }
    }
  }

  fraction = Fraction.tied_by(runs)
  expect fraction.top.mul(bottom) == top.mul(fraction.bottom)
  expect fraction.top.magnitude.gcd(fraction.bottom.magnitude) == Nat.from_u64(1)
}

fn are_same(first: [(Figure, SmallCount)], second: [(Figure, SmallCount)]) -> Bool {
  Fraction.tied_by(runs_of(first)).is_same(Fraction.tied_by(runs_of(second)))
}

test "different moves can make the same tangle" {
  expect are_same([(:rotate, 2)], [])
  expect are_same([(:rotate, 1)], [(:rotate, 3), (:twist, 4)])
  expect are_same([(:twist, 2), (:rotate, 1), (:twist, 1)], [(:twist, 1), (:bottom_twist, 1)])
}

test "a tangle differs from its mirror image and its reciprocal" {
  expect not are_same([(:twist, 1)], [(:twist, 1), (:rotate, 1)])
  expect not are_same([(:twist, 2)], [(:twist, 1), (:bottom_twist, 1)])
  expect not are_same([], [(:rotate, 1)])
}
