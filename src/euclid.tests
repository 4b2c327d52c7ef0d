import ./helpers { SmallCount, run_of, runs_of }
import ./moves { Figure }

fn undoing(figures: [(Figure, SmallCount)]) -> List<Run> {
  undoing_moves(Fraction.tied_by(runs_of(figures)))
}

test "zero needs no moves, and infinity needs one rotation" {
  expect undoing([]).is_empty()
  expect undoing([(:rotate, 1)]) == [Run.once(:rotate)]
}

test "5/3 is undone by the quotients of Euclid's algorithm" {
  expect undoing([(:twist, 3), (:rotate, 1), (:twist, 2)])
    == runs_of([(:rotate, 1), (:bottom_twist, 1), (:twist, 1), (:bottom_twist, 1), (:twist, 1)])
}

test "a trillion twists are undone in three runs" {
  runs = undoing_moves(Fraction.tied_by([run_of(:twist, 1_000_000_000_000)]))
  expect runs == [Run.once(:rotate), run_of(:bottom_twist, 999_999_999_999), Run.once(:twist)]
}

test "any tangle is undone" (figures: List<(Figure, SmallCount)>) {
  expect Fraction.tied_by(runs_of(figures) + undoing(figures)).top.is_zero()
}
