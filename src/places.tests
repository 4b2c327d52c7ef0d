import ./helpers { SmallCount, run_of, runs_of, single_moves }

expect start.after_move(:twist).clockwise() == [0, 2, 1, 3]
expect start.after_move(:rotate).clockwise() == [3, 0, 1, 2]
expect start.after([run_of(:rotate, 1_000_000_000_002)]).clockwise() == [2, 3, 0, 1]

test "runs leave everyone where their single moves do" (figures: List<(Figure, SmallCount)>) {
  var places = start
  for move in single_moves(runs_of(figures)) { places = places.after_move(move) }
  expect start.after(runs_of(figures)) == places
}

// Conway's rule for where a rope's two ends are, which ties the places to the fraction.
test "a fraction's odd and even parts say who shares a rope" (figures: List<(Figure, SmallCount)>) {
  fraction = Fraction.tied_by(runs_of(figures))
  places = start.after(runs_of(figures))
  partner = match (fraction.top.magnitude.is_odd(), fraction.bottom.magnitude.is_odd()) {
    (false, _) => places.top_right
    (true, false) => places.bottom_left
    (true, true) => places.bottom_right
  }

  expect partner / 2 == places.top_left / 2
}
