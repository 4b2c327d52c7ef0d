import ./helpers { SmallCount, runs_of, single_moves }

test "the first moves are those that the runs begin with" (
  figures: List<(Figure, SmallCount)>,
  limit: u8,
) {
  runs = runs_of(figures)
  expect first_moves(runs, limit) == single_moves(runs).first_items(limit)
}
