import ./helpers { SmallCount, run_of, runs_of }
import ./moves { Figure }

fn undoing(figures: [(Figure, SmallCount)]) -> List<Run> {
  undoing_moves(Fraction.tied_by(runs_of(figures)))
}

test "zero needs no moves, and infinity needs one rotation" {
  expect undoing([]).is_empty()
  expect undoing([(:rotate, 1)]) == [Run.once(:rotate)]
}

test "5/3 is undone by the quotients of Euclid's algorithm" {
  expect undoing([(:twist, 3), (:rotate, 1), (:twist, 2)])
    == runs_of([(:rotate, 1), (:bottom_twist, 1), (:twist, 1), (:bottom_twist, 1), (:twist, 1)])
}

test "a trillion twists are undone in three runs" {
  runs = undoing_moves(Fraction.tied_by([run_of(:twist, 1_000_000_000_000)]))
  expect runs == [Run.once(:rotate), run_of(:bottom_twist, 999_999_999_999), Run.once(:twist)]
}

test "any tangle is undone" (figures: List<(Figure, SmallCount)>) {
  expect Fraction.tied_by(runs_of(figures) + undoing(figures)).top.is_zero()
}

fn target_of(top: Int, bottom: Int) -> Target {
  Target { top: Integer.from_int(top), bottom: Integer.from_int(bottom) }
}

fn reduced(top: Int, bottom: Int) -> Text {
  "{Fraction.tied_by(tying_moves(target_of(top, bottom)))}"
}

test "tying a target reduces it" {
  expect reduced(6, 10) == "3/5"
  expect reduced(6, -4) == "-3/2"
  expect reduced(-6, -3) == "2"
  expect reduced(0, -7) == "0"
  expect reduced(-7, 0) == "infinity"
}

test "any target is tied" (top: Int, bottom: Int) {
  if top == 0 and bottom == 0 { return }
  target = target_of(top, bottom)
  fraction = Fraction.tied_by(tying_moves(target))
  expect fraction.top.mul(target.bottom) == target.top.mul(fraction.bottom)
}

// The tangles are visited in order of how many moves it takes to tie them.
test "no search finds a shorter way to tie a tangle" {
  var newest: List<Fraction> = [Fraction.tied_by([])], seen = Set<Text>()
  for depth in 0..=12 {
    var next = List<Fraction>()
    for fraction in newest {
      if seen.has("{fraction}") { continue }
      seen.add("{fraction}")
      tying = tying_moves(Target { top: fraction.top, bottom: fraction.bottom })
      expect moves.count_moves(tying) == Nat.from_u64(u64(depth))
      next.push(fraction.after(Run.once(:twist)))
      next.push(fraction.after(Run.once(:rotate)))
    }

    newest = next
  }

  expect seen.size == 217
}
