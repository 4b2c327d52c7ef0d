import ./helpers { SmallCount, runs_of, tangle }
import ./notation
import ./plain { Game, Value, spelled_out, written_out }

fn way(from: Str, goal: Str) -> Text { notation.format_moves(between(tangle(from), tangle(goal))) }

test "the way needn't pass through zero" {
  expect way("-1", "1") == "R"
  expect way("3/2", "3/5") == "TRT"
  expect way("-1/2", "3/5") == "TT TRT"
  expect way("3/2", "1/2") == "R TRT R"
}

test "infinity is a start and a goal like any other" {
  expect way("infinity", "infinity") == ""
  expect way("infinity", "2") == "R TT"
  expect way("-2", "infinity") == "TT R"
}

test "long runs cancel at once" {
  expect way("1000000000000000000000", "999999999999999999999") == "R TRT R"
  expect way("1000000000000000000000", "1") == "R (TRT)999999999999999999999 R"
  expect way("-1000000000000000000000", "1000000000000000000000")
    == "T999999999999999999998 TRT T999999999999999999998"
}

test "the way is the first that a search finds" {
  from = each(plain.shortest_ways(Value.of(0, 1), 7).keys())
  for goal, letters in plain.shortest_ways(Value.read(from), 11) {
    expect way(from, goal) == written_out(letters)
  }
}

type Figures = List<(Figure, SmallCount)> where it.size <= 30

// The two tangles begin alike, so that there's something to cancel.
test "the way arrives, with no detours" (both: Figures, first: Figures, second: Figures) {
  from = Fraction.tied_by(runs_of(both + first))
  goal = Fraction.tied_by(runs_of(both + second))
  printed = notation.format_moves(between(from, goal))
  letters = spelled_out(printed)
  expect printed == written_out(letters)
  expect not letters.contains("RR") and not letters.contains("TRTRT")

  var game = Game { value: Value.read("{from}") }
  game.play(letters)
  expect game.fraction() == "{goal}"
}

test "the way to zero is the undoing moves" (figures: Figures) {
  from = Fraction.tied_by(runs_of(figures))
  expect between(from, tangle("0")) == euclid.undoing_moves(from)
}
