import ./helpers { tying_of }
import ./notation
import ./plain { game_after, spelled_out }

fn extra_after(letters: Str) -> Text {
  notation.format_moves(extra_moves(places.start.after(tying_of(letters))))
}

test "each corner has its own way home" {
  expect extra_after("") == ""
  expect extra_after("R") == "R2 TRT"
  expect extra_after("RR") == "R2"
  expect extra_after("RRR") == "TRT"
}

// The moves in `mixing` put the four in each of their 24 orders.
test "the way home ends at zero, and no search finds a shorter one" {
  mixing = each("", "T", "RT", "RRT", "RRRT", "TRRT") + "R".repeat(each(0..4))
  mixed = game_after(mixing)
  expect plain.shortest_ways_home(mixed.people).has(spelled_out(extra_after(mixing)))
}
