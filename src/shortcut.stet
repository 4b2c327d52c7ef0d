// The way that route.stet finds, worked out a figure at a time, and why it arrives and is shortest.
// Only claims and proofs use this.
//
// The way is empty at the goal, and no move shortens it by more than one move. So no other sequence
// gets there sooner. The way to zero is Euclid's undoing, so that's shortest too.
import ./figures { but_last, copies, last_figure_leaps, moves_in_turn, moves_of }
import ./model { Ratio, alike, is_reduced, mirrored, moved, played }
import ./moves { Figure, Move }
import ./subtraction { approach, descent, undoing }

pub spec fn way(from: Ratio, goal: Ratio) -> [Figure] {
  joined(undoing(from), undoing(mirrored(goal)))
}

// The shortest form of `out` followed by `back` in the opposite order, where they meet at zero.
pub spec fn joined(out: [Figure], back: [Figure]) -> [Figure] {
  if out.last() == some(Figure.twist) and back.last() == some(Figure.twist) {
    turned(but_last(out), but_last(back))
  } else if out == [Figure.rotate] and back == [Figure.rotate] {
    []
  } else {
    out + back.reversed()
  }
}

// The same, where there's a rotation between them.
pub spec fn turned(out: [Figure], back: [Figure]) -> [Figure] {
  decreases out.size

  match (out.last(), back.last()) {
    (some(:twist), some(:bottom_twist)) | (some(:bottom_twist), some(:twist)) =>
      turned(but_last(out), but_last(back))
    (some(:rotate), _) => but_last(out) + back.reversed()
    (_, some(:rotate)) => out + but_last(back).reversed()
    (some(:twist), some(:twist)) =>
      but_last(out) + [Figure.bottom_twist] + but_last(back).reversed()
    (some(:bottom_twist), some(:bottom_twist)) =>
      but_last(out) + [Figure.twist] + but_last(back).reversed()
    else => out + [Figure.rotate] + back.reversed()
  }
}

pub spec fn are_opposite(first: Figure, second: Figure) -> Bool {
  (first, second) is (:twist, :bottom_twist) | (:bottom_twist, :twist)
}

pub proof fn runs_cancel(
  out: [Figure],
  back: [Figure],
  leaving: Figure,
  arriving: Figure,
  count: Int,
) {
  require are_opposite(leaving, arriving), count >= 0
  claim turned(out + copies(leaving, count), back + copies(arriving, count)) == turned(out, back)
  decreases count

  if count > 0 { runs_cancel(out, back, leaving, arriving, count - 1) }
}

spec fn after(ratio: Ratio, figures: [Figure]) -> Ratio { played(ratio, moves_of(figures)) }

pub proof fn way_arrives(from: Ratio, goal: Ratio) {
  require is_reduced(from), is_reduced(goal)
  claim alike(played(from, moves_of(way(from, goal))), goal)

  out = undoing(from)
  back = undoing(mirrored(goal))
  subtraction.undoing_reaches_zero(from)
  subtraction.undoing_reaches_zero(mirrored(goal))  // So the two halves meet there.
  model.mirror_stays_reduced(goal)
  zero_is_untangled(mirrored(goal), moves_of(back))
  if out.last() == some(Figure.twist) and back.last() == some(Figure.twist) {
    turned_arrives(from, goal, but_last(out), but_last(back))
  } else {
    halves_meet(from, goal, out, back)
  }
}

proof fn zero_is_untangled(ratio: Ratio, moves: [Move]) {
  require is_reduced(ratio), model.is_zero(played(ratio, moves))
  claim alike(played(ratio, moves), model.untangled())

  model.played_stays_reduced(ratio, moves)
}

proof fn turned_arrives(from: Ratio, goal: Ratio, out: [Figure], back: [Figure]) {
  require alike(moved(after(from, out), :rotate), mirrored(after(mirrored(goal), back)))
  claim alike(after(from, turned(out, back)), goal)
  decreases out.size

  last_figure_leaps(from, out)
  last_figure_leaps(mirrored(goal), back)
  match (out.last(), back.last()) {
    (some(:twist), some(:bottom_twist)) | (some(:bottom_twist), some(:twist)) =>
      turned_arrives(from, goal, but_last(out), but_last(back))
    (some(:rotate), _) => halves_meet(from, goal, but_last(out), back)
    (_, some(:rotate)) => halves_meet(from, goal, out, but_last(back))
    (some(figure), some(_)) => {
      middle: Figure = if figure == :twist { :bottom_twist } else { :twist }
      last_figure_leaps(from, but_last(out) + [middle])
      halves_meet(from, goal, but_last(out) + [middle], but_last(back))
    }
    else => halves_meet(from, goal, out + [Figure.rotate], back)
  }
}

// If `back` takes the goal's mirror image to ours, then in the opposite order it takes us to the
// goal.
proof fn halves_meet(from: Ratio, goal: Ratio, out: [Figure], back: [Figure]) {
  require alike(after(from, out), mirrored(after(mirrored(goal), back)))
  claim alike(after(from, out + back.reversed()), goal)

  moves_in_turn(out, back.reversed())
  figures.moves_reverse(back)
  model.played_in_turn(from, moves_of(out), moves_of(back).reversed())
  model.mirror_retraces(mirrored(goal), moves_of(back))
  model.scale_is_kept(mirrored(after(mirrored(goal), back)), -1, moves_of(back).reversed())
}

pub spec fn length(figures: [Figure]) -> Int { moves_of(figures).size }

pub proof fn way_is_shortest(from: Ratio, goal: Ratio, other: [Move]) {
  require is_reduced(from), is_reduced(goal), model.is_equal(played(from, other), goal)
  claim length(way(from, goal)) <= other.size

  no_move_gains_two(from, goal, other)
  model.played_stays_reduced(from, other)
  model.reduced_form_is_unique(played(from, other), goal)
  way_ends_at_goal(goal)
}

pub proof fn undoing_is_shortest(from: Ratio, other: [Move]) {
  require played(from, other).top == 0
  claim length(undoing(from)) <= other.size

  no_move_gains_two(from, model.untangled(), other)
}

pub proof fn way_ends_at_goal(goal: Ratio) {
  claim way(goal, goal) == []

  a = max(goal.top, -goal.top)
  b = max(goal.bottom, -goal.bottom)
  mirror_cancels([], [Figure.rotate], a, b)
  mirror_cancels([Figure.rotate], [], b, a)
}

proof fn mirror_cancels(out: [Figure], back: [Figure], a: Int, b: Int) {
  claim turned(out + approach(a, b), back + approach(b, a)) == turned(out, back)
  decreases max(a + b, 0)

  if a > b > 0 {
    mirror_cancels(out + [Figure.twist], back + [Figure.bottom_twist], a - b, b)
  } else if b > a > 0 {
    mirror_cancels(out + [Figure.bottom_twist], back + [Figure.twist], a, b - a)
  }
}

proof fn no_move_gains_two(from: Ratio, goal: Ratio, moves: [Move]) {
  claim length(way(from, goal)) <= moves.size + length(way(played(from, moves), goal))
  decreases moves.size

  if moves.last() is some(last) {
    earlier = moves[..moves.size - 1]
    no_move_gains_two(from, goal, earlier)
    one_move(played(from, earlier), last, undoing(mirrored(goal)))
  }
}

// How many moves `turned` saves, compared with leaving its rotation out and making all the rest.
spec fn saving(out: [Figure], back: [Figure]) -> Int {
  decreases out.size

  match (out.last(), back.last()) {
    (some(:twist), some(:bottom_twist)) | (some(:bottom_twist), some(:twist)) =>
      4 + saving(but_last(out), but_last(back))
    (some(:rotate), _) | (_, some(:rotate)) => 1
    (some(:bottom_twist), some(:bottom_twist)) => 5
    else => -1
  }
}

proof fn turned_length(out: [Figure], back: [Figure]) {
  claim length(turned(out, back)) == length(out) + length(back) - saving(out, back)
  decreases out.size

  match (out.last(), back.last()) {
    (some(:twist), some(:bottom_twist)) | (some(:bottom_twist), some(:twist)) =>
      turned_length(but_last(out), but_last(back))
    (some(:rotate), _) => halves_length(but_last(out), back)
    (_, some(:rotate)) => halves_length(out, but_last(back))
    (some(:twist), some(_)) => halves_length(but_last(out) + [Figure.bottom_twist], but_last(back))
    (some(:bottom_twist), some(_)) => halves_length(but_last(out) + [Figure.twist], but_last(back))
    else => halves_length(out + [Figure.rotate], back)
  }
}

proof fn halves_length(out: [Figure], back: [Figure]) {
  claim length(out + back.reversed()) == length(out) + length(back)

  moves_in_turn(out, back.reversed())
  figures.moves_reverse(back)
}

// What `joined` saves.
spec fn total_saving(out: [Figure], back: [Figure]) -> Int {
  if out.last() == some(Figure.twist) and back.last() == some(Figure.twist) {
    2 + saving(but_last(out), but_last(back))
  } else if out == [Figure.rotate] and back == [Figure.rotate] {
    2
  } else {
    0
  }
}

proof fn joined_length(out: [Figure], back: [Figure]) {
  claim length(joined(out, back)) == length(out) + length(back) - total_saving(out, back)

  turned_length(but_last(out), but_last(back))
  halves_length(out, back)
}

// A move only changes how a tangle's undoing begins, and this is what that does to the saving.
proof fn first_figures(rest: [Figure], back: [Figure]) {
  claim 0 <= saving([Figure.rotate] + rest, back) - saving(rest, back) <= 2
  claim saving(rest, back) <= saving([Figure.twist] + rest, back)
  claim saving([Figure.rotate, Figure.twist] + rest, back)
    <= saving([Figure.bottom_twist] + rest, back)
  claim saving([Figure.rotate, Figure.bottom_twist] + rest, back)
    <= saving([Figure.rotate] + rest, back) + 4
  decreases rest.size

  if rest.size > 0 { first_figures(but_last(rest), but_last(back)) }
}

spec fn gains_one_at_most(out: [Figure], next: [Figure], back: [Figure]) -> Bool {
  length(joined(out, back)) <= 1 + length(joined(next, back))
}

// The beginnings of the undoing before a move and after it, where they go on to a common rest.
spec fn is_move(before: [Figure], next: [Figure]) -> Bool {
  (before, next) is ([], [:rotate])
    | ([:rotate], [])
    | ([:twist], [])
    | ([:bottom_twist], [:rotate, :twist])
    | ([:rotate], [:rotate, :bottom_twist])
}

proof fn move_among_crossings(before: [Figure], next: [Figure], a: Int, b: Int, back: [Figure]) {
  require is_move(before, next), a > 0, b > 0
  claim gains_one_at_most(before + descent(a, b), next + descent(a, b), back)

  joined_length(before + descent(a, b), back)
  joined_length(next + descent(a, b), back)
  moves_in_turn(before, descent(a, b))
  moves_in_turn(next, descent(a, b))
  first_figures(approach(a, b), but_last(back))
}

// The moves to and from zero and infinity.
proof fn move_at_zero(back: [Figure]) {
  claim gains_one_at_most([], [Figure.rotate], back)
  claim gains_one_at_most([Figure.rotate], [], back)
  claim gains_one_at_most([Figure.twist], [], back)
  claim gains_one_at_most([], [Figure.rotate, Figure.twist], back)

  joined_length([Figure.rotate], back)
  joined_length([Figure.twist], back)
  joined_length([Figure.rotate, Figure.twist], back)
}

proof fn one_move(ratio: Ratio, move: Move, back: [Figure]) {
  claim gains_one_at_most(undoing(ratio), undoing(moved(ratio, move)), back)

  a = max(ratio.top, -ratio.top)
  b = max(ratio.bottom, -ratio.bottom)
  if a == 0 or b == 0 {
    move_at_zero(back)
  } else if (ratio.top > 0) == (ratio.bottom > 0) {
    move_among_crossings(
      [Figure.rotate],
      if move == :rotate { [] } else { [Figure.rotate, Figure.bottom_twist] },
      b,
      a,
      back,
    )
  } else if move == :rotate {
    move_among_crossings([], [Figure.rotate], a, b, back)
  } else if a > b {
    move_among_crossings([Figure.twist], [], a - b, b, back)
  } else if a < b {
    move_among_crossings([Figure.bottom_twist], [Figure.rotate, Figure.twist], a, b - a, back)
  } else {
    move_at_zero(back)
  }
}
