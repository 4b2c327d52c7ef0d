// Who stands where, as seen from above.
must only panic explicitly

import big { Nat }
import ./fraction { Fraction }
import ./model { Ratio, alike, played }
import ./moves { Figure, Move, Run, repeated, spelled }

// The four people, numbered clockwise by where they start. 0 and 1 hold one rope, and 2 and 3 the
// other.
pub type Person = Int where 0 <= it <= 3

pub data Places { top_left: Person, top_right: Person, bottom_right: Person, bottom_left: Person }

pub const start = Places { top_left: 0, top_right: 1, bottom_right: 2, bottom_left: 3 }

pub fn Places.clockwise(self) -> [Person; 4] {
  [@top_left, @top_right, @bottom_right, @bottom_left]
}

// In a twist, the two on the right swap. In a rotation, everyone goes one place clockwise.
pub fn Places.after_move(self, move: Move) -> Places {
  // Nobody drops out.
  claim every person in @clockwise() { result.clockwise().has(person) }

  // The other claims describe longer sequences by this function, so here is what it has to do.
  claim every corner in 0..4 {
    reached = if move == :rotate { (corner + 1) % 4 } else { [0, 2, 1, 3][corner] }
    result.clockwise()[reached] == @clockwise()[corner]
  }

  match move {
    :twist => Places { ..self, top_right: @bottom_right, bottom_right: @top_right }
    :rotate => Places {
      top_left: @bottom_left,
      top_right: @top_left,
      bottom_right: @top_right,
      bottom_left: @bottom_right,
    }
  }
}

pub spec fn walked(places: Places, singles: [Move]) -> Places {
  last = singles.last() else return places
  walked(places, singles[..singles.size - 1]).after_move(last)
}

// True if that's the tangle that the moves make from untangled ropes, and where they leave
// everyone.
pub spec fn is_reached_by(singles: [Move], fraction: Fraction, standing: Places) -> Bool {
  alike(fraction.ratio(), played(model.untangled(), singles)) and standing == walked(start, singles)
}

pub fn Places.after(self, runs: [Run]) -> Places {
  claim result == walked(self, spelled(runs))
  claim every person in @clockwise() { result.clockwise().has(person) } by {
    nobody_drops_out(self, spelled(runs))
  }

  var places = self
  for at, run in runs {
    proof walked_in_turn(self, spelled(runs[..at]), repeated(run.figure, run.count.value()))
    places = places.after_run(run)
  }

  places
}

// Four of any figure put everyone back where they were, so only the rest are walked through.
fn Places.after_run(self, run: Run) -> Places {
  claim result == walked(self, repeated(run.figure, run.count.value()))

  proof fours_cancel(self, run.figure, run.count.value())
  rest = run.count.div_rem(Nat.from_u64(4))?.remainder.to_u64() else panic("it's less than 4")
  var places = self
  for done in 0..Int(rest) {
    invariant places == walked(self, repeated(run.figure, done))

    proof walked_in_turn(self, repeated(run.figure, done), run.figure.moves())
    places = places.after_figure(run.figure)
  }

  places
}

fn Places.after_figure(self, figure: Figure) -> Places {
  claim result == walked(self, figure.moves())

  singles = figure.moves()
  var places = self
  for move in singles { places = places.after_move(move) }

  places
}

pub spec fn share_a_rope(first: Person, second: Person) -> Bool { (first < 2) == (second < 2) }

// True if the people who share a rope stand where that tangle's ropes end.
pub spec fn Places.can_hold(self, tangle: Ratio) -> Bool {
  model.has_ends(
    tangle,
    share_a_rope(@top_left, @top_right),
    share_a_rope(@top_left, @bottom_right),
    share_a_rope(@top_left, @bottom_left),
  )
}

// The places and the fraction are worked out apart, and this says that they never disagree.
pub proof fn nobody_changes_ropes(singles: [Move]) {
  claim walked(start, singles).can_hold(played(model.untangled(), singles))
  decreases singles.size

  if singles.size > 0 { nobody_changes_ropes(singles[..singles.size - 1]) }
}

// Nobody is lost, so with four corners nobody is in two of them either.
pub proof fn everyone_has_a_corner(singles: [Move], person: Person) {
  claim walked(start, singles).clockwise().has(person)

  nobody_drops_out(start, singles)  // Everyone has one at the start.
}

proof fn nobody_drops_out(places: Places, singles: [Move]) {
  claim every person in places.clockwise() { walked(places, singles).clockwise().has(person) }
  decreases singles.size

  if singles.size > 0 { nobody_drops_out(places, singles[..singles.size - 1]) }
}

pub proof fn walked_in_turn(places: Places, first: [Move], second: [Move]) {
  claim walked(places, first + second) == walked(walked(places, first), second)
}

proof fn fours_cancel(places: Places, figure: Figure, count: Int) {
  require count >= 0
  claim walked(places, repeated(figure, count)) == walked(places, repeated(figure, count % 4))
  decreases count

  if count >= 4 {
    fours_cancel(places, figure, count - 4)
    prove every back in 1..=4 {
      walked(places, repeated(figure, count - back + 1))
        == walked(walked(places, repeated(figure, count - back)), figure.moves())
    } by {
      walked_in_turn(places, repeated(figure, count - back), figure.moves())
    }
  }
}
