// The extra moves that bring the first person back to the top left, once the ropes are undone.
must only panic explicitly

import big { Nat }
import ./euclid
import ./fraction { Fraction }
import ./model { Ratio, played }
import ./moves { Move, Run, spelled }
import ./places { Person, Places, walked }

const first_person: Person = 0

// True if whoever started at the top left is there now.
pub spec fn is_home(standing: Places) -> Bool { standing.top_left == places.start.top_left }

// Returns the usual undoing moves, and then the extra ones.
pub fn undoing_moves(fraction: Fraction, standing: Places) -> List<Run> {
  spec usual = euclid.undoing_moves(fraction)
  claim result == usual + extra_moves(walked(standing, spelled(usual)))
  claim model.is_zero(played(fraction.ratio(), spelled(result)))
  claim if standing.clockwise().has(first_person) { is_home(walked(standing, spelled(result))) }

  var undoing = euclid.undoing_moves(fraction)
  extra = extra_moves(standing.after(undoing))
  proof moves.spelled_in_turn(undoing, extra)
  proof model.played_in_turn(fraction.ratio(), spelled(undoing), spelled(extra))
  proof places.walked_in_turn(standing, spelled(undoing), spelled(extra))
  undoing.append(extra)
  undoing
}

// Returns the fewest moves that take the first person to the top left, and leave untangled ropes at
// zero. One rotation or three would leave them at infinity. A bottom twist keeps zero as it is, and
// takes whoever is at the bottom left to the top left.
pub fn extra_moves(standing: Places) -> List<Run> {
  claim if standing.clockwise().has(first_person) { is_home(walked(standing, spelled(result))) }

  // Going home never tangles the ropes again.
  claim every ropes: Ratio {
    if model.is_zero(ropes) { model.is_zero(played(ropes, spelled(result))) }
  }

  half_turn = Run { figure: :rotate, count: Nat.from_u64(2) }
  if standing.top_left == first_person { return [] }
  if standing.bottom_right == first_person { return [half_turn] }
  if standing.bottom_left == first_person { return [Run.once(:bottom_twist)] }
  [half_turn, Run.once(:bottom_twist)]
}

pub proof fn extra_moves_are_fewest(standing: Places, other: [Move]) {
  require model.is_zero(played(model.untangled(), other)), is_home(walked(standing, other))
  claim spelled(extra_moves(standing)).size <= other.size
}
