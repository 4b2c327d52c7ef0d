// The extra moves that bring the first person back to the top left, once the ropes are undone.
must only panic explicitly

import big { Nat }
import ./model { Ratio, played }
import ./moves { Move, Run, spelled }
import ./places { Person, Places, walked }

const leader: Person = 0

// True if whoever started at the top left is there now.
pub spec fn is_home(standing: Places) -> Bool { standing.top_left == places.start.top_left }

// Returns the fewest moves that take the leader to the top left, and leave untangled ropes at zero.
// One rotation or three would leave them at infinity. A bottom twist keeps zero as it is, and takes
// whoever is at the bottom left to the top left.
pub fn extra_moves(standing: Places) -> List<Run> {
  claim if standing.clockwise().has(leader) { is_home(walked(standing, spelled(result))) }

  // Going home never tangles the ropes again.
  claim every ropes: Ratio {
    if model.is_zero(ropes) { model.is_zero(played(ropes, spelled(result))) }
  }

  half_turn = Run { figure: :rotate, count: Nat.from_u64(2) }
  if standing.top_left == leader { return [] }
  if standing.bottom_right == leader { return [half_turn] }
  if standing.bottom_left == leader { return [Run.once(:bottom_twist)] }
  [half_turn, Run.once(:bottom_twist)]
}

pub proof fn extra_moves_are_fewest(standing: Places, other: [Move]) {
  require model.is_zero(played(model.untangled(), other)), is_home(walked(standing, other))
  claim spelled(extra_moves(standing)).size <= other.size
}
