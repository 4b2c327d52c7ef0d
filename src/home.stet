// The extra moves that bring the first person back to the top left, once the ropes are undone.
must only panic explicitly

import big { Nat }
import ./moves { Run }
import ./places { Person, Places }

const leader: Person = 0

// Returns the fewest moves that take the leader to the top left, and leave untangled ropes at zero.
// One rotation or three would leave them at infinity. A bottom twist keeps zero as it is, and takes
// whoever is at the bottom left to the top left.
pub fn extra_moves(standing: Places) -> List<Run> {
  half_turn = Run { figure: :rotate, count: Nat.from_u64(2) }
  if standing.top_left == leader { return [] }
  if standing.bottom_right == leader { return [half_turn] }
  if standing.bottom_left == leader { return [Run.once(:bottom_twist)] }
  [half_turn, Run.once(:bottom_twist)]
}
