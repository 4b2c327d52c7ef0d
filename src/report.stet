// What the commands print.
import big { Nat }
import unicode
import ./diagram
import ./euclid
import ./fraction { Fraction }
import ./model
import ./moves { Move, Run }
import ./names { Names }
import ./notation
import ./places { Places }

pub data Layout { names: Names, max_steps: Size, max_crossings: diagram.Limit }

// Describes the tangle that `tying` makes from untangled ropes, and how to undo it.
pub fn show(tying: [Run], layout: Layout) {
  fraction = Fraction.tied_by(tying)
  undoing = euclid.undoing_moves(fraction)
  Console.print("Fraction: {fraction}")
  Console.print("To tie:   {describe_moves(tying)}")
  Console.print("To undo:  {describe_moves(undoing)}")
  Console.print("")

  standing = places.start.after(tying)
  proof places.nobody_changes_ropes(moves.spelled(tying))
  for line in diagram.draw(fraction, standing, layout.names, layout.max_crossings) {
    Console.print(line)
  }

  Console.print("")
  print_steps(fraction, standing, undoing, layout)
}

fn describe_moves(runs: [Run]) -> Text {
  count = moves.count_moves(runs)
  match count.to_u64() {
    some(0) => "no moves"
    some(1) => "{notation.format_moves(runs)}  (1 move)"
    else => "{notation.format_moves(runs)}  ({count} moves)"
  }
}

const corners: List<Text> = ["Top left", "Top right", "Bottom right", "Bottom left"]

// Prints where everyone stands now, and after each undoing move. If there are too many moves, it
// skips from the first few to the last.
fn print_steps(fraction: Fraction, standing: Places, undoing: [Run], layout: Layout) {
  total = moves.count_moves(undoing)
  shown = moves.first_moves(undoing, layout.max_steps)
  steps = Steps { names: layout.names, number_width: "{shown.size}".size }
  steps.print_cells("Step", "Move", corners, "Fraction")
  steps.print_row("now", none, standing, fraction)

  var fraction_now = fraction, standing_now = standing
  for at, move in shown {
    fraction_now = fraction_now.after(Run.single(move))
    standing_now = standing_now.after_move(move)
    steps.print_row("{at + 1}", move, standing_now, fraction_now)
  }

  if total != Nat.from_u64(u64(shown.size)) {
    Console.print("(use --steps to see more)")
    steps.print_row("end", none, standing.after(undoing), fraction.after_all(undoing))
  }
}

// The table of steps. The fraction is its last column, since that can be any width.
type Steps { names: Names, number_width: Int }

fn Steps.print_row(self, step: Str, move: Move?, standing: Places, fraction: Fraction) {
  @print_cells(step, move?.name else "", @names.clockwise(standing), "{fraction}")
}

fn Steps.print_cells(self, step: Str, move: Str, people: [Text], fraction: Str) {
  var line = "{step.pad_start(max(@number_width, 4))}  {move.pad_end(6)}  "
  for at, person in people {
    line.add(unicode.pad_end(person, max(corners[at].size, @names.width()) + 2))
  }

  Console.print(line + fraction)
}

// Says whether two sequences make the same tangle, and returns true if they do.
pub fn compare(first_tying: [Run], second_tying: [Run]) -> Bool {
  claim result == model.is_equal(
    model.played(model.untangled(), moves.spelled(first_tying)),
    model.played(model.untangled(), moves.spelled(second_tying)),
  )

  first = Fraction.tied_by(first_tying)
  second = Fraction.tied_by(second_tying)
  is_same = first.is_same(second)
  if is_same {
    Console.print("The same tangle: both are {first}.")
  } else {
    Console.print("Different tangles: the first is {first}, and the second is {second}.")
  }

  is_same
}
