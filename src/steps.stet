// The table of steps, which ends the answers of `show` and `plan`.
import big { Nat }
import unicode
import ./fraction { Fraction }
import ./model { alike, played }
import ./moves { Move, Run, spelled }
import ./names { Names }
import ./options { StepLimit, can_raise_steps }
import ./places { Places, walked }

const corners: List<Text> = ["Top left", "Top right", "Bottom right", "Bottom left"]

// Prints where everyone stands now, and after each move of `way`. If it has more than `steps`
// moves, the table skips from those to the end.
pub fn print_table<E>(
  fraction: Fraction,
  standing: Places,
  way: [Run],
  names: Names,
  steps: StepLimit,
  print: fn(Str) fails E,
) {
  spec singles = spelled(way)
  spec listed = min(steps, singles.size)
  claim if succeeds {
    Columns.print_row.calls.size == 1 + listed + if listed < singles.size { 1 } else { 0 }
  }

  claim before Columns.print_row(self: given) { given.names == names }

  // Row n shows the nth move and where the first n leave us. A row after those shows the end.
  claim before Columns.print_row(_, _, move, row_standing, row_fraction, _) {
    row = Columns.print_row.calls.size
    made = if row <= listed { singles[..row] } else { singles }
    row_standing == walked(standing, made)
      and alike(row_fraction.ratio(), played(fraction.ratio(), made))
      and move == if row <= listed { made.last() } else { none }
  }

  total = moves.count_moves(way)
  shown = moves.first_moves(way, steps)
  columns = Columns { names, name_width: names.width(), number_width: "{shown.size}".size }
  print(columns.line("Step", "Move", corners, "Fraction"))
  columns.print_row("now", none, standing, fraction, print)

  var fraction_now = fraction, standing_now = standing
  for at, move in shown {
    invariant Columns.print_row.calls.size == at + 1
    invariant standing_now == walked(standing, singles[..at])
    invariant alike(fraction_now.ratio(), played(fraction.ratio(), singles[..at]))

    fraction_now = fraction_now.after(Run.single(move))
    standing_now = standing_now.after_move(move)
    columns.print_row("{at + 1}", move, standing_now, fraction_now, print)
  }

  if total.compare(Nat.from_u64(u64(shown.size))) > 0 {
    can_list_more = can_raise_steps(steps)
    print(if can_list_more { "(use --steps to see more)" } else { "(no more steps can be listed)" })
    columns.print_row("end", none, standing.after(way), fraction.after_all(way), print)
  }
}

// The fraction is the last column, since it can be any width.
type Columns { names: Names, name_width: Size, number_width: Int }

fn Columns.print_row<E>(
  self,
  step: Str,
  move: Move?,
  standing: Places,
  fraction: Fraction,
  print: fn(Str) fails E,
) {
  print(@line(step, move?.name else "", @names.clockwise(standing), "{fraction}"))
}

fn Columns.line(self, step: Str, move: Str, people: [Text], fraction: Str) -> Text {
  require people.size == corners.size

  var line = "{step.pad_start(max(@number_width, 4))}  {move.pad_end(6)}  "
  for at, person in people {
    line.add(unicode.pad_end(person, max(corners[at].size, @name_width) + 2))
  }

  line + fraction
}
