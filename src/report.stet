// What the commands print. A long report passes each line to `print`, and stops if that fails.
import big { Nat }
import io
import unicode
import ./diagram
import ./euclid
import ./fraction { Fraction, written }
import ./home
import ./model { alike, played }
import ./moves { Move, Run, spelled }
import ./names { Names }
import ./notation
import ./options { Options, can_raise_steps }
import ./places { Places, walked }
import ./session { Session, is_reached_by }

// Describes the tangle that `tying` makes from untangled ropes, and how to undo it.
pub fn show<E>(tying: [Run], options: Options, print: fn(Str) fails E) {
  claim if succeeds { diagram.draw.calls.size == 1 and print_steps.calls.size == 1 }
  claim before diagram.draw(drawn, holders, names, size) {
    is_reached_by(spelled(tying), drawn, holders)
      and names == Names(options.names)
      and size == options.size
  }

  claim before print_steps(from, holders, listed, given, _) {
    is_reached_by(spelled(tying), from, holders)
      and model.is_zero(played(from.ratio(), spelled(listed)))
      and given == options
  }

  // With --home, the table ends with the first person at the top left.
  claim before print_steps(_, holders, listed, _, _) {
    if options.home { home.is_home(walked(holders, spelled(listed))) }
  }

  // The usual moves come first, and only --home adds any.
  claim before print_steps(from, holders, listed, _, _) {
    usual = euclid.undoing_moves(from)
    if options.home {
      listed == usual + home.extra_moves(walked(holders, spelled(usual)))
    } else {
      listed == usual
    }
  }

  fraction = Fraction.tied_by(tying)
  standing = places.start.after(tying)
  undoing = if options.home {
    home.undoing_moves(fraction, standing)
  } else {
    euclid.undoing_moves(fraction)
  }

  print("Fraction: {fraction}")
  print("To tie:   {describe_moves(tying)}")
  print("To undo:  {describe_moves(undoing)}")
  print("")

  proof places.nobody_changes_ropes(spelled(tying))
  for line in diagram.draw(fraction, standing, Names(options.names), options.size) { print(line) }

  print("")
  print_steps(fraction, standing, undoing, options, print)
}

// How a status ends.
spec fn written_distance(count: Int, goal: model.Ratio) -> [u8] {
  if count == 0 { return ". That's the goal.".bytes }
  ". ".bytes
    + signed_decimal(count)
    + (if count == 1 { " move to " } else { " moves to " }).bytes
    + written(goal)
    + ".".bytes
}

// Returns the line that says where a session stands, and how far that is from its goal.
pub fn status(session: Session, names: Names) -> Text {
  claim result.bytes.starts_with(
    "Now ".bytes + written(session.now().fraction.ratio()) + ": ".bytes
  )
  claim before Names.clockwise(_, standing) { standing == walked(places.start, session.made()) }
  claim result.bytes.ends_with(written_distance(spelled(session.plan()).size, session.goal.ratio()))

  now = session.now()
  count = moves.count_moves(session.plan())
  remaining = match count.to_u64() {
    some(0) => "That's the goal"
    some(1) => "1 move to {session.goal}"
    else => "{count} moves to {session.goal}"
  }

  "Now {now.fraction}: {names.clockwise(now.standing).join(", ")}. {remaining}."
}

pub fn hint(session: Session) -> Text {
  claim result == match spelled(session.plan()).first() {
    some(:twist) => "Next: twist."
    some(:rotate) => "Next: rotate."
    none => "Next: nothing."
  }

  "Next: {moves.first_moves(session.plan(), 1).first()?.name else "nothing"}."
}

// Describes the shortest way from where a session stands to its goal.
pub fn plan<E>(session: Session, options: Options, print: fn(Str) fails E) {
  claim if succeeds {
    describe_moves.calls.size == 1 and print_steps.calls.size == 1
  }

  claim before describe_moves(described) { described == session.plan() }
  claim before print_steps(from, holders, listed, given, _) {
    is_reached_by(session.made(), from, holders) and listed == session.plan() and given == options
  }

  now = session.now()
  way = session.plan()
  print("To reach {session.goal}: {describe_moves(way)}")
  print_steps(now.fraction, now.standing, way, options, print)
}

fn describe_moves(runs: [Run]) -> Text {
  count = moves.count_moves(runs)
  match count.to_u64() {
    some(0) => "no moves"
    some(1) => "{notation.format_moves(runs)}  (1 move)"
    else => "{notation.format_moves(runs)}  ({count} moves)"
  }
}

const corners: List<Text> = ["Top left", "Top right", "Bottom right", "Bottom left"]

// Prints where everyone stands now, and after each move of `way`. If there are too many moves, it
// skips from the first few to the last.
fn print_steps<E>(
  fraction: Fraction,
  standing: Places,
  way: [Run],
  options: Options,
  print: fn(Str) fails E,
) {
  spec singles = spelled(way)
  spec listed = min(options.steps, singles.size)
  claim if succeeds {
    Steps.print_row.calls.size == 1 + listed + if listed < singles.size { 1 } else { 0 }
  }

  claim before Steps.print_row(self: steps) { steps.names == Names(options.names) }

  // Row n shows the nth move and where the first n leave us. A row after those shows the end.
  claim before Steps.print_row(_, _, move, row_standing, row_fraction, _) {
    row = Steps.print_row.calls.size
    made = if row <= listed { singles[..row] } else { singles }
    row_standing == walked(standing, made)
      and alike(row_fraction.ratio(), played(fraction.ratio(), made))
      and move == if row <= listed { made.last() } else { none }
  }

  total = moves.count_moves(way)
  shown = moves.first_moves(way, options.steps)
  names = Names(options.names)
  steps = Steps { names, name_width: names.width(), number_width: "{shown.size}".size }
  print(steps.line("Step", "Move", corners, "Fraction"))
  steps.print_row("now", none, standing, fraction, print)

  var fraction_now = fraction, standing_now = standing
  for at, move in shown {
    invariant Steps.print_row.calls.size == at + 1
    invariant standing_now == walked(standing, singles[..at])
    invariant alike(fraction_now.ratio(), played(fraction.ratio(), singles[..at]))

    fraction_now = fraction_now.after(Run.single(move))
    standing_now = standing_now.after_move(move)
    steps.print_row("{at + 1}", move, standing_now, fraction_now, print)
  }

  if total.compare(Nat.from_u64(u64(shown.size))) > 0 {
    can_list_more = can_raise_steps(options.steps)
    print(if can_list_more { "(use --steps to see more)" } else { "(no more steps can be listed)" })
    steps.print_row("end", none, standing.after(way), fraction.after_all(way), print)
  }
}

// The table of steps. The fraction is its last column, since that can be any width.
type Steps { names: Names, name_width: Size, number_width: Int }

fn Steps.print_row<E>(
  self,
  step: Str,
  move: Move?,
  standing: Places,
  fraction: Fraction,
  print: fn(Str) fails E,
) {
  print(@line(step, move?.name else "", @names.clockwise(standing), "{fraction}"))
}

fn Steps.line(self, step: Str, move: Str, people: [Text], fraction: Str) -> Text {
  require people.size == corners.size

  var line = "{step.pad_start(max(@number_width, 4))}  {move.pad_end(6)}  "
  for at, person in people {
    line.add(unicode.pad_end(person, max(corners[at].size, @name_width) + 2))
  }

  line + fraction
}

// Says whether two sequences make the same tangle, and returns true if they do.
pub fn compare(first_tying: [Run], second_tying: [Run]) -> Bool {
  claim result == model.is_equal(
    played(model.untangled(), spelled(first_tying)),
    played(model.untangled(), spelled(second_tying)),
  )

  // What's printed agrees with what's returned.
  claim io.printed() is some(verdict)
    and verdict.starts_with(if result { "The same tangle" } else { "Different tangles" })

  first = Fraction.tied_by(first_tying)
  second = Fraction.tied_by(second_tying)
  is_same = first.is_same(second)
  if is_same {
    Console.print("The same tangle: both are {first}.")
  } else {
    Console.print("Different tangles: the first is {first}, and the second is {second}.")
  }

  is_same
}
