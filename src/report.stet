// What the commands print. A long report passes each line to `print`, and stops if that fails.
import ./diagram
import ./euclid
import ./fraction { Fraction, written }
import ./home
import ./model { alike, played }
import ./moves { Move, Run, spelled }
import ./names { Names }
import ./notation
import ./options { Options }
import ./places { Places, walked }
import ./session { Session, is_reached_by }
import ./steps

// Describes the tangle that `tying` makes from untangled ropes, and how to undo it.
pub fn show<E>(tying: [Run], options: Options, print: fn(Str) fails E) {
  claim if succeeds {
    diagram.draw.calls.size == 1 and steps.print_table.calls.size == 1
  }

  claim before diagram.draw(drawn, holders, names, size) {
    is_reached_by(spelled(tying), drawn, holders)
      and names == Names(options.names)
      and size == options.size
  }

  claim before steps.print_table(from, holders, listed, given, _) {
    is_reached_by(spelled(tying), from, holders)
      and model.is_zero(played(from.ratio(), spelled(listed)))
      and given == options
  }

  // With --home, the table ends with the first person at the top left.
  claim before steps.print_table(_, holders, listed, _, _) {
    if options.home { home.is_home(walked(holders, spelled(listed))) }
  }

  // The usual moves come first, and only --home adds any.
  claim before steps.print_table(from, holders, listed, _, _) {
    usual = euclid.undoing_moves(from)
    if options.home {
      listed == usual + home.extra_moves(walked(holders, spelled(usual)))
    } else {
      listed == usual
    }
  }

  fraction = Fraction.tied_by(tying)
  standing = places.start.after(tying)
  undoing = if options.home {
    home.undoing_moves(fraction, standing)
  } else {
    euclid.undoing_moves(fraction)
  }

  print("Fraction: {fraction}")
  print("To tie:   {describe_moves(tying)}")
  print("To undo:  {describe_moves(undoing)}")
  print("")

  proof places.nobody_changes_ropes(spelled(tying))
  for line in diagram.draw(fraction, standing, Names(options.names), options.size) { print(line) }

  print("")
  steps.print_table(fraction, standing, undoing, options, print)
}

// How a status ends.
spec fn written_distance(count: Int, goal: model.Ratio) -> [u8] {
  if count == 0 { return ". That's the goal.".bytes }
  ". ".bytes
    + signed_decimal(count)
    + (if count == 1 { " move to " } else { " moves to " }).bytes
    + written(goal)
    + ".".bytes
}

// Returns the line that says where a session stands, and how far that is from its goal.
pub fn status(session: Session, names: Names) -> Text {
  claim result.bytes.starts_with(
    "Now ".bytes + written(session.now().fraction.ratio()) + ": ".bytes
  )
  claim before Names.clockwise(_, standing) { standing == walked(places.start, session.made()) }
  claim result.bytes.ends_with(written_distance(spelled(session.plan()).size, session.goal.ratio()))

  now = session.now()
  count = moves.count_moves(session.plan())
  remaining = match count.to_u64() {
    some(0) => "That's the goal"
    some(1) => "1 move to {session.goal}"
    else => "{count} moves to {session.goal}"
  }

  "Now {now.fraction}: {names.clockwise(now.standing).join(", ")}. {remaining}."
}

pub fn hint(session: Session) -> Text {
  claim result == match spelled(session.plan()).first() {
    some(:twist) => "Next: twist."
    some(:rotate) => "Next: rotate."
    none => "Next: nothing."
  }

  "Next: {moves.first_moves(session.plan(), 1).first()?.name else "nothing"}."
}

// Describes the shortest way from where a session stands to its goal.
pub fn plan<E>(session: Session, options: Options, print: fn(Str) fails E) {
  claim if succeeds {
    describe_moves.calls.size == 1 and steps.print_table.calls.size == 1
  }

  claim before describe_moves(described) { described == session.plan() }
  claim before steps.print_table(from, holders, listed, given, _) {
    is_reached_by(session.made(), from, holders) and listed == session.plan() and given == options
  }

  now = session.now()
  way = session.plan()
  print("To reach {session.goal}: {describe_moves(way)}")
  steps.print_table(now.fraction, now.standing, way, options, print)
}

fn describe_moves(runs: [Run]) -> Text {
  count = moves.count_moves(runs)
  match count.to_u64() {
    some(0) => "no moves"
    some(1) => "{notation.format_moves(runs)}  (1 move)"
    else => "{notation.format_moves(runs)}  ({count} moves)"
  }
}
