// What a session says of its ropes and its goal: the status, a hint and the plan.
import ./fraction { written }
import ./model
import ./moves { spelled }
import ./names { Names }
import ./notation
import ./options { Options }
import ./places { is_reached_by, walked }
import ./session { Session }
import ./steps

// How a status ends.
spec fn written_distance(count: Int, goal: model.Ratio) -> [u8] {
  if count == 0 { return ". That's the goal.".bytes }
  ". ".bytes
    + signed_decimal(count)
    + (if count == 1 { " move to " } else { " moves to " }).bytes
    + written(goal)
    + ".".bytes
}

// Returns the line that says where a session stands, and how far that is from its goal.
pub fn status(session: Session, names: Names) -> Text {
  claim result.bytes.starts_with(
    "Now ".bytes + written(session.now().fraction.ratio()) + ": ".bytes
  )
  claim before Names.clockwise(_, standing) { standing == walked(places.start, session.made()) }
  claim result.bytes.ends_with(written_distance(spelled(session.plan()).size, session.goal.ratio()))

  now = session.now()
  count = moves.count_moves(session.plan())
  remaining = match count.to_u64() {
    some(0) => "That's the goal"
    some(1) => "1 move to {session.goal}"
    else => "{count} moves to {session.goal}"
  }

  "Now {now.fraction}: {names.clockwise(now.standing).join(", ")}. {remaining}."
}

pub fn hint(session: Session) -> Text {
  claim result == match spelled(session.plan()).first() {
    some(:twist) => "Next: twist."
    some(:rotate) => "Next: rotate."
    none => "Next: nothing."
  }

  "Next: {moves.first_moves(session.plan(), 1).first()?.name else "nothing"}."
}

// Describes the shortest way from where a session stands to its goal. It passes each line to
// `print`, and stops if that fails.
pub fn plan<E>(session: Session, options: Options, names: Names, print: fn(Str) fails E) {
  claim if succeeds {
    notation.describe_moves.calls.size == 1 and steps.print_table.calls.size == 1
  }

  claim before notation.describe_moves(described) { described == session.plan() }
  claim before steps.print_table(from, holders, listed, named, limit, _) {
    is_reached_by(session.made(), from, holders)
      and listed == session.plan()
      and named == names
      and limit == options.steps
  }

  now = session.now()
  way = session.plan()
  print("To reach {session.goal}: {notation.describe_moves(way)}")
  steps.print_table(now.fraction, now.standing, way, names, options.steps, print)
}
