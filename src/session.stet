// What a live session remembers: the lines of moves that still stand, and the goal.
must only panic explicitly

import ./fraction { Fraction }
import ./model { alike, played }
import ./moves { Move, Run, spelled }
import ./places { Places, is_reached_by }
import ./route
import ./shortcut

// Some moves, and where they left us.
pub data Stop { runs: List<Run>, fraction: Fraction, standing: Places }

// The first stop is the start, and each line of moves adds another.
pub type Session { stops: List<Stop>, pub readonly goal: Fraction } where stops.size > 0
  claim are_true(@stops)

spec fn runs_in(stops: [Stop]) -> [Run] { stops.flat_map(stop => stop.runs) }

// True if each stop is where its own moves and all the earlier ones lead.
spec fn are_true(stops: [Stop]) -> Bool {
  last = stops.last() else return true
  is_reached_by(spelled(runs_in(stops)), last.fraction, last.standing)
    and are_true(stops[..stops.size - 1])
}

// The start's moves, and then each line's that still stands.
pub spec fn Session.lines(self) -> [List<Run>] { @stops.map(stop => stop.runs) }

pub spec fn Session.made(self) -> [Move] {
  claim result == spelled(runs_in(@stops)) by { lines_hold_runs(@stops) }

  spelled(@lines().flat_map(line => line))
}

proof fn lines_hold_runs(stops: [Stop]) {
  claim stops.map(stop => stop.runs).flat_map(line => line) == runs_in(stops)
  decreases stops.size

  if stops.size > 0 { lines_hold_runs(stops[..stops.size - 1]) }
}

pub fn Session.new(tying: [Run]) -> Session {
  claim result.lines().size == 1 and result.lines()[0] == tying
  claim model.is_zero(result.goal.ratio())

  start = Stop {
    runs: tying,
    fraction: Fraction.tied_by(tying),
    standing: places.start.after(tying),
  }

  Session { stops: [start], goal: Fraction.tied_by([]) }
}

pub fn Session.now(self) -> read Stop {
  claim is_reached_by(@made(), result.fraction, result.standing)

  @stops[@stops.size - 1]
}

pub fn Session.make(edit self, runs: [Run]) {
  claim @lines() == (old self).lines() + [runs] and @goal == old @goal

  spec made = spelled(runs_in(@stops))
  proof moves.spelled_in_turn(runs_in(@stops), runs)
  proof model.played_in_turn(model.untangled(), made, spelled(runs))
  proof model.scale_is_kept(played(model.untangled(), made), -1, spelled(runs))
  proof places.walked_in_turn(places.start, made, spelled(runs))
  now = @now()
  @stops.push(Stop {
    runs,
    fraction: now.fraction.after_all(runs),
    standing: now.standing.after(runs),
  })
}

// Forgets the last line of moves, or returns false if there's none.
pub fn Session.back(edit self) -> Bool {
  spec lines = (old self).lines()
  claim result == (lines.size > 1)
  claim @lines() == lines[..max(lines.size - 1, 1)] and @goal == old @goal

  if @stops.size == 1 { return false }
  @stops.pop()
  true
}

pub fn Session.aim_at(edit self, tying: [Run]) {
  claim alike(@goal.ratio(), played(model.untangled(), spelled(tying)))
  claim @lines() == (old self).lines()

  @goal = Fraction.tied_by(tying)
}

// Returns the start's moves, followed by those that still stand.
pub fn Session.tying(self) -> List<Run> {
  claim spelled(result) == @made()

  @stops.flat_map(stop => stop.runs)
}

// Returns the shortest way from here to the goal.
pub fn Session.plan(self) -> List<Run> {
  claim alike(played(@now().fraction.ratio(), spelled(result)), @goal.ratio())
  claim spelled(result).is_empty() == @now().fraction.is_same(@goal)

  proof shortcut.way_ends_at_goal(@goal.ratio())
  route.between(@now().fraction, @goal)
}

// Ropes that follow the plan end up as the goal, judging by the moves alone.
pub proof fn ropes_reach_the_goal(session: Session) {
  claim alike(
    played(played(model.untangled(), session.made()), spelled(session.plan())),
    session.goal.ratio(),
  )

  model.scale_is_kept(played(model.untangled(), session.made()), -1, spelled(session.plan()))
}

pub proof fn plan_is_shortest(session: Session, other: [Move]) {
  require model.is_equal(
    played(played(model.untangled(), session.made()), other),
    session.goal.ratio(),
  )
  claim spelled(session.plan()).size <= other.size

  model.scale_is_kept(played(model.untangled(), session.made()), -1, other)
  route.between_is_shortest(session.now().fraction, session.goal, other)
}
