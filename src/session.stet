// What a live session remembers: the lines of moves that still stand, and the goal.
must only panic explicitly

import ./fraction { Fraction }
import ./moves { Run }
import ./places { Places }
import ./route

// Some moves, and where they left us.
pub data Stop { runs: List<Run>, fraction: Fraction, standing: Places }

// The first stop is the start, and each line of moves adds another.
pub type Session { stops: List<Stop>, pub readonly goal: Fraction } where stops.size > 0

pub fn Session.new(tying: [Run]) -> Session {
  start = Stop {
    runs: tying,
    fraction: Fraction.tied_by(tying),
    standing: places.start.after(tying),
  }

  Session { stops: [start], goal: Fraction.tied_by([]) }
}

pub fn Session.now(self) -> read Stop { @stops[@stops.size - 1] }

pub fn Session.make(edit self, runs: [Run]) {
  now = @now()
  @stops.push(Stop {
    runs,
    fraction: now.fraction.after_all(runs),
    standing: now.standing.after(runs),
  })
}

// Forgets the last line of moves, or returns false if there's none.
pub fn Session.back(edit self) -> Bool {
  if @stops.size == 1 { return false }
  @stops.pop()
  true
}

pub fn Session.aim_at(edit self, tying: [Run]) { @goal = Fraction.tied_by(tying) }

// Returns the start's moves, followed by those that still stand.
pub fn Session.tying(self) -> List<Run> { @stops.flat_map(stop => stop.runs) }

// Returns the shortest way from here to the goal.
pub fn Session.plan(self) -> List<Run> { route.between(@now().fraction, @goal) }
