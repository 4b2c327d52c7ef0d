// What the tests of several modules share.
import big
import ./moves { Figure, Move, Run }

// Few enough that a test can make the moves one at a time.
pub type SmallCount = u8 where it <= 9

pub fn run_of(figure: Figure, count: u64) -> Run { Run { figure, count: big.Nat.from_u64(count) } }

pub fn runs_of(figures: [(Figure, SmallCount)]) -> List<Run> {
  figures.map(((figure, count)) => run_of(figure, count))
}

pub fn single_moves(runs: [Run]) -> List<Move> {
  var singles = List<Move>()
  for run in runs {
    count = run.count.to_u64() else panic("too many moves to spell out")
    for _ in 0..count { singles.extend(run.figure.moves()) }
  }

  singles
}
