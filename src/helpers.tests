// What the tests of several modules share.
import big
import ./fraction { Fraction }
import ./moves { Figure, Move, Run }
import ./notation

// Few enough that a test can make the moves one at a time.
pub type SmallCount = u8 where it <= 9

pub fn run_of(figure: Figure, count: u64) -> Run { Run { figure, count: big.Nat.from_u64(count) } }

pub fn runs_of(figures: [(Figure, SmallCount)]) -> List<Run> {
  figures.map(((figure, count)) => run_of(figure, count))
}

pub fn single_moves(runs: [Run]) -> List<Move> {
  var singles = List<Move>()
  for run in runs {
    count = run.count.to_u64() else panic("too many moves to spell out")
    for _ in 0..count { singles.extend(run.figure.moves()) }
  }

  singles
}

pub fn tying_of(typed: Str) -> List<Run> { notation.parse(typed).tying_moves() }

pub fn tangle(typed: Str) -> Fraction { Fraction.tied_by(tying_of(typed)) }

// Moves as they're called out, where true is a twist and false is a rotation.
pub type Calls = List<Bool> where it.size <= 40

// Enough for one line of a session, which would be blank with none.
pub type FewCalls = Calls where 1 <= it.size <= 8

pub fn letters_of(calls: [Bool]) -> Text {
  calls.map(is_twist => if is_twist { "T" } else { "R" }).join("")
}

// Moves as they're typed with counts, as in "T3 (TRT)0 R12".
pub table Word  | typed: Str {
  twists        | "T"
  rotations     | "R"
  bottom_twists | "(TRT)"
}

pub type Count = Int where 0 <= it <= 12
pub type CountedWords = List<(Word, Count)> where it.size <= 12

pub fn typed(words: CountedWords) -> Text {
  words.map(((word, count)) => "{word.typed}{count}").join(" ")
}
