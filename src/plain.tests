// A plain version of the game, for tests to judge by. It uses none of the program's code.
import big { Integer }

// The fraction top/bottom, which needn't be reduced.
pub data Value { top: Integer, bottom: Integer }

pub fn Value.of(top: Int, bottom: Int) -> Value {
  Value { top: Integer.from_int(top), bottom: Integer.from_int(bottom) }
}

pub fn Value.read(printed: Str) -> Value {
  if printed == "infinity" { return Value.of(1, 0) }
  (top, bottom) = printed.cut('/')
  Value { top: integer(top), bottom: integer(bottom else "1") }
}

fn integer(digits: Str) -> Integer {
  Integer.parse_decimal(digits) else panic("{digits} isn't a number")
}

// Returns the fraction as it ought to be printed.
pub fn Value.in_lowest_terms(self) -> Text {
  factor = @top.magnitude.gcd(@bottom.magnitude)
  [top, bottom] = [@top, @bottom].map(
    part => "{part.magnitude.div_rem(factor)?.quotient else panic("0/0 isn't a tangle")}"
  ) else panic("there are two parts")

  if bottom == "0" { return "infinity" }
  sign = if @top.sign() * @bottom.sign() < 0 { "-" } else { "" }
  if bottom == "1" { "{sign}{top}" } else { "{sign}{top}/{bottom}" }
}

// The fewest crossings that the tangle can be drawn with is the sum of Euclid's quotients.
pub fn Value.fewest_crossings(self) -> Integer {
  var larger = @top.abs(), smaller = @bottom.abs(), total = Integer.from_int(0)
  while larger.div_rem_floor(smaller) is some(division) {
    total = total.add(division.quotient)
    larger = smaller
    smaller = division.remainder
  }

  total
}

// The game, played one move at a time. The people are listed clockwise from the top left.
pub data Game { value: Value = Value.of(0, 1), people: List<Text> = ["a", "b", "c", "d"] }

pub fn Game.play(edit self, letters: Str) {
  for letter in letters.chars {
    match letter {
      'T' => {
        @value.top = @value.top.add(@value.bottom)
        @people.swap(1, 2)
      }
      'R' => {
        @value = Value { top: @value.bottom.neg(), bottom: @value.top }
        last = @people.remove(3)
        @people.insert(0, last)
      }
      else => panic("{letter} isn't a permitted move")
    }
  }
}

pub fn Game.fraction(self) -> Text { @value.in_lowest_terms() }

// Returns the game after those moves from untangled ropes.
pub fn game_after(letters: Str) -> Game {
  var game = Game {}
  game.play(letters)
  game
}

pub fn name_of(letter: Char) -> Str {
  if letter == 'T' { "twist" } else { "rotate" }
}

// Returns the lines of the table that lists up to `steps` moves of `way`, which has to lead from
// `start` to the fraction `goal`. The padding is right for short names and up to 9,999 steps.
pub fn table_of_steps(start: Game, way: Str, goal: Str, steps: Int) -> List<Text> {
  var game = copy start
  var lines: List<Text> = [
    "Step  Move    Top left  Top right  Bottom right  Bottom left  Fraction",
    row_of("now", "", game),
  ]
  for at, letter in way.char_list() {
    game.play("{letter}")
    if at < steps { lines.push(row_of("{at + 1}", name_of(letter), game)) }
  }

  expect game.fraction() == goal
  if way.size > steps {
    lines.extend(["(use --steps to see more)", row_of("end", "", game)])
  }

  lines
}

fn row_of(step: Str, move: Str, game: Game) -> Text {
  [a, b, c, d] = game.people else panic("there are four")
  people = "{a.pad_end(10)}{b.pad_end(11)}{c.pad_end(14)}{d.pad_end(13)}"
  "{step.pad_start(4)}  {move.pad_end(8)}{people}{game.fraction()}"
}

// Turns printed moves, such as "T3 R (TRT)2", into a letter for each move.
pub fn spelled_out(printed: Str) -> Text {
  var letters = ""
  for word in printed.words() {
    at = word.bytes.find_where(byte => byte.is_digit()) else word.size
    count = if at == word.size { 1 } else { word[at..].to_int() else panic("{word} has no count") }
    expect count <= 1000  // A test with more is a mistake, and could fill the memory.
    letters.add(word[..at].trim_prefix("(").trim_suffix(")").repeat(count))
  }

  letters
}

// Writes a letter for each move as "To undo" would, as in "TT (TRT)3 R".
pub fn written_out(letters: Str) -> Text {
  letters.replace("TRT", "B")
    .char_list()
    .chunks_by(letter => letter)
    .map(run => match run[0] {
      'B' => if run.size <= 2 { "TRT ".repeat(run.size).trim() + "" } else { "(TRT){run.size}" }
      else => if run.size <= 4 { "{run[0]}".repeat(run.size) } else { "{run[0]}{run.size}" }
    })
    .join(" ")
}

// Tries every sequence of up to `depth` moves, shorter ones first. Returns the first that reaches
// each fraction.
pub fn shortest_ways(from: Value, depth: Int) -> Map<Text, Text> {
  var ways = Map<Text, Text>(), newest: List<(Game, Text)> = [(Game { value: from }, "")]
  for _ in 0..=depth {
    var next = List<(Game, Text)>()
    for (game, letters) in newest {
      if ways.has(game.fraction()) { continue }
      ways[game.fraction()] = letters
      for letter in ["T", "R"] {
        var moved = copy game
        moved.play(letter)
        next.push((moved, letters + letter))
      }
    }

    newest = next
  }

  ways
}

// Tries every sequence from untangled ropes, shorter ones first. Returns all the shortest that end
// at zero with "a" at the top left.
pub fn shortest_ways_home(people: [Text]) -> List<Text> {
  var ways: List<Text> = [""]
  loop {
    found = ways.filter(letters => {
      var game = Game { people }
      game.play(letters)
      game.people[0] == "a" and game.fraction() == "0"
    })

    if not found.is_empty() { return found }
    ways = ways.flat_map(letters => [letters + "T", letters + "R"])
  }
}
