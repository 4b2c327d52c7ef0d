// Reads a diagram back from its printed characters, by a method that shares nothing with the
// drawing code.
//
// An arc is a stretch of rope from one underpass to the next. Number the arcs so that at each
// crossing the top one is the mean of the two below. The fraction is then
// (top left - top right) / (top right - bottom right), as Kauffman and Lambropoulou show.
import ./fraction { Fraction }
import ./notation

type Cell = (Int, Int)
data Underpass { cell: Cell, before: Int, after: Int }

type Reading {
  grid: List<List<Char>>,
  arc_count: Int = 0,
  arcs: Map<Cell, Int> = Map(),
  underpasses: List<Underpass> = [],
}

// Follows the rope that `name` holds, made of `glyphs`, and returns the name at its other end.
fn Reading.follow(edit self, name: Char, glyphs: Str) -> Char {
  var y = @grid.find_where(row => row.has(name)) else panic("a name is missing")
  var x = @grid[y].find(name) else panic("it's in this row")
  var dx = if x == 0 { 1 } else { -1 }, dy = 0
  x += dx
  loop {
    x += dx
    y += dy
    glyph = @grid[y][x]
    if glyph == ' ' { break }
    if (dx != 0 and glyph is '│' | '║') or (dy != 0 and glyph is '─' | '═') {
      @underpasses.push(Underpass { cell: (x, y), before: @arc_count, after: @arc_count + 1 })
      @arc_count += 1
      continue
    }

    expect glyphs.char_list().has(glyph)
    @arcs[(x, y)] = @arc_count
    if glyph is '─' | '═' | '│' | '║' { continue }

    // A bend has one level arm and one upright arm, and the rope comes in by one of them.
    arm_x = if glyph is '╭' | '╰' | '╔' | '╚' { 1 } else { -1 }
    arm_y = if glyph is '╭' | '╮' | '╔' | '╗' { 1 } else { -1 }
    expect dx == -arm_x or dy == -arm_y
    dy = if dx == 0 { 0 } else { arm_y }
    dx = if dy == 0 { arm_x } else { 0 }
  }

  @arc_count += 1
  @grid[y][x + dx]
}

// Numbers two arcs 0 and 1, and returns every arc's number if the rest follow from those.
fn Reading.numbered(self, first: Int, second: Int) -> Map<Int, Int>? {
  var numbers = Map.of_pairs([(first, 0), (second, 1)])
  for _ in 0..=@arc_count {
    for underpass in @underpasses {
      over = numbers.get(@arcs[underpass.cell]) else continue
      for (from, to) in [(underpass.before, underpass.after), (underpass.after, underpass.before)] {
        wanted = 2 * over - (numbers.get(from) else continue)
        if numbers.get_or_insert(to, wanted) != wanted { return none }
      }
    }
  }

  if numbers.size == @arc_count { numbers } else { none }
}

pub fn read_back(picture: [Text]) -> Fraction {
  var reading = Reading { grid: picture.map(line => line.char_list()) }
  expect reading.follow('a', "─│╭╮╰╯") == 'b'
  expect reading.follow('c', "═║╔╗╚╝") == 'd'

  (right, bottom) = (reading.grid[0].size - 3, picture.size - 1)
  for first in 0..reading.arc_count {
    for second in 0..first {
      numbers = reading.numbered(first, second) else continue
      ends = [(2, 0), (right, 0), (right, bottom)].map(cell => numbers[reading.arcs[cell]])
      return Fraction.tied_by(
        notation.parse("{ends[0] - ends[1]}/{ends[1] - ends[2]}").tying_moves()
      )
    }
  }

  panic("the arcs can't be numbered")
}
