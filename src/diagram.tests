import ./helpers { SmallCount, runs_of }
import ./notation
import ./places

fn picture_of(runs: [Run], limit: Limit) -> List<Text> {
  draw(Fraction.tied_by(runs), places.start.after(runs), Names("a,b,c,d"), limit)
}

fn drawn(typed: Str, limit: Limit = 10) -> Text {
  picture_of(notation.parse(typed).tying_moves(), limit).join("\n")
}

test "in a twist, the rope from the bottom goes over" {
  expect drawn("T") == """
    a ──────╮ ╔══ c
          ╔═══╝
    d ════╝ ╰──── b
    """
}

test "zero and infinity have no crossings" {
  expect drawn("0") == "a ───────────── b\n\nd ═════════════ c"
  expect drawn("R") == """
    d ══╗       ╭── a
        ║       │
    c ══╝       ╰── b
    """
}

test "crossings that don't fit are shaded over" {
  expect drawn("T1000 R2", limit: 1) == """
    c ══▒▒▒▒▒───╮ ╔══ d
        ▒▒▒▒▒ ╔═══╝
    b ──▒▒▒▒▒═╝ ╰──── a

    The shaded box holds the tangle 999. Use --size to see more of it.
    """
}

type SmallLimit = Int where 1 <= it <= 4

test "a shaded core and its crossings make the tangle" (
  figures: List<(Figure, SmallCount)>,
  limit: SmallLimit,
) {
  fraction = Fraction.tied_by(runs_of(figures))
  shape = shape_of(fraction, limit)
  crossings = shape.crossings.reversed().map(side => Run.once(side.figure))
  rebuilt = if shape.is_positive {
    shape.core.after_all(crossings)
  } else {
    shape.core.mirrored().after_all(crossings).mirrored()
  }

  expect rebuilt.is_same(fraction)
}

test "each person is drawn with their own rope" (
  figures: List<(Figure, SmallCount)>,
  limit: SmallLimit,
) {
  picture = picture_of(runs_of(figures), limit).join("\n")
  for name in ["a", "b"] {
    expect picture.contains("{name} ─") or picture.contains("─ {name}")
  }

  for name in ["c", "d"] {
    expect picture.contains("{name} ═") or picture.contains("═ {name}")
  }
}

// The rest of this file reads a fraction back from the printed characters, by a method that shares
// nothing with the drawing code. An arc is a stretch of rope from one underpass to the next. Number
// the arcs so that at each crossing the top one is the mean of the two below. The fraction is then
// (top left - top right) / (top right - bottom right), as Kauffman and Lambropoulou show.
type Cell = (Int, Int)
data Underpass { cell: Cell, before: Int, after: Int }

type Reading {
  grid: List<List<Char>>,
  arc_count: Int = 0,
  arcs: Map<Cell, Int> = Map(),
  underpasses: List<Underpass> = [],
}

// Follows the rope that `name` holds, made of `glyphs`, and returns the name at its other end.
fn Reading.follow(edit self, name: Char, glyphs: Str) -> Char {
  var y = @grid.find_where(row => row.has(name)) else panic("a name is missing")
  var x = @grid[y].find(name) else panic("it's in this row")
  var dx = if x == 0 { 1 } else { -1 }, dy = 0
  x += dx
  loop {
    x += dx
    y += dy
    glyph = @grid[y][x]
    if glyph == ' ' { break }
    if (dx != 0 and glyph is '│' | '║') or (dy != 0 and glyph is '─' | '═') {
      @underpasses.push(Underpass { cell: (x, y), before: @arc_count, after: @arc_count + 1 })
      @arc_count += 1
      continue
    }

    expect glyphs.char_list().has(glyph)
    @arcs[(x, y)] = @arc_count
    if glyph is '─' | '═' | '│' | '║' { continue }

    // A bend has one level arm and one upright arm, and the rope comes in by one of them.
    arm_x = if glyph is '╭' | '╰' | '╔' | '╚' { 1 } else { -1 }
    arm_y = if glyph is '╭' | '╮' | '╔' | '╗' { 1 } else { -1 }
    expect dx == -arm_x or dy == -arm_y
    dy = if dx == 0 { 0 } else { arm_y }
    dx = if dy == 0 { arm_x } else { 0 }
  }

  @arc_count += 1
  @grid[y][x + dx]
}

// Numbers two arcs 0 and 1, and returns every arc's number if the rest follow from those.
fn Reading.numbered(self, first: Int, second: Int) -> Map<Int, Int>? {
  var numbers = Map.of_pairs([(first, 0), (second, 1)])
  for _ in 0..=@arc_count {
    for underpass in @underpasses {
      over = numbers.get(@arcs[underpass.cell]) else continue
      for (from, to) in [(underpass.before, underpass.after), (underpass.after, underpass.before)] {
        wanted = 2 * over - (numbers.get(from) else continue)
        if numbers.get_or_insert(to, wanted) != wanted { return none }
      }
    }
  }

  if numbers.size == @arc_count { numbers } else { none }
}

fn read_back(picture: [Text]) -> Fraction {
  var reading = Reading { grid: picture.map(line => line.char_list()) }
  expect reading.follow('a', "─│╭╮╰╯") == 'b'
  expect reading.follow('c', "═║╔╗╚╝") == 'd'

  (right, bottom) = (reading.grid[0].size - 3, picture.size - 1)
  for first in 0..reading.arc_count {
    for second in 0..first {
      numbers = reading.numbered(first, second) else continue
      ends = [(2, 0), (right, 0), (right, bottom)].map(cell => numbers[reading.arcs[cell]])
      return Fraction.tied_by(
        notation.parse("{ends[0] - ends[1]}/{ends[1] - ends[2]}").tying_moves()
      )
    }
  }

  panic("the arcs can't be numbered")
}

test "the printed diagram has the tangle's fraction" {
  for top in -13..=13 {
    for bottom in 0..=13 {
      if top == 0 and bottom == 0 { continue }
      runs = notation.parse("{top}/{bottom}").tying_moves()
      expect read_back(picture_of(runs, 13)).is_same(Fraction.tied_by(runs))
    }
  }
}

test "the printed diagram is right after any ten moves" {
  for choices in 0..1024 {
    runs = [0, 1, 2, 3, 4, 5, 6, 7, 8, 9].map(
      bit => Run.once(if ((choices >> bit) & 1) == 0 { :twist } else { :rotate })
    )
    expect read_back(picture_of(runs, 10)).is_same(Fraction.tied_by(runs))
  }
}
