// Reads a diagram back from its printed characters, by a method that shares nothing with the
// drawing code.
//
// An arc is a stretch of rope from one underpass to the next. Number the arcs so that at each
// crossing the top one is the mean of the two below. The fraction is then
// (top left - top right) / (top right - bottom right), as Kauffman and Lambropoulou show.
import big { Integer }
import ./plain { Value }

// Checks that the picture shows `fraction` within the size, and that `holders` stand around it,
// clockwise from the top left. The people are a and b, who share a rope, and c and d.
pub fn expect_diagram(picture: [Text], fraction: Str, holders: [Text], size: Int) {
  var reading = Reading.of(picture)
  expect reading.follow('a', "─│╭╮╰╯") == 'b'
  expect reading.follow('c', "═║╔╗╚╝") == 'd'
  expect reading.stray_cells() == []
  expect reading.corners(0).map(cell => "{reading.glyph(cell)}") == holders

  value = reading.value()
  expect value.in_lowest_terms() == fraction

  // No crossing is needless, whether it's drawn or shaded over.
  shaded = reading.box?.value.fewest_crossings() else Integer.from_int(0)
  expect shaded.add_int(reading.underpasses.size) == value.fewest_crossings()

  // All the crossings slope the same way, so those across have one rope on top, and those down the
  // other. Nothing is shaded over until one kind has used up the size.
  level = reading.underpasses.count(underpass => reading.glyph(underpass.cell) is '─' | '═')
  most = max(level, reading.underpasses.size - level)
  expect if reading.box is none { most <= size } else { most == size and not shaded.is_zero() }
}

type Cell = (Int, Int)
data Underpass { cell: Cell, before: Int, after: Int }

// The shaded box, and the fraction that its caption says it holds.
data ShadedBox { left: Int, right: Int, top: Int, bottom: Int, value: Value }

// A rope that goes in at one corner comes out level with it if the fraction's top is even, above or
// below it if the bottom is even, and otherwise at the opposite corner.
fn ShadedBox.way_out(self, x: Int, y: Int) -> Cell {
  expect (x == @left or x == @right) and (y == @top or y == @bottom)
  (
    if @value.bottom.magnitude.is_odd() { @left + @right - x } else { x },
    if @value.top.magnitude.is_odd() { @top + @bottom - y } else { y },
  )
}

type Reading {
  grid: List<List<Char>>,
  box: ShadedBox? = none,
  arc_count: Int = 0,
  arcs: Map<Cell, Int> = Map(),
  underpasses: List<Underpass> = [],
}

fn Reading.of(picture: [Text]) -> Reading {
  grid = picture.map(line => line.char_list())
  top = grid.find_where(row => row.has('▒')) else return Reading { grid }
  [.., "", caption] = picture else panic("the shaded box has no caption")
  (fraction, _) = caption.trim_prefix("The shaded box holds the tangle ").cut('.')
  box = ShadedBox {
    left: grid[top].find('▒') else panic("it's in this row"),
    right: grid[top].find_last_where(glyph => glyph == '▒') else panic("it's in this row"),
    top,
    bottom: grid.find_last_where(row => row.has('▒')) else panic("it's in some row"),
    value: Value.read(fraction),
  }

  Reading { grid: grid[..grid.size - 2], box }
}

fn Reading.glyph(self, cell: Cell) -> Char { @grid[cell.1].get(cell.0) else ' ' }

// The diagram's corners, clockwise from the top left, and moved in by `inset` columns.
fn Reading.corners(self, inset: Int) -> List<Cell> {
  (right, bottom) = (@grid[0].size - 1 - inset, @grid.size - 1)
  [(inset, 0), (right, 0), (right, bottom), (inset, bottom)]
}

// Follows the rope that `name` holds, made of `glyphs`, and returns the name at its other end.
fn Reading.follow(edit self, name: Char, glyphs: Str) -> Char {
  var y = @grid.find_where(row => row.has(name)) else panic("a name is missing")
  var x = @grid[y].find(name) else panic("it's in this row")
  var dx = if x == 0 { 1 } else { -1 }, dy = 0
  x += dx
  loop {
    x += dx
    y += dy
    glyph = @glyph((x, y))
    if glyph == ' ' { break }
    if (dx != 0 and glyph is '│' | '║') or (dy != 0 and glyph is '─' | '═') {
      @underpasses.push(Underpass { cell: (x, y), before: @arc_count, after: @arc_count + 1 })
      @arc_count += 1
      continue
    }

    @arcs[(x, y)] = @arc_count
    if glyph == '▒' and @box is some(box) {
      (x, y) = box.way_out(x, y)
      @arc_count += 1
      @arcs[(x, y)] = @arc_count
      outward = if x == box.left { -1 } else { 1 }
      dx = if @glyph((x + outward, y)) == ' ' { 0 } else { outward }
      dy = if dx != 0 { 0 } else if y == box.top { -1 } else { 1 }
      continue
    }

    expect glyphs.char_list().has(glyph)
    if glyph is '─' | '═' | '│' | '║' { continue }

    // A bend has one level arm and one upright arm, and the rope comes in by one of them.
    arm_x = if glyph is '╭' | '╰' | '╔' | '╚' { 1 } else { -1 }
    arm_y = if glyph is '╭' | '╮' | '╔' | '╗' { 1 } else { -1 }
    expect dx == -arm_x or dy == -arm_y
    dy = if dx == 0 { 0 } else { arm_y }
    dx = if dy == 0 { arm_x } else { 0 }
  }

  @arc_count += 1
  @glyph((x + dx, y))
}

// Returns the cells that have something in them, and aren't on a rope, in the box or a name.
fn Reading.stray_cells(self) -> List<Cell> {
  var strays = List<Cell>()
  for y, row in @grid {
    for x, glyph in row {
      is_in_box = @box is some(box) and box.left <= x <= box.right and box.top <= y <= box.bottom
      is_right = if is_in_box {
        glyph == '▒'
      } else {
        glyph == ' ' or @arcs.has((x, y)) or @corners(0).has((x, y))
      }

      if not is_right { strays.push((x, y)) }
    }
  }

  strays
}

fn Reading.value(self) -> Value {
  numbers = @numbers()
  ends = @corners(2).map(cell => numbers[@arcs[cell]])
  Value { top: ends[0].sub(ends[1]), bottom: ends[1].sub(ends[2]) }
}

// Starts from numbers that give the box its fraction, or else from any two arcs that will do.
fn Reading.numbers(self) -> Map<Int, Integer> {
  zero = Integer.from_int(0)
  if @box is some(box) {
    return @numbered([
      (@arcs[(box.left, box.top)], box.value.top.add(box.value.bottom)),
      (@arcs[(box.right, box.top)], box.value.bottom),
      (@arcs[(box.right, box.bottom)], zero),
      (@arcs[(box.left, box.bottom)], box.value.top),
    ]) else panic("the arcs can't be numbered from the box")
  }

  for first in 0..@arc_count {
    for second in 0..first {
      if @numbered([(first, zero), (second, zero.add_int(1))]) is some(numbers) { return numbers }
    }
  }

  panic("the arcs can't be numbered")
}

// Returns every arc's number, if they all follow from those that are given.
fn Reading.numbered(self, given: [(Int, Integer)]) -> Map<Int, Integer>? {
  var numbers = Map.of_pairs(given), known = 0
  while numbers.size > known {
    known = numbers.size
    for underpass in @underpasses {
      twice_over = numbers.get(@arcs[underpass.cell])?.mul_int(2) else continue
      for (from, to) in [(underpass.before, underpass.after), (underpass.after, underpass.before)] {
        wanted = twice_over.sub(numbers.get(from) else continue)
        if numbers.get_or_insert(to, wanted) != wanted { return none }
      }
    }
  }

  if numbers.size == @arc_count { numbers } else { none }
}
