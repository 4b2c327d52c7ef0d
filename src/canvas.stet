// Draws two ropes on a grid, in box-drawing characters.

// The ropes have different lines, so that each can be followed through the tangle.
pub table Rope | level: Str | upright: Str | bends: [Str; 4] {
  single       | "─"        | "│"          | ["╭", "╮", "╰", "╯"]
  double       | "═"        | "║"          | ["╔", "╗", "╚", "╝"]
}

pub fn Rope.other(self) -> Rope {
  if self == :single { :double } else { :single }
}

// The origin is at the top left.
pub data Point { x: Int, y: Int }

pub type Axis = level | upright

// What's drawn at a point in place of a bend or a straight rope.
pub type Mark = crossing(over: Axis) | shade

// A link is a piece of rope from a point to the next one on its right, or the next one below it.
pub type Canvas { links: Map<(Point, Axis), Rope>, marks: Map<Point, Mark> }

pub fn Canvas.new() -> Canvas { Canvas { links: Map(), marks: Map() } }

pub fn Canvas.mark(edit self, point: Point, mark: Mark) { @marks[point] = mark }

// Lays a rope through the points, each of which is in line with the one before.
pub fn Canvas.lay(edit self, rope: Rope, path: [Point]) {
  for at in 1..path.size {
    (from, to) = (path[at - 1], path[at])
    for x in min(from.x, to.x)..max(from.x, to.x) {
      @links[(Point { x, y: from.y }, :level)] = rope
    }

    for y in min(from.y, to.y)..max(from.y, to.y) {
      @links[(Point { x: from.x, y }, :upright)] = rope
    }
  }
}

// Returns row y, from `first_x` to `last_x`. Points are two columns apart, since a character is
// about twice as tall as it's wide.
pub fn Canvas.row(self, y: Int, first_x: Int, last_x: Int) -> Text {
  require first_x > Int.min_value() and y > Int.min_value()

  var row = ""
  for x in first_x..=last_x {
    row.add(@glyph_at(Point { x, y }))
    if x < last_x { row.add(@glyph_after(Point { x, y })) }
  }

  row
}

fn Canvas.link(self, x: Int, y: Int, axis: Axis) -> Rope? { @links.get((Point { x, y }, axis)) }

fn Canvas.glyph_at(self, point: Point) -> Text {
  require point.x > Int.min_value() and point.y > Int.min_value()

  Point { x, y } = point
  level = @link(x, y, :level) else @link(x - 1, y, :level)
  upright = @link(x, y, :upright) else @link(x, y - 1, :upright)
  match (@marks.get(point), level, upright) {
    (some(:shade), _, _) => "▒"
    (some(:crossing(:level)), some(rope), _) | (_, some(rope), none) => rope.level
    (some(:crossing(:upright)), _, some(rope)) | (_, none, some(rope)) => rope.upright
    (_, some(rope), some(_)) => {
      goes_up = @link(x, y, :upright) is none
      goes_left = @link(x, y, :level) is none
      rope.bends[(if goes_up { 2 } else { 0 }) + (if goes_left { 1 } else { 0 })]
    }
    (_, none, none) => " "
  }
}

fn Canvas.glyph_after(self, point: Point) -> Text {
  require point.x < Int.max_value()

  if @link(point.x, point.y, :level) is some(rope) { return rope.level }
  next = Point { ..point, x: point.x + 1 }
  if @marks.get(point) is some(:shade) and @marks.get(next) is some(:shade) { "▒" } else { " " }
}

test "ropes bend, and cross over or under" {
  var canvas = Canvas()
  canvas.lay(:single, [Point { x: 0, y: 1 }, Point { x: 3, y: 1 }, Point { x: 3, y: 0 }])
  canvas.lay(:double, [(1, 0), (2, 0), (2, 2), (1, 2), (1, 0)].map(((x, y)) => Point { x, y }))
  canvas.mark(Point { x: 1, y: 1 }, :crossing(:level))
  canvas.mark(Point { x: 2, y: 1 }, :crossing(:upright))
  expect [0, 1, 2].map(y => canvas.row(y, 0, 3)) == ["  ╔═╗ │", "────║─╯", "  ╚═╝  "]
}
