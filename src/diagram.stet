// The crossing diagram of a tangle.
//
// It's built from the inside out. Each crossing twists either the two right ends or the two bottom
// ends, and they all slope the same way, so the diagram has no needless crossings.
import unicode
import ./canvas { Axis, Canvas, Point, Rope }
import ./fraction { Fraction }
import ./model { Ratio, alike }
import ./moves { Figure, Run }
import ./names { Names }
import ./options { SizeLimit, can_raise_size }
import ./places { Person, Places }

// The side that a crossing is added to, and the figure that takes it off a negative tangle.
table Side | figure: Figure {
  right    | :twist
  bottom   | :bottom_twist
}

// Crossings, outermost first, around a core. That's zero or infinity if they all fit.
type Shape { crossings: List<Side>, core: Fraction, is_positive: Bool }

// A crossing on the right adds one to the fraction, and one at the bottom adds one to its
// reciprocal. A negative crossing takes one away.
spec fn crossed(inside: Ratio, side: Side, is_positive: Bool) -> Ratio {
  match (side, is_positive) {
    (:right, true) => Ratio { ..inside, top: inside.top + inside.bottom }
    (:right, false) => Ratio { ..inside, top: inside.top - inside.bottom }
    (:bottom, true) => Ratio { ..inside, bottom: inside.bottom + inside.top }
    (:bottom, false) => Ratio { ..inside, bottom: inside.bottom - inside.top }
  }
}

// The tangle that the crossings, outermost first, make around the core.
spec fn wrapped(core: Ratio, crossings: [Side], is_positive: Bool) -> Ratio {
  innermost = crossings.last() else return core
  wrapped(crossed(core, innermost, is_positive), crossings[..crossings.size - 1], is_positive)
}

spec fn Shape.tangle(self) -> Ratio { wrapped(@core.ratio(), @crossings, @is_positive) }

// Takes off crossings as Euclid's algorithm does, up to `size` from each side.
fn shape_of(fraction: Fraction, size: SizeLimit) -> Shape {
  claim alike(result.tangle(), fraction.ratio())
  claim every side: Side { result.crossings.count(each => each == side) <= size }

  // Nothing is shaded over until one side is full.
  claim if result.core.ratio().top != 0 and result.core.ratio().bottom != 0 {
    result.crossings.count(each => each == :right) == size
      or result.crossings.count(each => each == :bottom) == size
  }

  claim terminates

  is_positive = not fraction.top.negative
  var core = if is_positive { fraction.mirrored() } else { fraction }, crossings = List<Side>()
  spec negative = core.ratio()
  while has_crossings(core) {
    invariant alike(wrapped(core.ratio(), crossings, false), negative)
    invariant crossings.count(each => each == :right) <= size
    invariant crossings.count(each => each == :bottom) <= size
    decreases 2 * size
      - crossings.count(each => each == :right)
      - crossings.count(each => each == :bottom)

    side: Side = match core.top.magnitude.compare(core.bottom.magnitude) {
      1 => :right
      -1 => :bottom
      else => crossings.last() else :right  // The last one could be on either side.
    }

    if crossings.count(each => each == side) == size { break }
    proof model.leap_is_right(core.ratio(), side.figure, 1)
    proof signs_pass_through(core.ratio(), crossings, false)
    crossings.push(side)
    core = core.after(Run.once(side.figure))
  }

  proof mirror_flips_crossings(core.ratio(), crossings)
  proof signs_pass_through(model.mirrored(core.ratio()), crossings, true)
  Shape { crossings, core: if is_positive { core.mirrored() } else { core }, is_positive }
}

proof fn signs_pass_through(core: Ratio, crossings: [Side], is_positive: Bool) {
  claim wrapped(model.scaled(core, -1), crossings, is_positive)
    == model.scaled(wrapped(core, crossings, is_positive), -1)
  decreases crossings.size

  if crossings.last() is some(innermost) {
    outer = crossings[..crossings.size - 1]
    signs_pass_through(crossed(core, innermost, is_positive), outer, is_positive)
  }
}

proof fn mirror_flips_crossings(core: Ratio, crossings: [Side]) {
  claim wrapped(model.mirrored(core), crossings, true)
    == model.mirrored(wrapped(core, crossings, false))
  decreases crossings.size

  if crossings.last() is some(innermost) {
    mirror_flips_crossings(crossed(core, innermost, false), crossings[..crossings.size - 1])
  }
}

fn has_crossings(fraction: Fraction) -> Bool {
  not fraction.top.is_zero() and not fraction.bottom.is_zero()
}

// A tangle whose four ends are at the corners of a rectangle, with the top left at the origin. It
// keeps the rope at each end, and for proofs, the fraction of what has been drawn so far.
type Drawing {
  canvas: Canvas,
  width: Size,
  height: Size,
  top_left: Rope,
  top_right: Rope,
  bottom_right: Rope,
  bottom_left: Rope,
  tangle: ProofOnly<Ratio>,
}
  claim model.has_ends(
    @tangle,
    @top_left == @top_right,
    @top_left == @bottom_right,
    @top_left == @bottom_left,
  )

// Returns the core's width and height. Two ends are at least 2 apart where a crossing joins them,
// since it needs a point between them to cross at.
fn core_size(shape: Shape) -> (Size, Size) {
  // Zero or infinity is the whole diagram. This leaves room to see the ropes, and a row between the
  // names.
  if shape.crossings.is_empty() { return (4, 2) }

  // A shaded box can have a crossing on either side.
  if has_crossings(shape.core) { return (2, 2) }

  // Zero's level ropes lead straight into a crossing on the right, and infinity's upright ones into
  // one at the bottom, so they need no length of their own.
  if shape.core.top.is_zero() { (0, 2) } else { (2, 0) }
}

// `rope` is the one at the top left. Where its other end is depends on which parts are odd.
fn draw_core(shape: Shape, rope: Rope) -> Drawing {
  claim result.tangle == shape.core.ratio() and result.top_left == rope

  core = shape.core
  proof model.some_part_is_odd(core.ratio())  // So there are only three cases.
  (top_is_odd, bottom_is_odd) = (core.top.magnitude.is_odd(), core.bottom.magnitude.is_odd())
  (width, height) = core_size(shape)
  var canvas = Canvas()
  if has_crossings(core) {
    for x in 0..=width {
      for y in 0..=height { canvas.mark(Point { x, y }, :shade) }
    }
  } else {
    side: Side = if core.top.is_zero() { :right } else { :bottom }
    (length, span) = side.oriented(width, height)
    canvas.lay(rope, side.path([(0, 0), (length, 0)]))
    canvas.lay(rope.other(), side.path([(0, span), (length, span)]))
  }

  Drawing {
    canvas,
    width,
    height,
    top_left: rope,
    top_right: if top_is_odd { rope.other() } else { rope },
    bottom_right: if top_is_odd and bottom_is_odd { rope } else { rope.other() },
    bottom_left: if bottom_is_odd { rope.other() } else { rope },
    tangle: proof_only(core.ratio()),
  }
}

// A crossing at the bottom is one on the right with x and y swapped, which keeps its slope.
fn Side.oriented(self, x: Int, y: Int) -> (Int, Int) {
  if self == :right { (x, y) } else { (y, x) }
}

fn Side.point(self, along: Int, across: Int) -> Point {
  (x, y) = @oriented(along, across)
  Point { x, y }
}

fn Side.path(self, points: [(Int, Int)]) -> List<Point> {
  points.map(((along, across)) => @point(along, across))
}

// In a positive crossing, the rope that runs from bottom left to top right is on top:
//
//     ───╮ ╭─
//      ╭───╯
//     ─╯ ╰───
fn Drawing.add_crossing(edit self, side: Side, is_positive: Bool) {
  require @width < 1 << 55 and @height < 1 << 55  // There's room for one more.
  claim @tangle == crossed(old @tangle, side, is_positive) and @top_left == old @top_left

  (at, span) = side.oriented(@width, @height)
  middle = span / 2
  other_end = if side == :right { @top_right } else { @bottom_left }
  @canvas.lay(other_end, side.path([(at, 0), (at + 2, 0), (at + 2, span), (at + 3, span)]))
  @canvas.lay(@bottom_right, side.path([
    (at, span),
    (at + 1, span),
    (at + 1, middle),
    (at + 3, middle),
    (at + 3, 0),
  ]))

  over: Axis = if (side == :right) == is_positive { :level } else { :upright }
  @canvas.mark(side.point(at + 2, middle), :crossing(over))
  @tangle = proof_only(crossed(@tangle, side, is_positive))
  match side {
    :right => {
      @width += 3
      swap(edit @top_right, edit @bottom_right)
    }
    :bottom => {
      @height += 3
      swap(edit @bottom_left, edit @bottom_right)
    }
  }
}

fn rope_of(person: Person) -> Rope {
  claim (result == :single) == places.share_a_rope(person, places.start.top_left)

  if person < 2 { :single } else { :double }
}

fn draw_shape(shape: Shape, standing: Places) -> Drawing {
  proved require standing.can_hold(shape.tangle())
  claim result.tangle == shape.tangle()

  // Each end is the rope of the person who stands there.
  claim result.top_left == rope_of(standing.top_left)
  claim result.top_right == rope_of(standing.top_right)
  claim result.bottom_right == rope_of(standing.bottom_right)
  claim result.bottom_left == rope_of(standing.bottom_left)

  var drawing = draw_core(shape, rope_of(standing.top_left))
  for at, side in reverse shape.crossings {
    invariant wrapped(drawing.tangle, shape.crossings[..at], shape.is_positive) == shape.tangle()

    drawing.add_crossing(side, shape.is_positive)
  }

  drawing
}

// Returns the diagram's lines, with each person's name beside the end that they hold. It has up to
// `size` crossings across and as many down, and shades over any others.
pub fn draw(fraction: Fraction, standing: Places, names: Names, size: SizeLimit) -> List<Text> {
  proved require standing.can_hold(fraction.ratio())
  claim draw_shape.calls.size == 1
  claim every draw_shape(_, holders) returned drawn {
    alike(drawn.tangle, fraction.ratio()) and holders == standing
  }

  claim before shape_of(_, given) { given == size }

  shape = shape_of(fraction, size)
  var drawing = draw_shape(shape, standing)
  drawing.add_loose_ends()
  var lines = drawing.lines_with_names(standing, names)
  if has_crossings(shape.core) { lines.extend(["", caption(shape.core, size)]) }
  lines
}

// Leads each end one point outward, toward the name of the person who holds it.
fn Drawing.add_loose_ends(edit self) {
  ends = [
    (@top_left, -1, 0),
    (@top_right, @width, 0),
    (@bottom_right, @width, @height),
    (@bottom_left, -1, @height),
  ]
  for (rope, x, y) in ends { @canvas.lay(rope, [Point { x, y }, Point { x: x + 1, y }]) }
}

fn Drawing.lines_with_names(self, standing: Places, names: Names) -> List<Text> {
  var lines = List<Text>()
  for y in 0..=@height {
    (left, right) = if y == 0 {
      (names.of(standing.top_left), names.of(standing.top_right))
    } else if y == @height {
      (names.of(standing.bottom_left), names.of(standing.bottom_right))
    } else {
      ("", "")
    }

    line = "{unicode.pad_start(left, names.width())} {@canvas.row(y, -1, @width + 1)} {right}"
    lines.push(line.trim_end())
  }

  lines
}

fn caption(shaded: Fraction, size: SizeLimit) -> Text {
  advice = if can_raise_size(size) { " Use --size to see more of it." } else { "" }
  "The shaded box holds the tangle {shaded}.{advice}"
}
