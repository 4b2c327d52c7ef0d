import ./helpers { SmallCount, runs_of, tying_of }
import ./places
import ./reader { expect_diagram }

fn picture_of(runs: [Run], size: SizeLimit) -> List<Text> {
  draw(Fraction.tied_by(runs), places.start.after(runs), Names("a,b,c,d"), size)
}

fn drawn(typed: Str, size: SizeLimit = 10) -> Text { picture_of(tying_of(typed), size).join("\n") }

test "in a twist, the rope from the bottom goes over" {
  expect drawn("T") == """
    a ──────╮ ╔══ c
          ╔═══╝
    d ════╝ ╰──── b
    """
}

test "zero and infinity have no crossings" {
  expect drawn("0") == "a ───────────── b\n\nd ═════════════ c"
  expect drawn("R") == """
    d ══╗       ╭── a
        ║       │
    c ══╝       ╰── b
    """
}

test "crossings that don't fit are shaded over" {
  expect drawn("T1000 R2", size: 1) == """
    c ══▒▒▒▒▒───╮ ╔══ d
        ▒▒▒▒▒ ╔═══╝
    b ──▒▒▒▒▒═╝ ╰──── a

    The shaded box holds the tangle 999. Use --size to see more of it.
    """
}

type SmallLimit = Int where 1 <= it <= 4

test "a shaded core and its crossings make the tangle" (
  figures: List<(Figure, SmallCount)>,
  size: SmallLimit,
) {
  fraction = Fraction.tied_by(runs_of(figures))
  shape = shape_of(fraction, size)
  crossings = shape.crossings.reversed().map(side => Run.once(side.figure))
  rebuilt = if shape.is_positive {
    shape.core.after_all(crossings)
  } else {
    shape.core.mirrored().after_all(crossings).mirrored()
  }

  expect rebuilt.is_same(fraction)
}

test "each person is drawn with their own rope" (
  figures: List<(Figure, SmallCount)>,
  size: SmallLimit,
) {
  picture = picture_of(runs_of(figures), size).join("\n")
  for name in ["a", "b"] {
    expect picture.contains("{name} ─") or picture.contains("─ {name}")
  }

  for name in ["c", "d"] {
    expect picture.contains("{name} ═") or picture.contains("═ {name}")
  }
}

fn expect_read_back(runs: [Run], size: SizeLimit) {
  holders = Names("a,b,c,d").clockwise(places.start.after(runs))
  expect_diagram(picture_of(runs, size), "{Fraction.tied_by(runs)}", holders, size)
}

// At 13, none of these is shaded.
test "the printed diagram has the tangle's fraction" {
  size: SizeLimit = each(1, 2, 3, 13)
  for top in -13..=13 {
    for bottom in 0..=13 {
      if top == 0 and bottom == 0 { continue }
      expect_read_back(tying_of("{top}/{bottom}"), size)
    }
  }
}

test "the printed diagram is right after any ten moves" {
  size: SizeLimit = each(1, 10)
  for choices in 0..1024 {
    runs = [0, 1, 2, 3, 4, 5, 6, 7, 8, 9].map(
      bit => Run.once(if ((choices >> bit) & 1) == 0 { :twist } else { :rotate })
    )
    expect_read_back(runs, size)
  }
}

test "a shaded diagram is right after any runs" (
  figures: List<(Figure, SmallCount)>,
  size: SmallLimit,
) {
  expect_read_back(runs_of(figures), size)
}

test "a shaded box can hold a fraction beyond 64 bits" {
  sign = each("", "-")
  target =
    each("18446744073709551617", "1/18446744073709551616", "{"7".repeat(40)}/{"31".repeat(19)}")
  expect_read_back(tying_of(sign + target), 10)
}
