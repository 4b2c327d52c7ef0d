// Sequences as lists of figures, with one item for each time that a figure is made. Only claims and
// proofs use this.
import ./model { Ratio, played }
import ./moves { Figure, Move, Run, repeated, spelled }

pub spec fn copies(figure: Figure, count: Int) -> [Figure] {
  claim result.size == max(count, 0)
  claim every each in result { each == figure }

  if count <= 0 { [] } else { copies(figure, count - 1) + [figure] }
}

pub spec fn figures_of(runs: [Run]) -> [Figure] {
  last = runs.last() else return []
  figures_of(runs[..runs.size - 1]) + copies(last.figure, last.count.value())
}

pub spec fn moves_of(figures: [Figure]) -> [Move] {
  last = figures.last() else return []
  moves_of(figures[..figures.size - 1]) + last.moves()
}

pub spec fn but_last(figures: [Figure]) -> [Figure] { figures[..max(figures.size - 1, 0)] }

// The figures that Euclid's algorithm makes to take -a/b to -1.
pub spec fn approach(a: Int, b: Int) -> [Figure] {
  decreases max(a + b, 0)

  if a <= 0 or b <= 0 or a == b { return [] }
  if a > b {
    [Figure.twist] + approach(a - b, b)
  } else {
    [Figure.bottom_twist] + approach(a, b - a)
  }
}

// The figures that it makes to take -a/b to zero.
pub spec fn descent_figures(a: Int, b: Int) -> [Figure] {
  if a <= 0 or b <= 0 { [] } else { approach(a, b) + [Figure.twist] }
}

// The figures that it makes to undo any tangle.
pub spec fn undoing(ratio: Ratio) -> [Figure] {
  a = max(ratio.top, -ratio.top)
  b = max(ratio.bottom, -ratio.bottom)
  is_negative = (ratio.top < 0 and ratio.bottom > 0) or (ratio.top > 0 and ratio.bottom < 0)
  if a == 0 {
    []
  } else if is_negative {
    descent_figures(a, b)
  } else {
    [Figure.rotate] + descent_figures(b, a)
  }
}

pub proof fn descent_by_twists(a: Int, b: Int, count: Int) {
  require a >= 0, b > 0, count >= 0
  claim descent_figures(a + count * b, b) == copies(:twist, count) + descent_figures(a, b)
  decreases count

  if count > 0 { descent_by_twists(a, b, count - 1) }
}

pub proof fn descent_by_bottom_twists(a: Int, b: Int, count: Int) {
  require a > 0, b > 0, count >= 0
  claim descent_figures(a, b + count * a) == copies(:bottom_twist, count) + descent_figures(a, b)
  decreases count

  if count > 0 { descent_by_bottom_twists(a, b, count - 1) }
}

pub proof fn copies_add_up(figure: Figure, first: Int, second: Int) {
  require first >= 0, second >= 0
  claim copies(figure, first + second) == copies(figure, first) + copies(figure, second)
  decreases second

  if second > 0 { copies_add_up(figure, first, second - 1) }
}

pub proof fn moves_in_turn(first: [Figure], second: [Figure]) {
  claim moves_of(first + second) == moves_of(first) + moves_of(second)
}

pub proof fn moves_reverse(figures: [Figure]) {
  claim moves_of(figures.reversed()) == moves_of(figures).reversed()
  decreases figures.size

  if figures.last() is some(last) {
    moves_reverse(but_last(figures))
    moves_in_turn([last], but_last(figures).reversed())
  }
}

pub proof fn moves_are_spelled(runs: [Run]) {
  claim moves_of(figures_of(runs)) == spelled(runs)
  decreases runs.size

  if runs.last() is some(last) {
    moves_are_spelled(runs[..runs.size - 1])
    moves_in_turn(figures_of(runs[..runs.size - 1]), copies(last.figure, last.count.value()))
    copies_are_repeated(last.figure, last.count.value())
  }
}

proof fn copies_are_repeated(figure: Figure, count: Int) {
  claim moves_of(copies(figure, count)) == repeated(figure, count)
  decreases max(count, 0)

  if count > 0 { copies_are_repeated(figure, count - 1) }
}

pub proof fn last_figure_leaps(ratio: Ratio, figures: [Figure]) {
  claim if figures.last() is some(last) {
    played(ratio, moves_of(figures))
      == model.leaped(played(ratio, moves_of(but_last(figures))), last, 1)
  }
}
