// Sequences as lists of figures, with one item for each time that a figure is made. Only claims and
// proofs use this.
import ./model { Ratio, played }
import ./moves { Figure, Move, Run, repeated, spelled }

pub spec fn copies(figure: Figure, count: Int) -> [Figure] {
  claim result.size == max(count, 0)
  claim every each in result { each == figure }

  if count <= 0 { [] } else { copies(figure, count - 1) + [figure] }
}

pub spec fn figures_of(runs: [Run]) -> [Figure] {
  last = runs.last() else return []
  figures_of(runs[..runs.size - 1]) + copies(last.figure, last.count.value())
}

pub spec fn moves_of(figures: [Figure]) -> [Move] {
  last = figures.last() else return []
  moves_of(figures[..figures.size - 1]) + last.moves()
}

pub spec fn but_last(figures: [Figure]) -> [Figure] { figures[..max(figures.size - 1, 0)] }

pub proof fn moves_in_turn(first: [Figure], second: [Figure]) {
  claim moves_of(first + second) == moves_of(first) + moves_of(second)
}

pub proof fn moves_reverse(figures: [Figure]) {
  claim moves_of(figures.reversed()) == moves_of(figures).reversed()
  decreases figures.size

  if figures.last() is some(last) {
    moves_reverse(but_last(figures))
    moves_in_turn([last], but_last(figures).reversed())
  }
}

pub proof fn moves_are_spelled(runs: [Run]) {
  claim moves_of(figures_of(runs)) == spelled(runs)
  decreases runs.size

  if runs.last() is some(last) {
    moves_are_spelled(runs[..runs.size - 1])
    moves_in_turn(figures_of(runs[..runs.size - 1]), copies(last.figure, last.count.value()))
    copies_are_repeated(last.figure, last.count.value())
  }
}

proof fn copies_are_repeated(figure: Figure, count: Int) {
  claim moves_of(copies(figure, count)) == repeated(figure, count)
  decreases max(count, 0)

  if count > 0 { copies_are_repeated(figure, count - 1) }
}

pub proof fn last_figure_leaps(ratio: Ratio, figures: [Figure]) {
  claim if figures.last() is some(last) {
    played(ratio, moves_of(figures))
      == model.leaped(played(ratio, moves_of(but_last(figures))), last, 1)
  }
}

pub proof fn first_figure_leaps(ratio: Ratio, first: Figure, rest: [Figure]) {
  claim played(ratio, moves_of([first] + rest))
    == played(model.leaped(ratio, first, 1), moves_of(rest))

  last_figure_leaps(ratio, [first])
}
