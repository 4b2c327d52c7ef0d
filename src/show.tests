import server/scenarios
import ./helpers { Calls, Count, CountedWords, letters_of, typed }
import ./plain { Value, game_after, name_of, spelled_out }
import ./tool { expect_end, expect_output, expect_show, expect_start, with_tool }

test "show gives the fraction, and the moves that tie and undo it" with scenarios {
  with_tool(() => {
    expect_start(
      "show T T R T",
      "Fraction: 1/2\nTo tie:   T T R T  (4 moves)\nTo undo:  R TT  (3 moves)\n",
    )
    expect_start(
      "show -4/2",
      "Fraction: -2\nTo tie:   T TRT R  (5 moves)\nTo undo:  TT  (2 moves)\n",
    )
    expect_start(
      "show infinity",
      "Fraction: infinity\nTo tie:   R  (1 move)\nTo undo:  R  (1 move)\n",
    )
    expect_start("show 0", "Fraction: 0\nTo tie:   no moves\nTo undo:  no moves\n")
  })
}

test "--size and --steps cut the diagram and the table short" with scenarios {
  with_tool(() => {
    expect_output(
      "show -7/3 --size 2 --steps 3",
      """
        Fraction: -7/3
        To tie:   TTT TRT TRT R  (10 moves)
        To undo:  TT TRT TRT T  (9 moves)

        Ben ──▒▒▒▒▒═══╗ ╭───╮ ╔══ Cat
              ▒▒▒▒▒   ║ │   │ ║
              ▒▒▒▒▒   ║ │   │ ║
              ║ ╭─╯   ║ │   │ ║
              ╚═══╗ ╭─║─╯ ╔═│═╝
              ╭─╯ ║ │ ║   ║ │
              │ ╔═╝ │ ║   ║ │
              ╰───╮ │ ║   ║ │
        Dan ════╝ ╰─╯ ╚═══╝ ╰──── Ann

        The shaded box holds the tangle -1. Use --size to see more of it.

        Step  Move    Top left  Top right  Bottom right  Bottom left  Fraction
         now          Ben       Cat        Ann           Dan          -7/3
           1  twist   Ben       Ann        Cat           Dan          -4/3
           2  twist   Ben       Cat        Ann           Dan          -1/3
           3  twist   Ben       Ann        Cat           Dan          2/3
        (use --steps to see more)
         end          Cat       Dan        Ben           Ann          0
        """,
    )
  })
}

test "following the printed steps unties the ropes" (calls: Calls) with scenarios {
  letters = letters_of(calls)
  words = letters.char_list().map(letter => "{name_of(letter)}").join(" ")
  with_tool(() => {
    expect expect_show(words, game_after(letters).fraction(), steps: 200, size: 10) == letters
  })
}

type SmallSize = Int where 1 <= it <= 12

test "all that show prints is true of any moves" (
  words: CountedWords,
  steps: Count,
  size: SmallSize,
) with scenarios {
  letters = spelled_out(typed(words))
  with_tool(() => {
    expect expect_show(typed(words), game_after(letters).fraction(), steps, size) == letters
  })
}

test "all that show prints is true of any target" (
  top: i8,
  bottom: i8,
  steps: Count,
  size: SmallSize,
) with scenarios {
  if top == 0 and bottom == 0 { return }
  with_tool(() => {
    _ = expect_show("{top}/{bottom}", Value.of(top, bottom).in_lowest_terms(), steps, size)
  })
}

// 12 and 1/12 have twelve crossings, and -12 is undone in twelve moves.
test "all that show prints is true at the edge of --size and --steps" with scenarios {
  fraction = each("12", "-12", "1/12", "-1/12", "0", "infinity")
  limit = each(1, 11, 12, 13)
  with_tool(() => {
    _ = expect_show(fraction, fraction, steps: limit, size: limit)
  })
}

test "the largest size is drawn in full, across and down" with scenarios {
  fraction = each("501", "-501", "1/501", "-1/501")
  with_tool(() => { _ = expect_show(fraction, fraction, steps: 0, size: 500) })
}

test "at the largest size, the caption doesn't ask for a larger one" with scenarios {
  with_tool(() => {
    expect_end(
      "show 501 --size 500 --steps 0",
      """
        The shaded box holds the tangle 1.

        Step  Move    Top left  Top right  Bottom right  Bottom left  Fraction
         now          Ann       Cat        Ben           Dan          501
        (use --steps to see more)
         end          Dan       Cat        Ann           Ben          0
        """,
    )
  })
}

test "a large diagram is right where its crossings take turns across and down" with scenarios {
  words = "T (TRT) ".repeat(30) + each("", "R")
  size = each(29, 31)
  with_tool(() => {
    _ = expect_show(words, game_after(spelled_out(words)).fraction(), 0, size)
  })
}

test "all that show prints is true beyond 64 bits" with scenarios {
  words = "T3 R ".repeat(60) + each("", "T", "R")
  with_tool(() => {
    _ = expect_show(words, game_after(spelled_out(words)).fraction(), 200, 10)
  })
}

test "counts beyond 64 bits are printed whole" with scenarios {
  with_tool(
    () => expect_start(
      "show T18446744073709551617 R18446744073709551616",
      """
        Fraction: 18446744073709551617
        To tie:   T18446744073709551617 R18446744073709551616  (36893488147419103233 moves)
        To undo:  R (TRT)18446744073709551616 T  (55340232221128654850 moves)
        """,
    )
  )
}

test "infinity is shown in the same way, however it's spelled" with scenarios {
  with_tool(() => {
    _ = expect_show(each("inf", "∞", "-3/0", "R T5", "R3", "T R (TRT)"), "infinity", 1, 1)
  })
}
