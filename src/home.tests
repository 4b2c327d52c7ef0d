import server/scenarios { run_command }
import ./helpers { Count, CountedWords, tying_of, typed }
import ./notation
import ./plain { game_after, spelled_out, table_of_steps }
import ./tool { expect_output, expect_session, expect_start, moves_on, with_tool }

fn extra_after(letters: Str) -> Text {
  notation.format_moves(extra_moves(places.start.after(tying_of(letters))))
}

test "each corner has its own way home" {
  expect extra_after("") == ""
  expect extra_after("R") == "R2 TRT"
  expect extra_after("RR") == "R2"
  expect extra_after("RRR") == "TRT"
}

// The moves in `mixing` put the four in each of their 24 orders.
test "the way home ends at zero, and no search finds a shorter one" {
  mixing = each("", "T", "RT", "RRT", "RRRT", "TRRT") + "R".repeat(each(0..4))
  mixed = game_after(mixing)
  expect plain.shortest_ways_home(mixed.people).has(spelled_out(extra_after(mixing)))
}

test "--home goes on until the first person is at the top left" with scenarios {
  with_tool(() => {
    expect_output(
      "show 3/5 --home",
      """
        Fraction: 3/5
        To tie:   T TRT T TRT  (8 moves)
        To undo:  R T TRT TT R2  (9 moves)

        Cat ══╗   ╭───╮ ╭── Ben
              ║ ╭─╯   │ │
              ╚═│═╗   │ │
              ╭─╯ ║ ╭───╯
              │ ╔═╝ │ │
              ╰─║─╮ │ │
              ╔═╝ ╰─╯ ╰─╮
              ║   ╭─────╯
              ╚═══│═════╗
        Ann ──────╯     ╚══ Dan

        Step  Move    Top left  Top right  Bottom right  Bottom left  Fraction
         now          Cat       Ben        Dan           Ann          3/5
           1  rotate  Ann       Cat        Ben           Dan          -5/3
           2  twist   Ann       Ben        Cat           Dan          -2/3
           3  twist   Ann       Cat        Ben           Dan          1/3
           4  rotate  Dan       Ann        Cat           Ben          -3
           5  twist   Dan       Cat        Ann           Ben          -2
           6  twist   Dan       Ann        Cat           Ben          -1
           7  twist   Dan       Cat        Ann           Ben          0
           8  rotate  Ben       Dan        Cat           Ann          infinity
           9  rotate  Ann       Ben        Dan           Cat          0
        """,
    )
  })
}

test "--home adds nothing if the first person ends there anyway" with scenarios {
  with_tool(() => {
    expect_output(
      "show --home TTT",
      """
        Fraction: 3
        To tie:   T T T  (3 moves)
        To undo:  R TRT TRT T  (8 moves)

        Ann ──────╮ ╔═══╗ ╭───╮ ╔══ Cat
                ╔═══╝ ╭───╯ ╔═══╝
        Dan ════╝ ╰───╯ ╚═══╝ ╰──── Ben

        Step  Move    Top left  Top right  Bottom right  Bottom left  Fraction
         now          Ann       Cat        Ben           Dan          3
           1  rotate  Dan       Ann        Cat           Ben          -1/3
           2  twist   Dan       Cat        Ann           Ben          2/3
           3  rotate  Ben       Dan        Cat           Ann          -3/2
           4  twist   Ben       Cat        Dan           Ann          -1/2
           5  twist   Ben       Dan        Cat           Ann          1/2
           6  rotate  Ann       Ben        Dan           Cat          -2
           7  twist   Ann       Dan        Ben           Cat          -1
           8  twist   Ann       Ben        Dan           Cat          0
        """,
    )
  })
}

test "--home works where there are no usual moves" with scenarios {
  with_tool(() => {
    expect_output(
      "show RR --home",
      """
        Fraction: 0
        To tie:   R R  (2 moves)
        To undo:  R2  (2 moves)

        Cat ═════════════ Dan

        Ben ───────────── Ann

        Step  Move    Top left  Top right  Bottom right  Bottom left  Fraction
         now          Cat       Dan        Ann           Ben          0
           1  rotate  Ben       Cat        Dan           Ann          infinity
           2  rotate  Ann       Ben        Cat           Dan          0
        """,
    )
  })
}

test "--home's rotations aren't merged with the usual one" with scenarios {
  with_tool(() => {
    expect_output(
      "show inf --home",
      """
        Fraction: infinity
        To tie:   R  (1 move)
        To undo:  R R2  (3 moves)

        Dan ══╗       ╭── Ann
              ║       │
        Cat ══╝       ╰── Ben

        Step  Move    Top left  Top right  Bottom right  Bottom left  Fraction
         now          Dan       Ann        Ben           Cat          infinity
           1  rotate  Cat       Dan        Ann           Ben          0
           2  rotate  Ben       Cat        Dan           Ann          infinity
           3  rotate  Ann       Ben        Cat           Dan          0
        """,
    )
  })
}

test "--steps limits --home's rows like any others" with scenarios {
  with_tool(() => {
    expect_output(
      "show T --home --names 'Ms Lee,Bo,Maximilian,Al' --steps 3",
      """
        Fraction: 1
        To tie:   T  (1 move)
        To undo:  R T R2  (4 moves)

            Ms Lee ──────╮ ╔══ Maximilian
                       ╔═══╝
                Al ════╝ ╰──── Bo

        Step  Move    Top left    Top right   Bottom right  Bottom left  Fraction
         now          Ms Lee      Maximilian  Bo            Al           1
           1  rotate  Al          Ms Lee      Maximilian    Bo           -1
           2  twist   Al          Maximilian  Ms Lee        Bo           0
           3  rotate  Bo          Al          Maximilian    Ms Lee       infinity
        (use --steps to see more)
         end          Ms Lee      Bo          Al            Maximilian   0
        """,
    )
  })
}

test "--home works beyond 64 bits" with scenarios {
  with_tool(() => {
    expect_output(
      "show 1000000000000000000001 --home --steps 1 --size 1",
      """
        Fraction: 1000000000000000000001
        To tie:   T1000000000000000000001  (1000000000000000000001 moves)
        To undo:  R (TRT)1000000000000000000000 T R2  (3000000000000000000004 moves)

        Ann ──▒▒▒▒▒───╮ ╔══ Cat
              ▒▒▒▒▒ ╔═══╝
        Dan ══▒▒▒▒▒═╝ ╰──── Ben

        The shaded box holds the tangle 1000000000000000000000. Use --size to see more of it.

        Step  Move    Top left  Top right  Bottom right  Bottom left  Fraction
         now          Ann       Cat        Ben           Dan          1000000000000000000001
           1  rotate  Dan       Ann        Cat           Ben          -1/1000000000000000000001
        (use --steps to see more)
         end          Ann       Ben        Dan           Cat          0
        """,
    )
  })
}

test "--home twists where rotations alone would end at infinity" with scenarios {
  with_tool(() => {
    expect_start(
      "show RTR --home",
      "Fraction: 0\nTo tie:   R T R  (3 moves)\nTo undo:  TRT  (3 moves)\n",
    )
    expect_output(
      "show TT --home",
      """
        Fraction: 2
        To tie:   T T  (2 moves)
        To undo:  R TRT T TRT  (8 moves)

        Ann ──────╮ ╔═══╗ ╭── Ben
                ╔═══╝ ╭───╯
        Dan ════╝ ╰───╯ ╚════ Cat

        Step  Move    Top left  Top right  Bottom right  Bottom left  Fraction
         now          Ann       Ben        Cat           Dan          2
           1  rotate  Dan       Ann        Ben           Cat          -1/2
           2  twist   Dan       Ben        Ann           Cat          1/2
           3  rotate  Cat       Dan        Ben           Ann          -2
           4  twist   Cat       Ben        Dan           Ann          -1
           5  twist   Cat       Dan        Ben           Ann          0
           6  twist   Cat       Ben        Dan           Ann          1
           7  rotate  Ann       Cat        Ben           Dan          -1
           8  twist   Ann       Ben        Cat           Dan          0
        """,
    )
    expect_output(
      "show RRTR --home",
      """
        Fraction: -1
        To tie:   R R T R  (4 moves)
        To undo:  T R2 TRT  (6 moves)

        Ben ──────╮ ╔══ Cat
                ╔═│═╝
        Dan ════╝ ╰──── Ann

        Step  Move    Top left  Top right  Bottom right  Bottom left  Fraction
         now          Ben       Cat        Ann           Dan          -1
           1  twist   Ben       Ann        Cat           Dan          0
           2  rotate  Dan       Ben        Ann           Cat          infinity
           3  rotate  Cat       Dan        Ben           Ann          0
           4  twist   Cat       Ben        Dan           Ann          1
           5  rotate  Ann       Cat        Ben           Dan          -1
           6  twist   Ann       Ben        Cat           Dan          0
        """,
    )
  })
}

test "--home is in the help, takes no value, and isn't for same" with scenarios {
  with_tool(() => {
    expect run_command(each("show --help", "lead --help")).stdout.contains("\n  --home  ")
    ran = run_command(each("same T T --home", "show T --home=yes"))
    expect ran.exit_code == 2 and ran.stdout == "" and ran.stderr.contains("--home")
  })
}

// The answer without --home has its own tests, so this checks what the option changes in it.
test "--home only adds a shortest way home, and its rows" (words: CountedWords, steps: Count)
    with scenarios {
  limit = each(steps, 1000)
  command = "show '{typed(words)}' --names a,b,c,d --steps {limit}"
  with_tool(() => {
    usual = run_command(command).stdout.lines().map(line => "{line}")
    ran = run_command("{command} --home")
    expect ran.exit_code == 0 and ran.stderr == ""
    lines = ran.stdout.lines().map(line => "{line}")
    heading = usual.find_where(line => line.starts_with("Step")) else panic("there's no table")
    expect lines[..2] == usual[..2] and lines[3..heading + 1] == usual[3..heading + 1]

    tied = game_after(spelled_out(typed(words)))
    undoing = moves_on(usual[2], "To undo:  ")
    var undone = copy tied
    undone.play(undoing)
    whole = moves_on(lines[2], "To undo:  ")
    expect plain.shortest_ways_home(undone.people).any(extra => whole == undoing + extra)

    // The usual moves are written as they were, with a space after them.
    if undoing != "" {
      expect lines[2].starts_with(usual[2].cut_text("  (").0 + " ")
    }

    expect lines[heading..] == table_of_steps(tied, whole, "0", limit)
  })
}

test "--home changes show, and not a status, a plan or a hint" with scenarios {
  with_tool(() => {
    expect_session("lead --home", input: "T\nplan\nshow\nRT\nhint\n", output: """
      Now 0: Ann, Ben, Cat, Dan. That's the goal.
      Now 1: Ann, Cat, Ben, Dan. 2 moves to 0.
      To reach 0: R T  (2 moves)
      Step  Move    Top left  Top right  Bottom right  Bottom left  Fraction
       now          Ann       Cat        Ben           Dan          1
         1  rotate  Dan       Ann        Cat           Ben          -1
         2  twist   Dan       Cat        Ann           Ben          0
      Fraction: 1
      To tie:   T  (1 move)
      To undo:  R T R2  (4 moves)

      Ann ──────╮ ╔══ Cat
              ╔═══╝
      Dan ════╝ ╰──── Ben

      Step  Move    Top left  Top right  Bottom right  Bottom left  Fraction
       now          Ann       Cat        Ben           Dan          1
         1  rotate  Dan       Ann        Cat           Ben          -1
         2  twist   Dan       Cat        Ann           Ben          0
         3  rotate  Ben       Dan        Cat           Ann          infinity
         4  rotate  Ann       Ben        Dan           Cat          0
      Now 0: Dan, Cat, Ann, Ben. That's the goal.
      Next: nothing.
      """)
  })
}
