// These tests run whole sessions through the real main, on a simulated machine.
import server/scenarios { CommandResult, becomes_true, run_command, start_command }
import ./helpers { FewCalls, SmallCount, letters_of, tangle }
import ./notation
import ./plain { game_after, name_of, spelled_out, table_of_steps, written_out }
import ./route
import ./tool { at_one, at_zero, expect_session, with_tool }

test "a session starts from its tangle, or from untangled ropes" with scenarios {
  with_tool(() => {
    expect run_command("lead") == CommandResult { stdout: at_zero }
    expect run_command(each("lead 3/2", "lead T TRT T"))
      == CommandResult { stdout: "Now 3/2: Dan, Ann, Ben, Cat. 6 moves to 0.\n" }
    expect run_command("lead -inf --names a,b,c,d")
      == CommandResult { stdout: "Now infinity: d, a, b, c. 1 move to 0.\n" }
  })
}

test "a bad tangle or option is refused as show refuses it" with scenarios {
  arguments =
    each("0/0", "TTX", "1 2", "T --names a,b,c", "T --steps -1", "T --size 0", "T --step 3")
  with_tool(() => {
    ran = run_command("lead {arguments}", input: "T\n")
    expect ran == run_command("show {arguments}")
    expect ran.exit_code == 2 and ran.stdout == ""
  })
}

test "blank lines and spaces are ignored, and so is all that follows quit" with scenarios {
  input = each("T", "\n \t\n twist \r\n\n", "\u{a0}t\u{3000}\n", "T\n QUIT \nnonsense\nT\n")
  with_tool(() => {
    expect run_command("lead", input) == CommandResult { stdout: at_zero + at_one }
  })
}

test "a refused line is named, none of its moves are made, and the session goes on" with scenarios {
  jump = "ropes can't jump to a fraction. To aim for one, type goal before it"
  expected = "expected a move such as T, R, T5 or (TRT)5 at"
  (line, message) = each(
    ("TRX", "{expected} \"X\""),
    ("quit now", "{expected} \"quit now\""),
    ("3T", "{expected} \"3T\""),
    ("T\u{1b}[2J", "{expected} \"�[2J\""),
    ("3/2", jump),
    ("-Inf", jump),
    ("0/0", jump),
    ("back", "there are no moves to take back"),
    ("back 1", "{expected} \"back 1\""),
    ("Goal ", "goal needs a tangle, as in goal 3/5 or goal TTRT"),
    ("goal 0/0", "no tangle has the fraction 0/0"),
    ("goal 1/", "expected a fraction such as 3/5, -2 or infinity"),
    ("goal TX", "{expected} \"X\""),
    ("goal3", "{expected} \"goal3\""),
  )
  with_tool(() => {
    expect run_command("lead", input: "\n\n{line}\nT\nquit\n") == CommandResult {
      exit_code: 2,
      stdout: at_zero + at_one,
      stderr: "untangle: line 3: {message}\n",
    }
  })
}

test "each answer appears before the next line is awaited" with scenarios {
  with_tool(() => {
    session = start_command("lead")
    expect becomes_true(1s, () => session.stdout() == at_zero)
    session.type_text("T\n")
    expect becomes_true(1s, () => session.stdout() == at_zero + at_one)
    session.type_text("quit\n")
    expect session.wait_for_exit(1s) == 0
  })
}

test "lost output ends the session, even if its input stays open" with scenarios {
  with_tool(() => {
    session = start_command("lead")
    expect becomes_true(1s, () => session.stdout() == at_zero)
    session.close_output()
    session.type_text(each("T\n", "X\nT\n", "hint\n", "plan\n", "show\n"))
    expect session.wait_for_exit(1s) == 101
    expect session.stderr().ends_with("untangle: couldn't print the answer\n")
  })
}

test "back forgets a line at a time, as far as the start, and leaves the goal" with scenarios {
  with_tool(() => {
    expect_session(
      "lead T",
      input: "TT R\ngoal 2\nT5\nBack\nback\nback\nR",
      output: """
        Now 1: Ann, Cat, Ben, Dan. 2 moves to 0.
        Now -1/3: Dan, Ann, Cat, Ben. 7 moves to 0.
        Now -1/3: Dan, Ann, Cat, Ben. 4 moves to 2.
        Now 14/3: Dan, Cat, Ann, Ben. 15 moves to 2.
        Now -1/3: Dan, Ann, Cat, Ben. 4 moves to 2.
        Now 1: Ann, Cat, Ben, Dan. 1 move to 2.
        Now -1: Dan, Ann, Cat, Ben. 2 moves to 2.
        """,
      refused: [6],
    )
  })
}

test "each refused line gets one message" with scenarios {
  with_tool(() => {
    expect_session(
      "lead",
      input: "TT\n\nTRX\ngoal 0/0\ngoal\nR\n",
      output: """
        Now 0: Ann, Ben, Cat, Dan. That's the goal.
        Now 2: Ann, Ben, Cat, Dan. 5 moves to 0.
        Now -1/2: Dan, Ann, Ben, Cat. 4 moves to 0.
        """,
      refused: [3, 4, 5],
    )
  })
}

test "a goal is shown reduced, however it's typed" with scenarios {
  line = each("goal 2/4", "GOAL\t-1 / -2", " goal  twist, T (TRT)0 RT ")
  with_tool(() => {
    expect_session("lead", line, output: "{at_zero}Now 0: Ann, Ben, Cat, Dan. 4 moves to 1/2.")
  })
}

test "a line of moves that changes nothing is still the one that back forgets" with scenarios {
  line = each("T0", ",", "R4")
  with_tool(() => {
    expect run_command("lead", input: "T\n{line}\nback\nback\n")
      == CommandResult { stdout: at_zero + at_one + at_one + at_one + at_zero }
  })
}

test "hints lead to the goal, and the session goes on from there" with scenarios {
  with_tool(() => {
    expect_session(
      "lead",
      input: "twist\nT\n\n  rotate, t  \nhint\nR\nTT\nhint\nT\nquit\nnonsense\n",
      output: """
        Now 0: Ann, Ben, Cat, Dan. That's the goal.
        Now 1: Ann, Cat, Ben, Dan. 2 moves to 0.
        Now 2: Ann, Ben, Cat, Dan. 5 moves to 0.
        Now 1/2: Dan, Ben, Ann, Cat. 3 moves to 0.
        Next: rotate.
        Now -2: Cat, Dan, Ben, Ann. 2 moves to 0.
        Now 0: Cat, Dan, Ben, Ann. That's the goal.
        Next: nothing.
        Now 1: Cat, Ben, Dan, Ann. 2 moves to 0.
        """,
    )
  })
}

test "plan gives the shortest way to each goal" with scenarios {
  with_tool(() => {
    expect_session("lead 3/2", input: "goal 6/10\nplan\nhint\ngoal TTRT\nplan\n", output: """
      Now 3/2: Dan, Ann, Ben, Cat. 6 moves to 0.
      Now 3/2: Dan, Ann, Ben, Cat. 3 moves to 3/5.
      To reach 3/5: TRT  (3 moves)
      Step  Move    Top left  Top right  Bottom right  Bottom left  Fraction
       now          Dan       Ann        Ben           Cat          3/2
         1  twist   Dan       Ben        Ann           Cat          5/2
         2  rotate  Cat       Dan        Ben           Ann          -2/5
         3  twist   Cat       Ben        Dan           Ann          3/5
      Next: twist.
      Now 3/2: Dan, Ann, Ben, Cat. 5 moves to 1/2.
      To reach 1/2: R TRT R  (5 moves)
      Step  Move    Top left  Top right  Bottom right  Bottom left  Fraction
       now          Dan       Ann        Ben           Cat          3/2
         1  rotate  Cat       Dan        Ann           Ben          -2/3
         2  twist   Cat       Ann        Dan           Ben          1/3
         3  rotate  Ben       Cat        Ann           Dan          -3
         4  twist   Ben       Ann        Cat           Dan          -2
         5  rotate  Dan       Ben        Ann           Cat          1/2
      """)
  })
}

test "a session can start from infinity, and aim for it" with scenarios {
  with_tool(() => {
    expect_session(
      "lead -inf",
      input: "T3\nhint\ngoal 1/0\nplan\n3/2\nR\nplan\n",
      output: """
        Now infinity: Dan, Ann, Ben, Cat. 1 move to 0.
        Now infinity: Dan, Ben, Ann, Cat. 1 move to 0.
        Next: rotate.
        Now infinity: Dan, Ben, Ann, Cat. That's the goal.
        To reach infinity: no moves
        Step  Move    Top left  Top right  Bottom right  Bottom left  Fraction
         now          Dan       Ben        Ann           Cat          infinity
        Now 0: Cat, Dan, Ben, Ann. 1 move to infinity.
        To reach infinity: R  (1 move)
        Step  Move    Top left  Top right  Bottom right  Bottom left  Fraction
         now          Cat       Dan        Ben           Ann          0
           1  rotate  Ann       Cat        Dan           Ben          infinity
        """,
      refused: [5],
    )
  })
}

test "show and plan follow the options, and show ignores the goal" with scenarios {
  with_tool(() => {
    expect_session(
      "lead TT --names 'Jo Ann,Bo,Maximilian,Al' --steps 2",
      input: "R\nT9\nback\ngoal -3\nT\nshow\nplan\n",
      output: """
        Now 2: Jo Ann, Bo, Maximilian, Al. 5 moves to 0.
        Now -1/2: Al, Jo Ann, Bo, Maximilian. 4 moves to 0.
        Now 17/2: Al, Bo, Jo Ann, Maximilian. 27 moves to 0.
        Now -1/2: Al, Jo Ann, Bo, Maximilian. 4 moves to 0.
        Now -1/2: Al, Jo Ann, Bo, Maximilian. 5 moves to -3.
        Now 1/2: Al, Bo, Jo Ann, Maximilian. 4 moves to -3.
        Fraction: 1/2
        To tie:   T T R T  (4 moves)
        To undo:  R TT  (3 moves)

                Al ══╗   ╭── Bo
                     ║ ╭─╯
                     ╚═│═╗
                     ╭─╯ ║
                     │ ╔═╝
                     ╰─║─╮
        Maximilian ════╝ ╰── Jo Ann

        Step  Move    Top left    Top right   Bottom right  Bottom left  Fraction
         now          Al          Bo          Jo Ann        Maximilian   1/2
           1  rotate  Maximilian  Al          Bo            Jo Ann       -2
           2  twist   Maximilian  Bo          Al            Jo Ann       -1
        (use --steps to see more)
         end          Maximilian  Al          Bo            Jo Ann       0
        To reach -3: TRT R  (4 moves)
        Step  Move    Top left    Top right   Bottom right  Bottom left  Fraction
         now          Al          Bo          Jo Ann        Maximilian   1/2
           1  twist   Al          Jo Ann      Bo            Maximilian   3/2
           2  rotate  Maximilian  Al          Jo Ann        Bo           -2/3
        (use --steps to see more)
         end          Bo          Maximilian  Jo Ann        Al           -3
        """,
    )
  })
}

test "a goal that's 10^21 moves away is answered" with scenarios {
  with_tool(() => {
    expect_session(
      "lead 1000000000000000000000 --steps 2",
      input: "goal 999999999999999999999\ngoal 1\nplan\nR (TRT)999999999999999999999 R\n",
      output: """
        Now 1000000000000000000000: Ann, Ben, Cat, Dan. 2999999999999999999999 moves to 0.
        Now 1000000000000000000000: Ann, Ben, Cat, Dan. 5 moves to 999999999999999999999.
        Now 1000000000000000000000: Ann, Ben, Cat, Dan. 2999999999999999999999 moves to 1.
        To reach 1: R (TRT)999999999999999999999 R  (2999999999999999999999 moves)
        Step  Move    Top left  Top right  Bottom right  Bottom left  Fraction
         now          Ann       Ben        Cat           Dan          1000000000000000000000
           1  rotate  Dan       Ann        Ben           Cat          -1/1000000000000000000000
           2  twist   Dan       Ben        Ann           Cat          999999999999999999999/1000000000000000000000
        (use --steps to see more)
         end          Dan       Ben        Cat           Ann          1
        Now 1: Dan, Ben, Cat, Ann. That's the goal.
        """,
    )
  })
}

test "the help lists the lines" with scenarios {
  word = each("MOVES", "back", "goal TANGLE", "hint", "plan", "show", "quit")
  with_tool(() => {
    expect run_command("lead --help").stdout.contains("\n{word}  ")
  })
}

type Line =
  | moves(FewCalls)
  | goal(FewCalls)
  | mistyped(FewCalls)
  | blank
  | back
  | hint
  | plan
  | show

type Lines = List<Line> where it.size <= 15

fn Line.typed(self) -> Text {
  match self {
    :moves(calls) => letters_of(calls)
    :goal(calls) => "goal {letters_of(calls)}"
    :mistyped(calls) => "{letters_of(calls)}X"
    :blank => " "
    :back => "back"
    :hint => "hint"
    :plan => "plan"
    :show => "show"
  }
}

// A plain session, which keeps what was typed and plays it all again for each answer.
type PlainSession { start: Text, lines: List<Text> = [], goal: Text = "" }

fn PlainSession.letters(self) -> Text { @start + @lines.join("") }

// route.tests checks this against a search.
fn PlainSession.way(self) -> Text {
  spelled_out(notation.format_moves(route.between(tangle(@letters()), tangle(@goal))))
}

fn PlainSession.status(self) -> Text {
  game = game_after(@letters())
  goal = game_after(@goal).fraction()
  remaining = if game.fraction() == goal {
    "That's the goal"
  } else {
    "{@way().size.with_noun("move", "moves")} to {goal}"
  }

  "Now {game.fraction()}: {game.people.join(", ")}. {remaining}.\n"
}

fn PlainSession.plan(self, steps: Int) -> Text {
  way = @way()
  goal = game_after(@goal).fraction()
  described = if way == "" {
    "no moves"
  } else {
    "{written_out(way)}  ({way.size.with_noun("move", "moves")})"
  }

  rows = table_of_steps(game_after(@letters()), way, goal, steps)
  "To reach {goal}: {described}\n{rows.join("\n")}\n"
}

test "any session agrees with the plain one" (start: FewCalls, lines: Lines, steps: SmallCount)
    with scenarios {
  options = "--names a,b,c,d --steps {steps} --size 3" + each("", " --home")
  with_tool(() => {
    var session = PlainSession { start: letters_of(start) }, refused = List<Int>()
    var output = session.status()
    for at, line in lines {
      match line {
        :moves(calls) => session.lines.push(letters_of(calls))
        :goal(calls) => session.goal = letters_of(calls)
        :mistyped(_) => refused.push(at + 1)
        :back => if session.lines.pop() is none { refused.push(at + 1) }
        :blank => {}
        :hint => output += "Next: {session.way().char_list().first().map(letter => name_of(letter)) else "nothing"}.\n"
        :plan => output += session.plan(steps)
        :show => output += run_command("show {session.letters()} {options}").stdout
      }

      if line is :moves(_) | :goal(_) | :back and not refused.has(at + 1) {
        output += session.status()
      }
    }

    input = lines.map(line => line.typed()).join("\n")
    expect_session("lead {session.start} {options}", input, output.trim_suffix("\n"), refused)
  })
}

test "show in a session ties a target as the show command does" with scenarios {
  with_tool(() => {
    shown = run_command("lead 3/2", input: "R\nshow").stdout.lines()[2..].join("\n")
    expect "{shown}\n" == run_command("show 'T (TRT) T R'").stdout
  })
}

test "any line is answered or refused, and the session goes on" (line: List<u8>) with scenarios {
  if line.has('\n') { return }
  with_tool(() => {
    ran = run_command("lead", input: concat([each("", "goal "), line, "\nhint\n"]))
    expect ran.stdout.contains("\nNext: ") or line.trim().equals_no_case_ascii("quit")
    expect (ran.exit_code, ran.stderr.lines().size) is (0, 0) | (2, 1)
  })
}
