// These tests run the real main on a simulated machine.
import server/scenarios { CommandResult, run_command }

fn with_tool(scene: fn()) { scenarios.run(main, autostart: false, scene) }

fn expect_start(arguments: Str, start: Str) {
  ran = run_command(arguments)
  expect ran.exit_code == 0 and ran.stderr == ""
  expect ran.stdout.first_bytes(start.size) == start
}

test "show gives the fraction, and the moves that tie and undo it" with scenarios {
  with_tool(() => {
    expect_start(
      "show T T R T",
      "Fraction: 1/2\nTo tie:   T T R T  (4 moves)\nTo undo:  R TT  (3 moves)\n",
    )
    expect_start(
      "show -4/2",
      "Fraction: -2\nTo tie:   T TRT R  (5 moves)\nTo undo:  TT  (2 moves)\n",
    )
    expect_start(
      "show infinity",
      "Fraction: infinity\nTo tie:   R  (1 move)\nTo undo:  R  (1 move)\n",
    )
    expect_start("show 0", "Fraction: 0\nTo tie:   no moves\nTo undo:  no moves\n")
  })
}

test "same compares reduced fractions" with scenarios {
  with_tool(() => {
    expect run_command("same TTRT 2/4")
      == CommandResult { stdout: "The same tangle: both are 1/2.\n" }
    expect run_command("same TRTRTR ''")
      == CommandResult { stdout: "The same tangle: both are 0.\n" }
    expect run_command("same RTT -1/0")
      == CommandResult { stdout: "The same tangle: both are infinity.\n" }
    expect run_command("same TR RT") == CommandResult {
      exit_code: 1,
      stdout: "Different tangles: the first is -1, and the second is infinity.\n",
    }
  })
}

test "a mistake exits with 2, and prints no answer" with scenarios {
  with_tool(() => {
    expect run_command("show TTX") == CommandResult {
      exit_code: 2,
      stderr: "untangle: expected a move such as T, R, T5 or (TRT)5 at \"X\"\n",
    }

    expect run_command("same T 0/0")
      == CommandResult { exit_code: 2, stderr: "untangle: no tangle has the fraction 0/0\n" }
    misused = run_command(
      each(
        "",
        "show",
        "same T",
        "same T T T",
        "knot T",
        "show T --names a,b,c",
        "show T --steps -1",
      )
    )
    expect misused.exit_code == 2 and misused.stdout == ""
  })
}

fn expect_end(arguments: Str, lines: Str) {
  ran = run_command(arguments)
  expect ran.exit_code == 0 and ran.stderr == ""
  expect ran.stdout.last_bytes(lines.size + 1) == "{lines}\n"
}

test "show lists where everyone stands after each undoing move" with scenarios {
  with_tool(
    () => expect_end(
      "show TTRT --names Alexandria,Bo,美咲,Di",
      """
        Step  Move    Top left    Top right   Bottom right  Bottom left  Fraction
         now          Di          Bo          Alexandria    美咲         1/2
           1  rotate  美咲        Di          Bo            Alexandria   -2
           2  twist   美咲        Bo          Di            Alexandria   -1
           3  twist   美咲        Di          Bo            Alexandria   0
        """,
    )
  )
}

test "a long list of steps skips to its end" with scenarios {
  with_tool(
    () => expect_end(
      "show T1000 --steps 2",
      """
        Step  Move    Top left  Top right  Bottom right  Bottom left  Fraction
         now          Ann       Ben        Cat           Dan          1000
           1  rotate  Dan       Ann        Ben           Cat          -1/1000
           2  twist   Dan       Ben        Ann           Cat          999/1000
        (use --steps to see more)
         end          Ben       Ann        Cat           Dan          0
        """,
    )
  )
}

// A plain model of the game, which makes one move at a time on small numbers.
type Game { top: Int = 0, bottom: Int = 1, people: List<Text> = ["Ann", "Ben", "Cat", "Dan"] }

fn Game.play(edit self, move: Str) {
  match move {
    "twist" => {
      @top += @bottom
      @people.swap(1, 2)
    }
    "rotate" => {
      swap(edit @top, edit @bottom)
      @top = -@top
      last = @people.remove(3)
      @people.insert(0, last)
    }
    else => panic("{move} isn't a permitted move")
  }
}

fn Game.row(self) -> Text {
  (top, bottom) = if @bottom < 0 { (-@top, -@bottom) } else { (@top, @bottom) }
  fraction = if bottom == 0 { "infinity" } else if bottom == 1 { "{top}" } else { "{top}/{bottom}" }
  "{@people.join(" ")} {fraction}"
}

type Calls = List<Bool> where it.size <= 40

test "following the printed steps unties the ropes" (are_twists: Calls) with scenarios {
  calls: List<Text> = are_twists.map(is_twist => if is_twist { "twist" } else { "rotate" })
  with_tool(() => {
    var game = Game {}
    for call in calls { game.play(call) }

    printed = run_command("show '{calls.join(" ")}' --steps 200").stdout
    (_, some(steps)) = printed.cut_text("Fraction\n") else panic("there's no table")
    for at, line in steps.lines() {
      words = line.words().list()
      if at > 0 { game.play(words[1]) }
      expect words.last_items(5).join(" ") == game.row()
    }

    expect game.top == 0
  })
}
