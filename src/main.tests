// These tests are about the command line itself. Each command has its own beside its code.
import server/scenarios { CommandResult, run_command }
import ./helpers { Count }
import ./plain { Value }
import ./tool { expect_show, expect_start, expect_verdict, with_tool }

test "a mistake exits with 2, and prints no answer" with scenarios {
  with_tool(() => {
    expect run_command("show TTX") == CommandResult {
      exit_code: 2,
      stderr: "untangle: expected a move such as T, R, T5 or (TRT)5 at \"X\"\n",
    }

    expect run_command("same T 0/0")
      == CommandResult { exit_code: 2, stderr: "untangle: no tangle has the fraction 0/0\n" }
    misused = run_command(
      each(
        "",
        "show",
        "same T",
        "same T T T",
        "knot T",
        "show T --names a,b,c",
        "show T --steps -1",
        "show T --steps 1000001",
        "show T --size 0",
        "show T --size 501",
        "show T1 2",
        "show 1 2",
      )
    )
    expect misused.exit_code == 2 and misused.stdout == ""
  })
}

test "a mistyped option is named, and help is given when it's asked for" with scenarios {
  with_tool(() => {
    expect run_command("show -inf --step 3") == CommandResult {
      exit_code: 2,
      stderr: "untangle: unknown option --step. Did you mean --steps? (see --help)\n",
    }

    expect_start("--help", "usage: untangle COMMAND\n")
    expect_start(each("show -h", "help show"), "usage: untangle show [options] TANGLE...\n")
  })
}

// A rotation takes 0 to -1/0, so a leader may well write it with its sign.
test "minus infinity is infinity" with scenarios {
  with_tool(() => {
    expect run_command("same R -inf")
      == CommandResult { stdout: "The same tangle: both are infinity.\n" }
  })
}

test "any fraction can have a sign, however it's spelled and wherever it's typed" (
  top: u8,
  bottom: Count,
) with scenarios {
  if top == 0 and bottom == 0 { return }
  (sign, factor) = each(("", 1), ("+", 1), ("-", -1))
  (spelling, value) = each(
    ("{top}/{bottom}", Value.of(factor * top, bottom)),
    ("{top}", Value.of(factor * top, 1)),
    ("infinity", Value.of(factor, 0)),
    ("Inf", Value.of(factor, 0)),
    ("∞", Value.of(factor, 0)),
  )
  fraction = value.in_lowest_terms()
  with_tool(() => {
    _ = expect_show(sign + spelling, fraction, steps: 1, size: 1)
    expect_verdict(sign + spelling, fraction, "T", "1")
    expect_verdict("R", "infinity", sign + spelling, fraction)
  })
}
