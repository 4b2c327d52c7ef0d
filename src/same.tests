import server/scenarios { CommandResult, run_command }
import ./helpers { CountedWords, typed }
import ./plain { game_after, spelled_out }
import ./tool { expect_verdict, with_tool }

test "same compares reduced fractions" with scenarios {
  with_tool(() => {
    expect run_command(each("same TTRT 2/4", "same 'twist, twist, rotate, twist' 2/4"))
      == CommandResult { stdout: "The same tangle: both are 1/2.\n" }
    expect run_command("same TRTRTR ''")
      == CommandResult { stdout: "The same tangle: both are 0.\n" }
    expect run_command("same RTT -1/0")
      == CommandResult { stdout: "The same tangle: both are infinity.\n" }
    expect run_command(each("same TR RT", "same TR -inf")) == CommandResult {
      exit_code: 1,
      stdout: "Different tangles: the first is -1, and the second is infinity.\n",
    }
  })
}

// Each sequence is compared with another, and with itself after moves that change nothing.
test "same agrees with the plain game" (first: CountedWords, second: CountedWords) with scenarios {
  [fraction, other] = [first, second].map(words => game_after(spelled_out(typed(words))).fraction())
    else panic("there are two")
  with_tool(() => {
    expect_verdict(typed(first), fraction, typed(second), other)
    expect_verdict(typed(first), fraction, "{typed(first)} TRTRTR", fraction)
    expect_verdict(fraction, fraction, typed(second), other)
    expect_verdict(typed(first), fraction, fraction, fraction)
  })
}

test "same tells apart fractions that 64 bits would confuse" with scenarios {
  (first, second) = each(
    ("18446744073709551617", "1"),
    ("1/18446744073709551616", "infinity"),
    ("1/18446744073709551616", "0"),
    ("-1/18446744073709551617", "-1"),
    ("18446744073709551617/18446744073709551616", "1"),
  )
  with_tool(() => expect_verdict(first, first, second, second))
}
