import server/scenarios { CommandResult, run_command, start_command }
import ./tool { at_one, at_zero, expect_session, with_tool }

test "a line that isn't UTF-8 is refused like any other" with scenarios {
  with_tool(() => {
    ran = run_command("lead", input: ['R', 0xff, '\n', 'T'])
    expect ran.exit_code == 2 and ran.stdout == at_zero + at_one
    expect ran.stderr.starts_with("untangle: line 1: ") and ran.stderr.lines().size == 1
  })
}

test "a long line is taken whole from a pipe" with scenarios {
  with_tool(() => {
    expect run_command("lead", input: "T".repeat(5000) + "\n")
      == CommandResult { stdout: "{at_zero}Now 5000: Ann, Ben, Cat, Dan. 14999 moves to 0.\n" }
  })
}

// A line is one of these, and then spaces up to its size.
const openings: List<List<u8>> = [
  concat([""]),
  concat(["TTR"]),
  concat(["goal 3/5"]),
  concat(["back"]),
  concat(["quit"]),
  concat(["X"]),
  concat(["\u{feff}T"]),
  concat(["T", "\u{3000}".repeat(1000)]),
  [0xff, 0xff],
]

fn line_of(opening: [u8], size: Int) -> List<u8> {
  concat([opening, " ".repeat(size - opening.size)])
}

test "a terminal's line is refused whole if it may have been cut, and else is like a pipe's"
    with scenarios {
  size = each(4093, 4094, 4095, 4096, 9000)
  line = line_of(each(openings), size)
  (earlier, number) = each(("", 1), ("T\n", 2))
  later = each("", "\nT\nback\nback\n")
  with_tool(() => {
    ran = run_command("lead", input: concat([earlier, line, later]), has_terminal: true)
    if size < 4095 {
      expect ran == run_command("lead", input: concat([earlier, line, later]))
      return
    }

    without = run_command("lead", input: earlier + later)
    (message, others) = ran.stderr.cut('\n')
    expect ran.exit_code == 2 and ran.stdout == without.stdout and others == without.stderr
    expect message.starts_with("untangle: line {number}: ")
    expect ["too long", "split", "pipe"].all(words => message.contains(words))
  })
}

test "only the input's being a terminal limits a line" with scenarios {
  input = "T".repeat(5000) + "\nquit\n"
  with_tool(() => {
    piped_in = start_command("lead", piped_input: input.bytes, has_terminal: true)
    expect piped_in.wait_for_exit(1s) == 0 and piped_in.stdout().contains("Now 5000:")

    piped_out = start_command("lead", has_piped_output: true, has_terminal: true)
    piped_out.type_text(input)
    expect piped_out.wait_for_exit(1s) == 2 and piped_out.stdout() == at_zero
  })
}

test "a byte order mark is skipped at the start of the input, and only there" with scenarios {
  with_tool(() => {
    expect_session("lead", "\u{feff}T\r\n\u{feff}T\n", (at_zero + at_one).trim_end(), refused: [2])
  })
}

test "a file with a byte order mark and CRLF is read line for line" with scenarios {
  with_tool(() => {
    expect_session(
      "lead",
      input: "\u{feff}T\r\nT0\r\n,\r\nback\r\nback\r\nback\r\nback\r\n",
      output: (at_zero + at_one.repeat(5) + at_zero).trim_end(),
      refused: [7],
    )
  })
}
