import server/scenarios { CommandResult, run_command }
import ./tool { expect_end, with_tool }

test "show lists 40 steps and draws 10 crossings each way, unless it's told otherwise"
    with scenarios {
  with_tool(() => {
    tangle = each("-41", "1/41")
    expect run_command("show {tangle}")
      == run_command("show {tangle} --names Ann,Ben,Cat,Dan --steps 40 --size 10")
  })
}

test "the help gives each option, with its range and its default" with scenarios {
  with_tool(() => {
    expect_end(
      "show --help",
      """
          --names A,B,C,D  who starts where, clockwise from the top left (Ann,Ben,Cat,Dan by default)
          --steps N        list up to N undoing moves one by one (0 to 1000000) (40 by default)
          --size N         draw up to N crossings across, and N down (1 to 500) (10 by default)
          --home           end show's undoing with the first person back at the top left
          -h, --help
        """,
    )
  })
}

test "--names says what it takes when it's refused" with scenarios {
  with_tool(() => {
    expect run_command("show T --names a,b,c") == CommandResult {
      exit_code: 2,
      stderr: "untangle: --names: has to be four different names, with commas between them (see --help)\n",
    }
  })
}
