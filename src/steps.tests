import server/scenarios
import ./tool { expect_end, with_tool }

test "show lists where everyone stands after each undoing move" with scenarios {
  with_tool(
    () => expect_end(
      "show TTRT --names Alexandria,Bo,美咲,Di",
      """
        Step  Move    Top left    Top right   Bottom right  Bottom left  Fraction
         now          Di          Bo          Alexandria    美咲         1/2
           1  rotate  美咲        Di          Bo            Alexandria   -2
           2  twist   美咲        Bo          Di            Alexandria   -1
           3  twist   美咲        Di          Bo            Alexandria   0
        """,
    )
  )
}

test "the table's columns make room for its longest step number" with scenarios {
  with_tool(
    () => expect_end(
      "show -10000 --steps 10000",
      """
         9999  twist   Ann       Dan        Ben           Cat          -1
        10000  twist   Ann       Ben        Dan           Cat          0
        """,
    )
  )
}

test "a long list of steps skips to its end" with scenarios {
  with_tool(
    () => expect_end(
      "show T1000 --steps 2",
      """
        Step  Move    Top left  Top right  Bottom right  Bottom left  Fraction
         now          Ann       Ben        Cat           Dan          1000
           1  rotate  Dan       Ann        Ben           Cat          -1/1000
           2  twist   Dan       Ben        Ann           Cat          999/1000
        (use --steps to see more)
         end          Ben       Ann        Cat           Dan          0
        """,
    )
  )
}
