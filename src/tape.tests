// These tests run the real main, with --tape, on a simulated machine.
import server/scenarios { CommandResult, run_command }
import ./paper { blanks }
import ./samples { house, one_flight, porch }
import ./tool { with_tool }

fn expect_tables(args: Str, input: Str, expected: Str) {
  with_tool(() => {
    expect run_command(args, input: input) == CommandResult { stdout: "{expected}\n" }
  })
}

test "the porch's packing is given in sixteenths" with scenarios {
  expect_tables("--tape", porch, """
    1 workable layout, in inches (~ means rounded)

    Layout  Steps    Rise   Going  Thickest packing  Range of rise
    1       4 + 3  ~7 1/8  10 3/4            ~11/16  only ~7 1/8

    Layout 1: 7 steps of exactly 7 1/7 in, going 10 3/4, stride ~25 1/16

    Level   Height  Packing  Finish   Finished
    Path       -40        0       0        -40
    Turn   -13 1/8   ~11/16       1  ~-11 7/16
    Porch    9 1/4        0     3/4         10

    Flight  Steps  Length  Available
    Front       4  32 1/4         36
    Side        3  21 1/2     21 1/2

    Marks, to the nearest 1/16 in. Heights are from the baseline.

    Flight  Step  Structure   Finished   Along
    Front      1    -33 7/8    -32 7/8       0
               2  -26 11/16  -25 11/16  10 3/4
               3   -19 9/16   -18 9/16  21 1/2
               4   -12 7/16   -11 7/16  32 1/4  Turn
    Side       5    -5 5/16    -4 5/16       0
               6      1 7/8      2 7/8  10 3/4
               7      9 1/4         10  21 1/2  Porch
    """)
}

test "any layout can be shown, to half a millimetre" with scenarios {
  expect_tables("--tape --layout 2", house, """
    2 workable layouts, in millimetres (~ means rounded)

    Layout  Steps  Rise  Going  Thickest packing  Range of rise
    1       8 + 7  ~175    265             ~11.5  ~175 to ~175
    2       9 + 8  ~154  278.5                ~1  ~154 to ~154.5

    Layout 2: 17 steps of exactly 154 4/17 mm, going 278.5, stride ~587

    Level         Height  Packing  Finish  Finished
    Hall               0        0      20        20
    Half landing    1385       ~1      22     ~1408
    First floor     2630        0      12      2642

    Flight  Steps  Length  Available
    Lower       9    2228       2250
    Upper       8  1949.5       1950

    Marks, to the nearest 0.5 mm. Heights are from the baseline.

    Flight  Step  Structure  Finished   Along
    Lower      1        149       174       0
               2      303.5     328.5   278.5
               3      457.5     482.5     557
               4        612       637   835.5
               5        766       791    1114
               6      920.5     945.5  1392.5
               7     1074.5    1099.5    1671
               8       1229      1254  1949.5
               9       1386      1408    2228  Half landing
    Upper     10     1537.5    1562.5       0
              11     1691.5    1716.5   278.5
              12       1846      1871     557
              13       2000      2025   835.5
              14     2154.5    2179.5    1114
              15     2308.5    2333.5  1392.5
              16       2463      2488    1671
              17       2630      2642  1949.5  First floor
    """)
}

test "the columns that repeat the file aren't rounded, and nor is the exact rise" with scenarios {
  input = """
    units in
    rise 6 1/2 to 7 1/2
    going 10.2 to 11
    level Yard: height -21 3/32
    flight Low: length 20.4, finish 1
    level Step: height -0.72, pack 1/2, finish 0.7
    flight High: length 14.3, finish 1
    level Deck: height 13 1/16, finish 1
    """
  expect_tables("--tape", input, """
    1 workable layout, in inches (~ means rounded)

    Layout  Steps     Rise     Going  Thickest packing  Range of rise
    1       3 + 2  ~7 1/16  ~10 3/16                ~0  only ~7 1/16

    Layout 1: 5 steps of exactly 7 1/32 in, going ~10 3/16, stride ~24 1/4

    Level    Height  Packing  Finish   Finished
    Yard   -21 3/32        0       0  ~-21 1/16
    Step      -0.72       ~0     0.7          0
    Deck    13 1/16        0       1    14 1/16

    Flight  Steps    Length  Available
    Low         3   ~20 3/8       20.4
    High        2  ~10 3/16       14.3

    Marks, to the nearest 1/16 in. Heights are from the baseline.

    Flight  Step  Structure  Finished    Along
    Low        1   -15 1/16  -14 1/16        0
               2         -8        -7  10 3/16
               3     -11/16         0   20 3/8  Step
    High       4     6 1/16    7 1/16        0
               5    13 1/16   14 1/16  10 3/16  Deck
    """)
}

test "a coarse graduation rounds a midway height up, below the baseline too" with scenarios {
  input = """
    rise 160 to 200
    going 220 to 260
    marks 5
    level Cellar: height -1062.5
    flight Low: length 700
    level Turn: height -539, pack 30
    flight High: length 700
    level Hall: height -12.5, pack 10
    """
  expect_tables("--tape", input, """
    1 workable layout, in millimetres (~ means rounded)

    Layout  Steps  Rise  Going  Thickest packing  Range of rise
    1       3 + 3   175    240                ~0  175 to ~175

    Layout 1: 6 steps of exactly 175 mm, going 240, stride 590

    Level    Height  Packing  Finish  Finished
    Cellar  -1062.5        0       0    ~-1060
    Turn       -539       ~0       0     ~-535
    Hall      -12.5        0       0      ~-10

    Flight  Steps  Length  Available
    Low         3     480        700
    High        3     480        700

    Marks, to the nearest 5 mm. Heights are from the baseline.

    Flight  Step  Structure  Finished  Along
    Low        1       -885      -885      0
               2       -710      -710    240
               3       -535      -535    480  Turn
    High       4       -360      -360      0
               5       -185      -185    240
               6        -10       -10    480  Hall
    """)
}

// Returns the reason that's given with --tape for a stair that has no layout.
fn reason_for(input: Str) -> Text {
  run = run_command("--tape", input: input)
  expect run.exit_code == 1 and run.stdout == ""
  blanks(run.stderr, "equal-steps: _\nTry --remedies.\n")[0]
}

const disagreeing = """
  units in
  rise 6 1/2 to 7 3/4
  going 10 to 11
  level Path: height 0
  flight Lower: length 60
  level Turn: height 34
  flight Upper: length 60
  level Door: height 71 1/4
  """

test "flights that disagree have their rises in sixteenths" with scenarios {
  with_tool(() => {
    expect reason_for(disagreeing) == """
      no layout works: flights 'Lower' and 'Upper' disagree.

      On its own, each could have:

      Flight  Steps  Range of rise
      Lower       5  only ~6 13/16
      Upper       5  only ~7 7/16

      They have no rise in common.
      """
  })
}

test "a flight that falls between two counts has its rises rounded" with scenarios {
  with_tool(() => {
    input = one_flight("rise 170 to 185; going 230 to 300; marks 0.5", "3000", "1142")
    expect reason_for(input) == """
      no layout works.

      Flight 'Main' has no whole count of steps with a rise of 170 to 185.
        6 steps: only ~190.5
        7 steps: only ~163
      """
    expect reason_for(input.replace("170 to", "170.1 to")).contains("a rise of 170.1 to 185.")
  })
}

test "a limit that was typed is quoted exactly" with scenarios {
  with_tool(() => {
    expect reason_for(one_flight("units in; rise 7 to 7.72; going 10 to 11", "60", "24"))
      .ends_with("with a rise of 7 to 7.72.\n  3 steps: only 8\n  4 steps: only 6")
  })
}

fn with_stride(rise: Str, stride: Str) -> Text {
  one_flight("units in; rise {rise}; going 10 to 11; stride {stride}", "60", "23")
}

test "an end that's worked out from the stride is still rounded" with scenarios {
  with_tool(() => {
    expect reason_for(with_stride("6.53 to 7 3/4", "22 to 25.1")) == """
      no layout works.

      Flight 'Main' has no whole count of steps with a rise of 6.53 to ~7 9/16, which is all that your stride and going leave.
        3 steps: only ~7 11/16, too high for the stride
        4 steps: only 5 3/4, too low for the rise
      """
  })
}

test "a stride that leaves only a limit that was typed doesn't round it" with scenarios {
  with_tool(() => {
    expect reason_for(with_stride("6.53 to 7.2", "22 to 23.06")).contains("a rise of only 6.53,")
    expect reason_for(with_stride("6.53 to 7.2", "25.4 to 26")).contains("a rise of only 7.2,")
  })
}

test "the two lengths of a flight that's too short aren't rounded" with scenarios {
  with_tool(() => {
    expect reason_for(one_flight("rise 150 to 190; going 230.2 to 300", "230.1", "340"))
      .ends_with("Flight 'Main' needs a length of 231 for 2 steps, but has 230.1.")
  })
}

test "rises that share a graduation are given in decimals" with scenarios {
  with_tool(() => {
    expect reason_for("""
      units in
      rise 7 to 7 1/2
      going 10 to 11
      level Path: height 0
      flight Lower: length 130
      level Turn: height 77 5/8
      flight Upper: length 130
      level Door: height 162 1/4
      """)
      .contains("Lower      11  only ~7.057\nUpper      12  only ~7.052\n")
  })
}

test "a rise that would round to a limit is given in decimals, with the rest" with scenarios {
  with_tool(() => {
    expect reason_for(one_flight("rise 180 to 190; going 230 to 300", "1000", "571"))
      .ends_with("of 180 to 190.\n  3 steps: only ~190.333\n  4 steps: only 142.75")
  })
}

test "so is one that would round to an end that's worked out from the stride" with scenarios {
  with_tool(() => {
    input = one_flight("rise 170 to 195; going 230 to 240; stride 580 to 610.5", "1000", "571")
    expect reason_for(input) == """
      no layout works.

      Flight 'Main' has no whole count of steps with a rise of 170 to 190.25, which is all that your stride and going leave.
        3 steps: only ~190.333, too high for the stride
        4 steps: only 142.75, too low for the rise and the stride
      """
  })
}

test "the ends of a range in a failure don't look the same" with scenarios {
  with_tool(() => {
    expect reason_for(one_flight("rise 180 to 190; going 230 to 300", "1000", "600, pack 1"))
      .ends_with("3 steps: 200 to ~200.333\n  4 steps: 150 to 150.25")
  })
}

test "those decimals are within half a graduation, however fine it is" with scenarios {
  with_tool(() => {
    input = """
      rise 170 to 185
      going 230 to 300
      marks 0.0005
      level Hall: height 0
      flight Lower: length 1000
      level Turn: height 525.00125
      flight Upper: length 1000
      level Top: height 1050.003
      """
    expect run_command("", input: input).stderr
      .contains("only ~175\nUpper       3  only ~175.001\n")
    expect reason_for(input).contains("only ~175.0004\nUpper       3  only ~175.0006\n")
  })
}

test "--tape can be given with --remedies" with scenarios {
  with_tool(() => {
    run = run_command("--tape --remedies", input: disagreeing)
    expect run.exit_code == 1 and run.stderr == "equal-steps: {reason_for(disagreeing)}\n"
    expect run.stdout == """
      Any one of these would give a layout:

      1. pack 'Turn' 1 5/8 more; steps 5 + 5
        level Turn: height 34, pack 1 5/8, finish 0

      2. cut 'Turn' by 5 1/2; steps 4 + 6
        level Turn: height 28 1/2, pack 5 1/2, finish 0

      """
  })
}

test "a remedy's lines aren't rounded, so that they can be typed in" with scenarios {
  with_tool(() => {
    input = disagreeing.replace("height 34", "height 34.01, pack 0.02")
    expect run_command("--tape --remedies", input: input).stdout
      .contains("\n  level Turn: height 34.01, pack 1.645, finish 0\n")
  })
}

test "a refusal isn't rounded" with scenarios {
  with_tool(() => {
    input = """
      units in
      rise 7.01 to 7 3/4
      going 10 to 11
      level Path: height 0
      flight Stone: length 60, finish 7.02
      level Door: height 29
      """
    expect run_command("--tape", input: input) == CommandResult {
      exit_code: 2,
      stderr: "equal-steps: flight 'Stone' has a finish of 7.02, which is thicker than the lowest rise, 7.01\n",
    }
  })
}
