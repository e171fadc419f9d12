// These tests run the real main, with --remedies, on a simulated machine.
import server/scenarios { run_command }
import ./main

fn with_tool(scene: fn()) { scenarios.run(main.main, autostart: false, scene) }

fn expect_advice(input: Str, expected: Str) {
  with_tool(() => {
    run = run_command("--remedies", input: input)
    expect run.exit_code == 1 and run.stdout == "{expected}\n"
    expect run.stderr.starts_with("equal-steps: no layout works")
  })
}

test "a landing is packed alone, and then cut alone" with scenarios {
  input = """
    rise 150 to 190
    going 230 to 300
    level Hall: height 0, finish 20
    flight Lower: length 2000, finish 25
    level Turn: height 1360, pack 15, finish 20
    flight Upper: length 1700, finish 25
    level Top: height 2625, finish 20
    """
  expect_advice(input, """
    Any one of these would give a layout:

    1. pack 'Turn' 15 more; steps 9 + 8
      level Turn: height 1360, pack 30, finish 20

    2. cut 'Turn' by 48; steps 8 + 8
      level Turn: height 1312, pack 63, finish 20
    """)
}

test "landings are packed together, and then cut or packed" with scenarios {
  input = """
    rise 150 to 190
    going 230 to 300
    stride 580 to 650
    marks 0.5
    level Hall: height 0, finish 20
    flight A: length 1100, finish 25
    level Low: height 720, pack 10, finish 20
    flight B: length 1700, finish 25
    level High: height 1750, pack 10, finish 20
    flight C: length 1200, finish 25
    level Top: height 2655, finish 20
    """
  expect_advice(input, """
    Any one of these would give a layout:

    1. pack 'Low' 100 more, pack 'High' 65.5 more; steps 5 + 6 + 5
      level Low: height 720, pack 110, finish 20
      level High: height 1750, pack 75.5, finish 20

    2. cut 'Low' by 12, pack 'High' 10 more; steps 4 + 6 + 5
      level Low: height 708, pack 22, finish 20
      level High: height 1750, pack 20, finish 20
    """)
}

test "a remedy in inches is given in fractions" with scenarios {
  input = """
    units in
    rise 6 to 7 3/4
    going 10 to 12
    level Path: height -40
    flight Front: length 36, finish 1
    level Turn: height -13 1/8, pack 1/2, finish 1
    flight Side: length 21 1/2, finish 1
    level Porch: height 9 1/4, finish 3/4
    """
  expect_advice(input, """
    Any one of these would give a layout:

    1. pack 'Turn' 1/4 more; steps 4 + 3
      level Turn: height -13 1/8, pack 3/4, finish 1
    """)
}

test "a flight is lengthened, and each limit is widened" with scenarios {
  input = """
    rise 150 to 190
    going 230 to 300
    level Hall: height 0
    flight Main: length 2900, finish 25
    level Top: height 2600
    """
  expect_advice(input, """
    Any one of these would give a layout:

    1. lengthen 'Main' by 90; steps 14
      flight Main: length 2990, finish 25

    2. widen rise by 10; steps 13
      rise 150 to 200

    3. widen going by 7; steps 14
      going 223 to 300
    """)
}

test "the lowest rise isn't taken under a flight's finish" with scenarios {
  input = """
    rise 150 to 160
    going 230 to 300
    level Yard: height 0
    flight Stone: length 1000, finish 148
    level Door: height 441
    """
  expect_advice(input, "No remedy found.")
}

test "a landing isn't cut down to the level beneath it" with scenarios {
  input = """
    rise 150 to 190
    going 230 to 300
    level Hall: height 0
    flight Lower: length 0
    level Step: height 20, finish 175
    flight Upper: length 700
    level Top: height 700
    """
  expect_advice(input, "No remedy found.")
}
