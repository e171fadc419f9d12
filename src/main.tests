// These tests run the real main on a simulated machine.
import server/scenarios { CommandResult, run_command, write_file }
import ./samples { house, house_limits, one_flight, porch, tower, usual_request }
import ./tool { with_tool }

const house_output: Str = embed "../examples/house.out"
const porch_output: Str = embed "../examples/porch.out"
const tower_output: Str = embed "../examples/tower.out"

fn refusal(code: u8, message: Str) -> CommandResult {
  CommandResult { exit_code: code, stderr: "equal-steps: {message}\n" }
}

test "a stair is read from a file or from standard input" with scenarios {
  with_tool(() => {
    expect run_command("house") == CommandResult { stdout: house_output }
    expect run_command("", input: porch) == CommandResult { stdout: porch_output }
  })
}

test "any layout can be marked out, whether or not it's listed" with scenarios {
  with_tool(() => {
    output = run_command("house --layout 2 --list 1").stdout
    expect output.contains("~175.133\nand 1 more, which --list shows\n")
    expect output.contains(
      "Layout 2: 17 steps of exactly 154 4/17 mm, going 278.5, stride ~586.971"
    )
    expect output.ends_with("  17       2630      2642  1949.5  First floor\n")
    expect run_command("house --layout 3") == refusal(2, "there's no layout 3: the last is 2")
  })
}

const tie = """
  rise 150 to 190
  going 230 to 300
  level Hall: height 0
  flight Lower: length 900
  level Turn: height 170, pack 200
  flight Upper: length 900
  level Top: height 540
  """

test "of two layouts with one rise, the second has more steps lower down" with scenarios {
  with_tool(() => {
    write_file("tie.stair", tie)
    expect run_command("tie.stair --list 1 --layout 2") == CommandResult {
      stdout: """
        2 workable layouts, in millimetres (~ means rounded)

        Layout  Steps  Rise  Going  Thickest packing  Range of rise
        1       1 + 2   180    265                10  only 180
        and 1 more, which --list shows

        Layout 2: 3 steps of exactly 180 mm, going 265, stride 625

        Level  Height  Packing  Finish  Finished
        Hall        0        0       0         0
        Turn      170      190       0       360
        Top       540        0       0       540

        Flight  Steps  Length  Available
        Lower       2     265        900
        Upper       1       0        900

        Marks, to the nearest 1 mm. Heights are from the baseline.

        Flight  Step  Structure  Finished  Along
        Lower      1        180       180      0
                   2        360       360    265  Turn
        Upper      3        540       540      0  Top

        """,
    }

    expect run_command("--layout 3", input: tie) == refusal(2, "there's no layout 3: the last is 2")
  })
}

test "the bottom floor is packed, and the going is left between two marks" with scenarios {
  with_tool(() => {
    input = """
      rise 150 to 190
      going 230 to 300
      stride 622 to 623
      marks 5
      level Yard: height 0, pack 10
      flight Main: length 900, finish 20
      level Door: height 576
      """
    expect run_command("", input: input) == CommandResult {
      stdout: """
        1 workable layout, in millimetres (~ means rounded)

        Layout  Steps  Rise  Going  Thickest packing  Range of rise
        1       3       190    242                 6  ~188.667 to 190

        Layout 1: 3 steps of exactly 190 mm, going 242, stride 622

        Level  Height  Packing  Finish  Finished
        Yard        0        6       0         6
        Door      576        0       0       576

        Flight  Steps  Length  Available
        Main        3     484        900

        Marks, to the nearest 5 mm. Heights are from the baseline.

        Flight  Step  Structure  Finished  Along
        Main       1        175       195      0
                   2        365       385    240
                   3        575       575    485  Door

        """,
    }
  })
}

test "each flight that fails on its own gets its own reason" with scenarios {
  with_tool(() => {
    input = """
      rise 150 to 190
      going 230 to 300
      stride 600 to 640
      steps 2 to 9
      level Hall: height 0, finish 50
      flight A: length 500
      level Sill: height 50
      flight B: length 9000
      level Turn: height 1850
      flight C: length 259
      level Top: height 2190.75
      """
    expect run_command("", input: input) == refusal(1, """
      no layout works.

      Flight 'A' has nothing to climb once the finishes are laid.
      Flight 'B' needs 10 to 12 steps, but you allow 2 to 9 steps.
      Flight 'C' needs a length of 260 for 2 steps, but has 259.
      Try --remedies.
      """)
  })
}

test "flights that share a rise can disagree about their landing" with scenarios {
  with_tool(() => {
    input = """
      rise 150 to 190
      going 230 to 300
      level Hall: height 0
      flight A: length 900
      level Step: height 175
      flight B: length 900
      level Turn: height 700, pack 20
      flight C: length 900
      level Top: height 1240
      """
    expect run_command("", input: input) == refusal(1, """
      no layout works: flights 'A', 'B' and 'C' disagree.

      On its own, each could have:

      Flight  Steps  Range of rise
      A           1  only 175
      B           3  175 to ~181.667
      C           3  ~173.333 to 180

      Where their rises match, they need different packing on a landing that they share.
      Try --remedies.
      """)
  })
}

test "a stair that can't be built exits with 1, and names the flights" with scenarios {
  with_tool(() => {
    expect run_command("", input: tower) == CommandResult { exit_code: 1, stderr: tower_output }
  })
}

test "with --remedies, the reason is the same but for its last line" with scenarios {
  with_tool(() => {
    expect run_command("--remedies", input: tower).stderr + "Try --remedies.\n" == tower_output
  })
}

test "--remedies changes no layout and no refusal" with scenarios {
  with_tool(() => {
    for args in ["house", "house --layout 2 --list 1", "house --layout 3", "x", ""] {
      expect run_command("{args} --remedies") == run_command(args)
    }

    input = one_flight(house_limits, "1000", "700")
    expect run_command("--remedies", input: input) == run_command("", input: input)
  })
}

test "--list and --layout don't affect remedies" with scenarios {
  with_tool(() => {
    input = one_flight(house_limits, "1000", "1000")
    plain = run_command("--remedies", input: input)
    expect plain.exit_code == 1 and plain.stdout.contains("\n2. ")
    expect run_command("--remedies --list 0 --layout 9", input: input) == plain
  })
}

test "bad input exits with 2" with scenarios {
  with_tool(() => {
    expect run_command("x") == refusal(2, "\"x\": no such file or folder")
    expect run_command("", input: "\nunits cm") == refusal(2, "line 2: the units are mm or in")
    expect run_command("--layout 0") == refusal(2, "--layout must be at least 1 (see --help)")

    write_file("binary", [u8(0xff)])
    expect run_command("binary") == refusal(2, "the input isn't UTF-8 text")
  })
}

test "a slip in a number is reported before marks that are too coarse" with scenarios {
  with_tool(() => {
    input = """
      units in
      marks 16
      rise 6 to 7 3/4
      going 10 to 12
      level Path: height 0
      flight Main: length 60
      level Deck: height 291/4
      """
    expect run_command("", input: input)
      == refusal(2, "line 7: height '291/4' isn't a number such as 180, 12.5 or 7 1/4")
  })
}

test "a tread that's thicker than the lowest rise is refused" with scenarios {
  with_tool(() => {
    expect run_command("", input: one_flight(house_limits, "1000, finish 250", "700"))
      == refusal(2, "flight 'Main' has a finish of 250, which is thicker than the lowest rise, 150")
  })
}

test "a thick finish is refused on a flight of one step, and above the rise line" with scenarios {
  with_tool(() => {
    expect run_command("", input: """
      going 230 to 300
      level Hall: height 0
      flight Lower: length 1000, finish 25
      level Turn: height 700
      flight Upper: length 0, finish 150.001
      level Top: height 875
      rise 150 to 190
      """)
      == refusal(
        2,
        "flight 'Upper' has a finish of 150.001, which is thicker than the lowest rise, 150",
      )
  })
}

test "a tread can be as thick as the lowest rise" with scenarios {
  with_tool(() => {
    run = run_command("", input: one_flight(house_limits, "1000, finish 150", "600"))
    expect run.exit_code == 0 and run.stdout.ends_with("""
      Flight  Step  Structure  Finished  Along
      Main       1          0       150      0
                 2        150       300    265
                 3        300       450    530
                 4        600       600    795  Top

      """)
  })
}

test "a level's finish can be thicker than any rise" with scenarios {
  with_tool(() => {
    input = one_flight(house_limits, "1000, finish 25", "700, finish 200", hall: "0, finish 200")
    run = run_command("", input: input)
    expect run.exit_code == 0 and run.stdout.ends_with("""
      Flight  Step  Structure  Finished  Along
      Main       1        350       375      0
                 2        525       550    265
                 3        700       725    530
                 4        700       900    795  Top

      """)
  })
}

test "marks that are too coarse are refused, whether they're typed or left out" with scenarios {
  with_tool(() => {
    expect run_command("", input: "{porch}marks 16") == refusal(
      2,
      "a graduation of 16 in is too coarse, since it's more than a tenth of the highest rise, 7 3/4 in: check 'marks' and 'units'",
    )
    expect run_command("", input: porch.replace("units in", "")) == refusal(
      2,
      "a graduation of 1 mm is too coarse, since it's more than a tenth of the highest rise, 7.75 mm: check 'marks' and 'units'",
    )
  })
}

test "a graduation can be exactly a tenth of the highest rise" with scenarios {
  with_tool(() => {
    input = one_flight(house_limits, "1000", "510")
    run = run_command("", input: "{input}\nmarks 19")
    expect run.exit_code == 0 and run.stdout.ends_with("""
      Flight  Step  Structure  Finished  Along
      Main       1        171       171      0
                 2        342       342    247
                 3        513       513    494  Top

      """)
    expect run_command("", input: "{input}\nmarks 19.000125").exit_code == 2
  })
}

test "a damaged file is answered or refused, and never crashes" (position: u16, new_byte: u8?) {
  var input = copy each(house, porch, tower).bytes
  index = Int(position) % input.size
  if new_byte is some(byte) { input[index] = byte } else { input.truncate(index) }

  stair = stair_file.parse(input.utf8_lossy()) catch _ { return }
  output = answers.answer(stair, usual_request) catch :no_layout(_) { return }
  expect output.contains("Marks, to the nearest")
}
