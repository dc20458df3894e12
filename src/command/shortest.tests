// How the command folds its schedule with --shortest.
import server/scenarios { CommandResult, read_file_bytes, run_command }
import ../main { with_site }
import ./helpers { expect_schedule, granite, runs_off, west_and_east }

// Its stretches are 42 m of Fair rock, 25 m of Good and 83 m of Fair.
const good_in_the_middle = """
  borehole A 0 100
  formation 0 40 Granite
  run 0 40 60
  borehole B 50 100
  formation 0 40 Granite
  run 0 40 78
  borehole C 150 100
  formation 0 40 Granite
  run 0 40 60
  tunnel 8 0 70 150 70
  """

test "--shortest needs --schedule and a whole number from 1 to 1000" with scenarios {
  (options, problem) = each(
    ("--shortest 10", "needs --schedule"),
    ("--schedule --shortest {each(0, 1001, -5)}", "must be 1 to 1000"),
    ("--schedule --shortest {each("2.5", "ten")}", "has to be an integer"),
    ("--schedule --shortest", "needs a value after it: N"),
  )
  with_site(good_in_the_middle, () => {
    stderr = "rqd-section: --shortest {problem} (see --help)\n"
    expect run_command("site out.ppm {options}") == CommandResult { exit_code: 2, stderr }
    expect read_file_bytes("out.ppm") is none
  })
}

test "folding changes neither the picture nor the warnings" with scenarios {
  shortest = each(1, 1000)
  with_site(granite + "tunnel 8 -2 70 100 70", () => {
    options = "--schedule --width 800 --height 500"
    expect run_command("site plain.ppm {options}").stderr == runs_off
    ran = run_command("site folded.ppm {options} --shortest {shortest}")
    expect ran.exit_code == 0 and ran.stderr == runs_off
    expect read_file_bytes("folded.ppm") == read_file_bytes("plain.ppm")
  })
}

test "a short stretch is folded, and the two beside it become one" with scenarios {
  rows = """
    0 | 150 | 150 | Fair | 60 | Granite | -
    """
  expect_schedule(good_in_the_middle, rows, options: " --shortest 26")
}

test "a stretch of just the shortest length stays" with scenarios {
  rows = """
    0 | 42 | 42 | Fair | 60 | Granite | -
    42 | 67 | 25 | Good | 75 | Granite | -
    67 | 150 | 83 | Fair | 60 | Granite | -
    """
  expect_schedule(good_in_the_middle, rows, options: " --shortest 25")
}

test "a short stretch at the end goes into its only neighbor" with scenarios {
  text = """
    borehole A 0 100
    formation 0 40 Granite
    run 0 40 30
    borehole B 60 100
    formation 0 40 Granite
    run 0 40 49
    borehole C 80 100
    formation 0 40 Granite
    run 0 40 89
    tunnel 5 0 70 78.5 70
    """
  rows = """
    0 | 60 | 60 | Poor | 30 | Granite | -
    60 | 78.5 | 18.5 | Fair | 50 | Granite | -
    """
  expect_schedule(text, rows, options: " --shortest 15")
}

test "folded rows still list their faults" with scenarios {
  rows = """
    10 | 44 | 34 | Excellent | 92 | Granite | West
    44 | 151 | 107 | Poor | 45 | Granite | West; East
    151 | 190 | 39 | Good | 78 | Granite | -
    """
  expect_schedule(west_and_east, rows, options: " --shortest 10")
}

test "folded rows still list their formations" with scenarios {
  text = """
    borehole A 0 100
    formation 0 20 Shale
    formation 20 26 Limestone
    formation 26 50 Sandstone
    run 0 20 30
    run 20 26 92
    run 26 50 60
    borehole B 100 100
    formation 0 20 Shale
    formation 20 26 Limestone
    formation 26 50 Sandstone
    run 0 20 30
    run 20 26 92
    run 26 50 60
    tunnel 2 10 91 70 61
    """
  rows = """
    10 | 44 | 34 | Poor | 30 | Shale; Limestone | -
    44 | 70 | 26 | Fair | 60 | Limestone; Sandstone | -
    """
  expect_schedule(text, rows, options: " --shortest 10")
}

test "open air isn't folded, and isn't a neighbor" with scenarios {
  text = """
    borehole A 0 100
    formation 0 40 Granite
    run 0 40 80
    borehole B 50 79
    formation 0 40 Granite
    run 0 40 80
    borehole C 58 100
    formation 0 40 Granite
    run 0 40 80
    tunnel 2 44 80 80 80
    """
  rows = """
    44 | 48 | 4 | Good | 80 | Granite | -
    48 | 50 | 2 | Open air | - | - | -
    50 | 80 | 30 | Unknown | 80 | Granite | -
    """
  expect_schedule(text, rows, options: " --shortest 10", stderr: runs_off)
}

test "a crushed seam keeps its row, however short it is" with scenarios {
  log = """
    formation 0 20 Granite
    formation 20 21 Gouge
    formation 21 50 Granite
    run 0 20 80
    run 20 21 5
    run 21 50 80
    """
  text = "borehole A 0 100\n{log}\nborehole B 40 100\n{log}\ntunnel 2 0 95 40 55"
  rows = """
    0 | 15 | 15 | Good | 80 | Granite | -
    15 | 18 | 3 | Very poor | 5 | Granite; Gouge | -
    18 | 40 | 22 | Good | 80 | Granite | -
    """
  expect_schedule(text, rows, options: " --shortest 10 --width 800 --height 500")
}

test "two poor metres don't mark down the long rows beside them" with scenarios {
  text = """
    borehole A 0 100
    formation 0 40 Granite
    run 0 40 80
    borehole B 450 100
    formation 0 40 Granite
    run 0 40 10
    borehole C 900 100
    formation 0 40 Granite
    run 0 40 80
    fault F1 449 100 449 60
    fault F2 451 100 451 60
    tunnel 8 0 70 900 70
    """
  rows = """
    0 | 449 | 449 | Good | 80 | Granite | F1
    449 | 451 | 2 | Very poor | 10 | Granite | F1; F2
    451 | 900 | 449 | Good | 80 | Granite | F2
    """
  expect_schedule(text, rows, options: " --shortest 500")
}

test "one unknown metre takes in no more, and exactly half of a row is enough" with scenarios {
  text = """
    borehole A 0 100
    formation 0 40 Granite
    run 0 40 45
    borehole B 110 100
    formation 0 40 Granite
    run 0 40 100
    tunnel 4 -1 70 110 70
    """
  rows = """
    -1 | 0 | 1 | Unknown | - | - | -
    0 | 10 | 10 | Poor | 45 | Granite | -
    10 | 110 | 100 | Fair | 50 | Granite | -
    """
  expect_schedule(text, rows, options: " --shortest 100", stderr: runs_off)
}

test "ground that was marked down doesn't count toward a row's half" with scenarios {
  text = """
    borehole A 0 100
    formation 0 40 Granite
    run 0 40 85
    borehole B 40 100
    formation 0 40 Granite
    run 0 40 65
    borehole C 86 100
    formation 0 40 Granite
    run 0 40 88
    tunnel 4 5 70 86 70
    """
  rows = """
    5 | 60 | 55 | Fair | 65 | Granite | -
    60 | 86 | 26 | Good | 75 | Granite | -
    """
  expect_schedule(text, rows, options: " --shortest 30")
}
