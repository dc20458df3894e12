// These tests run the real main on a simulated machine.
import server/scenarios { CommandResult, read_file, read_file_bytes, run_command }
import ./site { Metres }

const logs = """
  borehole A 0 100
  formation 0 20 Shale
  run 0 20 10
  borehole B 50 100
  formation 0 20 Shale
  run 0 20 95

  """

fn with_site(text: Str, scene: fn()) {
  scenarios.run(main, autostart: false, files: [("site", text), ("old.ppm", "old")], scene)
}

test "saves a PPM of the size that was asked for" with scenarios {
  with_site(logs, () => {
    expect run_command("site out.ppm --width 800 --height 500") == CommandResult {}
    file = read_file_bytes("out.ppm") else panic("it was saved")
    expect file.strip_prefix("P6\n800 500\n255\n")?.size == 800 * 500 * 3
  })
}

test "warns of a run that is left out, and still draws" with scenarios {
  with_site(logs + "run 20 21.5 5", () => {
    stderr = "rqd-section: warning: B, 20 to 21.5 m (RQD 5) isn't interpolated: "
      + "it isn't within one logged formation\n"
    expect run_command("site out.ppm --width 800 --height 500") == CommandResult { stderr }
    expect read_file_bytes("out.ppm") is not none
  })
}

test "a log that contradicts itself leaves the old picture alone" with scenarios {
  with_site(logs + "run 5 6 50", () => {
    stderr = "rqd-section: site:7: this overlaps the run from 0 to 20 m\n"
    expect run_command("site old.ppm") == CommandResult { exit_code: 1, stderr }
    expect read_file("old.ppm") == "old"
  })
}

// This is the command's last step alone, since drawing again for each fault would take minutes.
fn only_save() -> u8 {
  save("old.ppm", "a new picture") catch e { return e.exit.code }
  0
}

test "a crash or a failing disk leaves the old picture or the whole new one" with scenarios {
  scenarios.run(only_save, autostart: false, files: [("old.ppm", "old")], () => {
    scenarios.check_all_or_nothing("")
  })
}

test "never overwrites the site file" with scenarios {
  with_site(logs, () => {
    stderr = "rqd-section: the picture would overwrite the site file\n"
    expect run_command("site ./site") == CommandResult { exit_code: 2, stderr }
    expect read_file("site") == logs
  })
}

test "says what is wrong with a file or an option" with scenarios {
  with_site(logs, () => {
    expect run_command("x out.ppm")
      == CommandResult { exit_code: 2, stderr: "rqd-section: \"x\": no such file or folder\n" }
    expect run_command("site no/out.ppm --width 800 --height 500").exit_code == 3
    narrow = run_command("site out.ppm --width 799")
    expect narrow.exit_code == 2 and narrow.stderr.contains("has to be from 800 to 8000")
  })
}

// Three holes, whose lowest end is at an elevation of 60 m.
const valley = """
  borehole A 12300 120
  formation 0 40 Shale
  run 0 40 30
  borehole B 12400 100
  formation 0 40 Shale
  run 0 40 45
  borehole C 12500 110
  formation 0 20 Shale
  run 0 20 60

  """

fn misses(fault: Str) -> Text {
  "rqd-section: warning: fault {fault} misses the section, so it isn't drawn\n"
}

fn expect_picture(text: Str, stderr: Str) {
  with_site(text, () => {
    expect run_command("site out.ppm --width 800 --height 500") == CommandResult { stderr }
    expect read_file_bytes("out.ppm") is not none
  })
}

test "warns of a fault whose chainages were mistyped, and still draws" with scenarios {
  expect_picture("fault F1 1235 110 1237 60\n" + valley, stderr: misses("F1"))
}

test "warns of faults that miss by a millimetre, in the file's order" with scenarios {
  faults = "fault High 12300 120.001 12500 110.001\nfault Deep 12300 59.999 12500 59.999\n"
  expect_picture(faults + valley, stderr: misses("High") + misses("Deep"))
}

test "doesn't warn of a fault that touches a collar or cuts only hatched ground" with scenarios {
  faults = "fault Edge 12300 120 12200 20\nfault Low 12450 60 12500 75\n"
  expect_picture(faults + valley, stderr: "")
}

test "warns of runs before faults" with scenarios {
  left_out = "rqd-section: warning: C, 20 to 21 m (RQD 5) isn't interpolated: "
    + "it isn't within one logged formation\n"
  expect_picture("fault F1 0 0 0 1\n" + valley + "run 20 21 5", stderr: left_out + misses("F1"))
}

const runs_off =
  "rqd-section: warning: the tunnel runs off the section, so not all of it is drawn\n"

test "warns of the tunnel last" with scenarios {
  text = "tunnel 8 12200 70 12600 70\nfault F1 0 0 0 1\n" + valley
  expect_picture(text, stderr: misses("F1") + runs_off)
}

// The schedule is given with " | " for each tab.
fn expect_printed(text: Str, schedule: Str, options: Str = "", stderr: Str = "") {
  with_site(text, () => {
    expect run_command("site out.ppm --schedule{options}")
      == CommandResult { stdout: schedule.replace(" | ", "\t"), stderr }
    expect read_file_bytes("out.ppm") is not none
  })
}

// The schedule has these rows under its heading, and then their totals, which are added up here.
fn expect_schedule(text: Str, rows: Str, options: Str = "", stderr: Str = "") {
  heading = "From | To | Length | Class | Lowest RQD | Formations | Faults"
  totals = ["Very poor", "Poor", "Fair", "Good", "Excellent", "Unknown", "Open air"]
    .map(class => "{class} | {metres_in(rows, class)}\n")
    .join("")
  expect_printed(text, "{heading}\n{rows}\n\nClass | Length\n{totals}", options, stderr)
}

fn metres_in(rows: Str, class: Str) -> F64 {
  var millimetres = 0
  for row in rows.lines() {
    [_, _, length, row_class, ..] = row.split_text(" | ").list() else panic("it's a row")
    if row_class == class {
      millimetres += (Metres.read(length) else panic("it's a length")).units
    }
  }

  F64(millimetres) / 1000
}

const granite = """
  borehole A 0 100
  formation 0 40 Granite
  run 0 40 20
  borehole B 100 100
  formation 0 40 Granite
  run 0 40 95

  """

const level_tunnel = granite + "tunnel 8 0 70 100 70\n"

test "prints the schedule, whatever the picture's size" with scenarios {
  schedule = """
    From | To | Length | Class | Lowest RQD | Formations | Faults
    0 | 7 | 7 | Very poor | 20 | Granite | -
    7 | 40 | 33 | Poor | 25 | Granite | -
    40 | 73 | 33 | Fair | 50 | Granite | -
    73 | 93 | 20 | Good | 75 | Granite | -
    93 | 100 | 7 | Excellent | 90 | Granite | -

    Class | Length
    Very poor | 7
    Poor | 33
    Fair | 33
    Good | 20
    Excellent | 7
    Unknown | 0
    Open air | 0

    """
  expect_printed(level_tunnel, schedule, options: each("", " --width 800 --height 500"))
}

test "a seam that wasn't cored makes its stretch unknown" with scenarios {
  text = """
    borehole A 1000 100
    formation 0 20 Sandstone
    formation 20 20.05 Coal
    formation 20.05 50 Mudstone, laminated
    run 0 20 80
    run 20.05 30 30
    run 30 50 60
    tunnel 5 1000 86 1100 56
    borehole B 1100 100
    formation 0 20 SANDSTONE
    formation 20 20.05 coal
    formation 20.05 50 Mudstone, laminated
    run 0 20 80
    run 20.05 30 30
    run 30 50 60
    """
  rows = """
    1000 | 1020 | 20 | Good | 80 | Sandstone | -
    1020 | 1037 | 17 | Unknown | 30 | Sandstone; Coal; Mudstone, laminated | -
    1037 | 1087 | 50 | Poor | 30 | Mudstone, laminated | -
    1087 | 1100 | 13 | Fair | 50 | Mudstone, laminated | -
    """
  expect_schedule(text, rows, options: " --width 800 --height 500")
}

// A sloping fault and an upright one, with a different class in each of the three blocks.
const west_and_east = """
  fault West 20 100 60 60
  fault East 150 100 150 0
  borehole A 0 100
  formation 0 40 Granite
  run 0 40 92
  borehole B 100 100
  formation 0 40 Granite
  run 0 40 45
  borehole C 200 100
  formation 0 40 Granite
  run 0 40 78
  tunnel 6 10 70 190 70
  """

test "the schedule names each fault where it touches the tunnel" with scenarios {
  rows = """
    10 | 43 | 33 | Excellent | 92 | Granite | -
    43 | 44 | 1 | Excellent | 92 | Granite | West
    44 | 51 | 7 | Poor | 45 | Granite | West
    51 | 149 | 98 | Poor | 45 | Granite | -
    149 | 150 | 1 | Poor | 45 | Granite | East
    150 | 151 | 1 | Good | 78 | Granite | East
    151 | 190 | 39 | Good | 78 | Granite | -
    """
  expect_schedule(west_and_east, rows)
}

test "a tunnel may leave the section, cross a valley and dive below the holes" with scenarios {
  text = """
    borehole A 0 120
    formation 0 40 Gneiss
    run 0 40 60
    borehole B 50 95
    formation 0 15 Gneiss
    run 0 15 60
    borehole C 100 120
    formation 0 40 Gneiss
    run 0 40 60
    tunnel 4 -2.5 100 70.25 100 99.75 70.5
    """
  rows = """
    -2.5 | 0 | 2.5 | Unknown | - | - | -
    0 | 40 | 40 | Fair | 60 | Gneiss | -
    40 | 60 | 20 | Open air | - | - | -
    60 | 90 | 30 | Fair | 60 | Gneiss | -
    90 | 94 | 4 | Unknown | 60 | Gneiss | -
    94 | 99.75 | 5.75 | Unknown | - | - | -
    """
  expect_schedule(text, rows, stderr: runs_off)
}

test "names are spelled and ordered as the file first gives them" with scenarios {
  text = """
    fault Z 0 0 1 0
    fault A 0 1 1 1
    borehole Right 1 9
    formation 0 4 Red  tuff
    formation 4 20 SHALE
    borehole Left 0 9
    formation 0 4 red tuff
    formation 4 20 Shale
    tunnel 9 0 -1 1 -1
    """
  with_site(text, () => {
    expect run_command("site out.ppm --schedule --width 800 --height 500").stdout.lines()[1]
      == "0\t1\t1\tUnknown\t-\tRed tuff; SHALE\tZ; A"
  })
}

test "prints nothing unless it's asked to" with scenarios {
  with_site(level_tunnel, () => {
    expect run_command("site out.ppm") == CommandResult {}
    expect read_file_bytes("out.ppm") is not none
  })
}

test "a schedule needs a valid tunnel, or else no picture is saved" with scenarios {
  (line, stderr) = each(
    ("", "rqd-section: site: --schedule needs a tunnel\n"),
    (
      "tunnel 8 0 70 60 71 60 72 100 70",
      "rqd-section: site:7: a tunnel's chainages have to rise\n",
    ),
  )
  with_site(granite + line, () => {
    expect run_command("site out.ppm --schedule") == CommandResult { exit_code: 1, stderr }
    expect read_file_bytes("out.ppm") is none
  })
}

test "prints no schedule if the picture isn't saved" with scenarios {
  with_site(level_tunnel, () => {
    ran = run_command("site missing/out.ppm --schedule")
    expect ran.exit_code == 3 and ran.stdout == ""
  })
}

// Its stretches are 42 m of Fair rock, 25 m of Good and 83 m of Fair.
const good_in_the_middle = """
  borehole A 0 100
  formation 0 40 Granite
  run 0 40 60
  borehole B 50 100
  formation 0 40 Granite
  run 0 40 78
  borehole C 150 100
  formation 0 40 Granite
  run 0 40 60
  tunnel 8 0 70 150 70
  """

test "a short stretch is folded, and the two beside it become one" with scenarios {
  rows = """
    0 | 150 | 150 | Fair | 60 | Granite | -
    """
  expect_schedule(good_in_the_middle, rows, options: " --shortest 26")
}

test "a stretch of just the shortest length stays" with scenarios {
  rows = """
    0 | 42 | 42 | Fair | 60 | Granite | -
    42 | 67 | 25 | Good | 75 | Granite | -
    67 | 150 | 83 | Fair | 60 | Granite | -
    """
  expect_schedule(good_in_the_middle, rows, options: " --shortest 25")
}

test "folded rows still list their faults" with scenarios {
  rows = """
    10 | 44 | 34 | Excellent | 92 | Granite | West
    44 | 151 | 107 | Poor | 45 | Granite | West; East
    151 | 190 | 39 | Good | 78 | Granite | -
    """
  expect_schedule(west_and_east, rows, options: " --shortest 10")
}

test "folded rows still list their formations" with scenarios {
  text = """
    borehole A 0 100
    formation 0 20 Shale
    formation 20 26 Limestone
    formation 26 50 Sandstone
    run 0 20 30
    run 20 26 92
    run 26 50 60
    borehole B 100 100
    formation 0 20 Shale
    formation 20 26 Limestone
    formation 26 50 Sandstone
    run 0 20 30
    run 20 26 92
    run 26 50 60
    tunnel 2 10 91 70 61
    """
  rows = """
    10 | 44 | 34 | Poor | 30 | Shale; Limestone | -
    44 | 70 | 26 | Fair | 60 | Limestone; Sandstone | -
    """
  expect_schedule(text, rows, options: " --shortest 10")
}

test "a short stretch at the end goes into its only neighbor" with scenarios {
  text = """
    borehole A 0 100
    formation 0 40 Granite
    run 0 40 30
    borehole B 60 100
    formation 0 40 Granite
    run 0 40 49
    borehole C 80 100
    formation 0 40 Granite
    run 0 40 89
    tunnel 5 0 70 78.5 70
    """
  rows = """
    0 | 60 | 60 | Poor | 30 | Granite | -
    60 | 78.5 | 18.5 | Fair | 50 | Granite | -
    """
  expect_schedule(text, rows, options: " --shortest 15")
}

test "open air isn't folded, and isn't a neighbor" with scenarios {
  text = """
    borehole A 0 100
    formation 0 40 Granite
    run 0 40 80
    borehole B 50 79
    formation 0 40 Granite
    run 0 40 80
    borehole C 58 100
    formation 0 40 Granite
    run 0 40 80
    tunnel 2 44 80 80 80
    """
  rows = """
    44 | 48 | 4 | Good | 80 | Granite | -
    48 | 50 | 2 | Open air | - | - | -
    50 | 80 | 30 | Unknown | 80 | Granite | -
    """
  expect_schedule(text, rows, options: " --shortest 10", stderr: runs_off)
}

test "--shortest needs --schedule and a whole number from 1 to 1000" with scenarios {
  (options, problem) = each(
    ("--shortest 10", "needs --schedule"),
    ("--schedule --shortest {each(0, 1001, -5)}", "must be 1 to 1000"),
    ("--schedule --shortest {each("2.5", "ten")}", "has to be an integer"),
    ("--schedule --shortest", "needs a value after it: N"),
  )
  with_site(good_in_the_middle, () => {
    stderr = "rqd-section: --shortest {problem} (see --help)\n"
    expect run_command("site out.ppm {options}") == CommandResult { exit_code: 2, stderr }
    expect read_file_bytes("out.ppm") is none
  })
}

test "folding changes neither the picture nor the warnings" with scenarios {
  shortest = each(1, 1000)
  with_site(granite + "tunnel 8 -2 70 100 70", () => {
    options = "--schedule --width 800 --height 500"
    expect run_command("site plain.ppm {options}").stderr == runs_off
    ran = run_command("site folded.ppm {options} --shortest {shortest}")
    expect ran.exit_code == 0 and ran.stderr == runs_off
    expect read_file_bytes("folded.ppm") == read_file_bytes("plain.ppm")
  })
}

test "a crushed seam keeps its row, however short it is" with scenarios {
  log = """
    formation 0 20 Granite
    formation 20 21 Gouge
    formation 21 50 Granite
    run 0 20 80
    run 20 21 5
    run 21 50 80
    """
  text = "borehole A 0 100\n{log}\nborehole B 40 100\n{log}\ntunnel 2 0 95 40 55"
  rows = """
    0 | 15 | 15 | Good | 80 | Granite | -
    15 | 18 | 3 | Very poor | 5 | Granite; Gouge | -
    18 | 40 | 22 | Good | 80 | Granite | -
    """
  expect_schedule(text, rows, options: " --shortest 10 --width 800 --height 500")
}

// Very poor rock down to 24 m, in a granite whose runs are clear of 5 to 5.1 m and 50 to 50.1 m.
const runs_around_gaps = """
  run 2 5 20
  run 5.1 20 20
  run 20 24 20
  run 24 28 95
  run 28 50 95
  run 50.1 60 95
  """

test "a gap in one log isn't joined to a gap in the other" with scenarios {
  text = """
    borehole A 0 100
    formation 0 2 Till
    formation 2 5 Granite
    formation 5.1 60 Granite
    {runs_around_gaps}
    borehole B 100 100
    formation 0 2 Till
    formation 2 50 Granite
    formation 50.1 60 Granite
    {runs_around_gaps}
    tunnel 4 0 82 100 82
    """
  expect_schedule(text, "0 | 100 | 100 | Very poor | 20 | Granite | -")
}

test "a gap in one log isn't joined to a thin bed in the other" with scenarios {
  text = """
    borehole A 0 100
    formation 0 2 Till
    formation 2 5 Granite
    formation 5.1 60 Granite
    run 2 5 20
    run 5.1 20 20
    run 20 24 20
    run 24 28 95
    run 28 60 95
    borehole B 100 100
    formation 0 12 Till
    formation 12 60 Granite
    formation 60 60.02 Dolerite
    formation 60.02 70 Granite
    run 12 30 20
    run 30 34 20
    run 34 38 95
    run 38 60 95
    run 60.02 70 95
    tunnel 4 0 68 100 68
    """
  rows = """
    0 | 23 | 23 | Excellent | 90 | Granite | -
    23 | 31 | 8 | Good | 75 | Granite | -
    31 | 44 | 13 | Fair | 50 | Granite | -
    44 | 57 | 13 | Poor | 26 | Granite | -
    57 | 100 | 43 | Very poor | 20 | Granite | -
    """
  expect_schedule(text, rows)
}

test "two beds with different names aren't drawn as one seam" with scenarios {
  runs = """
    run 0 5 20
    run 5 6 20
    run 6 20 20
    run 20 24 20
    run 24 28 95
    run 28 50 95
    run 50 51 95
    run 51 60 95
    """
  text = """
    borehole A 0 100
    formation 0 5 Sandstone
    formation 5 6 Upper shale
    formation 6 60 Sandstone
    {runs}
    borehole B 100 100
    formation 0 50 Sandstone
    formation 50 51 Lower shale
    formation 51 60 Sandstone
    {runs}
    tunnel 4 0 82 100 82
    """
  expect_schedule(text, "0 | 100 | 100 | Very poor | 20 | Sandstone | -")
}

test "two poor metres don't mark down the long rows beside them" with scenarios {
  text = """
    borehole A 0 100
    formation 0 40 Granite
    run 0 40 80
    borehole B 450 100
    formation 0 40 Granite
    run 0 40 10
    borehole C 900 100
    formation 0 40 Granite
    run 0 40 80
    fault F1 449 100 449 60
    fault F2 451 100 451 60
    tunnel 8 0 70 900 70
    """
  rows = """
    0 | 449 | 449 | Good | 80 | Granite | F1
    449 | 451 | 2 | Very poor | 10 | Granite | F1; F2
    451 | 900 | 449 | Good | 80 | Granite | F2
    """
  expect_schedule(text, rows, options: " --shortest 500")
}

test "one unknown metre takes in no more, and exactly half of a row is enough" with scenarios {
  text = """
    borehole A 0 100
    formation 0 40 Granite
    run 0 40 45
    borehole B 110 100
    formation 0 40 Granite
    run 0 40 100
    tunnel 4 -1 70 110 70
    """
  rows = """
    -1 | 0 | 1 | Unknown | - | - | -
    0 | 10 | 10 | Poor | 45 | Granite | -
    10 | 110 | 100 | Fair | 50 | Granite | -
    """
  expect_schedule(text, rows, options: " --shortest 100", stderr: runs_off)
}

test "ground that was marked down doesn't count toward a row's half" with scenarios {
  text = """
    borehole A 0 100
    formation 0 40 Granite
    run 0 40 85
    borehole B 40 100
    formation 0 40 Granite
    run 0 40 65
    borehole C 86 100
    formation 0 40 Granite
    run 0 40 88
    tunnel 4 5 70 86 70
    """
  rows = """
    5 | 60 | 55 | Fair | 65 | Granite | -
    60 | 86 | 26 | Good | 75 | Granite | -
    """
  expect_schedule(text, rows, options: " --shortest 30")
}

test "a pasted comment and Turkish capitals don't split a formation" with scenarios {
  text = """
    borehole A 0 100
    formation 0 18 Granite
    formation 18 30 Kiltaşı
    run 0 18 10
    run 18 30 10
    borehole B 100 100
    formation 0 18 Granite\u{a0}# fresh
    formation 18 30 KİLTAŞI
    run 0 18 95
    run 18 30 95
    tunnel 4 0 80 100 80
    """
  rows = """
    0 | 18 | 18 | Very poor | 10 | Granite; Kiltaşı | -
    18 | 47 | 29 | Poor | 25 | Granite; Kiltaşı | -
    47 | 76 | 29 | Fair | 50 | Granite; Kiltaşı | -
    76 | 94 | 18 | Good | 75 | Granite; Kiltaşı | -
    94 | 100 | 6 | Excellent | 90 | Granite; Kiltaşı | -
    """
  expect_schedule(text, rows)
}

test "of two lenses that run into each other, the higher passes over" with scenarios {
  text = """
    borehole A 0 100
    formation 0 10 Sandstone
    formation 10 20 Coal
    formation 20 40 Sandstone
    run 0 10 60
    run 10 20 10
    run 20 40 60
    borehole B 100 100
    formation 0 8 Sandstone
    formation 8 18 Dolerite
    formation 18 40 Sandstone
    run 0 8 60
    run 8 18 95
    run 18 40 60
    tunnel 1 0 85.9 100 85.9
    """
  rows = """
    0 | 39 | 39 | Very poor | 10 | Coal | -
    39 | 51 | 12 | Very poor | 10 | Coal; Dolerite | -
    51 | 100 | 49 | Excellent | 95 | Dolerite | -
    """
  expect_schedule(text, rows)
}

test "a gap's hatching follows the bedding toward the next hole" with scenarios {
  text = """
    borehole A 0 100
    formation 0 2 Till
    formation 2 20 Granite
    formation 21 50 Granite
    run 2 20 80
    run 21 50 80
    borehole B 100 100
    formation 0 12 Till
    formation 12 50 Granite
    run 12 50 80
    tunnel 1 0 75.98 100 75.98
    """
  rows = """
    0 | 20 | 20 | Good | 80 | Granite | -
    20 | 40 | 20 | Unknown | 80 | Granite | -
    40 | 100 | 60 | Good | 80 | Granite | -
    """
  expect_schedule(text, rows)
}

test "different beds between the same two formations each reach halfway" with scenarios {
  text = """
    borehole A 0 100
    formation 0 5 Till
    formation 5 15 Shale
    formation 15 30 Granite
    run 5 15 49
    run 15 30 95
    borehole B 100 100
    formation 0 5 Till
    formation 5 15 Tuff
    formation 15 30 Granite
    run 5 15 75
    run 15 30 95
    tunnel 4 0 88 100 88
    """
  rows = """
    0 | 50 | 50 | Poor | 49 | Shale | -
    50 | 100 | 50 | Good | 75 | Tuff | -
    """
  expect_schedule(text, rows)
}

test "a run that crosses a contact is warned of, and doesn't count" with scenarios {
  text = """
    borehole A 0 100
    formation 0 20 Shale
    formation 20 40 Granite
    run 0 18.5 60
    run 18.5 21.5 5
    run 21.5 40 95
    borehole B 100 100
    formation 0 20 Shale
    formation 20 40 Granite
    run 0 18.5 60
    run 18.5 21.5 5
    run 21.5 40 95
    tunnel 4 0 78 100 78
    """
  rows = """
    0 | 100 | 100 | Fair | 60 | Shale; Granite | -
    """
  warnings = ["A", "B"].map(hole => {
    "rqd-section: warning: {hole}, 18.5 to 21.5 m (RQD 5) isn't interpolated: "
      + "it isn't within one logged formation\n"
  })

  expect_schedule(text, rows, stderr: warnings.join(""))
}

test "the ground between two faults is unknown if no hole enters it" with scenarios {
  text = """
    fault F1 30 100 30 0
    fault F2 60 100 60 0
    borehole A 0 100
    formation 0 40 Granite
    run 0 40 90
    borehole B 100 100
    formation 0 40 Granite
    run 0 40 25
    tunnel 4 0 70 100 70
    """
  rows = """
    0 | 29 | 29 | Excellent | 90 | Granite | -
    29 | 30 | 1 | Excellent | 90 | Granite | F1
    30 | 31 | 1 | Unknown | - | - | F1
    31 | 59 | 28 | Unknown | - | - | -
    59 | 60 | 1 | Unknown | - | - | F2
    60 | 61 | 1 | Poor | 25 | Granite | F2
    61 | 100 | 39 | Poor | 25 | Granite | -
    """
  expect_schedule(text, rows)
}

test "reads a file from Windows that is out of order, with odd spaces and comments" with scenarios {
  text = """
    \u{feff}#logged in May
    borehole B 100 100
    run 0 30 74 #box 4
    formation 0 30 Red\u{a0} sandstone\u{2003}##\u{a0}weathered
    tunnel 4 0 80 100 80
    borehole A 0 100
    formation 12 30 RED SANDSTONE
    formation 0 12 red\tsandstone
    run 0 30 50

    """
  rows = """
    0 | 100 | 100 | Fair | 50 | Red sandstone | -
    """
  expect_schedule(text.replace("\n", "\r\n"), rows)
}

fn expect_refused(text: Str, problem: Str) {
  with_site(text, () => {
    expect run_command("site out.ppm --schedule")
      == CommandResult { exit_code: 1, stderr: "rqd-section: {problem}\n" }
    expect read_file_bytes("out.ppm") is none
  })
}

test "a # after a no-break space in a name is refused, as after a plain one" with scenarios {
  text = """
    borehole A 0 100
    formation 0 10 Seam#1
    formation 10 30 Seam\u{a0}#2
    borehole B 100 100
    formation 0 30 Seam#1
    tunnel 4 0 80 100 80
    """
  expect_refused(
    text,
    "site:3: #2 could be a comment or part of the name: put a space after the #, or drop the #",
  )
}

test "runs that are out of order and overlap by a millimetre are refused" with scenarios {
  text = """
    borehole A 0 100
    formation 0 30 Granite
    run 10 20 80
    run 0 10.001 40
    borehole B 100 100
    formation 0 30 Granite
    tunnel 4 0 80 100 80
    """
  expect_refused(text, "site:4: this overlaps the run from 10 to 20 m")
}
