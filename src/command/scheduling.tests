// What the command prints with --schedule.
import server/scenarios { CommandResult, read_file_bytes, run_command }
import ../main { with_site }
import ./helpers { expect_printed, expect_schedule, granite, runs_off, west_and_east }

const level_tunnel = granite + "tunnel 8 0 70 100 70\n"

test "prints the schedule, whatever the picture's size" with scenarios {
  schedule = """
    From | To | Length | Class | Lowest RQD | Formations | Faults
    0 | 7 | 7 | Very poor | 20 | Granite | -
    7 | 40 | 33 | Poor | 25 | Granite | -
    40 | 73 | 33 | Fair | 50 | Granite | -
    73 | 93 | 20 | Good | 75 | Granite | -
    93 | 100 | 7 | Excellent | 90 | Granite | -

    Class | Length
    Very poor | 7
    Poor | 33
    Fair | 33
    Good | 20
    Excellent | 7
    Unknown | 0
    Open air | 0

    """
  expect_printed(level_tunnel, schedule, options: each("", " --width 800 --height 500"))
}

const example: [u8] = embed "../../examples/north-portal.txt"

test "the first example prints the rows that README.md shows, folded and not" with scenarios {
  rows = """
    5 | 37 | 32 | Poor | 48 | Sandstone | -
    37 | 39 | 2 | Very poor | 21 | Sandstone | F1
    39 | 75 | 36 | Very poor | 21 | Sandstone | -
    """
  folded_rows = """
    5 | 37 | 32 | Poor | 48 | Sandstone | -
    37 | 75 | 38 | Very poor | 21 | Sandstone | F1
    """
  (options, expected) = each(("", rows), (" --shortest 10", folded_rows))
  expect_schedule(example.utf8_lossy(), expected, options)
}

test "a seam that wasn't cored makes its stretch unknown" with scenarios {
  text = """
    borehole A 1000 100
    formation 0 20 Sandstone
    formation 20 20.05 Coal
    formation 20.05 50 Mudstone, laminated
    run 0 20 80
    run 20.05 30 30
    run 30 50 60
    tunnel 5 1000 86 1100 56
    borehole B 1100 100
    formation 0 20 SANDSTONE
    formation 20 20.05 coal
    formation 20.05 50 Mudstone, laminated
    run 0 20 80
    run 20.05 30 30
    run 30 50 60
    """
  rows = """
    1000 | 1020 | 20 | Good | 80 | Sandstone | -
    1020 | 1037 | 17 | Unknown | 30 | Sandstone; Coal; Mudstone, laminated | -
    1037 | 1087 | 50 | Poor | 30 | Mudstone, laminated | -
    1087 | 1100 | 13 | Fair | 50 | Mudstone, laminated | -
    """
  expect_schedule(text, rows, options: " --width 800 --height 500")
}

test "the schedule names each fault where it touches the tunnel" with scenarios {
  rows = """
    10 | 43 | 33 | Excellent | 92 | Granite | -
    43 | 44 | 1 | Excellent | 92 | Granite | West
    44 | 51 | 7 | Poor | 45 | Granite | West
    51 | 149 | 98 | Poor | 45 | Granite | -
    149 | 150 | 1 | Poor | 45 | Granite | East
    150 | 151 | 1 | Good | 78 | Granite | East
    151 | 190 | 39 | Good | 78 | Granite | -
    """
  expect_schedule(west_and_east, rows)
}

test "a tunnel may leave the section, cross a valley and dive below the holes" with scenarios {
  text = """
    borehole A 0 120
    formation 0 40 Gneiss
    run 0 40 60
    borehole B 50 95
    formation 0 15 Gneiss
    run 0 15 60
    borehole C 100 120
    formation 0 40 Gneiss
    run 0 40 60
    tunnel 4 -2.5 100 70.25 100 99.75 70.5
    """
  rows = """
    -2.5 | 0 | 2.5 | Unknown | - | - | -
    0 | 40 | 40 | Fair | 60 | Gneiss | -
    40 | 60 | 20 | Open air | - | - | -
    60 | 90 | 30 | Fair | 60 | Gneiss | -
    90 | 94 | 4 | Unknown | 60 | Gneiss | -
    94 | 99.75 | 5.75 | Unknown | - | - | -
    """
  expect_schedule(text, rows, stderr: runs_off)
}

test "names are spelled and ordered as the file first gives them" with scenarios {
  text = """
    fault Z 0 0 1 0
    fault A 0 1 1 1
    borehole Right 1 9
    formation 0 4 Red  tuff
    formation 4 20 SHALE
    borehole Left 0 9
    formation 0 4 red tuff
    formation 4 20 Shale
    tunnel 9 0 -1 1 -1
    """
  with_site(text, () => {
    expect run_command("site out.ppm --schedule --width 800 --height 500").stdout.lines()[1]
      == "0\t1\t1\tUnknown\t-\tRed tuff; SHALE\tZ; A"
  })
}

test "prints nothing unless it's asked to" with scenarios {
  with_site(level_tunnel, () => {
    expect run_command("site out.ppm") == CommandResult {}
    expect read_file_bytes("out.ppm") is not none
  })
}

test "a schedule needs a valid tunnel, or else no picture is saved" with scenarios {
  (line, stderr) = each(
    ("", "rqd-section: site: --schedule needs a tunnel\n"),
    (
      "tunnel 8 0 70 60 71 60 72 100 70",
      "rqd-section: site:7: a tunnel's chainages have to rise\n",
    ),
  )
  with_site(granite + line, () => {
    expect run_command("site out.ppm --schedule") == CommandResult { exit_code: 1, stderr }
    expect read_file_bytes("out.ppm") is none
  })
}

test "prints no schedule if the picture isn't saved" with scenarios {
  with_site(level_tunnel, () => {
    ran = run_command("site missing/out.ppm --schedule")
    expect ran.exit_code == 3 and ran.stdout == ""
  })
}
