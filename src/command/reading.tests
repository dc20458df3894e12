// How the command reads a site file, and when it refuses one.
import server/scenarios { CommandResult, read_file_bytes, run_command }
import ../main { with_site }
import ./helpers { expect_schedule }

test "reads a file from Windows that is out of order, with odd spaces and comments" with scenarios {
  text = """
    \u{feff}#logged in May
    borehole B 100 100
    run 0 30 74 #box 4
    formation 0 30 Red\u{a0} sandstone\u{2003}##\u{a0}weathered
    tunnel 4 0 80 100 80
    borehole A 0 100
    formation 12 30 RED SANDSTONE
    formation 0 12 red\tsandstone
    run 0 30 50

    """
  rows = """
    0 | 100 | 100 | Fair | 50 | Red sandstone | -
    """
  expect_schedule(text.replace("\n", "\r\n"), rows)
}

test "a pasted comment and Turkish capitals don't split a formation" with scenarios {
  text = """
    borehole A 0 100
    formation 0 18 Granite
    formation 18 30 Kiltaşı
    run 0 18 10
    run 18 30 10
    borehole B 100 100
    formation 0 18 Granite\u{a0}# fresh
    formation 18 30 KİLTAŞI
    run 0 18 95
    run 18 30 95
    tunnel 4 0 80 100 80
    """
  rows = """
    0 | 18 | 18 | Very poor | 10 | Granite; Kiltaşı | -
    18 | 47 | 29 | Poor | 25 | Granite; Kiltaşı | -
    47 | 76 | 29 | Fair | 50 | Granite; Kiltaşı | -
    76 | 94 | 18 | Good | 75 | Granite; Kiltaşı | -
    94 | 100 | 6 | Excellent | 90 | Granite; Kiltaşı | -
    """
  expect_schedule(text, rows)
}

fn expect_refused(text: Str, problem: Str) {
  with_site(text, () => {
    expect run_command("site out.ppm --schedule")
      == CommandResult { exit_code: 1, stderr: "rqd-section: {problem}\n" }
    expect read_file_bytes("out.ppm") is none
  })
}

test "a # after a no-break space in a name is refused, as after a plain one" with scenarios {
  text = """
    borehole A 0 100
    formation 0 10 Seam#1
    formation 10 30 Seam\u{a0}#2
    borehole B 100 100
    formation 0 30 Seam#1
    tunnel 4 0 80 100 80
    """
  expect_refused(
    text,
    "site:3: #2 could be a comment or part of the name: put a space after the #, or drop the #",
  )
}

test "runs that are out of order and overlap by a millimetre are refused" with scenarios {
  text = """
    borehole A 0 100
    formation 0 30 Granite
    run 10 20 80
    run 0 10.001 40
    borehole B 100 100
    formation 0 30 Granite
    tunnel 4 0 80 100 80
    """
  expect_refused(text, "site:4: this overlaps the run from 10 to 20 m")
}
