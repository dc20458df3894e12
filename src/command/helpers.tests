// Sites and checks that the tests of the whole command share.
import server/scenarios { CommandResult, read_file_bytes, run_command }
import ../main { with_site }
import ../site { Metres }

pub const runs_off =
  "rqd-section: warning: the tunnel runs off the section, so not all of it is drawn\n"

pub const granite = """
  borehole A 0 100
  formation 0 40 Granite
  run 0 40 20
  borehole B 100 100
  formation 0 40 Granite
  run 0 40 95

  """

// A sloping fault and an upright one, with a different class in each of the three blocks.
pub const west_and_east = """
  fault West 20 100 60 60
  fault East 150 100 150 0
  borehole A 0 100
  formation 0 40 Granite
  run 0 40 92
  borehole B 100 100
  formation 0 40 Granite
  run 0 40 45
  borehole C 200 100
  formation 0 40 Granite
  run 0 40 78
  tunnel 6 10 70 190 70
  """

// The schedule is given with " | " for each tab.
pub fn expect_printed(text: Str, schedule: Str, options: Str = "", stderr: Str = "") {
  with_site(text, () => {
    expect run_command("site out.ppm --schedule{options}")
      == CommandResult { stdout: schedule.replace(" | ", "\t"), stderr }
    expect read_file_bytes("out.ppm") is not none
  })
}

// The schedule has these rows under its heading, and then their totals, which are added up here.
pub fn expect_schedule(text: Str, rows: Str, options: Str = "", stderr: Str = "") {
  heading = "From | To | Length | Class | Lowest RQD | Formations | Faults"
  totals = ["Very poor", "Poor", "Fair", "Good", "Excellent", "Unknown", "Open air"]
    .map(class => "{class} | {metres_in(rows, class)}\n")
    .join("")
  expect_printed(text, "{heading}\n{rows}\n\nClass | Length\n{totals}", options, stderr)
}

fn metres_in(rows: Str, class: Str) -> F64 {
  var millimetres = 0
  for row in rows.lines() {
    [_, _, length, row_class, ..] = row.split_text(" | ").list() else panic("it's a row")
    if row_class == class {
      millimetres += (Metres.read(length) else panic("it's a length")).units
    }
  }

  F64(millimetres) / 1000
}
