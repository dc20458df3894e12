// What the command warns of, and in what order.
import server/scenarios { CommandResult, read_file_bytes, run_command }
import ../main { logs, with_site }
import ./helpers { expect_schedule, runs_off }

test "warns of a run that is left out, and still draws" with scenarios {
  with_site(logs + "run 20 21.5 5", () => {
    stderr = "rqd-section: warning: B, 20 to 21.5 m (RQD 5) isn't interpolated: "
      + "it isn't within one logged formation\n"
    expect run_command("site out.ppm --width 800 --height 500") == CommandResult { stderr }
    expect read_file_bytes("out.ppm") is not none
  })
}

test "a run that crosses a contact is warned of, and doesn't count" with scenarios {
  text = """
    borehole A 0 100
    formation 0 20 Shale
    formation 20 40 Granite
    run 0 18.5 60
    run 18.5 21.5 5
    run 21.5 40 95
    borehole B 100 100
    formation 0 20 Shale
    formation 20 40 Granite
    run 0 18.5 60
    run 18.5 21.5 5
    run 21.5 40 95
    tunnel 4 0 78 100 78
    """
  rows = """
    0 | 100 | 100 | Fair | 60 | Shale; Granite | -
    """
  warnings = ["A", "B"].map(hole => {
    "rqd-section: warning: {hole}, 18.5 to 21.5 m (RQD 5) isn't interpolated: "
      + "it isn't within one logged formation\n"
  })

  expect_schedule(text, rows, stderr: warnings.join(""))
}

// Three holes, whose lowest end is at an elevation of 60 m.
const valley = """
  borehole A 12300 120
  formation 0 40 Shale
  run 0 40 30
  borehole B 12400 100
  formation 0 40 Shale
  run 0 40 45
  borehole C 12500 110
  formation 0 20 Shale
  run 0 20 60

  """

fn misses(fault: Str) -> Text {
  "rqd-section: warning: fault {fault} misses the section, so it isn't drawn\n"
}

fn expect_picture(text: Str, stderr: Str) {
  with_site(text, () => {
    expect run_command("site out.ppm --width 800 --height 500") == CommandResult { stderr }
    expect read_file_bytes("out.ppm") is not none
  })
}

test "warns of a fault whose chainages were mistyped, and still draws" with scenarios {
  expect_picture("fault F1 1235 110 1237 60\n" + valley, stderr: misses("F1"))
}

test "warns of faults that miss by a millimetre, in the file's order" with scenarios {
  faults = "fault High 12300 120.001 12500 110.001\nfault Deep 12300 59.999 12500 59.999\n"
  expect_picture(faults + valley, stderr: misses("High") + misses("Deep"))
}

test "doesn't warn of a fault that touches a collar or cuts only hatched ground" with scenarios {
  faults = "fault Edge 12300 120 12200 20\nfault Low 12450 60 12500 75\n"
  expect_picture(faults + valley, stderr: "")
}

test "warns of runs before faults" with scenarios {
  left_out = "rqd-section: warning: C, 20 to 21 m (RQD 5) isn't interpolated: "
    + "it isn't within one logged formation\n"
  expect_picture("fault F1 0 0 0 1\n" + valley + "run 20 21 5", stderr: left_out + misses("F1"))
}

test "warns of the tunnel last" with scenarios {
  text = "tunnel 8 12200 70 12600 70\nfault F1 0 0 0 1\n" + valley
  expect_picture(text, stderr: misses("F1") + runs_off)
}
