// These tests run the real main on a simulated machine.
import server/scenarios { CommandResult, read_file, read_file_bytes, run_command }

const logs = """
  borehole A 0 100
  formation 0 20 Shale
  run 0 20 10
  borehole B 50 100
  formation 0 20 Shale
  run 0 20 95

  """

fn with_site(text: Str, scene: fn()) {
  scenarios.run(main, autostart: false, files: [("site", text), ("old.ppm", "old")], scene)
}

test "saves a PPM of the size that was asked for" with scenarios {
  with_site(logs, () => {
    expect run_command("site out.ppm --width 800 --height 500") == CommandResult {}
    file = read_file_bytes("out.ppm") else panic("it was saved")
    expect file.strip_prefix("P6\n800 500\n255\n")?.size == 800 * 500 * 3
  })
}

test "warns of a run that is left out, and still draws" with scenarios {
  with_site(logs + "run 20 21.5 5", () => {
    stderr = "rqd-section: warning: B, 20 to 21.5 m (RQD 5) isn't interpolated: "
      + "it isn't within one logged formation\n"
    expect run_command("site out.ppm --width 800 --height 500") == CommandResult { stderr }
    expect read_file_bytes("out.ppm") is not none
  })
}

test "a log that contradicts itself leaves the old picture alone" with scenarios {
  with_site(logs + "run 5 6 50", () => {
    stderr = "rqd-section: site:7: this overlaps the run from 0 to 20 m\n"
    expect run_command("site old.ppm") == CommandResult { exit_code: 1, stderr }
    expect read_file("old.ppm") == "old"
  })
}

// This is the command's last step alone, since drawing again for each fault would take minutes.
fn only_save() -> u8 {
  save("old.ppm", "a new picture") catch e { return e.exit.code }
  0
}

test "a crash or a failing disk leaves the old picture or the whole new one" with scenarios {
  scenarios.run(only_save, autostart: false, files: [("old.ppm", "old")], () => {
    scenarios.check_all_or_nothing("")
  })
}

test "never overwrites the site file" with scenarios {
  with_site(logs, () => {
    stderr = "rqd-section: the picture would overwrite the site file\n"
    expect run_command("site ./site") == CommandResult { exit_code: 2, stderr }
    expect read_file("site") == logs
  })
}

test "says what is wrong with a file or an option" with scenarios {
  with_site(logs, () => {
    expect run_command("x out.ppm")
      == CommandResult { exit_code: 2, stderr: "rqd-section: \"x\": no such file or folder\n" }
    expect run_command("site no/out.ppm --width 800 --height 500").exit_code == 3
    narrow = run_command("site out.ppm --width 799")
    expect narrow.exit_code == 2 and narrow.stderr.contains("has to be from 800 to 8000")
  })
}

// Three holes, whose lowest end is at an elevation of 60 m.
const valley = """
  borehole A 12300 120
  formation 0 40 Shale
  run 0 40 30
  borehole B 12400 100
  formation 0 40 Shale
  run 0 40 45
  borehole C 12500 110
  formation 0 20 Shale
  run 0 20 60

  """

fn misses(fault: Str) -> Text {
  "rqd-section: warning: fault {fault} misses the section, so it isn't drawn\n"
}

fn expect_picture(text: Str, stderr: Str) {
  with_site(text, () => {
    expect run_command("site out.ppm --width 800 --height 500") == CommandResult { stderr }
    expect read_file_bytes("out.ppm") is not none
  })
}

test "warns of a fault whose chainages were mistyped, and still draws" with scenarios {
  expect_picture("fault F1 1235 110 1237 60\n" + valley, stderr: misses("F1"))
}

test "warns of faults that miss by a millimetre, in the file's order" with scenarios {
  faults = "fault High 12300 120.001 12500 110.001\nfault Deep 12300 59.999 12500 59.999\n"
  expect_picture(faults + valley, stderr: misses("High") + misses("Deep"))
}

test "doesn't warn of a fault that touches a collar or cuts only hatched ground" with scenarios {
  faults = "fault Edge 12300 120 12200 20\nfault Low 12450 60 12500 75\n"
  expect_picture(faults + valley, stderr: "")
}

test "warns of runs before faults" with scenarios {
  left_out = "rqd-section: warning: C, 20 to 21 m (RQD 5) isn't interpolated: "
    + "it isn't within one logged formation\n"
  expect_picture("fault F1 0 0 0 1\n" + valley + "run 20 21 5", stderr: left_out + misses("F1"))
}

const runs_off =
  "rqd-section: warning: the tunnel runs off the section, so not all of it is drawn\n"

test "warns of the tunnel last" with scenarios {
  text = "tunnel 8 12200 70 12600 70\nfault F1 0 0 0 1\n" + valley
  expect_picture(text, stderr: misses("F1") + runs_off)
}
