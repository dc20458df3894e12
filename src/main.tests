// These tests run the real main on a simulated machine. They cover the options and the saving of
// the picture, and those in command/ cover the rest, with a file for each subject.
import server/scenarios { CommandResult, read_file, read_file_bytes, run_command }

pub const logs = """
  borehole A 0 100
  formation 0 20 Shale
  run 0 20 10
  borehole B 50 100
  formation 0 20 Shale
  run 0 20 95

  """

pub fn with_site(text: Str, scene: fn()) {
  scenarios.run(main, autostart: false, files: [("site", text), ("old.ppm", "old")], scene)
}

test "saves a PPM of the size that was asked for" with scenarios {
  with_site(logs, () => {
    expect run_command("site out.ppm --width 800 --height 500") == CommandResult {}
    file = read_file_bytes("out.ppm") else panic("it was saved")
    expect file.strip_prefix("P6\n800 500\n255\n")?.size == 800 * 500 * 3
  })
}

test "a log that contradicts itself leaves the old picture alone" with scenarios {
  with_site(logs + "run 5 6 50", () => {
    stderr = "rqd-section: site:7: this overlaps the run from 0 to 20 m\n"
    expect run_command("site old.ppm") == CommandResult { exit_code: 1, stderr }
    expect read_file("old.ppm") == "old"
  })
}

// This is the command's last step alone, since drawing again for each fault would take minutes.
fn only_save() -> u8 {
  save("old.ppm", "a new picture") catch e { return e.exit.code }
  0
}

test "a crash or a failing disk leaves the old picture or the whole new one" with scenarios {
  scenarios.run(only_save, autostart: false, files: [("old.ppm", "old")], () => {
    scenarios.check_all_or_nothing("")
  })
}

test "never overwrites the site file" with scenarios {
  with_site(logs, () => {
    stderr = "rqd-section: the picture would overwrite the site file\n"
    expect run_command("site ./site") == CommandResult { exit_code: 2, stderr }
    expect read_file("site") == logs
  })
}

test "says what is wrong with a file or an option" with scenarios {
  with_site(logs, () => {
    expect run_command("x out.ppm")
      == CommandResult { exit_code: 2, stderr: "rqd-section: \"x\": no such file or folder\n" }
    expect run_command("site no/out.ppm --width 800 --height 500").exit_code == 3
    narrow = run_command("site out.ppm --width 799")
    expect narrow.exit_code == 2 and narrow.stderr.contains("has to be from 800 to 8000")
  })
}
