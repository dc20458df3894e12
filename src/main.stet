import cli
import io
import system
import ./drawing
import ./folding { Shortest }
import ./schedule
import ./schedule_text
import ./section { Section }
import ./sheet { Height, Sheet, Width }
import ./site_file
import ./warnings

// Draws a section between boreholes as a PPM image, colored by rock mass class.
//
// Each line of SITE is one of these, with lengths in metres:
//   title TEXT
//   borehole NAME CHAINAGE ELEVATION
//   formation FROM TO NAME
//   run FROM TO RQD
//   fault NAME CHAINAGE ELEVATION CHAINAGE ELEVATION
//   tunnel HEIGHT CHAINAGE ELEVATION CHAINAGE ELEVATION ...
data Options {
  site: cli.File,         // the boreholes, their logs and the faults
  picture: cli.File,      // the PPM file to save
  width: Width = 1600,    // in pixels
  height: Height = 1000,  // in pixels
  schedule: Bool,         // print how much of the tunnel is in each class, and where
  shortest: Shortest?,    // fold the schedule's stretches under N metres, but not into better rock
} where schedule or shortest is none, "--shortest needs --schedule"

Options is cli.Cli { site as "SITE", picture as "PICTURE" }

table Exit     | code: u8 {
  invalid_site | 1
  cannot_start | 2
  not_saved    | 3
}

type Failure { exit: Exit, message: Text }

// Nothing is saved unless the site file was accepted, and there's no other way to change a file.
claim before io.save_or_print(_, _) { site_file.parse returned _ }
claim never uses files except [io.read_text, io.is_same_file, io.save_or_print]

// The schedule is printed only once the picture is saved.
claim before io.write_stdout(_) { io.save_or_print returned _ }

fn run(options: Options) {
  text = read_site(options) catch io.Error(e) {
    fail Failure { exit: :cannot_start, message: "{e}" }
  }

  logged = site_file.parse(text) catch e {
    place = if e.line is some(line) { "{options.site.text()}:{line}" } else { options.site.text() }
    fail Failure { exit: :invalid_site, message: "{place}: {e.message}" }
  }

  if options.schedule and logged.tunnel is none {
    fail Failure {
      exit: :invalid_site,
      message: "{options.site.text()}: --schedule needs a tunnel",
    }
  }

  layout = Sheet(logged, options.width, options.height)
  model = Section(logged)
  for warning in warnings.about(model) { io.print_error("rqd-section: warning: {warning}") }

  save(options.picture.path(), drawing.draw(model, layout).to_ppm())
  if options.schedule and logged.tunnel is some(tunnel) {
    var rows = schedule.stretches_of(model, tunnel)
    if options.shortest is some(shortest) { rows = folding.folded(rows, shortest) }
    io.write_stdout(schedule_text.write(logged, rows)) catch e {
      fail Failure { exit: :not_saved, message: "the schedule couldn't be printed: {e}" }
    }
  }
}

fn save(path: Path, file: [u8]) {
  io.save_or_print(path, add => add(file)) catch e {
    fail Failure { exit: :not_saved, message: "{e}" }
  }
}

fn read_site(options: Options) -> Text {
  text = io.read_text(options.site.path())

  // If the picture's path can't be looked at, the save will fail too, and say why.
  if io.is_same_file(options.site.path(), options.picture.path()) catch _ { false } {
    fail Failure { exit: :cannot_start, message: "the picture would overwrite the site file" }
  }

  text
}

fn main() -> u8 {
  options = cli.read<Options>("rqd-section") catch e { return cli.report(e) }
  run(options) catch e {
    return io.report(e.exit.code, "rqd-section: {system.unquoted_line(e.message)}")
  }

  0
}
