const two_holes = """
  borehole A 0 100
  formation 0 20 Shale
  borehole B 50 100
  formation 0 20 Shale
  run 3 6 70

  """

fn problem_in(text: Str) -> InvalidSite? {
  _ = parse(text) catch e { return e }
  none
}

test "reads each kind of line, and sorts what is out of order" {
  parsed = parse("""
    title North  portal  # a comment
    fault F1 10 100 20.5 -3

    borehole BH#2 80 101.25
      run 3 4.5 0
      run 1.5 3 100
      formation 2 9 Red sandstone
      formation 0 2 Till
    borehole BH#1 -5 99
      formation 0 7 RED  SANDSTONE
    """)
  expect parsed.title == "North portal"
  expect parsed.formation_names == ["Red sandstone", "Till"]
  expect parsed.faults[0].to == Point { chainage: 20_500, elevation: -3000 }
  expect parsed.boreholes[0].intervals[0].formation == Formation(0)
  expect parsed.boreholes[1] == Borehole {
    name: "BH#2",
    chainage: 80_000,
    collar: 101_250,
    intervals: [
      Interval { span: Span { top: 0, bottom: 2000 }, formation: Formation(1) },
      Interval { span: Span { top: 2000, bottom: 9000 }, formation: Formation(0) },
    ],
    runs: [
      Run { span: Span { top: 1500, bottom: 3000 }, rqd: 100 },
      Run { span: Span { top: 3000, bottom: 4500 }, rqd: 0 },
    ],
  }
}

test "reads a tunnel, wherever its line is" {
  line = "tunnel 7.5 -2.5 70 40 71.25 99 68  # main bore\n"
  parsed = parse(each(line + two_holes, two_holes + line, two_holes.replace("run", line + "run")))
  expect parsed.tunnel == Tunnel {
    height: 7500,
    floor: [
      FloorPoint { chainage: -2500, elevation: 70_000 },
      FloorPoint { chainage: 40_000, elevation: 71_250 },
      FloorPoint { chainage: 99_000, elevation: 68_000 },
    ],
  }

  expect Site { ..parsed, tunnel: none } == parse(two_holes)
}

test "reads the smallest tunnel and the largest" {
  line = each("tunnel 0.001 0 0 0.001 0", "tunnel 30 -50000 -100000 0 0 50000 100000")
  expect problem_in(two_holes + line) is none
}

test "refuses a bad tunnel, and says which line" {
  usage = "expected: tunnel HEIGHT CHAINAGE ELEVATION CHAINAGE ELEVATION ..."
  bad_height = "a tunnel's height has to be more than 0, and at most 30 m"
  (numbers, message) = each(
    ("", usage),
    ("8 0 70", usage),
    ("0 70 100 70", usage),
    ("8 0 70 100 70 200", usage),
    ("0 0 70 100 70", bad_height),
    ("-8 0 70 100 70", bad_height),
    ("30.001 0 70 100 70", bad_height),
    ("8 100 70 0 70", "a tunnel's chainages have to rise"),
    ("8 0 70 60 71 60 72 100 70", "a tunnel's chainages have to rise"),
    ("8 -1 70 50000 70 99999.001 70", "a tunnel's chainages can span at most 100,000 m"),
    ("8 999999 70 1000000.001 70", "a chainage has to be within 1,000,000 m of 0"),
    ("8 0 70 100 100000.001", "an elevation has to be within 100,000 m of 0"),
    ("8m 0 70 100 70", "expected metres, to at most 3 decimals, but found 8m"),
  )
  expect problem_in(two_holes + "tunnel {numbers}") == InvalidSite { line: 6, message }
}

const example: [u8] = embed "../examples/kestrel-ridge.txt"

test "reads the example" {
  parsed = parse(example.utf8_lossy())
  expect parsed.title == "Kestrel Ridge tunnel - section A-A"
  expect parsed.boreholes.map(hole => hole.name) == ["BH1", "BH2", "BH3", "BH4", "BH5"]
  expect parsed.faults.map(fault => fault.name) == ["F1", "F2", "F3"]
  expect parsed.boreholes[0].runs.size == 24 and parsed.boreholes[0].depth() == 76_000
}

test "where no name could be meant, a comment needs no space after its #" {
  expect parse("#formation 0 1 Tuff\n" + two_holes.replace("70", "70 #box 4")) == parse(two_holes)
}

test "reads a file that was saved on Windows" {
  expect parse("\u{feff}" + two_holes.replace("\n", "\r\n")) == parse(two_holes)
}

test "joins intervals of one formation only where they touch" {
  hole = parse(two_holes + "formation 20 30 Shale\nformation 31 40 Shale").boreholes[1]
  expect hole.intervals.map(interval => interval.span.text()) == ["0 to 30 m", "31 to 40 m"]
}

test "refuses a bad line, and says which" {
  (line, message) = each(
    ("rum 0 1 50", "expected title, borehole, formation, run, fault or tunnel, but found rum"),
    ("title", "expected: title TEXT"),
    ("borehole C 10", "expected: borehole NAME CHAINAGE ELEVATION"),
    ("borehole A 10 100", "there is already a borehole named A"),
    ("borehole C 50.0 90", "C is at the same chainage as B"),
    ("borehole C 1000000.001 0", "a chainage has to be within 1,000,000 m of 0"),
    ("borehole C 9 -100000.001", "an elevation has to be within 100,000 m of 0"),
    ("formation 20 30", "expected: formation FROM TO NAME"),
    ("formation 19.999 30 Tuff", "this overlaps the formation from 0 to 20 m"),
    ("run 0 1", "expected: run FROM TO RQD"),
    ("run 0 9 50", "this overlaps the run from 3 to 6 m"),
    ("run 4 5 50", "this overlaps the run from 3 to 6 m"),
    ("run 7 7 50", "the second depth has to be greater than the first"),
    ("run -1 1 50", "a depth has to be from 0 to 100,000 m"),
    ("run 0 1.0005 50", "expected metres, to at most 3 decimals, but found 1.0005"),
    ("run 0 1 101", "an RQD is a whole number from 0 to 100, but found 101"),
    ("run 0 1 -1", "an RQD is a whole number from 0 to 100, but found -1"),
    ("run 0 1 49.5", "an RQD is a whole number from 0 to 100, but found 49.5"),
    ("fault F 1 2 3", "expected: fault NAME CHAINAGE ELEVATION CHAINAGE ELEVATION"),
    ("fault F 1 2 1.0 2", "a fault needs two different points"),
  )
  expect problem_in(two_holes + line) == InvalidSite { line: 6, message }
}

test "refuses lines that don't fit together" {
  expect problem_in("run 0 1 50")?.message == "a run has to come after its borehole"
  expect problem_in("formation 0 1 Tuff")?.message == "a formation has to come after its borehole"
  expect problem_in("title A\ntitle B")?.message == "there is already a title"
  expect problem_in("fault F 0 0 1 1\nfault F 0 0 2 1")?.message
    == "there is already a fault named F"
  expect problem_in("tunnel 8 0 0 1 1\ntunnel 8 2 0 3 1")
    == InvalidSite { line: 2, message: "there is already a tunnel" }
  expect problem_in(two_holes + "borehole C 9 9")?.message == "borehole C has no formations"
  expect problem_in(each("", "borehole A 0 0\nformation 0 1 Tuff"))
    == InvalidSite { line: none, message: "a section needs at least two boreholes" }
}

test "a damaged file is read or refused, and never panics" (position: u16, new_byte: u8?) {
  var bytes = copy (two_holes + "fault F 10 100 20.5 -3\ntunnel 8 0 7 9 7\ntitle T # note").bytes
  index = Int(position) % bytes.size
  if new_byte is some(byte) { bytes[index] = byte } else { bytes.truncate(index) }
  _ = problem_in(bytes.utf8_lossy())
}

// Few depths, so that spans often touch or overlap.
type Top = Int where 0 <= it <= 20
type Length = Int where 1 <= it <= 3
type Rock = shale | tuff
data Entry { top: Top, length: Length, rock: Rock, rqd: Rqd }

fn Entry.covers(self, metre: Int) -> Bool { @top <= metre < @top + @length }

fn Entry.line(self, is_run: Bool) -> Text {
  depths = "{@top} {@top + @length}"
  if is_run { "run {depths} {@rqd}\n" } else { "formation {depths} {@rock}\n" }
}

test "in any order, a line is refused just if it overlaps an earlier one, and the rest are kept" (
  entries: List<Entry>,
  is_run: Bool,
) {
  var text = two_holes + "borehole C 20 0\nformation 30 31 granite\n", kept = List<Entry>()
  for entry in entries {
    overlaps = any metre in 0..23 {
      entry.covers(metre) and kept.any(other => other.covers(metre))
    }

    expect (problem_in(text + entry.line(is_run)) is not none) == overlaps
    if not overlaps {
      text += entry.line(is_run)
      kept.push(entry)
    }
  }

  parsed = parse(text)
  expect parsed.boreholes.map(hole => hole.name) == ["A", "C", "B"]
  hole = parsed.boreholes[1]
  for metre in 0..23 {
    entry = kept.first_where(other => other.covers(metre))
    depth = metre * 1000 + 500
    if is_run {
      expect hole.runs.first_where(run => run.span.top < depth < run.span.bottom)?.rqd == entry?.rqd
    } else {
      bed = hole.intervals.first_where(other => other.span.top < depth < other.span.bottom)
      expect bed.map(found => "{parsed.formation_name(found.formation)}".lower_ascii())
        == entry.map(found => "{found.rock}")
    }
  }
}

test "a number in a formation's name isn't taken for a comment" {
  expect problem_in(two_holes + "formation 20 30 Seam #1\nformation 30 40 Seam #2") == InvalidSite {
    line: 6,
    message: "#1 could be a comment or part of the name: put a space after the #, or drop the #",
  }
}

table Word | text: Str {
  plain    | "Seam"
  number   | "2"
  numbered | "#2"
  lettered | "#B"
  dotted   | "#.5"
  joined   | "No#2"
}

table Comment | text: Str {
  absent      | ""
  bare        | " #"
  remark      | " # see box #4"
  doubled     | " ## remark"
}

test "a name or a title is kept whole or refused, and is only refused for a word that begins with #" (
  first: Word,
  rest: List<Word>,
  comment: Comment,
  is_title: Bool,
) {
  words = ([first] + rest.first_items(3)).map(word => word.text)
  name = words.join(" ")
  text = two_holes + (if is_title { "title " } else { "formation 20 30 " }) + name + comment.text
  parsed = parse(text) catch _ {
    expect words.any(word => word.starts_with("#"))
    return
  }

  expect name == if is_title { parsed.title } else { parsed.formation_names.last() }
}

test "names that differ only in their spaces are one formation" {
  space = each("  ", "\t", "\u{a0}", "\u{a0} ", "\u{202f}", "\u{3000}")
  logs = two_holes + "formation 20 30 Red sandstone\nformation 30 40 Red{space}sandstone{space}"
  expect parse(logs).formation_names == ["Shale", "Red sandstone"]
}

test "away from a # and outside a formation's name, only an ASCII space divides words" {
  expect problem_in(two_holes + "formation 20 1\u{a0}030 Tuff")?.message
    == "expected metres, to at most 3 decimals, but found 1\u{a0}030"
  expect parse(two_holes + "title North\u{a0}portal\tA").title == "North\u{a0}portal A"
}

test "a name that is only a no-break space is empty, unless that space is beside a #" {
  expect parse(two_holes + "formation 20 30 \u{a0}").formation_names == ["Shale", ""]
  expect problem_in(two_holes + "formation 20 30 \u{a0}# lost")?.message
    == "expected: formation FROM TO NAME"
}

fn outcome_of(text: Str) -> (Site?, InvalidSite?) {
  parsed = parse(text) catch e { return (none, e) }
  (parsed, none)
}

test "before or after a #, every kind of space does what a plain one does" {
  line = each(
    "",
    "title North portal",
    "borehole C 9 9",
    "formation 20 30",
    "formation 20 30 Shale",
    "formation 20 30 Seam#2",
    "run 7 8 50",
    "fault F 0 0 1 1",
    "tunnel 8 0 70 9 70",
  )

  // Each _ is a space.
  ending =
    each("_#", "_# fresh", " #_fresh", "#_2", "_##_box_#4", "_ _#_ _fresh", "_#2", "_#2_#_fresh")
  logs = two_holes + line + ending + "\nformation 30 40 Tuff"
  for code in 0..=0x3000 {
    space = Char.of(u32(code)) else panic("it's below the surrogates")
    if not space.is_space() or space == '\n' { continue }
    expect outcome_of(logs.replace("_", "{space}")) == outcome_of(logs.replace("_", " "))
  }
}

// Each row is one letter, in each way that it can be typed.
const alphabet: List<List<Text>> = [
  ["i", "ı", "I", "İ", "I\u{307}", "i\u{307}"],
  ["í", "Í", "i\u{301}", "ı\u{301}"],
  ["î", "Î", "I\u{302}"],
  ["s", "S"],
  ["ş", "Ş", "s\u{327}"],
  ["z", "Z"],
  ["ż", "Ż", "z\u{307}"],
  ["σ", "ς", "Σ"],
]

test "two names are one formation just if they have the same letters and accents" {
  (first, second) = (each(0..alphabet.size), each(0..alphabet.size))
  for one in alphabet[first] {
    for other in alphabet[second] {
      logs = "formation 20 30 {one}lt{one} {one}\nformation 30 40 {other}LT{other} {other}"
      expect parse(two_holes + logs).formation_names.size == if first == second { 2 } else { 3 }
    }
  }
}
