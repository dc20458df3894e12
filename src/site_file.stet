// Reads the text file that describes a site. README.md gives the format.
must only panic explicitly

import unicode
import ./rock_class { Rqd }
import ./site {
  Borehole, Chainage, Depth, Elevation, Fault, Floor, FloorPoint, Formation, Interval, Intervals,
  is_logged, Metres, Point, Run, Site, Span, Tunnel, TunnelHeight,
}

const longest_tunnel = 100_000_000

// The line is none if the problem is with the file as a whole.
pub data InvalidSite { line: Int?, message: Text }

type InvalidLine { message: Text }

// What the lines so far have said. The last borehole is the one that is being logged.
type Draft {
  title: Text? = none,
  formation_names: List<Text> = [],
  formations_by_key: Map<Text, Formation> = Map(),
  boreholes: List<Borehole> = [],
  faults: List<Fault> = [],
  tunnel: Tunnel? = none,
}
  claim @boreholes.all_distinct(hole => hole.chainage)

pub fn parse(text: Str) -> Site {
  var draft = Draft {}
  for index, line in text.trim_prefix("\u{feff}").lines() {
    draft.add_line(line) catch e { fail InvalidSite { line: index + 1, message: e.message } }
  }

  draft.finish()
}

fn Draft.add_line(edit self, line: Str) {
  words = words_of(line)
  if words.is_empty() { return }

  match words[0] {
    "title" => @set_title(words[1..])
    "borehole" => @add_borehole(words[1..])
    "formation" => @add_interval(words[1..])
    "run" => @add_run(words[1..])
    "fault" => @add_fault(words[1..])
    "tunnel" => @set_tunnel(words[1..])
    else =>
      refuse("expected title, borehole, formation, run, fault or tunnel, but found {words[0]}")
  }
}

// The words of a line, without its comment. Nothing else decides what a space is.
//
// An ASCII space always divides words. Any other Unicode space does so only beside a # or in a
// formation's name, since elsewhere a no-break one may be inside a number.
fn words_of(line: Str) -> List<Str> {
  // The line is cut at each run of spaces beside a #, and `unsplit` is what follows the last cut.
  var words = List<Str>(), unsplit = line, rest = line
  has_hash = line.has('#')
  while has_hash and not rest.is_empty() {
    (text, after_text) = unicode.split_prefix_where(rest, c => not c.is_space())
    rest = unicode.split_prefix_where(after_text, c => c.is_space()).1
    if text.ends_with("#") or rest.starts_with("#") {
      for word in unsplit.first_bytes(unsplit.size - after_text.size).words() { words.push(word) }
      unsplit = rest
    }
  }

  for word in unsplit.words() { words.push(word) }
  drop_comment(edit words)

  // A formation's name is divided last, so one that is only a no-break space is empty, not missing.
  if words is ["formation", _, _, _, ..] {
    for word in words.split_off(3) { words.append(unicode.words(word)) }
    if words.size == 3 { words.push("") }
  }

  words
}

fn drop_comment(edit words: List<Str>) {
  at = words.find_where(word => word.starts_with("#")) else return

  // These lines end in any number of words, so nothing else would show that some were lost.
  if words[0] is "title" | "formation" and words[at].bytes.any(byte => byte != '#') {
    refuse(
      "{words[at]} could be a comment or part of the name: put a space after the #, or drop the #"
    )
  }

  words.truncate(at)
}

fn Draft.set_title(edit self, words: [Str]) {
  if words.is_empty() { refuse("expected: title TEXT") }
  if @title is not none { refuse("there is already a title") }
  @title = words.join(" ")
}

fn Draft.add_borehole(edit self, words: [Str]) {
  [name, chainage, collar] = words else refuse("expected: borehole NAME CHAINAGE ELEVATION")
  hole = Borehole { name, chainage: parse_chainage(chainage), collar: parse_elevation(collar) }
  for other in @boreholes {
    if other.name == hole.name { refuse("there is already a borehole named {name}") }
    if other.chainage == hole.chainage { refuse("{name} is at the same chainage as {other.name}") }
  }

  @boreholes.push(hole)
}

fn Draft.add_interval(edit self, words: [Str]) {
  [top, bottom, _, ..] = words else refuse("expected: formation FROM TO NAME")
  span = parse_span(top, bottom)
  formation = @formation_named(words[2..].join(" "))
  edit hole = @boreholes.last() else refuse("a formation has to come after its borehole")
  if hole.intervals.first_where(other => other.span.overlaps(span)) is some(other) {
    refuse("this overlaps the formation from {other.span.text()}")
  }

  at = hole.intervals.partition_point(other => other.span.top < span.top)
  hole.intervals.insert(at, Interval { span, formation })
}

fn Draft.add_run(edit self, words: [Str]) {
  [top, bottom, rqd] = words else refuse("expected: run FROM TO RQD")
  run = Run { span: parse_span(top, bottom), rqd: parse_rqd(rqd) }
  edit hole = @boreholes.last() else refuse("a run has to come after its borehole")
  if hole.runs.first_where(other => other.span.overlaps(run.span)) is some(other) {
    refuse("this overlaps the run from {other.span.text()}")
  }

  at = hole.runs.partition_point(other => other.span.top < run.span.top)
  hole.runs.insert(at, run)
}

fn Draft.add_fault(edit self, words: [Str]) {
  if words.size != 5 {
    refuse("expected: fault NAME CHAINAGE ELEVATION CHAINAGE ELEVATION")
  }

  name = words[0]
  from = Point { chainage: parse_chainage(words[1]), elevation: parse_elevation(words[2]) }
  to = Point { chainage: parse_chainage(words[3]), elevation: parse_elevation(words[4]) }
  if from == to { refuse("a fault needs two different points") }
  if @faults.any(other => other.name == name) { refuse("there is already a fault named {name}") }
  @faults.push(Fault { name, from, to })
}

fn Draft.set_tunnel(edit self, words: [Str]) {
  if words.size < 5 or words.size % 2 == 0 {
    refuse("expected: tunnel HEIGHT CHAINAGE ELEVATION CHAINAGE ELEVATION ...")
  }

  if @tunnel is not none { refuse("there is already a tunnel") }
  height = TunnelHeight.of(parse_millimetres(words[0]))
    else refuse("a tunnel's height has to be more than 0, and at most 30 m")
  points = List.filled_by(words.size / 2, i => FloorPoint {
    chainage: parse_chainage(words[2 * i + 1]),
    elevation: parse_elevation(words[2 * i + 2]),
  })

  floor = Floor.of(points) else refuse("a tunnel's chainages have to rise")
  if floor[floor.size - 1].chainage - floor[0].chainage > longest_tunnel {
    refuse("a tunnel's chainages can span at most 100,000 m")
  }

  @tunnel = Tunnel { height, floor }
}

// The drawing is lettered in capitals, so names that differ only in case are one formation. Turkish
// pairs i with İ and ı with I, so those four are one letter. Unicode gives İ as i and another dot.
fn formation_key(name: Str) -> Text {
  unicode.nfd(unicode.name_key(name)).replace("ı", "i").replace("i\u{307}", "i")
}

fn Draft.formation_named(edit self, name: Str) -> Formation {
  key = formation_key(name)
  if @formations_by_key.get(key) is some(known) { return known }

  formation = Formation(@formation_names.size)
  @formation_names.push(name)
  @formations_by_key[key] = formation
  formation
}

fn Draft.finish(self) -> Site {
  var boreholes = @boreholes.sorted_by(hole => hole.chainage)
  for edit hole in boreholes {
    if hole.intervals.is_empty() {
      fail InvalidSite { line: none, message: "borehole {hole.name} has no formations" }
    }

    hole.intervals = joined(hole.intervals)
  }

  if boreholes.size < 2 {
    fail InvalidSite { line: none, message: "a section needs at least two boreholes" }
  }

  Site {
    title: @title,
    formation_names: @formation_names,
    boreholes,
    faults: @faults,
    tunnel: @tunnel,
  }
}

// Where two intervals of one formation touch there's no contact, and a run may cross.
fn joined(intervals: Intervals) -> Intervals {
  claim every depth: Depth, formation: Formation {
    is_logged(result, depth, formation) == is_logged(intervals, depth, formation)
  }

  claim every i in 1..result.size {
    result[i - 1].formation != result[i].formation or result[i - 1].span.bottom < result[i].span.top
  }

  var whole = List<Interval>()
  for at, next in intervals {
    invariant whole.last()?.span.bottom == intervals[..at].last()?.span.bottom

    if edit whole.last() is some(last)
        and last.formation == next.formation
        and last.span.bottom == next.span.top {
      last.span = Span { top: last.span.top, bottom: next.span.bottom }
    } else {
      whole.push(next)
    }
  }

  whole
}

fn parse_span(top_word: Str, bottom_word: Str) -> Span {
  top = parse_depth(top_word)
  bottom = parse_depth(bottom_word)
  if top >= bottom { refuse("the second depth has to be greater than the first") }
  Span { top, bottom }
}

fn parse_rqd(word: Str) -> Rqd {
  if word.to_int() is some(number) and Rqd.of(number) is some(rqd) { return rqd }
  refuse("an RQD is a whole number from 0 to 100, but found {word}")
}

fn parse_chainage(word: Str) -> Chainage {
  Chainage.of(parse_millimetres(word)) else refuse("a chainage has to be within 1,000,000 m of 0")
}

fn parse_elevation(word: Str) -> Elevation {
  Elevation.of(parse_millimetres(word)) else refuse("an elevation has to be within 100,000 m of 0")
}

fn parse_depth(word: Str) -> Depth {
  Depth.of(parse_millimetres(word)) else refuse("a depth has to be from 0 to 100,000 m")
}

fn parse_millimetres(word: Str) -> Int {
  metres = Metres.read(word) else refuse("expected metres, to at most 3 decimals, but found {word}")
  metres.units
}

fn refuse(message: Str) -> never { fail InvalidLine { message } }
