// Reads a saved picture back, and compares it with its site. Positions are worked out here from the
// logs and the plot's rectangle, and not by the sheet's own functions.
import random
import shading { Rgb, Vec2, srgb, vec2 }
import ./canvas { Canvas, center_of }
import ./drawing
import ./labels
import ./palette
import ./section { Ground, Section }
import ./sheet { Height, Sheet, Width }
import ./site { Borehole, Fault, Formation, Point, Site }

// `names` is a black picture with only the names on it, since those may cover anything.
pub type Inspection {
  section: Section,
  pub readonly sheet: Sheet,
  pub readonly pixels: List<u8>,
  names: List<u8>,
  pub readonly top_left: Point,
  bottom_right: Point,
}

// Draws the site, and reads back the file that would be saved.
pub fn Inspection.new(logged: Site, width: Width = 1600, height: Height = 1000) -> Inspection {
  section = Section(logged)
  sheet = Sheet(logged, width, height)
  file = drawing.draw(section, sheet).to_ppm()
  header = "P6\n{width} {height}\n255\n"
  pixels = copy file.strip_prefix(header) else panic("the header gives the size")
  expect pixels.size == width * height * 3

  var only_names = Canvas(width, height, shading.black)
  labels.draw(edit only_names, section, sheet)
  holes = logged.boreholes
  var top_left = holes[0].point_at(0), bottom_right = holes[holes.size - 1].point_at(0)
  for hole in holes {
    top_left.elevation = max(top_left.elevation, hole.collar)
    bottom_right.elevation = min(bottom_right.elevation, hole.collar - hole.depth())
  }

  names = copy only_names.to_ppm()[header.size..]
  Inspection { section, sheet, pixels, names, top_left, bottom_right }
}

fn Inspection.site(self) -> read Site { @section.cores.site }

fn Inspection.read(self, pixels: [u8], at: Vec2) -> u32 {
  start = (whole(F64(at.y.floor())) * @sheet.width + whole(F64(at.x.floor()))) * 3
  (u32(pixels[start]) << 16) | (u32(pixels[start + 1]) << 8) | u32(pixels[start + 2])
}

pub fn Inspection.color(self, at: Vec2) -> u32 { @read(@pixels, at) }

pub fn whole(number: F64) -> Int { number.round().to_int() else panic("it's finite") }

pub fn Inspection.position(self, point: Point) -> Vec2 {
  plot = @sheet.plot
  across =
    F64(point.chainage - @top_left.chainage) / F64(@bottom_right.chainage - @top_left.chainage)
  down =
    F64(point.elevation - @top_left.elevation) / F64(@bottom_right.elevation - @top_left.elevation)
  vec2(
    shading.mix(plot.left, plot.right, F32(across)),
    shading.mix(plot.top, plot.bottom, F32(down)),
  )
}

pub fn Inspection.point(self, at: Vec2) -> Point {
  plot = @sheet.plot
  across = F64(at.x - plot.left) / F64(plot.right - plot.left)
  down = F64(at.y - plot.top) / F64(plot.bottom - plot.top)
  Point {
    chainage: @top_left.chainage + whole(across * F64(@bottom_right.chainage - @top_left.chainage)),
    elevation: @top_left.elevation
      + whole(down * F64(@bottom_right.elevation - @top_left.elevation)),
  }
}

fn Inspection.formation(self, point: Point) -> Formation? {
  if @section.ground_at(point) is :known(formation, _) { formation } else { none }
}

// How far a position is from the endless line through two others, in pixels.
fn distance(at: Vec2, from: Vec2, to: Vec2) -> F32 {
  along = to - from
  ((at.x - from.x) * along.y - (at.y - from.y) * along.x).abs() / along.length()
}

// Each of these says whether a line may have colored a pixel. A line's soft edge is half a pixel.
fn Inspection.is_near_fault(self, at: Vec2, fault: Fault, margin: F32 = 0) -> Bool {
  distance(at, @position(fault.from), @position(fault.to)) < 2.25 * @sheet.unit + 0.6 + margin
}

fn Inspection.is_near_surface(self, at: Vec2, margin: F32 = 0) -> Bool {
  holes = @site().boreholes
  reach = 1.5 * @sheet.unit + 0.6 + margin
  any i in 1..holes.size {
    from = @position(holes[i - 1].point_at(0))
    to = @position(holes[i].point_at(0))
    from.x - reach <= at.x <= to.x + reach and distance(at, from, to) < reach
  }
}

fn Inspection.is_near_hole(self, at: Vec2) -> Bool {
  border = @sheet.unit + 1.5
  @site().boreholes.any(hole => {
    top = @position(hole.point_at(0))
    bottom = @position(hole.point_at(hole.depth()))
    (at.x - top.x).abs() < 7 * @sheet.unit + border and top.y - border < at.y < bottom.y + border
  })
}

// Looks for two formations in a small square around the position: on a grid, and then along the
// edges of each bed, since a seam may be too thin for any grid.
fn Inspection.is_near_contact(self, at: Vec2) -> Bool {
  reach = vec2(@sheet.unit + 1.5, @sheet.unit + 1.5)
  from = @point(at - reach)
  to = @point(at + reach)
  var found = Set<Formation>()
  for steps in [1, 16] {
    for i in 0..=steps {
      for j in 0..=steps {
        chainage = from.chainage + (to.chainage - from.chainage) * i / steps
        elevation = from.elevation + (to.elevation - from.elevation) * j / steps
        found.add(@formation(Point { chainage, elevation }) else continue)
        if found.size > 1 { return true }
      }
    }
  }

  holes = @site().boreholes
  for panel in 0..holes.size - 1 {
    left = holes[panel]
    right = holes[panel + 1]
    lines = @section.logged_edges(panel)
    for chainage in max(from.chainage, left.chainage)..=min(to.chainage, right.chainage) {
      for line in lines {
        rise = (right.collar - line.right - left.collar + line.left) * (chainage - left.chainage)
        elevation = left.collar - line.left + rise.floor_div(right.chainage - left.chainage)
        if not (to.elevation <= elevation <= from.elevation) { continue }
        for shift in -1..=1 {
          found.add(@formation(Point { chainage, elevation: elevation + shift }) else continue)
          if found.size > 1 { return true }
        }
      }
    }
  }

  false
}

// Whether something that is drawn after the contacts may be here.
fn Inspection.is_covered(self, at: Vec2) -> Bool {
  @read(@names, at) != 0
    or @is_near_hole(at)
    or @is_near_surface(at)
    or @site().faults.any(fault => @is_near_fault(at, fault))
}

table color_of_rqd(rqd: Int) -> u32 {
  0..=24  => 0xd7302a
  25..=49 => 0xfb9d59
  50..=74 => 0xfee999
  75..=89 => 0xabdda4
  else    => 0x4b97c9
}

fn is_fill_for(ground: Ground, color: u32) -> Bool {
  match ground {
    :outside => color == 0xffffff
    :known(_, some(found)) => color == color_of_rqd(found.rqd)
    :unknown | :known(_, none) => color % 0x010101 == 0 and 0x9a9a9a <= color <= 0xf2f2f2
  }
}

// A pixel's center may be at exactly half a millimetre, and then the drawing may round either way.
fn Inspection.is_rounded_back(self, point: Point, color: u32) -> Bool {
  [(1, 0), (0, 1), (1, 1)].any(((left, up)) => {
    other = Point { chainage: point.chainage - left, elevation: point.elevation + up }
    is_fill_for(@section.ground_at(other), color)
  })
}

const pixels_checked = 60_000

// The pixels are chosen at random, since a regular pattern could line up with the hatching.
fn Inspection.check_ground(self) {
  plot = @sheet.plot
  width = whole(F64(plot.right - plot.left))
  height = whole(F64(plot.bottom - plot.top))
  var rng = random.new(1), excused = 0, hatched = 0, on_hatch_lines = 0
  for _ in 0..pixels_checked {
    at = vec2(plot.left, plot.top) + center_of(rng.below(width), rng.below(height))
    point = @point(at)
    ground = @section.ground_at(point)
    color = @color(at)
    if not is_fill_for(ground, color) {
      if not (@is_covered(at) or @is_near_contact(at) or @is_rounded_back(point, color)) {
        panic("the pixel at {at.x}, {at.y} is {Int(color).hex(6)}, but {point} is {ground}")
      }

      excused += 1
    } else if ground is :unknown | :known(_, none) {
      hatched += 1
      if color < 0xd0d0d0 { on_hatch_lines += 1 }
    }
  }

  // Lines and names leave most of the ground showing, and hatching is neither blank nor solid.
  expect excused < pixels_checked / 6
  if hatched > 1000 { expect hatched / 20 < on_hatch_lines < hatched / 3 }
}

fn contrast(a: Rgb, b: Rgb) -> F32 { (a.r - b.r).abs() + (a.g - b.g).abs() + (a.b - b.b).abs() }

// Whether one of the four pixels around a position is well on the way from its fill to this color.
fn Inspection.shows(self, at: Vec2, line: u32) -> Bool {
  [vec2(-0.5, -0.5), vec2(0.5, -0.5), vec2(-0.5, 0.5), vec2(0.5, 0.5)].any(shift => {
    pixel = vec2((at.x + shift.x).floor() + 0.5, (at.y + shift.y).floor() + 0.5)
    fill = palette.fill_for(@section.ground_at(@point(pixel))).color_at(pixel, @sheet.unit)
    contrast(srgb(@color(pixel)), srgb(line)) < 0.6 * contrast(fill, srgb(line))
  })
}

// A position for each pixel of the way from one place to another.
fn along(from: Vec2, to: Vec2) -> List<Vec2> {
  count = whole(F64((to - from).length())) + 1
  List.filled_by(count, i => from.mix(to, (F32(i) + 0.5) / F32(count)))
}

fn Inspection.is_near_name(self, at: Vec2) -> Bool {
  [vec2(-1, -1), vec2(1, -1), vec2(-1, 1), vec2(1, 1)].any(shift => @read(@names, at + shift) != 0)
}

// A column is 14 units wide, and the outer fifth on each side is in front of the faults.
fn Inspection.is_on_side_of_column(self, at: Vec2) -> Bool {
  @is_near_hole(at) and @site().boreholes.any(hole => {
    4.2 * @sheet.unit - 0.5 < (at.x - @position(hole.point_at(0)).x).abs() < 7 * @sheet.unit + 0.5
  })
}

// Each fault shows all the way through the ground, and stops at the surface.
fn Inspection.check_faults(self) {
  plot = @sheet.plot
  diagonal = vec2(plot.right - plot.left, plot.bottom - plot.top).length()
  for fault in @site().faults {
    from = @position(fault.from)
    heading = @position(fault.to) - from
    reach = heading * (2 * diagonal / heading.length())
    for at in along(from - reach, from + reach) {
      if not (plot.left <= at.x <= plot.right and plot.top <= at.y <= plot.bottom) { continue }
      if @is_near_name(at) { continue }
      if @section.ground_at(@point(at)) is not :outside {
        expect @shows(at, 0x76107e) or @is_on_side_of_column(at)
      } else if not @is_near_surface(at, margin: @sheet.unit + 1) and not @is_near_hole(at) {
        expect @color(at) == 0xffffff
      }
    }
  }
}

fn Inspection.check_surface(self) {
  holes = @site().boreholes
  for i in 1..holes.size {
    for at in along(@position(holes[i - 1].point_at(0)), @position(holes[i].point_at(0))) {
      expect @shows(at, 0x5b3a1a) or @is_near_hole(at) or @is_under_fault_or_name(at)
    }
  }
}

fn Inspection.is_under_fault_or_name(self, at: Vec2) -> Bool {
  @is_near_name(at) or @site().faults.any(fault => @is_near_fault(at, fault, margin: 1))
}

// A column shows only what was logged at about that depth, and no run is hidden by a better one.
fn Inspection.check_column(self, hole: Borehole) {
  rows = hole.runs.map(
    run => (
      @position(hole.point_at(run.span.top)).y,
      @position(hole.point_at(run.span.bottom)).y,
      run.rqd,
    )
  )

  collar = @position(hole.point_at(0))
  for y in whole(F64(collar.y))..whole(F64(@position(hole.point_at(hole.depth())).y)) {
    at = vec2(collar.x, F32(y) + 0.5)
    if @is_under_fault_or_name(at) { continue }
    color = @color(at)
    if color == 0xffffff {
      expect not rows.any(((top, bottom, _)) => top + 0.01 < at.y < bottom - 0.01)
    } else {
      expect rows.any(
        ((top, bottom, rqd)) => top - 0.51 < at.y < bottom + 1.01 and color_of_rqd(rqd) == color
      )
    }
  }

  for (top, bottom, rqd) in rows {
    middle = vec2(collar.x, (top + bottom) / 2)
    if @is_under_fault_or_name(middle) { continue }
    expect [middle, middle + vec2(0, 1)].any(at => any poorer in 0..=rqd {
      color_of_rqd(poorer) == @color(at)
    })
  }
}

// Somewhere across its column, each run shows in its class or a poorer one. Only a name may hide
// it.
pub fn Inspection.check_no_run_is_hidden(self) {
  reach = vec2(7 * @sheet.unit, 0)
  for hole in @site().boreholes {
    for run in hole.runs {
      middle = @position(hole.point_at(run.span.middle()))
      row = along(middle - reach, middle + reach)
      pixels = row + row.map(at => at + vec2(0, 1))
      colors = Set.of(List.filled_by(run.rqd + 1, rqd => color_of_rqd(rqd)))
      if not pixels.any(at => colors.has(@color(at)) or @read(@names, at) != 0) {
        panic("{hole.name}, {run.span.text()} (RQD {run.rqd}) is hidden")
      }
    }
  }
}

fn Inspection.expect_contact(self, at: Vec2) {
  if @shows(at, 0x1c1c1c) or @is_under_fault_or_name(at) { return }
  if @is_near_hole(at) or @is_near_surface(at, margin: 1) { return }
  panic("no contact is drawn at {at.x}, {at.y}")
}

// Goes down and across the plot in 20 places each, and expects a line wherever the formation
// changes.
fn Inspection.check_contacts(self) {
  plot = @sheet.plot
  for i in 0..20 {
    x = shading.mix(plot.left, plot.right, (F32(i) + 0.5) / 20)
    y = shading.mix(plot.top, plot.bottom, (F32(i) + 0.5) / 20)
    for path in [
      along(vec2(x, plot.top), vec2(x, plot.bottom)),
      along(vec2(plot.left, y), vec2(plot.right, y)),
    ] {
      found = path.map(at => @formation(@point(at)))
      for j in 1..path.size {
        if found[j - 1] == found[j] { continue }
        contact = @contact_between(@point(path[j - 1]), @point(path[j])) else continue
        @expect_contact(@position(contact))
      }
    }
  }
}

// Narrows down to where the formation changes. That's no contact if unknown ground is in between.
fn Inspection.contact_between(self, from: Point, to: Point) -> Point? {
  _ = try @formation(to)
  first = try @formation(from)
  middle = Point {
    chainage: (from.chainage + to.chainage) / 2,
    elevation: (from.elevation + to.elevation) / 2,
  }

  if middle == from or middle == to {
    return if @is_sliver(from) or @is_sliver(to) { none } else { middle }
  }

  if @formation(middle) == first {
    @contact_between(middle, to)
  } else {
    @contact_between(from, middle)
  }
}

// Lengths are whole millimetres, so a bed that has thinned to less than one is only there in spots.
fn Inspection.is_sliver(self, point: Point) -> Bool {
  [-1, 1].all(
    shift => @formation(Point { ..point, elevation: point.elevation + shift }) != @formation(point)
  )
}

// For a layered site. Each logged contact shows all the way to the next hole, however thin its bed.
pub fn Inspection.check_straight_contacts(self) {
  holes = @site().boreholes
  for i in 1..holes.size {
    for bed in 1..holes[i].intervals.size {
      from = @position(holes[i - 1].point_at(holes[i - 1].intervals[bed].span.top))
      to = @position(holes[i].point_at(holes[i].intervals[bed].span.top))
      for at in along(from, to) { @expect_contact(at) }
    }
  }
}

pub fn Inspection.check_all(self) {
  @check_ground()
  @check_contacts()
  @check_faults()
  @check_surface()
  @check_no_run_is_hidden()
  for hole in @site().boreholes { @check_column(hole) }
}

// The floor, the crown and the two ends, each from one position to another.
fn Inspection.tunnel_edges(self) -> List<(Vec2, Vec2)> {
  tunnel = @site().tunnel else panic("the site has a tunnel")
  var edges = List<(Vec2, Vec2)>(), before: (Vec2, Vec2)? = none
  for i, point in tunnel.floor {
    floor = @position(Point { chainage: point.chainage, elevation: point.elevation })
    crown =
      @position(Point { chainage: point.chainage, elevation: point.elevation + tunnel.height })
    if i == 0 or i == tunnel.floor.size - 1 { edges.push((floor, crown)) }
    if before is some(last) { edges.extend([(last.0, floor), (last.1, crown)]) }
    before = (floor, crown)
  }

  edges
}

fn Inspection.is_in_plot(self, at: Vec2, margin: F32) -> Bool {
  box = @sheet.plot.grown(-margin)
  box.left <= at.x <= box.right and box.top <= at.y <= box.bottom
}

// The outline shows all the way through the plot. Above the legend, no other pixel differs from
// the picture of the same site without its tunnel.
pub fn Inspection.check_tunnel(self, without: Inspection) {
  edges = @tunnel_edges()
  for (from, to) in edges {
    for at in along(from, to).filter(at => @is_in_plot(at, margin: 1)) {
      expect @shows(at, 0x0a2fe0) or @is_near_hole(at) or @is_under_fault_or_name(at)
    }
  }

  reach = 1.5 * @sheet.unit + 0.6
  for y in 0..whole(F64(@sheet.frame.bottom + 130 * @sheet.unit)) {
    for x in 0..@sheet.width {
      at = center_of(x, y)
      if @color(at) == without.color(at) { continue }
      expect @is_in_plot(at, margin: 0) and edges.any(((from, to)) => {
        distance(at, from, to) < reach
          and (at - from.mix(to, 0.5)).length() < (to - from).length() / 2 + reach
      })
    }
  }
}
