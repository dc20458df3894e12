// Draws the lines over the colored ground: contacts, the surface, the tunnel, faults and boreholes.
import shading { Vec2, vec2 }
import ./blocks
import ./canvas { Canvas, Rectangle, center_of }
import ./correlation { blend }
import ./palette { Line }
import ./rock_class { Rqd, classify }
import ./section { Ground, Section }
import ./sheet { Sheet }
import ./site { Borehole, Fault, Formation, Point, Site, Tunnel }

pub fn ground_under(section: Section, sheet: Sheet, at: Vec2) -> Ground {
  if sheet.point_at(at) is some(point) { section.ground_at(point) } else { :outside }
}

pub fn formation_under(section: Section, sheet: Sheet, at: Vec2) -> Formation? {
  if ground_under(section, sheet, at) is :known(formation, _) { formation } else { none }
}

// Puts a dot between each two neighboring pixels of different formations, and the dots join up. So
// a contact is always drawn just where the colors were worked out to have one.
pub fn draw_contacts(edit canvas: Canvas, section: Section, sheet: Sheet) {
  var above = List<Formation?>()
  for y in 0..sheet.height {
    row = List.filled_by(sheet.width, x => formation_under(section, sheet, center_of(x, y)))
    for x, cell in row {
      formation = cell else continue
      for (neighbor, other) in [
        (center_of(x - 1, y), row.get(x - 1)),
        (center_of(x, y - 1), above.get(x)),
      ] {
        if other is some(some(beside)) and beside != formation {
          dot = edge_of(section, sheet, formation, center_of(x, y), neighbor)
          draw_dot(edit canvas, sheet, dot)
        }
      }
    }

    above = row
  }
}

// A bed that is thinner than a pixel can pass between the pixels that draw_contacts compares. So
// this follows the edges of every logged interval, and compares points a millimetre apart.
pub fn trace_logged_edges(edit canvas: Canvas, section: Section, sheet: Sheet) {
  holes = section.cores.site.boreholes
  for panel in 0..holes.size - 1 {
    left = holes[panel]
    right = holes[panel + 1]
    width = right.chainage - left.chainage
    for line in section.logged_edges(panel) {
      start = left.collar - line.left
      end = right.collar - line.right
      pixels = vec2(
        sheet.x_of(right.chainage) - sheet.x_of(left.chainage),
        sheet.y_of(end) - sheet.y_of(start),
      )
      steps = pixels.length().to_int() else panic("it's finite")
      for step in 1..steps {
        along = width * step / steps
        elevation = blend(start, end, along, width).floor_div(width)
        if not (sheet.lowest < elevation < sheet.highest) { continue }
        point = Point { chainage: left.chainage + along, elevation }
        if contact_beside(section, sheet, point) is some(dot) { draw_dot(edit canvas, sheet, dot) }
      }
    }
  }
}

// An edge is rounded to the millimetre, so its contact may be just over the point or just under.
fn contact_beside(section: Section, sheet: Sheet, point: Point) -> Vec2? {
  :known(formation, _) = section.ground_at(point) else return none
  for shift in [1, -1] {
    next = Point { ..point, elevation: point.elevation + shift }
    if section.ground_at(next) is :known(other, _) and other != formation {
      return sheet.position_of(point).mix(sheet.position_of(next), 0.5)
    }
  }

  none
}

fn draw_dot(edit canvas: Canvas, sheet: Sheet, at: Vec2) {
  canvas.stroke(at, at, Line.contact.width * sheet.unit, Line.contact.color)
}

// Finds where a formation ends, to a sixteenth of the way from `inside` to `outside`.
fn edge_of(
  section: Section,
  sheet: Sheet,
  formation: Formation,
  inside: Vec2,
  outside: Vec2,
) -> Vec2 {
  var near = inside, far = outside
  for _ in 0..3 {
    middle = near.mix(far, 0.5)
    if formation_under(section, sheet, middle) == formation { near = middle } else { far = middle }
  }

  near.mix(far, 0.5)
}

pub fn draw_surface(edit canvas: Canvas, site: Site, sheet: Sheet) {
  collars = site.boreholes.map(hole => sheet.position_of(hole.point_at(0)))
  for i in 1..collars.size {
    canvas.stroke(collars[i - 1], collars[i], Line.surface.width * sheet.unit, Line.surface.color)
  }
}

// The outline is cut off at the plot's edge, and not even the width of its line goes past that.
pub fn draw_tunnel(edit canvas: Canvas, tunnel: Tunnel, sheet: Sheet) {
  width = Line.tunnel.width * sheet.unit
  surroundings = sheet.plot.border(width)
  corners = tunnel.corners()
  for at, corner in corners {
    (from, to) = sheet.clip(corner, corners[(at + 1) % corners.size]) else continue
    canvas.stroke(from, to, width, Line.tunnel.color, behind: surroundings)
  }
}

// A fault's line may be thicker than the run that it crosses, so it passes behind the sides of each
// column. It's still in front of the middle, where it may run down the hole.
pub fn draw_faults(edit canvas: Canvas, site: Site, sheet: Sheet) {
  width = Line.fault.width * sheet.unit
  sides = site.boreholes.flat_map(hole => sides_of(column_of(site, sheet, hole)))
  for fault in site.faults {
    for (from, to) in visible_pieces(site, sheet, fault) {
      canvas.stroke(from, to, width, Line.fault.color, behind: sides)
    }
  }
}

// Columns get narrower when there are many, so that they leave most of the ground showing.
pub fn column_width(site: Site, sheet: Sheet) -> F32 {
  spacing = (sheet.plot.right - sheet.plot.left) / F32(site.boreholes.size - 1)
  max(min(14 * sheet.unit, spacing / 4), 3)
}

fn column_of(site: Site, sheet: Sheet, hole: Borehole) -> Rectangle {
  x = sheet.x_of(hole.chainage)
  half_width = column_width(site, sheet) / 2
  Rectangle {
    left: x - half_width,
    top: sheet.y_of(hole.collar),
    right: x + half_width,
    bottom: sheet.y_of(hole.collar - hole.depth()),
  }
}

// Each side is a fifth of the column, in whole pixels. The last run may reach a pixel past the end.
fn sides_of(column: Rectangle) -> List<Rectangle> {
  width = ((column.right - column.left) / 5).round()
  left = column.left.round()
  right = column.right.round()
  bottom = column.bottom + 1
  [
    Rectangle { ..column, left, right: left + width, bottom },
    Rectangle { ..column, left: right - width, right, bottom },
  ]
}

// Each borehole is a column that shows every run in its own class, as it was logged. That includes
// the runs that nothing is interpolated from. It's blank where there was no run.
pub fn draw_boreholes(edit canvas: Canvas, site: Site, sheet: Sheet) {
  var runs = List<(Rectangle, Rqd)>()
  for hole in site.boreholes {
    column = column_of(site, sheet, hole)
    canvas.fill(column, palette.paper)
    canvas.outline(column, sheet.unit, palette.ink)
    for run in hole.runs {
      top = sheet.y_of(hole.collar - run.span.top).round()
      bottom = max(sheet.y_of(hole.collar - run.span.bottom), top + 1)
      runs.push((Rectangle { ..column, top, bottom }, run.rqd))
    }
  }

  // Every run gets at least a pixel, and the worst of all the holes' go on top. So a weak seam
  // isn't hidden by the runs around it, or by a column that overlaps its own.
  runs.sort_by(((_, rqd)) => -rqd)
  for (box, rqd) in runs { canvas.fill(box, palette.color_of(classify(rqd))) }
}

// The part of a fault that is in the ground, as a piece for each panel that it passes through. It's
// found from the same offsets that decide a point's side, so the line is where the colors break.
pub fn visible_pieces(site: Site, sheet: Sheet, fault: Fault) -> List<(Vec2, Vec2)> {
  var pieces = List<(Vec2, Vec2)>()
  for i in 1..site.boreholes.size {
    left = site.boreholes[i - 1].point_at(0)
    right = site.boreholes[i].point_at(0)
    corners = [
      left,
      right,
      Point { ..right, elevation: sheet.lowest },
      Point { ..left, elevation: sheet.lowest },
    ]
    var crossings = List<Vec2>()
    for at, corner in corners {
      next = corners[(at + 1) % 4]
      here = F64(blocks.offset(fault, corner))
      there = F64(blocks.offset(fault, next))
      if here == 0 { crossings.push(sheet.position_of(corner)) }
      if here * there < 0 {
        crossings.push(
          sheet.position_of(corner).mix(sheet.position_of(next), F32(here / (here - there)))
        )
      }
    }

    if crossings is [from, to, ..] { pieces.push((from, to)) }
  }

  pieces
}
