// Names the boreholes, the faults and the formations, and keeps the names apart where there's room.
import shading { Rgb, Vec2, vec2 }
import ./blocks
import ./canvas { Canvas, Rectangle }
import ./cores { Domain }
import ./lettering { Style }
import ./linework
import ./palette { Line, ink }
import ./section { Section }
import ./sheet { Sheet }
import ./site { Site }

// Measuring text is slow, and boxes are compared often, so a label keeps its width.
data Label { text: Text, at: Vec2, width: F32, height: F32, color: Rgb }

// A fault's name over the middle of a piece of its line, before any stacking.
data Caption { label: Label, from: Vec2, to: Vec2 }

const line_spacing: F32 = 1.6  // This is in heights of a capital.

// A place where a formation's name could go. It fits if the whole name is over that domain, and
// clear of the boreholes. `room` is in pixels.
data Spot { label: Label, domain: Domain, fits: Bool, room: F32 }

pub fn draw(edit canvas: Canvas, section: Section, sheet: Sheet) {
  for label in lay_out(section, sheet) {
    style = Style { height: label.height, color: label.color, align: :center, halo: palette.paper }
    lettering.write(edit canvas, label.text, label.at, style)
  }
}

// Each kind of name makes way for those that were placed before it.
fn lay_out(section: Section, sheet: Sheet) -> List<Label> {
  var placed = List<Label>()
  name_boreholes(edit placed, section.cores.site, sheet)
  name_faults(edit placed, section.cores.site, sheet)
  name_formations(edit placed, section, sheet)
  placed
}

fn name_boreholes(edit placed: List<Label>, site: Site, sheet: Sheet) {
  for hole in site.boreholes {
    at = sheet.position_of(hole.point_at(0)) - vec2(0, 18 * sheet.unit)
    placed.push(nudged(Label(hole.name, at, 13 * sheet.unit, ink), placed))
  }
}

// A fault's name goes under the plot. If the fault leaves by a side, which is always a borehole,
// the name goes along its lowest piece instead.
fn name_faults(edit placed: List<Label>, site: Site, sheet: Sheet) {
  var captions = List<Caption>()
  for fault in site.faults {
    pieces = linework.visible_pieces(site, sheet, fault)
    (from, to) = pieces.max_by(((a, b)) => max(a.y, b.y)) else continue
    end = if from.y > to.y { from } else { to }
    if end.y > sheet.plot.bottom - 1 {
      label = fault_label(fault.name, end + vec2(0, 19 * sheet.unit), sheet)
      placed.push(nudged(label, placed))
    } else {
      label = fault_label(fault.name, from.mix(to, 0.5) - vec2(0, 16 * sheet.unit), sheet)
      captions.push(Caption { label, from, to })
    }
  }

  placed.append(stacked(captions, placed, sheet))
}

fn fault_label(name: Str, at: Vec2, sheet: Sheet) -> Label {
  Label(name, at, 13 * sheet.unit, Line.fault.color)
}

// Each formation is named once in each block where that fits, or else once wherever it can be.
fn name_formations(edit placed: List<Label>, section: Section, sheet: Sheet) {
  var named = List<Domain>()
  for spot in spots(section, sheet).sorted_by(spot => (not spot.fits, -spot.room)) {
    is_named = if spot.fits {
      named.has(spot.domain)
    } else {
      named.any(domain => domain.formation == spot.domain.formation)
    }

    if is_named or not spot.label.is_clear_of(placed) { continue }
    named.push(spot.domain)
    placed.push(spot.label)
  }
}

// Each name is raised over those of the lines under its own, as far as the frame allows.
fn stacked(captions: [Caption], others: [Label], sheet: Sheet) -> List<Label> {
  var stack = List<Label>()
  for caption in from_the_bottom(captions) {
    label = caption.label
    var y = label.at.y
    for lower in stack {
      if lower.box().overlaps_in_x(label.box()) {
        y = min(y, lower.at.y - line_spacing * label.height)
      }
    }

    at = vec2(label.at.x, max(y, sheet.frame.top + label.height))
    stack.push(nudged(Label { ..label, at }, others))
  }

  stack
}

// Sorting by height isn't enough, since a hillside can cut off the high end of the upper line.
// Height decides where the lines don't, as when they cross.
fn from_the_bottom(captions: [Caption]) -> List<Caption> {
  var waiting = captions.sorted_by(caption => -caption.label.at.y), ordered = List<Caption>()
  while not waiting.is_empty() {
    next = waiting.find_where(caption => not waiting.any(other => caption.goes_over(other)))
    ordered.push(waiting.remove(next else 0))
  }

  ordered
}

// The two names would be one over the other, and this one's line is the upper at both of them.
fn Caption.goes_over(self, other: Caption) -> Bool {
  @label.box().overlaps_in_x(other.label.box())
    and @side_of(other.middle()) > 0
    and other.side_of(@middle()) < 0
}

fn Caption.middle(self) -> Vec2 { @from.mix(@to, 0.5) }

// This is positive for a position under the line, and negative for one over it.
fn Caption.side_of(self, at: Vec2) -> F32 {
  along = @to - @from
  (along.x * (at.y - @from.y) - along.y * (at.x - @from.x)) * along.x
}

fn Label.new(text: Str, at: Vec2, height: F32, color: Rgb) -> Label {
  Label { text, at, width: lettering.width_of(text, height), height, color }
}

fn Label.box(self) -> Rectangle {
  half = vec2(@width, @height) / 2
  Rectangle {
    left: @at.x - half.x,
    top: @at.y - half.y,
    right: @at.x + half.x,
    bottom: @at.y + half.y,
  }.grown(@height / 4)
}

fn Label.is_clear_of(self, others: [Label]) -> Bool {
  box = @box()
  not others.any(other => other.box().overlaps(box))
}

// Moves a label up by a line or two, if that gets it clear of the others.
fn nudged(label: Label, others: [Label]) -> Label {
  for lines in 0..3 {
    moved = Label { ..label, at: label.at - vec2(0, F32(lines) * line_spacing * label.height) }
    if moved.is_clear_of(others) { return moved }
  }

  label
}

const columns_tried = 130
const rows_tried = 300

// The middle of each bed, in each of some columns across the plot.
fn spots(section: Section, sheet: Sheet) -> List<Spot> {
  plot = sheet.plot
  row_height = (plot.bottom - plot.top) / rows_tried
  var found = List<Spot>()
  for column in 0..columns_tried {
    x = shading.mix(plot.left, plot.right, (F32(column) + 0.5) / columns_tried)
    cells = List.filled_by(rows_tried, row => {
      domain_under(section, sheet, vec2(x, plot.top + (F32(row) + 0.5) * row_height))
    })

    var top = plot.top
    for bed in cells.chunks_by(cell => cell) {
      thickness = F32(bed.size) * row_height
      if bed[0] is some(domain) {
        found.push(spot_at(section, sheet, vec2(x, top + thickness / 2), thickness, domain))
      }

      top += thickness
    }
  }

  found
}

fn spot_at(section: Section, sheet: Sheet, at: Vec2, thickness: F32, take domain: Domain) -> Spot {
  site = section.cores.site
  label = Label(site.formation_name(domain.formation), at, 11 * sheet.unit, ink)
  box = label.box().grown(2 * sheet.unit)
  to_hole = site.boreholes.map(hole => (sheet.x_of(hole.chainage) - at.x).abs()).min()
    else panic("a site has boreholes")
  edges = [vec2(box.left, at.y), vec2(box.right, at.y), vec2(at.x, box.top), vec2(at.x, box.bottom)]
  fits = to_hole > box.right - at.x + linework.column_width(site, sheet) / 2
    and edges.all(edge => domain_under(section, sheet, edge) == domain)
  Spot { label, domain, fits, room: min(thickness, 30 * sheet.unit) * to_hole }
}

fn domain_under(section: Section, sheet: Sheet, at: Vec2) -> Domain? {
  Domain {
    formation: try linework.formation_under(section, sheet, at),
    block: try blocks.block_at(section.cores.site.faults, try sheet.point_at(at)),
  }
}
