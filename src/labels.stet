// Names the boreholes, the faults and the formations, and keeps the names apart where there's room.
import shading { Rgb, Vec2, vec2 }
import ./blocks { Block }
import ./canvas { Canvas, Rectangle }
import ./lettering { Style }
import ./linework
import ./palette { Line, ink }
import ./section { Section }
import ./sheet { Sheet }
import ./site { Formation }

data Label { text: Text, at: Vec2, height: F32, color: Rgb }

// A place where a formation's name could go. It fits if the whole name is over that formation, in
// one block, and clear of the boreholes. `room` is in pixels.
data Spot { label: Label, formation: Formation, block: Block, fits: Bool, room: F32 }

pub fn draw(edit canvas: Canvas, section: Section, sheet: Sheet) {
  for label in lay_out(section, sheet) {
    style = Style { height: label.height, color: label.color, align: :center, halo: palette.paper }
    lettering.write(edit canvas, label.text, label.at, style)
  }
}

fn lay_out(section: Section, sheet: Sheet) -> List<Label> {
  site = section.cores.site
  unit = sheet.unit
  var placed = List<Label>()
  for hole in site.boreholes {
    at = sheet.position_of(hole.point_at(0)) - vec2(0, 18 * unit)
    placed.push(nudged(Label { text: hole.name, at, height: 13 * unit, color: ink }, placed))
  }

  for fault in site.faults {
    at = fault_name_position(linework.visible_pieces(site, sheet, fault), sheet) else continue
    label = Label { text: fault.name, at, height: 13 * unit, color: Line.fault.color }
    placed.push(nudged(label, placed))
  }

  // Each formation is named once in each block where that fits, or else once wherever it can be.
  var named = List<(Formation, Block)>()
  for spot in spots(section, sheet).sorted_by(spot => (not spot.fits, -spot.room)) {
    is_named = named.any(((formation, block)) => {
      formation == spot.formation and (block == spot.block or not spot.fits)
    })

    if is_named or not spot.label.is_clear_of(placed) { continue }
    named.push((spot.formation, spot.block))
    placed.push(spot.label)
  }

  placed
}

// A fault's name goes under the plot. If the fault leaves by a side, which is always a borehole,
// the name goes along its lowest piece instead.
fn fault_name_position(pieces: [(Vec2, Vec2)], sheet: Sheet) -> Vec2? {
  (from, to) = try pieces.max_by(((a, b)) => max(a.y, b.y))
  end = if from.y > to.y { from } else { to }
  if end.y > sheet.plot.bottom - 1 {
    end + vec2(0, 19 * sheet.unit)
  } else {
    from.mix(to, 0.5) - vec2(0, 16 * sheet.unit)
  }
}

fn Label.box(self) -> Rectangle {
  half = vec2(lettering.width_of(@text, @height), @height) / 2
  Rectangle {
    left: @at.x - half.x,
    top: @at.y - half.y,
    right: @at.x + half.x,
    bottom: @at.y + half.y,
  }.grown(@height / 4)
}

fn Label.is_clear_of(self, others: [Label]) -> Bool {
  box = @box()
  not others.any(other => other.box().overlaps(box))
}

// Moves a label up by a line or two, if that gets it clear of the others.
fn nudged(label: Label, others: [Label]) -> Label {
  for lines in 0..3 {
    moved = Label { ..label, at: label.at - vec2(0, F32(lines) * 1.6 * label.height) }
    if moved.is_clear_of(others) { return moved }
  }

  label
}

const columns_tried = 130
const rows_tried = 300

// The middle of each bed, in each of some columns across the plot.
fn spots(section: Section, sheet: Sheet) -> List<Spot> {
  plot = sheet.plot
  row_height = (plot.bottom - plot.top) / rows_tried
  var found = List<Spot>()
  for column in 0..columns_tried {
    x = shading.mix(plot.left, plot.right, (F32(column) + 0.5) / columns_tried)
    cells = List.filled_by(rows_tried, row => {
      domain_under(section, sheet, vec2(x, plot.top + (F32(row) + 0.5) * row_height))
    })

    var top = plot.top
    for bed in cells.chunks_by(cell => cell) {
      thickness = F32(bed.size) * row_height
      if bed[0] is some((formation, block)) {
        found.push(
          spot_at(section, sheet, vec2(x, top + thickness / 2), thickness, formation, block)
        )
      }

      top += thickness
    }
  }

  found
}

fn spot_at(
  section: Section,
  sheet: Sheet,
  at: Vec2,
  thickness: F32,
  formation: Formation,
  take block: Block,
) -> Spot {
  site = section.cores.site
  label = Label { text: site.formation_name(formation), at, height: 11 * sheet.unit, color: ink }
  box = label.box().grown(2 * sheet.unit)
  to_hole = site.boreholes.map(hole => (sheet.x_of(hole.chainage) - at.x).abs()).min()
    else panic("a site has boreholes")
  edges = [vec2(box.left, at.y), vec2(box.right, at.y), vec2(at.x, box.top), vec2(at.x, box.bottom)]
  fits = to_hole > box.right - at.x + linework.column_width(site, sheet) / 2
    and edges.all(
      edge => domain_under(section, sheet, edge) is some((f, b)) and f == formation and b == block
    )
  Spot { label, formation, block, fits, room: min(thickness, 30 * sheet.unit) * to_hole }
}

fn domain_under(section: Section, sheet: Sheet, at: Vec2) -> (Formation, Block)? {
  formation = try linework.formation_under(section, sheet, at)
  (formation, try blocks.block_at(section.cores.site.faults, try sheet.point_at(at)))
}
