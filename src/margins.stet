// Draws what is around the section: its title, its scales and its legend.
import shading { vec2 }
import ./canvas { Canvas, Rectangle }
import ./lettering { Align, Style, width_of }
import ./palette { Fill, Line, ink }
import ./rock_class { RockClass }
import ./sheet { Sheet }
import ./site { metres_text }

pub fn draw(edit canvas: Canvas, sheet: Sheet, title: Str, has_tunnel: Bool) {
  canvas.outline(sheet.frame, sheet.unit, ink)

  // A long title is made smaller, so that all of it shows.
  height = min(22 * sheet.unit, (sheet.frame.right - sheet.frame.left) / width_of(title, 1))
  at = vec2(sheet.frame.left, sheet.frame.top - 52 * sheet.unit)
  lettering.write(edit canvas, title, at, Style { height, color: ink })

  draw_chainages(edit canvas, sheet)
  draw_levels(edit canvas, sheet)
  draw_classes(edit canvas, sheet)
  draw_lines(edit canvas, sheet, has_tunnel)
}

fn note(edit canvas: Canvas, sheet: Sheet, text: Str, x: F32, y: F32, align: Align) {
  lettering.write(edit canvas, text, vec2(x, y), Style {
    height: 12 * sheet.unit,
    color: ink,
    align,
  })
}

// Round numbers from `low` to `high`, that are at least `least_step` apart.
fn ticks(low: Int, high: Int, least_step: F64) -> List<Int> {
  var power = 1
  while F64(5 * power) < least_step { power *= 10 }
  step = [power, 2 * power].first_where(each => F64(each) >= least_step) else (5 * power)
  first = -(-low).floor_div(step)
  List.filled_by(high.floor_div(step) - first + 1, i => (first + i) * step)
}

fn draw_chainages(edit canvas: Canvas, sheet: Sheet) {
  Sheet { unit, frame, .. } = sheet
  least_step = F64(110 * unit) / sheet.horizontal_scale()
  for chainage in ticks(sheet.first_chainage, sheet.last_chainage, least_step) {
    x = sheet.x_of(chainage)
    canvas.stroke(vec2(x, frame.bottom), vec2(x, frame.bottom + 8 * unit), unit, ink)
    note(edit canvas, sheet, metres_text(chainage), x, frame.bottom + 22 * unit, :center)
  }

  middle = (frame.left + frame.right) / 2
  note(edit canvas, sheet, "Chainage", middle, frame.bottom + 48 * unit, :center)
}

// Depth is on the left, and elevation on the right.
fn draw_levels(edit canvas: Canvas, sheet: Sheet) {
  Sheet { unit, frame, .. } = sheet
  least_step = F64(45 * unit) / sheet.vertical_scale()
  for depth in ticks(0, sheet.highest - sheet.lowest, least_step) {
    y = sheet.y_of(sheet.highest - depth)
    canvas.stroke(vec2(frame.left - 8 * unit, y), vec2(frame.left, y), unit, ink)
    note(edit canvas, sheet, metres_text(depth), frame.left - 14 * unit, y, :right)
  }

  for elevation in ticks(sheet.lowest, sheet.highest, least_step) {
    y = sheet.y_of(elevation)
    canvas.stroke(vec2(frame.right, y), vec2(frame.right + 8 * unit, y), unit, ink)
    note(edit canvas, sheet, metres_text(elevation), frame.right + 14 * unit, y, :left)
  }

  y = frame.top - 15 * unit
  note(edit canvas, sheet, "Depth below highest collar", frame.left, y, :left)
  note(edit canvas, sheet, "Elevation", frame.right, y, :right)
}

// The left edge of one of the legend's six columns.
fn legend_x(sheet: Sheet, column: Int) -> F32 { sheet.frame.left + F32(column) * 230 * sheet.unit }

fn draw_classes(edit canvas: Canvas, sheet: Sheet) {
  for column, class in RockClass.all {
    range = "RQD {class.lowest}-{class.highest}%"
    draw_swatch(edit canvas, sheet, column, :solid(class), class.title, range)
  }

  draw_swatch(edit canvas, sheet, RockClass.all.size, :hatched, "Unknown", "No valid source")
}

fn draw_swatch(edit canvas: Canvas, sheet: Sheet, column: Int, fill: Fill, name: Str, detail: Str) {
  unit = sheet.unit
  left = legend_x(sheet, column)
  top = sheet.frame.bottom + 76 * unit
  box = Rectangle { left, top, right: left + 44 * unit, bottom: top + 36 * unit }
  canvas.shade(box, at => fill.color_at(at, unit))
  canvas.outline(box, unit, ink)
  note(edit canvas, sheet, name, left + 56 * unit, top + 8 * unit, :left)
  note(edit canvas, sheet, detail, left + 56 * unit, top + 28 * unit, :left)
}

fn draw_lines(edit canvas: Canvas, sheet: Sheet, has_tunnel: Bool) {
  unit = sheet.unit
  y = sheet.frame.bottom + 144 * unit
  lines = Line.all.filter(line => has_tunnel or line != :tunnel)
  for column, line in lines {
    left = legend_x(sheet, column)
    canvas.stroke(vec2(left, y), vec2(left + 44 * unit, y), line.width * unit, line.color)
    note(edit canvas, sheet, line.title, left + 56 * unit, y, :left)
  }

  // The tunnel's entry gets less than a whole column, so that the longest note still fits.
  x = legend_x(sheet, lines.size) - if has_tunnel { 60 * unit } else { 0 }
  note(edit canvas, sheet, scale_note(sheet), x, y, :left)
}

fn scale_note(sheet: Sheet) -> Text {
  ratio = sheet.vertical_scale() / sheet.horizontal_scale()
  stretch = if ratio >= 1 {
    "Vertical exaggeration {ratio.to_fixed(1)}"
  } else {
    "Horizontal exaggeration {(1 / ratio).to_fixed(1)}"
  }

  "Lengths in metres. {stretch}x"
}
