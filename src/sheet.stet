// Where things go on the picture.
import shading { Vec2, vec2 }
import ./canvas { Rectangle }
import ./site { Point, Site }

// Lettering can't be read on a smaller picture, and a larger one is wider than a poster needs.
pub type Width = Int where 800 <= it <= 8000, "has to be from 800 to 8000"
pub type Height = Int where 500 <= it <= 8000, "has to be from 500 to 8000"

pub data Sheet {
  width: Width,
  height: Height,
  unit: F32,  // Sizes on the sheet are given in units, which are pixels at 1600 by 1000.
  frame: Rectangle,
  plot: Rectangle,  // This is the part of the frame that the four lengths below span.
  first_chainage: Int,
  last_chainage: Int,
  highest: Int,
  lowest: Int,
}

pub fn Sheet.new(site: Site, width: Width, height: Height) -> Sheet {
  unit = min(F32(width) / 1600, F32(height) / 1000)
  frame = Rectangle {
    left: (110 * unit).round(),
    top: (80 * unit).round(),
    right: F32(width) - (110 * unit).round(),
    bottom: F32(height) - (180 * unit).round(),
  }

  holes = site.boreholes
  Sheet {
    width,
    height,
    unit,
    frame,
    plot: Rectangle { ..frame.grown(-(40 * unit).round()), top: frame.top + (70 * unit).round() },
    first_chainage: holes[0].chainage,
    last_chainage: holes[holes.size - 1].chainage,
    highest: site.highest_collar(),
    lowest: site.lowest_end(),
  }
}

// These two are in pixels to the millimetre.
pub fn Sheet.horizontal_scale(self) -> F64 {
  F64(@plot.right - @plot.left) / F64(@last_chainage - @first_chainage)
}

pub fn Sheet.vertical_scale(self) -> F64 { F64(@plot.bottom - @plot.top) / F64(@highest - @lowest) }

pub fn Sheet.x_of(self, chainage: Int) -> F32 {
  @plot.left + F32(F64(chainage - @first_chainage) * @horizontal_scale())
}

pub fn Sheet.y_of(self, elevation: Int) -> F32 {
  @plot.top + F32(F64(@highest - elevation) * @vertical_scale())
}

pub fn Sheet.position_of(self, point: Point) -> Vec2 {
  vec2(@x_of(point.chainage), @y_of(point.elevation))
}

// The point of the section that is drawn at a position, or none if that's outside the plot.
pub fn Sheet.point_at(self, at: Vec2) -> Point? {
  if not (@plot.left <= at.x <= @plot.right and @plot.top <= at.y <= @plot.bottom) { return none }
  along = (F64(at.x - @plot.left) / @horizontal_scale()).round().to_int() else panic("it's finite")
  down = (F64(at.y - @plot.top) / @vertical_scale()).round().to_int() else panic("it's finite")
  Point { chainage: @first_chainage + along, elevation: @highest - down }
}

// The part of a straight line that is in the plot. Its ends may be too far off for an F32, so it's
// cut while it's still in millimetres.
pub fn Sheet.clip(self, from: Point, to: Point) -> (Vec2, Vec2)? {
  across = try part_within(from.chainage, to.chainage, @first_chainage, @last_chainage)
  down = try part_within(from.elevation, to.elevation, @lowest, @highest)
  start = max(across.0, down.0)
  end = min(across.1, down.1)
  if start > end { return none }
  (@position_between(from, to, start), @position_between(from, to, end))
}

// How far along the way from one length to another it enters a range and leaves it, from 0 to 1.
fn part_within(from: Int, to: Int, low: Int, high: Int) -> (F64, F64)? {
  if max(from, to) < low or min(from, to) > high { return none }
  if from == to { return (0, 1) }
  (
    F64(from.clamp(low, high) - from) / F64(to - from),
    F64(to.clamp(low, high) - from) / F64(to - from),
  )
}

fn Sheet.position_between(self, from: Point, to: Point, part: F64) -> Vec2 {
  along = F64(from.chainage - @first_chainage) + part * F64(to.chainage - from.chainage)
  down = F64(@highest - from.elevation) + part * F64(from.elevation - to.elevation)
  vec2(@plot.left + F32(along * @horizontal_scale()), @plot.top + F32(down * @vertical_scale()))
}
