// Where things go on the picture.
import shading { Vec2, vec2 }
import ./canvas { Rectangle }
import ./site { Point, Site }

// Lettering can't be read on a smaller picture, and a larger one is wider than a poster needs.
pub type Width = Int where 800 <= it <= 8000, "has to be from 800 to 8000"
pub type Height = Int where 500 <= it <= 8000, "has to be from 500 to 8000"

pub data Sheet {
  width: Width,
  height: Height,
  unit: F32,  // Sizes on the sheet are given in units, which are pixels at 1600 by 1000.
  frame: Rectangle,
  plot: Rectangle,  // This is the part of the frame that the four lengths below span.
  first_chainage: Int,
  last_chainage: Int,
  highest: Int,
  lowest: Int,
}

pub fn Sheet.new(site: Site, width: Width, height: Height) -> Sheet {
  unit = min(F32(width) / 1600, F32(height) / 1000)
  frame = Rectangle {
    left: (110 * unit).round(),
    top: (80 * unit).round(),
    right: F32(width) - (110 * unit).round(),
    bottom: F32(height) - (180 * unit).round(),
  }

  holes = site.boreholes
  Sheet {
    width,
    height,
    unit,
    frame,
    plot: Rectangle { ..frame.grown(-(40 * unit).round()), top: frame.top + (70 * unit).round() },
    first_chainage: holes[0].chainage,
    last_chainage: holes[holes.size - 1].chainage,
    highest: holes.map(hole => hole.collar).max() else panic("a site has boreholes"),
    lowest: site.lowest_end(),
  }
}

// These two are in pixels to the millimetre.
pub fn Sheet.horizontal_scale(self) -> F64 {
  F64(@plot.right - @plot.left) / F64(@last_chainage - @first_chainage)
}

pub fn Sheet.vertical_scale(self) -> F64 { F64(@plot.bottom - @plot.top) / F64(@highest - @lowest) }

pub fn Sheet.x_of(self, chainage: Int) -> F32 {
  @plot.left + F32(F64(chainage - @first_chainage) * @horizontal_scale())
}

pub fn Sheet.y_of(self, elevation: Int) -> F32 {
  @plot.top + F32(F64(@highest - elevation) * @vertical_scale())
}

pub fn Sheet.position_of(self, point: Point) -> Vec2 {
  vec2(@x_of(point.chainage), @y_of(point.elevation))
}

// The point of the section that is drawn at a position, or none if that's outside the plot.
pub fn Sheet.point_at(self, at: Vec2) -> Point? {
  if not (@plot.left <= at.x <= @plot.right and @plot.top <= at.y <= @plot.bottom) { return none }
  along = (F64(at.x - @plot.left) / @horizontal_scale()).round().to_int() else panic("it's finite")
  down = (F64(at.y - @plot.top) / @vertical_scale()).round().to_int() else panic("it's finite")
  Point { chainage: @first_chainage + along, elevation: @highest - down }
}
