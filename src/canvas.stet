// A picture in memory. Positions are in pixels from its top left corner, with y running down.
import shading { Rgb, Rgba, Vec2, saturate }

pub type Canvas { pub readonly width: Size, pub readonly height: Size, pixels: List<u32> }

pub data Rectangle { left: F32, top: F32, right: F32, bottom: F32 }

pub fn Canvas.new(width: Size, height: Size, paper: Rgb) -> Canvas {
  Canvas { width, height, pixels: List.filled(width * height, paper.opaque().to_packed()) }
}

pub fn Canvas.set(edit self, x: Size, y: Size, color: Rgb) {
  require x < @width and y < @height

  @pixels[y * @width + x] = color.opaque().to_packed()
}

// Visits the pixels whose centers are in the box, as far as it's on the canvas.
fn Canvas.cover(edit self, box: Rectangle, shade: fn(Vec2) -> Rgba) {
  for y in box.top.round().to_int_clamped(0, @height)..box.bottom.round()
      .to_int_clamped(0, @height) {
    for x in box.left.round().to_int_clamped(0, @width)..box.right.round()
        .to_int_clamped(0, @width) {
      paint = shade(center_of(x, y))
      if paint.a == 0 { continue }
      under = Rgba.from_packed(@pixels[y * @width + x]).rgb()
      @set(x, y, under.mix(paint.rgb(), paint.a))
    }
  }
}

pub fn center_of(x: Int, y: Int) -> Vec2 { shading.vec2(F32(x) + 0.5, F32(y) + 0.5) }

pub fn Canvas.fill(edit self, box: Rectangle, color: Rgb) { @cover(box, _ => color.opaque()) }

pub fn Canvas.shade(edit self, box: Rectangle, color_at: fn(Vec2) -> Rgb) {
  @cover(box, at => color_at(at).opaque())
}

// A line with round ends and smooth edges. It leaves the boxes that it's `behind` as they are.
pub fn Canvas.stroke(
  edit self,
  from: Vec2,
  to: Vec2,
  width: F32,
  color: Rgb,
  behind: [Rectangle] = [],
) {
  reach = width / 2 + 0.5
  low = from.min(to) - shading.vec2(reach, reach)
  high = from.max(to) + shading.vec2(reach, reach)
  @cover(Rectangle { left: low.x, top: low.y, right: high.x, bottom: high.y }, at => {
    alpha = saturate(reach - distance_to_segment(at, from, to))
    color.with_alpha(if alpha == 0 or behind.any(box => box.contains(at)) { 0 } else { alpha })
  })
}

// Draws a border just outside the box.
pub fn Canvas.outline(edit self, box: Rectangle, width: F32, color: Rgb) {
  for side in box.border(max(width.round(), 1)) { @fill(side, color) }
}

pub fn Rectangle.grown(self, by: F32) -> Rectangle {
  Rectangle { left: @left - by, top: @top - by, right: @right + by, bottom: @bottom + by }
}

// Four boxes that make a border of this width just outside the box.
pub fn Rectangle.border(self, width: F32) -> List<Rectangle> {
  outer = @grown(width)
  [
    Rectangle { ..outer, bottom: @top },
    Rectangle { ..outer, top: @bottom },
    Rectangle { ..outer, right: @left },
    Rectangle { ..outer, left: @right },
  ]
}

fn Rectangle.contains(self, at: Vec2) -> Bool {
  @left <= at.x <= @right and @top <= at.y <= @bottom
}

pub fn Rectangle.overlaps(self, other: Rectangle) -> Bool {
  @overlaps_in_x(other) and @top < other.bottom and other.top < @bottom
}

pub fn Rectangle.overlaps_in_x(self, other: Rectangle) -> Bool {
  @left < other.right and other.left < @right
}

fn distance_to_segment(at: Vec2, from: Vec2, to: Vec2) -> F32 {
  along = to - from
  part = if from == to { 0 } else { saturate((at - from).dot(along) / along.length_squared()) }
  (at - from.mix(to, part)).length()
}

// A binary PPM file.
pub fn Canvas.to_ppm(self) -> List<u8> {
  var file = copy "P6\n{@width} {@height}\n255\n".bytes
  file.reserve(@pixels.size * 3)
  for pixel in @pixels { file.extend(pixel.le_bytes()[..3]) }
  file
}
