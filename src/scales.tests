// Reads the scales and the legend of a saved picture. Each tick is found in the pixels, and has to
// be lettered with the length that the section has there.
import shading { Vec2, vec2 }
import ./canvas { Canvas, Rectangle, center_of }
import ./inspection { Inspection, whole }
import ./lettering { Align, Style }
import ./palette
import ./site { Point }

pub fn check_scales(picture: Inspection) {
  frame = picture.sheet.frame
  unit = picture.sheet.unit
  corner = picture.top_left
  var expected = Canvas(picture.sheet.width, picture.sheet.height, palette.paper)

  under = ticks(
    picture,
    vec2(frame.left, frame.bottom + 5 * unit),
    vec2(1, 0),
    frame.right - frame.left,
    at => picture.point(at).chainage,
  )
  for chainage in under {
    x = picture.position(Point { ..corner, chainage }).x
    write(edit expected, chainage, vec2(x, frame.bottom + 22 * unit), unit, :center)
  }

  height = frame.bottom - frame.top
  left = ticks(
    picture,
    vec2(frame.left - 5 * unit, frame.top),
    vec2(0, 1),
    height,
    at => corner.elevation - picture.point(at).elevation,
  )
  for depth in left {
    y = picture.position(Point { ..corner, elevation: corner.elevation - depth }).y
    write(edit expected, depth, vec2(frame.left - 14 * unit, y), unit, :right)
  }

  right = ticks(
    picture,
    vec2(frame.right + 5 * unit, frame.top),
    vec2(0, 1),
    height,
    at => picture.point(at).elevation,
  )
  for elevation in right {
    y = picture.position(Point { ..corner, elevation }).y
    write(edit expected, elevation, vec2(frame.right + 14 * unit, y), unit, :left)
  }

  expect left[0] == 0
  width = F32(picture.sheet.width)
  expect_same(picture, expected, [
    Rectangle {
      left: 0,
      top: frame.bottom + 12 * unit,
      right: width,
      bottom: frame.bottom + 36 * unit,
    },
    Rectangle { ..frame, left: 0, right: frame.left - 11 * unit },
    Rectangle { ..frame, left: frame.right + 11 * unit, right: width },
  ])
}

// Each color has its class's name and band beside it.
pub fn check_legend(picture: Inspection) {
  unit = picture.sheet.unit
  style = Style { height: 12 * unit, color: palette.ink }
  var expected = Canvas(picture.sheet.width, picture.sheet.height, palette.paper)
  var captions = List<Rectangle>()
  for column, (color, name, band) in [
    (0xd7302a, "Very poor", "RQD 0-24%"),
    (0xfb9d59, "Poor", "RQD 25-49%"),
    (0xfee999, "Fair", "RQD 50-74%"),
    (0xabdda4, "Good", "RQD 75-89%"),
    (0x4b97c9, "Excellent", "RQD 90-100%"),
  ] {
    at = vec2(picture.sheet.frame.left, picture.sheet.frame.bottom)
      + vec2(F32(column) * 230 + 56, 94) * unit
    expect picture.color(at - vec2(34 * unit, 0)) == color
    lettering.write(edit expected, name, at - vec2(0, 10 * unit), style)
    lettering.write(edit expected, band, at + vec2(0, 10 * unit), style)
    captions.push(Rectangle {
      left: at.x,
      top: at.y - 20 * unit,
      right: at.x + 160 * unit,
      bottom: at.y + 20 * unit,
    })
  }

  expect_same(picture, expected, captions)
}

// Walks beside the frame, and gives the round length that is within a pixel of each tick.
fn ticks(
  picture: Inspection,
  start: Vec2,
  step: Vec2,
  pixels: F32,
  length_at: fn(Vec2) -> Int,
) -> List<Int> {
  path = List.filled_by(whole(F64(pixels)), i => start + step * (F32(i) + 0.5))
  var lengths = List<Int>()
  for mark in path.chunks_by(at => picture.color(at) == 0xffffff) {
    if picture.color(mark[0]) == 0xffffff { continue }
    middle = mark[0].mix(mark[mark.size - 1], 0.5)
    ends = [length_at(middle - step), length_at(middle + step)].sorted()
    lengths.push(roundest(ends[0], ends[1]))
  }

  // They're evenly spaced, and go on to within a step of each end of the plot.
  lengths.sort()
  expect lengths.size >= 3
  spacing = lengths[1] - lengths[0]
  expect every i in 1..lengths.size { lengths[i] - lengths[i - 1] == spacing }
  plot = picture.sheet.plot
  limits = [length_at(vec2(plot.left, plot.top)), length_at(vec2(plot.right, plot.bottom))].sorted()
  expect limits[0] <= lengths[0] < limits[0] + spacing
  expect limits[1] - spacing < lengths[lengths.size - 1] <= limits[1]
  lengths
}

// The number from `low` to `high` that ends in the most zeros.
fn roundest(low: Int, high: Int) -> Int {
  var power = 1_000_000_000
  while high.floor_div(power) * power < low { power /= 10 }
  high.floor_div(power) * power
}

fn write(edit canvas: Canvas, millimetres: Int, at: Vec2, unit: F32, align: Align) {
  style = Style { height: 12 * unit, color: palette.ink, align }
  lettering.write(edit canvas, "{F64(millimetres) / 1000}", at, style)
}

// Two ways to work out a position may differ in the last digit, which shows in a letter's soft
// edge.
fn expect_same(picture: Inspection, expected: Canvas, boxes: [Rectangle]) {
  file = expected.to_ppm()
  pixels = file.last_items(expected.width * expected.height * 3)
  for box in boxes {
    for y in whole(F64(box.top))..whole(F64(box.bottom)) {
      for x in whole(F64(box.left))..whole(F64(box.right)) {
        blue = Int(picture.color(center_of(x, y)) & 0xff)
        expect (blue - pixels[(y * expected.width + x) * 3 + 2]).abs() <= 8
      }
    }
  }
}
