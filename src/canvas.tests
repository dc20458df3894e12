import shading { black, srgb, vec2, white }

fn Canvas.sketch(self) -> Text {
  @pixels.chunks(@width)
    .map(
      row => row
        .map(pixel => match pixel & 0xff {
          0 => "#"
          255 => "."
          else => "+"
        })
        .join("")
    )
    .join(" ")
}

test "a PPM has a header, and then red, green and blue for each pixel, row by row" {
  var canvas = Canvas(2, 2, white)
  canvas.set(1, 0, srgb(0x102030))
  expect canvas.to_ppm()
    == concat(["P6\n2 2\n255\n", [255, 255, 255, 16, 32, 48, 255, 255, 255, 255, 255, 255]])
}

test "what is off the canvas is left out" {
  var canvas = Canvas(4, 3, white)
  canvas.fill(Rectangle { left: 2, top: -5, right: 9, bottom: 2 }, black)
  expect canvas.sketch() == "..## ..## ...."
}

test "an outline goes around its box" {
  var canvas = Canvas(4, 3, white)
  canvas.outline(Rectangle { left: 1, top: 1, right: 3, bottom: 2 }, 0.5, black)
  expect canvas.sketch() == "#### #..# ####"
}

test "a stroke may pass behind a box" {
  var canvas = Canvas(5, 1, white)
  canvas.stroke(vec2(0, 0.5), vec2(5, 0.5), 1, black, behind: [
    Rectangle { left: 1, top: 0, right: 3, bottom: 1 },
  ])
  expect canvas.sketch() == "#..##"
}

test "a stroke has smooth edges, and may be a dot" {
  var canvas = Canvas(5, 4, white)
  canvas.stroke(vec2(-9, 1), vec2(9, 1), 1, black)
  canvas.stroke(vec2(2.5, 3.5), vec2(2.5, 3.5), 1, black)
  expect canvas.sketch() == "+++++ +++++ ..... ..#.."
}
