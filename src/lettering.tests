import shading { black, white }

fn written(text: Str, x: F32 = 4, align: Align = :left) -> List<u8> {
  var canvas = Canvas(80, 24, white)
  write(edit canvas, text, vec2(x, 12), Style { height: 16, color: black, align })
  canvas.to_ppm()
}

test "every stroke is two points or more" {
  for _, glyph in glyphs {
    for stroke in glyph.words() {
      expect stroke.size >= 4 and stroke.size % 2 == 0 and stroke.bytes.all(b => b.is_digit())
    }
  }
}

test "no two characters look the same" {
  looks = Set.of(glyphs.keys().map(letter => written("{letter}")))
  expect looks.size == glyphs.size and not looks.has(written("岩"))
}

test "case and accents are dropped" { expect written("Grès") == written("GRES") }

test "text can be placed by its middle or its end" {
  expect written("F1", 4 + width_of("F1", 16), :right) == written("F1")
  expect written("F1", 4 + width_of("F1", 16) / 2, :center) == written("F1")
}
