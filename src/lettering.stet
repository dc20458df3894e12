// Draftsman's capitals, drawn with strokes so that they're sharp at any size.
import shading { Rgb, Vec2, vec2 }
import text_search
import ./canvas { Canvas }

// A letter is 5 wide and 8 high. Each word below is a stroke, with a digit for the x and the y of
// each of its points.
const glyphs: Map<Char, Text> = Map.of_pairs([
  (' ', ""),
  ('a', "0820 203058 1545"),
  ('b', "08004051534404 4455574808"),
  ('c', "5140100107184857"),
  ('d', "08003052563808"),
  ('e', "50000858 0444"),
  ('f', "500008 0444"),
  ('g', "51401001071848575434"),
  ('h', "0008 5058 0454"),
  ('i', "1030 2028 1838"),
  ('j', "505748180706"),
  ('k', "0008 5005 2358"),
  ('l', "000858"),
  ('m', "080025355058"),
  ('n', "08005850"),
  ('o', "104051574818070110"),
  ('p', "08004051544505"),
  ('q', "104051574818070110 3659"),
  ('r', "08004051534404 2458"),
  ('s', "514010010314445557481807"),
  ('t', "0050 2028"),
  ('u', "000718485750"),
  ('v', "00283850"),
  ('w', "001823334850"),
  ('x', "0058 5008"),
  ('y', "0024 5024 2428"),
  ('z', "00500858"),
  ('0', "204051574828171120"),
  ('1', "123038"),
  ('2', "0110405153070858"),
  ('3', "01104051534424 445557481807"),
  ('4', "48400656"),
  ('5', "500003435457481807"),
  ('6', "40200207184857544303"),
  ('7', "005028"),
  ('8', "14030110405153441405071848575544"),
  ('9', "18385651401001041555"),
  ('.', "2828"),
  (',', "2719"),
  (':', "2323 2727"),
  (';', "2323 2719"),
  ('-', "1444"),
  ('+', "0444 2226"),
  ('=', "0353 0555"),
  ('_', "0959"),
  ('/', "1840"),
  ('(', "30121638"),
  (')', "20424628"),
  ('%', "0850 0010110100 4757584847"),
  ('#', "1018 4048 0252 0656"),
  ('\'', "2022"),
  ('"', "1012 3032"),
  ('!', "2025 2828"),
  ('?', "0110405152 522425 2828"),
  ('&', "58121120303141 4105071838 3855"),
  ('<', "511457"),
  ('>', "014407"),
])

const missing_glyph = "0050580800"
const advance: F32 = 7.25

pub table Align | share: F32 {
  left          | 0
  center        | 0.5
  right         | 1
}

// `height` is that of a capital. A halo keeps the letters readable over any color.
pub data Style { height: F32, color: Rgb, align: Align = :left, halo: Rgb? = none }

pub fn width_of(text: Str, height: F32) -> F32 {
  max(F32(text_search.fold(text).char_count()) * advance - (advance - 5), 0) * height / 8
}

// Writes one line, without its accents. `at` is halfway up the letters.
pub fn write(edit canvas: Canvas, text: Str, at: Vec2, style: Style) {
  corner = at - vec2(width_of(text, style.height) * style.align.share, style.height / 2)
  pen = style.height / 6.5
  if style.halo is some(halo) {
    trace_text(edit canvas, text, corner, style.height, pen * 3.4, halo)
  }

  trace_text(edit canvas, text, corner, style.height, pen, style.color)
}

fn trace_text(edit canvas: Canvas, text: Str, corner: Vec2, height: F32, pen: F32, color: Rgb) {
  for position, letter in text_search.fold(text).char_list() {
    origin = corner + vec2(F32(position) * advance * height / 8, 0)
    for stroke in (glyphs.get(letter) else missing_glyph).words() {
      points = stroke.bytes.chunks(2).map(digits => origin + grid_point(digits) * (height / 8))
      for i in 1..points.size { canvas.stroke(points[i - 1], points[i], pen, color) }
    }
  }
}

fn grid_point(digits: [u8]) -> Vec2 { vec2(F32(digits[0] - '0'), F32(digits[1] - '0')) }
