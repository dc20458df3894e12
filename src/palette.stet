// The drawing's colors, and how ground is filled.
import shading { Rgb, Vec2, abs, fract, saturate, srgb, white }
import ./rock_class { RockClass, classify }
import ./section { Ground }

pub const paper = white
pub const ink = srgb(0x1c1c1c)

// These go from red to blue, and not to green, so that color-blind readers can tell the two ends.
const class_colors = [
  srgb(0xd7302a),
  srgb(0xfb9d59),
  srgb(0xfee999),
  srgb(0xabdda4),
  srgb(0x4b97c9),
]

const hatch_ground = srgb(0xf2f2f2)
const hatch_line = srgb(0x9a9a9a)

pub fn color_of(class: RockClass) -> Rgb { class_colors[Int(class)] }

// The width is in the sheet's units.
pub table Line | title: Str       | width: F32 | color: Rgb {
  surface      | "Ground surface" | 3          | srgb(0x5b3a1a)
  contact      | "Contact"        | 2          | ink
  fault        | "Fault"          | 4.5        | srgb(0x76107e)
  tunnel       | "Tunnel"         | 3          | srgb(0x0a2fe0)
}

pub type Fill = blank | hatched | solid(RockClass)

pub fn fill_for(ground: Ground) -> Fill {
  // Ground has a color just when it has an RQD, and all other ground is hatched.
  claim (result is :solid(_)) == (ground is :known(_, some(_)))
  claim (result is :blank) == (ground is :outside)
  claim if ground is :known(_, some(found)) and result is :solid(class) {
    class.lowest <= found.rqd <= class.highest
  }

  match ground {
    :outside => :blank
    :unknown | :known(_, none) => :hatched
    :known(_, some(found)) => :solid(classify(found.rqd))
  }
}

pub fn Fill.color_at(self, at: Vec2, unit: F32) -> Rgb {
  match self {
    :blank => paper
    :solid(class) => color_of(class)
    :hatched => {
      spacing = 12 * unit
      from_line = abs(fract((at.x + at.y) / spacing) - 0.5) * spacing
      hatch_ground.mix(hatch_line, saturate(0.7 * unit + 0.6 - from_line))
    }
  }
}
