import random { Rng }

test "a lens thins along the bedding" {
  expect between("aaddddaaaa", "aaaaaaaaaa").log_at(50, 10) == "aaaddaaaaa"
  expect between("aaaaaaaaaa", "aaddddaaaa").log_at(50, 10) == "aaaddaaaaa"
}

test "lenses with different names each pinch out, and those with one name are joined" {
  expect between("abbbbaaaaaaaaa", "aaaaaaaaacccca").log_at(50, 14) == "aabbaaaaaaccaa"
  expect between("abbbbaaaaaaaaa", "aaaaaaaaabbbba").log_at(50, 14) == "aaaaabbbbaaaaa"
}

test "of two lenses that would run into each other, the higher passes over, or on a tie the left" {
  expect between("aaabbbbbba", "accccccaaa").log_at(50, 10) == "aacccbbbaa"
  expect between("aabbbbaa", "aaccccaa").log_at(25, 8) == "aabbbcaa"
  expect between("aabbbbaa", "aaccccaa").log_at(75, 8) == "aabcccaa"
}

test "a bed that repeats below a short hole passes under it, and isn't a lens" {
  expect between("aaabbccaaa", "aa").log_at(25, 10) == "aaabbccaaa"
  expect between("aa", "aaabbccaaa").log_at(75, 10) == "aaabbccaaa"
  expect between("acdac", "c").log_at(50, 3) == "cda"
}

type Metres = Int where 1 <= it <= 9

// A bed that both holes met at one level. One of them may have met another rock inside it.
data Layer { rock: Letter, upper: Metres, lens: (Letter, Metres)?, lower: Metres }

test "level beds stay level, whatever lenses one hole met and however much deeper either went" (
  layers: List<Layer>,
  deeper: Metres,
) {
  var plain = "", lensed = "", last = ""
  for layer in layers {
    if layer.rock.name[..1] == last { continue }
    last = layer.rock.name[..1]
    (other, thickness) = layer.lens else (layer.rock, 1)
    plain += last.repeat(layer.upper + thickness + layer.lower)
    lensed += last.repeat(layer.upper)
      + other.name[..1].repeat(thickness)
      + last.repeat(layer.lower)
  }

  more = last.repeat(deeper * deeper)
  for beds in [
    between(lensed + more, plain),
    between(lensed, plain + more),
    between(plain + more, lensed),
    between(plain, lensed + more),
  ] {
    for row, letter in beds.log_at(50, plain.size).bytes {
      expect letter == plain[row] or letter == lensed[row]
    }
  }
}

// A log of the given rocks, and the places inside its beds where a lens could be.
data Drilled { plain: Text, lenses: List<Span> }

fn drilled(rocks: Str, edit rng: Rng) -> Drilled {
  var plain = "", lenses = List<Span>()
  for rock in rocks.chars {
    for _ in 0..rng.below(3) {
      plain += "{rock}".repeat(rng.between(1, 6))
      top = plain.size * 1000
      plain += "{rock}".repeat(rng.between(1, 5))
      lenses.push(Span { top, bottom: plain.size * 1000 })
    }

    plain += "{rock}".repeat(rng.between(1, 6))
  }

  Drilled { plain, lenses }
}

// Each lens is made of one or both of the two named rocks.
fn Drilled.with_lenses(self, lenses: [Span], names: Str) -> Text {
  var letters = ""
  for metre, rock in @plain.bytes {
    is_lens = lenses.any(lens => lens.top <= metre * 1000 < lens.bottom)
    letters.push_char(Char(if is_lens { names[metre / 3 % 2] } else { rock }))
  }

  letters
}

// Two holes, of which the near one may be on either side.
data Facing { near_is_left: Bool, far_collar: Int }

// The depth at which the bedding from the near hole reaches the far one, and whether its bed
// pinches out there.
fn Facing.follow(self, near: Str, far: Str, depth: Int) -> (Int, Bool) {
  beds = if @near_is_left {
    between(near, far, @far_collar)
  } else {
    between(far, near, -@far_collar)
  }

  expect beds.ties.map(tie => tie.right).is_sorted()
  column = if @near_is_left { beds.left } else { beds.right }
  Bedding { tie, pinched_left, pinched_right } =
    beds.bedding_at(column.chainage, column.collar - depth)
  (if @near_is_left { tie.right } else { tie.left }, pinched_left or pinched_right)
}

test "each lens runs as it would alone, or pinches out at the edge of one that is in its way" {
  var clear = 0, in_the_way = 0
  for seed in 0..2000 {
    var rng = random.new(u64(seed))
    rocks = ["a", "ab", "aba", "abca"][rng.below(4)]
    near = drilled(rocks, edit rng)
    far = drilled(rocks, edit rng)
    holes = Facing { near_is_left: rng.chance(0.5), far_collar: 500 * rng.between(-18, 18) }
    near_log = near.with_lenses(near.lenses, "wx")
    far_log = far.with_lenses(far.lenses, "yz")
    for lens in near.lenses {
      depth = rng.between(lens.top, lens.bottom - 1)
      alone = holes.follow(near.with_lenses([lens], "wx"), far.plain, depth)
      found = holes.follow(near_log, far_log, depth)
      if far.lenses.first_where(other => other.top < alone.0 < other.bottom) is some(other) {
        expect found == (other.top, true) or found == (other.bottom, true)
        in_the_way += 1
      } else {
        expect (seed, found) == (seed, alone)
        clear += 1
      }
    }
  }

  expect clear > 1000 and in_the_way > 500
}
