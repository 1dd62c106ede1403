// Prints in which some steps match only by chance. Lengths are in pixels, four to the millimeter.

import fabric { Repeat }
import random
import /src/cloth { Cloth, cream, drawn, gray, inked, navy, painted, past_nearest, scanned }
import /src/vector { Vector, round_int, vector }
import ./answers { has_sizes, measured, millimeters, pixel_sizes }

test "a fine chevron is as wide as its zigzag" {
  cloth = painted(each(260, 400), 100, point => {
    line = past_nearest(point.y + past_nearest(point.x, 120.0).abs(), 8.0)
    inked(cream, navy, 2.0 - line.abs())
  })

  repeat = measured(cloth)
  expect pixel_sizes(repeat) == (120, 8) and repeat.layout == :straight
}

test "fine lines that turn at wide intervals get the size of the whole print" {
  var rng = random.new(each(0..40))
  (width, slope) = (drawn(edit rng, 60.0, 150.0), drawn(edit rng, 0.5, 2.0))
  height = drawn(edit rng, 6.0, 9.0) * (1.0 + slope * slope).sqrt()

  // A chevron's lines meet where they turn, and a herringbone's miss by half of their spacing.
  miss = if rng.chance(0.5) { 0.0 } else { height / 2.0 }
  extent = (round_int(drawn(edit rng, 2.1, 3.5) * width), rng.between(60, 120))
  cloth = scanned(extent.0, extent.1, drawn(edit rng, -3.0, 3.0), point => {
    x = past_nearest(point.x, width)
    left = past_nearest(point.y - slope * x + miss, height)
    right = past_nearest(point.y + slope * x, height)
    inked(
      inked(cream, navy, height / 4.0 - left.abs()),
      inked(cream, navy, height / 4.0 - right.abs()),
      x.sign() * min(x.abs(), width / 2.0 - x.abs()),
    )
  })

  (upright, level) = (measured(cloth), measured(cloth.transposed()))
  half_pixel = millimeters(0.5)
  expect has_sizes(upright, millimeters(width), millimeters(height), slack: half_pixel)
  expect has_sizes(level, millimeters(height), millimeters(width), slack: half_pixel)
  expect upright.layout == :straight and level.layout == :straight
}

// Returns a half-drop of dots, 10 pixels across and 20 along, with a white patch over one place.
fn patched(width: Int, height: Int, middle: Vector, reach: F64) -> Cloth {
  painted(width, height, point => {
    from = point.minus(middle)
    if from.x.abs() < reach and from.y.abs() < reach / 2.0 { return gray(255.0) }
    x = past_nearest(point.x, 10.0)
    inked(navy, cream, 1.5 - Vector { x, y: past_nearest(point.y - point.x + x, 20.0) }.length())
  })
}

fn is_dots_own(repeat: Repeat) -> Bool {
  (across, along) = pixel_sizes(repeat)
  across is none | some(10) and along is none | some(20)
}

test "a patch near a corner doesn't give dots another size" {
  cloth = each(patched(167, 184, vector(167, 26), 17.5), patched(164, 143, vector(0, 142), 15.9))
  expect is_dots_own(measured(cloth))
}

test "dots with a patch anywhere on their edge get their own size or none" {
  var rng = random.new(each(0..100))
  (width, height) = (rng.between(90, 190), rng.between(90, 190))
  middle = Vector { x: F64(rng.below(2) * width), y: drawn(edit rng, 0.0, F64(height)) }
  expect is_dots_own(measured(patched(width, height, middle, drawn(edit rng, 10.0, 50.0))))
}
