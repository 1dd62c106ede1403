// Prints in which some steps match only by chance. Lengths are in pixels, four to the millimeter.

import fabric { Repeat, find_repeat }
import /src/cloth { Cloth, cream, gray, inked, navy, painted, past_nearest }
import /src/vector { Vector, vector }

// Leaves out the tile, which would fill the report of a failed test.
fn measured(cloth: Cloth) -> Repeat {
  Repeat { ..find_repeat(cloth.width, cloth.height, cloth.pixels, 101.6), tile: none }
}

fn sizes(repeat: Repeat) -> (Int?, Int?) { (repeat.across?.step.x, repeat.along?.step.y) }

test "a fine chevron is as wide as its zigzag" {
  cloth = painted(each(260, 400), 100, point => {
    line = past_nearest(point.y + past_nearest(point.x, 120.0).abs(), 8.0)
    inked(cream, navy, 2.0 - line.abs())
  })

  repeat = measured(cloth)
  expect sizes(repeat) == (120, 8) and repeat.layout == :straight
}

// Returns a half-drop of dots, 10 pixels across and 20 along, with a white patch over one place.
fn patched(width: Int, height: Int, middle: Vector, reach: F64) -> Cloth {
  painted(width, height, point => {
    from = point.minus(middle)
    if from.x.abs() < reach and from.y.abs() < reach / 2.0 { return gray(255.0) }
    x = past_nearest(point.x, 10.0)
    inked(navy, cream, 1.5 - Vector { x, y: past_nearest(point.y - point.x + x, 20.0) }.length())
  })
}

fn is_dots_own(repeat: Repeat) -> Bool {
  (across, along) = sizes(repeat)
  across is none | some(10) and along is none | some(20)
}

test "a patch near a corner doesn't give dots another size" {
  cloth = each(patched(167, 184, vector(167, 26), 17.5), patched(164, 143, vector(0, 142), 15.9))
  expect is_dots_own(measured(cloth))
}
