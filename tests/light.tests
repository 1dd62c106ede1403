// Pale prints under uneven light. Lengths are in pixels, at four to the millimeter.

import fabric { find_repeat }
import /src/cloth { Cloth, gray, inked, painted, past_nearest }
import /src/vector { Vector }

fn sizes(cloth: Cloth) -> (Int?, Int?) {
  repeat = find_repeat(cloth.width, cloth.height, cloth.pixels, 101.6)
  (repeat.across?.step.x, repeat.along?.step.y)
}

// Makes the light change by this many levels from left to right, and from top to bottom.
fn shaded(cloth: Cloth, across: F64, down: F64) -> Cloth {
  cloth.lit(point => {
    across * (point.x / F64(cloth.width) - 0.5) + down * (point.y / F64(cloth.height) - 0.5)
  })
}

test "pale dots of two sizes keep their repeat under uneven light" {
  cloth = painted(150, 150, point => {
    radius = if past_nearest(point.y, 40.0).abs() < 10.0 { 6.0 } else { 4.5 }
    offset = Vector { x: past_nearest(point.x, 20.0), y: past_nearest(point.y, 20.0) }
    inked(gray(200.0), gray(180.0), radius - offset.length())
  })

  expect sizes(cloth) == (20, 40)
  expect sizes(shaded(cloth, 30.0, 30.0)) == (20, 40)
}
