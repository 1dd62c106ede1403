// Pale prints under uneven light. Lengths are in pixels, at four to the millimeter.

import random
import /src/cloth { Cloth, drawn, gray, inked, painted, past_nearest }
import /src/vector { Vector }
import ./answers { measured, pixel_sizes }

// Makes the light change by this many levels from left to right, and from top to bottom.
fn shaded(cloth: Cloth, across: F64, down: F64) -> Cloth {
  cloth.lit(point => {
    across * (point.x / F64(cloth.width) - 0.5) + down * (point.y / F64(cloth.height) - 0.5)
  })
}

test "pale dots of two sizes keep their repeat under uneven light" {
  cloth = painted(150, 150, point => {
    radius = if past_nearest(point.y, 40.0).abs() < 10.0 { 6.0 } else { 4.5 }
    offset = Vector { x: past_nearest(point.x, 20.0), y: past_nearest(point.y, 20.0) }
    inked(gray(200.0), gray(180.0), radius - offset.length())
  })

  expect pixel_sizes(measured(cloth)) == (20, 40)
  expect pixel_sizes(measured(shaded(cloth, 30.0, 30.0))) == (20, 40)
}

type Print = stripes | checks | dots | half_drop

fn Print.depth(self, point: Vector, width: F64, height: F64) -> F64 {
  (x, y) = (past_nearest(point.x, width), past_nearest(point.y, height))
  dropped = past_nearest(point.y - (point.x - x) / width * height / 2.0, height)
  min(width, height) / 4.0 - match self {
    :stripes => x.abs()
    :checks => min(x.abs(), y.abs())
    :dots => Vector { x, y }.length()
    :half_drop => Vector { x, y: dropped }.length()
  }
}

test "any pale print gets its true size, whichever way the light falls" {
  var rng = random.new(each(0..20))
  (print, width, height) = (each(Print.all), rng.between(14, 30), rng.between(14, 30))
  ink = gray(190.0 - drawn(edit rng, 10.0, 20.0))
  cloth = painted(rng.between(80, 130), rng.between(80, 130), point => {
    inked(gray(190.0), ink, print.depth(point, F64(width), F64(height)))
  })

  lit = shaded(cloth, drawn(edit rng, -40.0, 40.0), drawn(edit rng, -40.0, 40.0))
  expect pixel_sizes(measured(lit)) == (width, if print is :stripes { none } else { height })
}
