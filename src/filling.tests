import random
import ./averaging { average }
import ./cloth { drawn, gray, painted, turned }
import ./fitting { Fit }

const extent = Vector { x: 60.0, y: 50.0 }

fn fit(step: Vector) -> Fit { Fit { step, mismatch: 0.0 } }

fn plane(across: Vector, along: Vector) -> Frame {
  Frame.of(:plane(fit(across), fit(along)), extent) else panic("two steps make a frame")
}

fn strip(step: Vector) -> Frame {
  Frame.of(:line(fit(step)), extent) else panic("the step is near a side")
}

fn stripes(direction: Vector, step: Vector) -> Frame {
  Frame.of_stripes(direction, fit(step), extent) else panic("the stripes are near a side")
}

test "a pixel that's left out of every repeat leaves no tile, and one repeat of it is enough" {
  frame = plane(vector(20, 0), vector(0, 10))
  expect filled(frame, Mask.of(60, 50, (x, y) => x % 20 != 3 or y % 10 != 7)) is none
  expect filled(frame, Mask.of(60, 50, (x, y) => x % 20 != 3 or y != 7)) == frame
  expect filled(frame, Mask.of(60, 50, (x, y) => x % 20 != 3 or y % 10 != 7 or x + y == 90))
    == frame
}

test "a strip is cut down to the longest stretch that's filled" {
  kept = Mask.of(60, 50, (x, y) => y != 8 and (y != 45 or x % 20 != 5) and (y != 20 or x > 30))
  tall = try filled(strip(vector(20, 0)), kept)
  expect (tall.grid.width, tall.grid.height) == (20, 36) and tall.origin?.y == 9.0

  wide = try filled(strip(vector(0, 10)), Mask.of(60, 50, (x, _) => x != 12))
  expect (wide.grid.width, wide.grid.height) == (47, 10) and wide.origin?.x == 13.0
  expect filled(strip(vector(20, 0)), Mask.of(60, 50, (x, _) => x % 20 != 5)) is none
}

test "a tile of stripes is shortened until it's filled" {
  frame = stripes(vector(0, 1), vector(20, 0))
  expect filled(frame, Mask.of(60, 50, (_, y) => y != 8)) == frame
  expect filled(frame, Mask.of(60, 50, (_, y) => y < 12))?.grid.height == 10
  expect filled(frame, Mask.of(60, 50, (x, _) => x % 20 != 5)) is none
}

test "a frame that's filled gives a tile of nothing but kept cloth" {
  var rng = random.new(each(0..60))
  degrees = drawn(edit rng, -8.0, 8.0)
  across = turned(Vector { x: drawn(edit rng, 6.0, 28.0), y: 0.0 }, degrees)
  along = turned(Vector { x: 0.0, y: drawn(edit rng, 6.0, 24.0) }, degrees)
  frame = each(
    plane(across.plus(along.times(0.5)), along),
    strip(across),
    strip(along),
    stripes(along, across),
    stripes(across, along),
  )

  boxes = List.filled_by(3, _ => (rng.below(60), rng.below(50), rng.between(1, 20)))
  kept = Mask.of(60, 50, (x, y) => {
    not boxes.any(((left, top, reach)) => (x - left).abs() < reach and (y - top).abs() < reach)
  })

  fitted = filled(frame, kept) else return
  cloth = painted(60, 50, _ => gray(128.0)).painted_outside(kept)
  expect average(cloth.scan_of(kept), fitted).pixels.all(color => color == gray(128.0))
}
