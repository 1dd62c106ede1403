// Scans with boxes to leave out. Lengths are in pixels, four to the millimeter.

import fabric { Repeat }
import random
import /src/cloth { Cloth, cream, drawn, navy, painted, red, scanned }
import /src/keeping
import ./answers { found, told }
import ./dots { Dots, alternating, usual_dots }
import ./swatches { box, check, is_in, is_tile_of, white }

const label = box(200, 400, 320, 240)

fn labeled() -> Cloth {
  painted(800, 1120, point => if is_in(point, label) { white } else { check(point) })
}

test "a label in a box is left out, whatever is painted on it" {
  repeat = found(labeled(), [label])
  expect told(repeat) == "60.0 x 50.0 straight" and repeat.cloth == box(0, 0, 800, 1120)
  expect is_tile_of(repeat, [navy, red, cream])
  expect found(labeled().painted_outside(keeping.outside([label], 800, 1120)), [label]) == repeat
}

test "a box may overlap another and run off the scan, and leave too little for a size" {
  repeat = found(labeled(), [label, box(440, -10, 1000, 2000)])
  expect told(repeat) == "- x 50.0 unknown" and repeat.cloth == box(0, 0, 440, 1120)
  expect is_tile_of(repeat, [navy, red, cream]) and repeat.tile?.grid.width == 440
}

test "a box over all of the scan leaves nothing, and that's no error" {
  most = Int.max_value()
  all = each(box(0, 0, 80, 60), box(-5, -5, most, most))
  expect found(painted(80, 60, check), [all]) == Repeat {}
}

test "a box that's off the scan only adds the rectangle" {
  (least, most) = (Int.min_value(), Int.max_value())
  cloth = painted(200, 400, point => alternating.color(point))
  off = each(box(200, 0, 5, 5), box(most, most, most, most), box(least, least, most, most))
  expect found(cloth).cloth is none
  expect found(cloth, [off]) == Repeat { ..found(cloth), cloth: box(0, 0, 200, 400) }
}

test "a box needs a width and a height" {
  bad = each(box(10, 10, 0, 5), box(10, 10, 5, 0), box(10, 10, -5, -5))
  expect found(painted(80, 60, check), [box(0, 0, 1, 1), bad]) fails :bad_box
}

test "if a part is hidden in every repeat, there's no size and no tile" {
  boxes = List.filled_by(24, n => box(20 + 240 * (n % 4), 100 + 200 * (n / 4), 40, 40))
  expect found(painted(800, 1120, check), boxes) == Repeat { cloth: box(0, 0, 800, 1120) }
}

test "a doubt comes from the same boxes" {
  (cloth, stain) = (painted(400, 640, point => alternating.color(point)), box(100, 150, 130, 170))
  stained = cloth.painted_outside(keeping.outside([stain], 400, 640))
  expect told(found(stained, [stain])) == "20.0 x 40.0 straight, or 20.0 x 20.0 straight"
}

test "a motif is lifted off its ground around a box" {
  spots = Dots { width: 120.0, height: 160.0, radius: 22.0 }
  stain = box(150, 230, 170, 200)
  cloth = painted(500, 700, point => {
    if spots.covers(point) { return red }
    if point.x % 20.0 < 10.0 { navy } else { cream }
  }).painted_outside(keeping.outside([stain], 500, 700))

  expect told(found(cloth, [stain])) == "30.0 x 40.0 straight, or 5.0 x - stripes"
}

test "a step isn't spoiled by multiples that land in a box" {
  corner = each(box(138, 239, 2000, 2000), box(284, 62, 2000, 2000))
  expect told(found(painted(800, 1120, point => usual_dots.color(point)), [corner]))
    == "14.0 x 20.0 half_drop"
}

test "two repeats are counted on the kept pixels of a row, on both sides of a box" {
  (band, size) = each(
    (box(100, 0, 320, 500), "60.0 x 50.0 straight"),
    (box(100, 0, 321, 500), "- x 50.0 unknown"),
    // One step lays only red on red here, and so does a shift that's much shorter.
    (box(300, 0, 200, 500), "60.0 x 50.0 straight"),
    (box(200, 0, 330, 500), "- x 50.0 unknown"),
    (box(165, 0, 408, 500), "- x 50.0 unknown"),
  )

  expect told(found(painted(800, 500, check), [band])) == size
}

test "a check that's cut by any two bands gets its true sizes or none" {
  var rng = random.new(each(0..40))
  degrees = drawn(edit rng, -4.0, 4.0)
  cloth = scanned(400, 400, degrees, point => check(point.times(2.0)))
  (wide, high) = (rng.between(50, 230), rng.between(50, 230))
  bands = [box(rng.below(400 - wide), 0, wide, 400), box(0, rng.below(400 - high), 400, high)]
  repeat = found(cloth, bands)
  if repeat.across is some(across) {
    expect (across.millimeters - 30.0).abs() < 0.2 and 400 - wide >= 240
  }

  if repeat.along is some(along) {
    expect (along.millimeters - 25.0).abs() < 0.2 and 400 - high >= 200
  }

  if wide < 100 and high < 100 { expect repeat.layout == :straight }
}
