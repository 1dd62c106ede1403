// Dropped columns, on cloth that's turned or out of square. Lengths are in pixels, four to the
// millimeter.

import fabric { Layout, Repeat }
import random
import /src/cloth { cream, drawn, navy, scanned }
import /src/vector { round_int }
import ./answers { has_sizes, measured, millimeters, steps, told }
import ./dots { Dots }
import ./swatches { phase, sampled }

// How many millimeters a size may be off.
const slack = 0.2

fn Dots.measured(self, degrees: F64) -> Repeat {
  measured(sampled(800, 1120, degrees, point => @color(point)))
}

test "a checkerboard is a half-drop" {
  cloth = sampled(800, 1120, 0.0, point => {
    if (phase(point.x, 80.0) < 40.0) == (phase(point.y, 80.0) < 40.0) { navy } else { cream }
  })

  repeat = measured(cloth)
  expect told(repeat) == "10.0 x 20.0 half_drop" and steps(repeat) == "(40,40) (0,80)"
}

test "a third-drop is called a half-drop once it's six times as wide as it's long" {
  (width, sizes, expected) = each(
    (300.0, "75.0 x 15.0 other_drop", "(300,20) (0,60)"),
    (360.0, "90.0 x 15.0 half_drop", "(360,30) (0,60)"),
  )

  repeat = Dots { width, height: 60.0, radius: 20.0, drop: 20.0 }.measured(0.0)
  expect told(repeat) == sizes and steps(repeat) == expected
}

test "a slope in the weft changes neither the sizes nor the layout" {
  (width, height, drop, radius, slope, degrees, layout) = each(
    (40.0, 400.0, 200.0, 16.0, 0.015, 0.0, Layout.half_drop),
    (60.0, 400.0, 200.0, 24.0, 0.02, 2.0, Layout.half_drop),
    (40.0, 396.0, 132.0, 16.0, 0.01, 0.0, Layout.other_drop),
    (80.0, 480.0, 120.0, 32.0, -0.025, 0.0, Layout.other_drop),
    (40.0, 400.0, 0.0, 16.0, -0.025, 2.0, Layout.straight),
    (240.0, 80.0, 40.0, 32.0, 0.015, 0.0, Layout.half_drop),
  )

  repeat = Dots { width, height, drop, radius, slope }.measured(degrees)
  expect has_sizes(repeat, millimeters(width), millimeters(height), slack)
    and repeat.layout == layout
}

test "a sloping half-drop that isn't shown twice gets no length" {
  print = Dots { width: 80.0, height: 800.0, drop: 400.0, radius: 32.0, slope: 0.015 }
  repeat = print.measured(0.0)
  expect has_sizes(repeat, 20.0, none, slack) and repeat.layout == :unknown
}

test "a narrow drop gets its own sizes and the swatch's tilt" {
  (width, height, drop, radius) =
    each((80.0, 320.0, 64.0, 24.0), (80.0, 480.0, 80.0, 24.0), (40.0, 480.0, 60.0, 16.0))
  degrees = each(3.0, 0.0, -3.0)
  repeat = Dots { width, height, drop, radius }.measured(degrees)
  expect has_sizes(repeat, millimeters(width), millimeters(height), slack)
    and repeat.layout == :other_drop
  expect (repeat.tilt_degrees - degrees).abs() <= 0.2
}

test "a brick whose shift is far from a half is still a brick" {
  rows = Dots { width: 80.0, height: 240.0, drop: 108.0, radius: 24.0 }
  repeat = measured(sampled(800, 1120, each(0.0, 3.0), point => rows.color(point.transposed())))
  expect has_sizes(repeat, 60.0, 20.0, slack) and repeat.layout == :brick
}

// Draws columns of 8 to 40 mm that come level again after `count` of them.
fn drawn_columns(edit rng: random.Rng, count: Int, slope: F64) -> Dots {
  width = 32.0 * 5.0.pow(rng.float().powi(2))
  height = min(width * drawn(edit rng, 1.0, 10.0), 500.0)
  radius = width * drawn(edit rng, 0.2, 0.45)
  petals = if rng.chance(0.5) { 0.0 } else { 6.0 }
  Dots { width, height, drop: height / F64(count), radius, slope, petals }
}

// Measures a flawed scan that shows a little over two repeats each way.
fn Dots.is_measured_rightly(self, degrees: F64) -> Bool {
  (width, height) = (round_int(2.0 * @width) + 120, round_int(2.0 * @height) + 120)
  repeat = measured(scanned(width, height, degrees, point => @color(point)))
  has_sizes(repeat, millimeters(@width), millimeters(@height), slack)
    and (repeat.tilt_degrees - degrees).abs() <= 0.2
}

test "any scan of a common layout gets its own sizes at a slight slope and tilt" {
  set_time_limit(120s)
  var rng = random.new(each(0..20))
  slope = drawn(edit rng, -0.025, 0.025)
  expect drawn_columns(edit rng, each(1..=4), slope).is_measured_rightly(drawn(edit rng, -3.0, 3.0))
}

test "any scan of a narrow drop gets its own sizes at a slight tilt" {
  set_time_limit(120s)
  var rng = random.new(each(0..15))
  expect drawn_columns(edit rng, each(5..=8), 0.0).is_measured_rightly(drawn(edit rng, -3.0, 3.0))
}
