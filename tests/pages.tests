// Answers at a page's scale. Unless a test says otherwise, the scan has four pixels to the
// millimeter.

import fabric { Grid, Measurement, Rectangle, Repeat, Step, find_repeat }
import math { tau }
import random
import /src/cloth {
  Cloth, cream, drawn, gray, mean_levels, navy, painted, print_at, printed, scanned,
}
import /src/vector { Vector, vector }
import ./answers { found, steps, told, uncropped }
import ./dots { Dots, alternating, usual_dots }
import ./swatches { box, check, is_in, on_lid, phase, sampled, usual_swatch, white }

fn paged(cloth: Cloth, page: F64, boxes: [Rectangle] = [], is_uncropped: Bool = false) -> Repeat {
  find_repeat(cloth.width, cloth.height, cloth.pixels, 101.6, 0.1, boxes, is_uncropped, page)
}

fn has_average(repeat: Repeat, levels: [F64]) -> Bool {
  tile = repeat.tile else return false
  means = mean_levels(tile.pixels)
  [0, 1, 2].all(channel => (means[channel] - levels[channel]).abs() <= 2.0)
}

test "dots get the page's steps, whatever the scan's scale was" {
  zoom = each(1, 2)
  (page, grid, expected) = each(
    (50.8, Grid { width: 28, height: 40, drop: 20 }, "(28,20) (0,40)"),
    (25.4, Grid { width: 14, height: 20, drop: 10 }, "(14,10) (0,20)"),
  )

  cloth = painted(800 * zoom, 1120 * zoom, point => usual_dots.color(point.times(1.0 / F64(zoom))))
  scale = 101.6 * F64(zoom)
  repeat = find_repeat(cloth.width, cloth.height, cloth.pixels, scale, page_dots_per_inch: page)
  expect told(repeat) == "14.0 x 20.0 half_drop" and steps(repeat) == expected
  expect repeat.tile?.grid == grid and repeat.cloth is none
}

test "a check keeps its average color" {
  repeat = paged(painted(800, 1120, check), 25.4)
  expect told(repeat) == "60.0 x 50.0 straight" and steps(repeat) == "(60,0) (0,50)"
  expect has_average(repeat, [149.0, 100.0, 113.0])
}

test "a direction with no step is at the page's scale too" {
  repeat = paged(painted(440, 1120, check), 25.4)
  expect told(repeat) == "- x 50.0 unknown" and steps(repeat) == "- (0,50)"
  expect repeat.tile?.grid == Grid { width: 110, height: 50 }
}

test "a fine line fades, and doesn't vanish" {
  lines = painted(800, 1120, point => if phase(point.x, 40.0) < 2.0 { navy } else { cream })
  repeat = paged(lines, 25.4)
  expect told(repeat) == "10.0 x - stripes" and steps(repeat) == "(10,0) -"
  expect repeat.tile?.grid == Grid { width: 10, height: 10 }
  expect has_average(repeat, [224.0, 216.0, 199.0])
  expect repeat.tile is some(tile) and tile.pixels.all(color => color.red >= 128)
}

test "the scan's own scale and a scale of 0 change nothing" {
  cloth = painted(800, 1120, point => usual_dots.color(point))
  plain = found(cloth)
  expect paged(cloth, each(101.6, 0.0)) == plain and plain.tile is not none and plain.cloth is none
}

test "an uncropped swatch keeps its doubt and its rectangle" {
  cloth = on_lid(usual_swatch, white, point => alternating.color(point))
  (repeat, plain) = (paged(cloth, 25.4, is_uncropped: true), uncropped(cloth))
  expect told(repeat) == "20.0 x 40.0 straight, or 20.0 x 20.0 straight"
  expect steps(repeat) == "(20,0) (0,40)"
  expect repeat.doubt == plain.doubt and repeat.cloth == plain.cloth and plain.cloth is not none
}

test "a third-drop keeps its layout on a page so coarse that its steps are a half-drop's" {
  print = Dots { width: 24.0, height: 24.0, radius: 6.0, drop: 8.0 }
  cloth = sampled(800, 1120, 0.0, point => print.color(point))
  (page, expected) = each((0.0, "(24,8) (0,24)"), (8.47, "(2,1) (0,2)"))
  repeat = paged(cloth, page)
  expect told(repeat) == "6.0 x 6.0 other_drop" and steps(repeat) == expected
}

test "a narrow uncropped swatch gets its length at the page's scale, and its own rectangle" {
  cloth = on_lid(box(160, 240, 440, 640), white, check)
  repeat = paged(cloth, 25.4, is_uncropped: true)
  expect told(repeat) == "- x 50.0 unknown" and steps(repeat) == "- (0,50)"
  expect repeat.cloth == box(170, 250, 420, 620)
}

test "boxes and the rectangle stay in the scan's pixels" {
  band = box(0, 0, 100, 400)
  cloth =
    painted(400, 400, point => if is_in(point, band) { white } else { usual_dots.color(point) })
  repeat = paged(cloth, 25.4, [band])
  expect steps(repeat) == "(14,10) (0,20)" and repeat.cloth == box(100, 0, 300, 400)
  expect repeat.tile is some(tile) and tile.pixels.all(color => color.blue <= cream.blue)
}

test "a bad page scale is refused, even if nothing repeats" {
  cloth = each(painted(800, 1120, point => usual_dots.color(point)), painted(800, 1120, _ => cream))
  for page in [0.5, -1.0, 101.7, 0.0 / 0.0, F64.infinity()] {
    expect paged(cloth, page) fails :bad_page_scale
  }
}

test "plain cloth gets no size and no tile" {
  expect paged(painted(800, 1120, _ => cream), 25.4) == Repeat {}
}

test "a step is rounded once, from the millimeters" {
  // These are 22 by 30 of the scan's pixels, whose quarters would round up to 6 by 8.
  cloth = printed(90, 100, Vector { x: 21.6, y: 0.0 }, Vector { x: 0.0, y: 29.6 })
  expect steps(paged(cloth, 25.4)) == "(5,0) (0,7)"
}

test "a square tile of stripes stays square" {
  // The scan's tile is 42 each way, and a quarter of that would round up to 11.
  stripes = painted(200, 90, point => gray(128.0 + 100.0 * (tau * point.x / 41.6).sin()))
  repeat = paged(each(stripes, stripes.transposed()), 25.4)
  expect repeat.layout == :stripes and repeat.tile?.grid == Grid { width: 10, height: 10 }
}

test "a repeat that's under one of the page's pixels gets one, and keeps its size and layout" {
  cloth = painted(200, 240, point => usual_dots.color(point))
  (scale, plain) = (each(101.6, 1e12, F64.max_value()), found(cloth))
  repeat = find_repeat(200, 240, cloth.pixels, scale, page_dots_per_inch: 1.0)
  expect steps(repeat) == "(1,0) (0,1)" and repeat.layout == :half_drop
  expect told(repeat) == told(find_repeat(200, 240, cloth.pixels, scale))
  expect plain.tile is some(tile) and has_average(repeat, mean_levels(tile.pixels))
}

// Leaves out all that a page scale may change.
fn without_page_pixels(repeat: Repeat) -> Repeat {
  (across, along) = (repeat.across, repeat.along)
  Repeat {
    ..repeat,
    across: across.map(size => Measurement { ..size, step: Step { x: 0, y: 0 } }),
    along: along.map(size => Measurement { ..size, step: Step { x: 0, y: 0 } }),
    tile: none,
  }
}

test "a flawed scan of any layout is measured the same at any page scale, and its tile is to scale" {
  var rng = random.new(each(0..12))
  (drop, shift) = each((0.0, 0.0), (0.5, 0.0), (0.3333, 0.0), (0.0, 0.39))
  (width, height) = (drawn(edit rng, 30.0, 44.0), drawn(edit rng, 30.0, 44.0))
  (across, along) = (Vector { x: width, y: drop * height }, Vector { x: shift * width, y: height })
  degrees = drawn(edit rng, -4.0, 4.0)
  cloth =
    scanned(130, [60, 130, 130][rng.below(3)], degrees, point => print_at(point, across, along))
  plain = found(cloth)
  full = plain.tile else panic("the scan repeats")
  for page in [1.0, drawn(edit rng, 1.0, 10.0), drawn(edit rng, 10.0, 101.6), 101.599999] {
    repeat = paged(cloth, page)
    expect without_page_pixels(repeat) == without_page_pixels(plain)
      and has_average(repeat, mean_levels(full.pixels))
    (from, to) = (full.grid, repeat.tile?.grid else panic("a page scale keeps the tile"))
    for (scan_pixels, page_pixels) in [(from.width, to.width), (from.height, to.height)] {
      expect (F64(page_pixels) - F64(scan_pixels) * page / 101.6).abs() < 1.0
    }

    expect (to.drop * from.height - from.drop * to.height).abs() < from.height
    expect (to.shift * from.width - from.shift * to.width).abs() < from.width
  }
}
