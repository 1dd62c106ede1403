// Uncropped scans of swatches with a selvedge. Lengths are in pixels, four to the millimeter.

import fabric { Rectangle, Rgb }
import random
import /src/cloth { Cloth, cream, drawn, gray, inked, navy, painted, red, turned }
import /src/vector { Vector, vector }
import ./answers { has_sizes, millimeters, told, uncropped }
import ./dots { Dots, usual_dots }
import ./swatches {
  black, box, check, is_in, is_kept_of, is_tile_of, on_a4, on_lid, phase, sampled, white,
}

test "a white selvedge is left out on a black lid" {
  cloth =
    on_lid(box(0, 0, 600, 800), black, point => if point.x >= 552.0 { white } else { check(point) })
  repeat = uncropped(cloth)
  expect told(repeat) == "60.0 x 50.0 straight" and is_tile_of(repeat, [navy, red, cream])
  expect is_kept_of(repeat, box(0, 0, 552, 800))
}

// A swatch of 340 by 300 on a black lid, whose print is only in `printed`.
fn edged(printed: Rectangle, selvedge: Rgb, print: fn(Vector) -> Rgb) -> Cloth {
  painted(400, 360, point => {
    if is_in(point, printed) {
      print(point)
    } else if is_in(point, box(30, 30, 340, 300)) {
      selvedge
    } else {
      black
    }
  })
}

test "a selvedge of any width up to 20 mm is left out, on either side or both" {
  width = each(3, 11, 13, 30, 80)
  (left, right) = each((width, 0), (0, width), (width, width))
  printed = box(30 + left, 30, 340 - left - right, 300)
  repeat = uncropped(edged(printed, white, point => usual_dots.color(point)))
  expect told(repeat) == "14.0 x 20.0 half_drop" and is_tile_of(repeat, [navy, cream])
  expect is_kept_of(repeat, printed)
}

test "a plain band of 15 mm is a selvedge, and one of 30 mm is cloth" {
  (width, sizes, kept) = each(
    (60, "14.0 x 20.0 half_drop", box(150, 250, 560, 620)),
    (120, "- x 20.0 unknown", box(90, 250, 620, 620)),
  )

  cloth = sampled(800, 1120, 0.0, point => {
    if is_in(point, box(80, 240, width, 640)) { return red }
    if is_in(point, box(80, 240, 640, 640)) { usual_dots.color(point) } else { white }
  })

  repeat = uncropped(cloth)
  expect told(repeat) == sizes and repeat.cloth == kept
}

test "a selvedge of the ground's color is known by the motifs that it hides or cuts short" {
  // The dots at 84 reach from 74 to 94.
  (start, outermost) = each((110, 130), (88, 88))
  repeat =
    uncropped(edged(box(start, 30, 370 - start, 300), cream, point => usual_dots.color(point)))
  expect told(repeat) == "14.0 x 20.0 half_drop" and is_tile_of(repeat, [navy, cream])
  expect is_kept_of(repeat, box(outermost, 30, 370 - outermost, 300))
}

test "bare ground at the side is no selvedge, and nor is a stripe" {
  (whole, offset) = (box(30, 30, 340, 300), F64(each(0..8) * 7))
  dotted = edged(whole, white, point => usual_dots.color(point.plus(Vector { x: offset, y: 0.0 })))
  striped =
    edged(whole, white, point => if phase(point.x + offset, 56.0) < 36.0 { red } else { cream })
  expect is_kept_of(uncropped(dotted), whole) and is_kept_of(uncropped(striped), whole)
}

test "a tilted selvedge is left out, even where it runs off the scan" {
  (degrees, left, selvedge) = (each(-4.0, 3.0), each(-25.0, 30.0), each(white, navy))
  cloth = painted(400, 440, point => {
    place = turned(point.minus(vector(0, 220)), -degrees)
    if place.y.abs() > 180.0 or not (left <= place.x < 370.0) { return black }
    if place.x < left + 50.0 { selvedge } else { check(place.times(2.0)) }
  })

  repeat = uncropped(cloth)
  expect told(repeat) == "30.0 x 25.0 straight"
  expect repeat.cloth is some(kept) and left + 38.0 <= F64(kept.left) <= left + 62.0
}

test "a selvedge is left out behind a label's box" {
  label = box(10, 120, 120, 60)
  printed = box(90, 30, 280, 300)
  cloth = edged(printed, navy, point => usual_dots.color(point))
  repeat = uncropped(cloth, [label])
  expect told(repeat) == "14.0 x 20.0 half_drop" and is_kept_of(repeat, printed)
}

test "a selvedge is left out where its edge slips behind a box" {
  cloth = painted(400, 440, point => {
    place = turned(point.minus(vector(0, 220)), -2.0)
    if place.y.abs() > 180.0 or not (30.0 <= place.x < 370.0) { return white }
    inked(white, if place.x < 80.0 { red } else { usual_dots.color(place) }, place.x - 31.0)
  })

  repeat = uncropped(cloth, [box(10, 0, 22, 440)])
  expect told(repeat) == "14.0 x 20.0 half_drop" and repeat.cloth is some(kept) and kept.left >= 74
}

// A length of dots that runs off the scan's top, bottom and left. Its selvedge starts at `edge`.
fn laid_over(point: Vector, edge: F64, radius: F64, selvedge: Rgb, lid: Rgb) -> Rgb {
  if point.x >= edge {
    return if point.x < edge + 40.0 { selvedge } else { lid }
  }

  Dots { ..usual_dots, radius }.color(point)
}

test "a length that's laid over the bed keeps its print, and not its selvedge" {
  (edge, radius, selvedge, lid) =
    each((360.0, 10.0, red, white), (360.0, 10.0, white, black), (700.0, 4.0, red, white))
  repeat =
    uncropped(sampled(800, 1120, 0.0, point => laid_over(point, edge, radius, selvedge, lid)))
  expect told(repeat) == "14.0 x 20.0 half_drop" and is_tile_of(repeat, [navy, cream])
  expect repeat.cloth is some(kept) and F64(kept.left + kept.width) <= edge
}

test "a length that's laid over the bed keeps its print when it's mirrored or noisy" {
  (flip, seed) = each((800.0, 0), (0.0, 1))
  cloth = sampled(800, 1120, 0.0, point => {
    laid_over(Vector { ..point, x: (flip - point.x).abs() }, 360.0, 10.0, red, white)
  })

  expect told(uncropped(cloth.grainy(seed))) == "14.0 x 20.0 half_drop"
}

test "a length that's laid over an A4 bed keeps its print, straight or turned" {
  set_time_limit(120s)
  repeat = on_a4(each(0.0, 0.5, 2.0), 0, true, point => laid_over(point, 360.0, 10.0, red, white))
  expect told(repeat) == "14.0 x 20.0 half_drop"
}

test "any length keeps its print and gets its sizes, however much selvedge and lid lie beside it" {
  set_time_limit(120s)
  var rng = random.new(each(0..60))
  (width, height) = (drawn(edit rng, 36.0, 60.0), drawn(edit rng, 40.0, 100.0))
  radius = drawn(edit rng, 4.0, 12.0)
  (edge, selvedge) = (drawn(edit rng, 240.0, 480.0), drawn(edit rng, 10.0, 80.0))
  (lid, ground) = ([white, black, gray(128.0)][rng.below(3)], [cream, white][rng.below(2)])
  (flip, degrees) = (560.0 * F64(rng.below(2)), F64(rng.below(2)) * drawn(edit rng, -3.0, 3.0))
  cloth = sampled(560, 400, degrees, point => {
    x = if flip > 0.0 { flip - point.x } else { point.x }
    if x >= edge {
      return if x < edge + selvedge { red } else { lid }
    }

    Dots { width, height, radius, ground }.color(Vector { ..point, x })
  })

  repeat = uncropped(cloth.grainy(rng.below(2)))
  expect has_sizes(repeat, millimeters(width), millimeters(height), slack: 0.2)
  expect repeat.tile is some(tile)
    and tile.pixels.all(color => Int(color.red) < Int(color.green) + 20)
  expect repeat.cloth is some(kept) and F64(kept.width) > edge - 2.0 * width
}
