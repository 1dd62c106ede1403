// Scans of the scanner's whole bed. Lengths are in pixels, four to the millimeter.

import fabric { Repeat, Rgb }
import /src/cloth { Cloth, cream, gray, navy, painted, past_nearest, red, turned }
import /src/keeping
import /src/vector { Vector, vector }
import ./answers { found, told, uncropped }
import ./dots { Dots, alternating, usual_dots }
import ./swatches {
  black, box, check, is_in, is_kept_of, is_tile_of, on_lid, phase, usual_swatch, white,
}

const on_white = Dots { ..usual_dots, ground: white }
const white_on_navy = Dots { ..usual_dots, ground: navy, inks: [white, white] }

fn dusty(lid: Rgb) -> Cloth {
  specks = [box(40, 60, 2, 2), box(760, 100, 2, 2), box(700, 1060, 2, 2)]
  painted(800, 1120, point => {
    if is_in(point, usual_swatch) { return usual_dots.color(point) }
    if specks.any(speck => is_in(point, speck)) { black } else { lid }
  })
}

test "a swatch is found on a dusty lid" {
  repeat = uncropped(dusty(each(white, black)))
  expect told(repeat) == "14.0 x 20.0 half_drop" and is_kept_of(repeat, usual_swatch)
  expect is_tile_of(repeat, [navy, cream])
}

test "without the option, the whole bed gets no size" { expect found(dusty(white)) == Repeat {} }

test "a pinked swatch is found at a tilt" {
  middle = vector(400, 560)
  cloth = painted(800, 1120, point => {
    place = turned(point.minus(middle), -4.0)
    is_cloth = 240.0 - place.x.abs() >= past_nearest(place.y, 16.0).abs()
      and 320.0 - place.y.abs() >= past_nearest(place.x, 16.0).abs()
    if is_cloth { usual_dots.color(place.plus(middle)) } else { white }
  })

  repeat = uncropped(cloth)
  expect told(repeat) == "14.0 x 20.0 half_drop" and (repeat.tilt_degrees - 4.0).abs() < 0.2
  expect repeat.tile is some(tile) and tile.pixels.all(color => color.blue <= cream.blue)
}

test "two repeats are counted on the swatch, and not on the scan" {
  wide = uncropped(on_lid(box(160, 240, 520, 640), white, check))
  expect told(wide) == "60.0 x 50.0 straight"

  narrow = uncropped(on_lid(box(160, 240, 440, 640), white, check))
  expect told(narrow) == "- x 50.0 unknown" and is_tile_of(narrow, [navy, red, cream])
  expect narrow.tile is some(tile) and 416 <= tile.grid.width <= 440
}

test "ground between stripes is cloth, though it has the lid's color" {
  cloth =
    on_lid(usual_swatch, white, point => if phase(point.x, 40.0) < 20.0 { navy } else { white })
  repeat = uncropped(cloth)
  expect told(repeat) == "10.0 x - stripes" and is_kept_of(repeat, box(160, 240, 460, 640))
  expect repeat.tile is some(tile)
    and 2 * tile.pixels.count(color => color == white) == tile.pixels.size
}

test "ground of the lid's color behind the outermost stripe is cloth, however near the edge" {
  cloth =
    on_lid(usual_swatch, white, point => if phase(point.x, 20.0) < 8.0 { navy } else { white })
  repeat = uncropped(cloth)
  expect told(repeat) == "5.0 x - stripes" and is_kept_of(repeat, box(160, 240, 468, 640))
}

test "ground of the lid's color between motifs is cloth, which ends at the outermost ones" {
  repeat = uncropped(on_lid(usual_swatch, white, point => on_white.color(point)))
  expect told(repeat) == "14.0 x 20.0 half_drop" and is_tile_of(repeat, [navy, white])
  expect is_kept_of(repeat, box(186, 240, 454, 640))
}

test "motifs of the lid's color are cloth" {
  repeat = uncropped(on_lid(usual_swatch, white, point => white_on_navy.color(point)))
  expect told(repeat) == "14.0 x 20.0 half_drop" and is_kept_of(repeat, usual_swatch)
}

test "a label that hangs over the edge is left out by its box, whatever is painted on it" {
  label = box(600, 500, 150, 80)
  cloth = painted(800, 1120, point => {
    if is_in(point, label) {
      black
    } else if is_in(point, usual_swatch) {
      alternating.color(point)
    } else {
      white
    }
  })

  repeat = uncropped(cloth, [label])
  expect told(repeat) == "20.0 x 40.0 straight, or 20.0 x 20.0 straight"
  expect is_kept_of(repeat, usual_swatch)
  expect uncropped(cloth.painted_outside(keeping.outside([label], 800, 1120)), [label]) == repeat
}

test "a swatch may run off any sides of the scan" {
  (left, right) = (each(0, 50), each(400, 350))
  (top, bottom) = each((0, 440), (0, 400), (30, 440), (30, 400))
  swatch = box(left, top, right - left, bottom - top)
  cloth = painted(400, 440, point => {
    if is_in(point, swatch) { usual_dots.color(point.plus(vector(24, 0))) } else { black }
  })

  repeat = uncropped(cloth)
  expect told(repeat) == "14.0 x 20.0 half_drop" and is_kept_of(repeat, swatch)
}

test "a bare lid has no cloth, and nor has a scan that's all in a box" {
  expect uncropped(painted(800, 1120, _ => white)) == Repeat {}
  expect uncropped(painted(200, 300, _ => white).lit(point => -0.1 * point.y).noisy(5.0))
    == Repeat {}
  expect uncropped(dusty(white), [box(0, 0, 800, 1120)]) == Repeat {}
}

test "an edge is found against the side of the bed, where only a sliver or a shadow shows" {
  (gap, beside) = each((1, white), (6, gray(150.0)))
  swatch = box(gap, 40, 300, 400 - gap)
  shadow = box(0, 34, 306, 406)
  cloth = painted(400, 440, point => {
    if is_in(point, swatch) {
      usual_dots.color(point)
    } else if is_in(point, shadow) {
      beside
    } else {
      white
    }
  })

  expect is_kept_of(uncropped(cloth), swatch)
}

test "a swatch that runs off the scan gives up nothing there" {
  cloth = painted(480, 500, point => if point.y < 440.0 { check(point) } else { white })
  expect told(uncropped(cloth)) == "60.0 x 50.0 straight"
}

test "the lid is followed from a scrap of it in one corner to the rest, in uneven light" {
  blue = Rgb { red: 40, green: 90, blue: 200 }
  cloth = painted(800, 1120, point => {
    place = turned(point, 3.0)
    if place.x > 697.0 or not (4.0 <= place.y < 517.0) { return blue }
    if phase(place.y, 69.0) < 40.0 { cream } else { navy }
  })

  repeat = uncropped(cloth.lit(point => 0.036 * point.y - 20.0).noisy(2.0))
  expect repeat.layout == :stripes and repeat.cloth is some(kept) and kept.top + kept.height <= 518
}

test "a blurred speck is no part of a swatch, even if the print has the lid's color" {
  blots = [box(40, 60, 16, 16), box(740, 100, 16, 16), box(700, 1060, 16, 16)]
  cloth = painted(800, 1120, point => {
    if is_in(point, usual_swatch) { return white_on_navy.color(point) }
    if blots.any(blot => is_in(point, blot)) { gray(200.0) } else { white }
  })

  expect is_kept_of(uncropped(cloth), usual_swatch)
}

test "small motifs aren't taken for dust where the lid is on one side only" {
  (lid, radius) = (each(navy, white), each(3.5, 10.0))
  print = Dots { width: 80.0, height: 80.0, radius }
  cloth = on_lid(box(0, 0, 800, 400), lid, point => print.color(point))
  repeat = uncropped(cloth)
  expect told(repeat) == "20.0 x 20.0 straight"
    and is_kept_of(repeat, box(0, 0, 800, 400), slack: 48)
}

test "a box may cut the lid in two, and each piece may be in another light" {
  swatch = box(214, 0, 390, 490)
  cloth =
    on_lid(swatch, gray(200.0), point => usual_dots.color(point)).lit(point => 0.1 * point.x - 40.0)
  repeat = uncropped(cloth, [box(130, 0, 128, 1120)])
  expect told(repeat) == "14.0 x 20.0 half_drop" and is_kept_of(repeat, box(258, 0, 346, 490))
}
