// Drawn scans of the whole bed, with all that a real one may have. Lengths are in pixels, four to
// the millimeter.

import fabric { Rectangle, Rgb, find_repeat }
import random
import /src/cloth { Cloth, cream, drawn, gray, inked, navy, painted, past_nearest, turned }
import /src/keeping
import /src/vector { Vector, vector }
import ./answers { has_sizes, uncropped }
import ./dots { usual_dots }
import ./swatches { black, box, check, is_in, white }

// No print has any green to spare, so a lid or a selvedge of this color shows in any pixel.
const green = Rgb { red: 20, green: 220, blue: 60 }

table Print | width: F64? | height: F64? {
  dots      | 14.0        | 20.0
  check     | 30.0        | 25.0
  stripes   | 11.0        | none
  bars      | none        | 11.0
}

fn Print.color(self, point: Vector) -> Rgb {
  match self {
    :dots => usual_dots.color(point)
    :check => check(point.times(2.0))
    :stripes => inked(cream, navy, 9.0 - past_nearest(point.x, 44.0).abs())
    :bars => inked(cream, navy, 9.0 - past_nearest(point.y, 44.0).abs())
  }
}

// A swatch that reaches `half` to each side of its middle. Its selvedge is on its left.
type Bed {
  print: Print,
  middle: Vector,
  half: Vector,
  degrees: F64,
  teeth: F64,
  shadow: F64,
  selvedge: F64,
  lid: Rgb,
  specks: List<Rectangle>,
}

fn drawn_bed(edit rng: random.Rng, print: Print) -> Bed {
  half = Vector { x: drawn(edit rng, 200.0, 230.0), y: drawn(edit rng, 150.0, 230.0) }
  Bed {
    print,
    middle: Vector { x: drawn(edit rng, 200.0, 320.0), y: drawn(edit rng, 150.0, 410.0) },
    half,
    degrees: if rng.chance(0.3) { 0.0 } else { drawn(edit rng, -5.0, 5.0) },
    teeth: if rng.chance(0.5) { 0.0 } else { drawn(edit rng, 6.0, 14.0) },
    shadow: if rng.chance(0.5) { 0.0 } else { drawn(edit rng, 2.0, 6.0) },
    selvedge: if rng.chance(0.5) { 0.0 } else { drawn(edit rng, 30.0, 80.0) },
    lid: [white, black, gray(128.0), green][rng.below(4)],
    specks: List.filled_by(12, _ => box(rng.below(520), rng.below(560), 3, 3)),
  }
}

// Returns where a point of the scan is on the swatch, from its middle.
fn Bed.place(self, point: Vector) -> Vector { turned(point.minus(@middle), -@degrees) }

// Returns how far a place is inside the swatch's edge.
fn Bed.depth(self, place: Vector) -> F64 {
  (across, down) = (@half.x - place.x.abs(), @half.y - place.y.abs())
  if @teeth == 0.0 { return min(across, down) }
  pitch = 2.0 * @teeth
  min(across - past_nearest(place.y, pitch).abs(), down - past_nearest(place.x, pitch).abs())
}

fn Bed.scan(self) -> Cloth {
  painted(520, 560, point => {
    place = @place(point)
    depth = @depth(place)
    if depth >= 0.0 {
      return if place.x < @selvedge - @half.x { green } else { @print.color(place) }
    }

    if -depth < @shadow { return inked(@lid, gray(0.0), 0.5 * depth / @shadow) }
    if @specks.any(speck => is_in(point, speck)) { navy } else { @lid }
  })
}

// Returns the rectangle around the print, less a margin at its edges and its teeth. A line of the
// print along the scan's border may pass for an edge too.
fn Bed.printed(self, margin: F64) -> Rectangle {
  var left = 520, top = 560, right = 0, bottom = 0
  for y in 0..560 {
    for x in 0..520 {
      place = @place(vector(x, y))
      to_border = min(F64(min(x, 519 - x)), F64(min(y, 559 - y)))
      if min(@depth(place), place.x + @half.x - @selvedge) < margin
          or to_border < min(margin, 12.0) {
        continue
      }

      (left, top, right, bottom) =
        (min(left, x), min(top, y), max(right, x + 1), max(bottom, y + 1))
    }
  }

  box(left, top, right - left, bottom - top)
}

fn holds(outer: Rectangle, inner: Rectangle) -> Bool {
  outer.left <= inner.left
    and outer.top <= inner.top
    and inner.left + inner.width <= outer.left + outer.width
    and inner.top + inner.height <= outer.top + outer.height
}

test "any swatch on any lid gets its true size, and a tile with no lid or selvedge" {
  set_time_limit(120s)
  var rng = random.new(each(0..24))
  bed = drawn_bed(edit rng, each(Print.all))
  light = drawn(edit rng, -0.07, 0.07)
  repeat = uncropped(bed.scan().lit(point => light * (point.x + point.y - 540.0)).noisy(4.0))
  expect has_sizes(repeat, bed.print.width, bed.print.height, slack: 0.1)
  expect repeat.tile is some(tile)
    and tile.pixels.all(color => Int(color.green) <= Int(color.red) + 12)

  // A bare margin of up to 9 mm may be given up too, where it can't be told from lid or selvedge.
  kept = try repeat.cloth
  bare = if bed.print is :check { 0.0 } else { 36.0 }
  expect holds(bed.printed(0.0), kept) and holds(kept, bed.printed(13.0 + bed.teeth + bare))
}

test "any small scan with any boxes gets an answer, whatever is in them" {
  var rng = random.new(each(0..200))
  (width, height) = (rng.between(1, [4, 120][rng.below(2)]), rng.between(1, 120))
  (zoom, degrees) = (drawn(edit rng, 2.0, 12.0), drawn(edit rng, -12.0, 12.0))
  swatch = box(rng.between(-9, 30), rng.between(-9, 30), rng.between(1, 150), rng.between(1, 150))
  print = Print.all[rng.below(4)]
  cloth = painted(width, height, point => {
    if is_in(point, swatch) { print.color(turned(point, degrees).times(zoom)) } else { white }
  }).noisy(30.0 * rng.float().powi(4))

  boxes = List.filled_by(rng.between(1, 4), _ => {
    box(rng.between(-9, width), rng.between(-9, height), rng.between(1, 40), rng.between(1, 40))
  })

  dots_per_inch = [1.0, 30.0, 100.0, F64.max_value()][rng.below(4)]
  (tolerance, is_uncropped) = ([0.001, 0.1, 0.1, 0.3, 0.999999][rng.below(5)], rng.chance(0.5))
  repainted = cloth.painted_outside(keeping.outside(boxes, width, height))
  expect find_repeat(width, height, cloth.pixels, dots_per_inch, tolerance, boxes, is_uncropped)
    == find_repeat(width, height, repainted.pixels, dots_per_inch, tolerance, boxes, is_uncropped)
}
