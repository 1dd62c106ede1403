// Plaids, and stripes that are crossed by bands. Lengths are in pixels, at four to the millimeter.

import fabric { Repeat, Rgb }
import math { tau }
import random
import /src/cloth { Cloth, cream, drawn, inked, navy, past_nearest, red, scanned }
import /src/vector { round_int }
import ./answers { has_sizes, measured, millimeters }

// How many millimeters a size may be off.
const slack = 0.3

// One color in a plaid's threads. Its middle and its width are shares of the repeat.
type Bar { ink: Rgb, middle: F64, width: F64 }

fn drawn_bars(edit rng: random.Rng) -> List<Bar> {
  inks = [navy, red, Rgb { red: 30, green: 110, blue: 60 }]
  List.filled_by(rng.between(1, 3), i => {
    Bar { ink: inks[i], middle: rng.float(), width: drawn(edit rng, 0.08, 0.5 / F64(i + 1)) }
  })
}

fn thread_color(bars: [Bar], period: F64, position: F64) -> Rgb {
  var color = cream
  for bar in bars {
    distance = past_nearest(position - bar.middle * period, period).abs()
    color = inked(color, bar.ink, bar.width * period / 2.0 - distance)
  }

  color
}

test "any plaid is a straight repeat of its own size" {
  var rng = random.new(each(0..60))
  (width, height) = (drawn(edit rng, 14.0, 70.0), drawn(edit rng, 14.0, 70.0))
  warp = drawn_bars(edit rng)
  weft = if rng.chance(0.5) { warp } else { drawn_bars(edit rng) }
  cloth = scanned(
    round_int(drawn(edit rng, 2.3, 6.0) * width),
    round_int(drawn(edit rng, 2.3, 6.0) * height),
    drawn(edit rng, -4.0, 4.0),
    point => inked(thread_color(warp, width, point.x), thread_color(weft, height, point.y), 0.0),
  )

  repeat = measured(cloth)
  expect has_sizes(repeat, millimeters(width), millimeters(height), slack)
    and repeat.layout == :straight
}

// Navy stripes, crossed by red bands. `strength` is how much of the stripes a band hides.
type Banded { edge: Edge, period: F64, cover: F64, length: F64, strength: F64, degrees: F64 }

// A soft band fades in and out over the whole repeat.
type Edge = sharp | soft

fn drawn_bands(edit rng: random.Rng, edge: Edge, weakest: F64, strongest: F64) -> Banded {
  Banded {
    edge,
    period: drawn(edit rng, 10.0, 30.0),
    cover: drawn(edit rng, 0.25, 0.6),
    length: drawn(edit rng, 20.0, 120.0),
    strength: drawn(edit rng, weakest, strongest),
    degrees: drawn(edit rng, -4.0, 4.0),
  }
}

// Scans the cloth, with this many bands in its length.
fn Banded.scan(self, width: Int, repeats: F64) -> Cloth {
  scanned(width, round_int(repeats * @length), @degrees, point => {
    stripes = inked(cream, navy, @cover * @period / 2.0 - past_nearest(point.x, @period).abs())
    band = match @edge {
      :sharp => (@length / 5.0 - past_nearest(point.y, @length).abs() + 0.5).clamp(0.0, 1.0)
      :soft => 0.5 + 0.5 * (tau * point.y / @length).cos()
    }

    inked(stripes, red, @strength * band - 0.5)
  })
}

type Answer = stripes | whole_print | wrong(Repeat)

// Measures a scan as it is, and with its sides exchanged.
fn Banded.answers(self, cloth: Cloth) -> List<Answer> {
  (across, along) = (millimeters(@period), millimeters(@length))
  level = measured(cloth.transposed())
  [measured(cloth), Repeat { ..level, across: level.along, along: level.across }].map(repeat => {
    if has_sizes(repeat, across, none, slack) and repeat.layout is :stripes | :unknown {
      Answer.stripes
    } else if has_sizes(repeat, across, along, slack) and repeat.layout is :straight {
      Answer.whole_print
    } else {
      Answer.wrong(repeat)
    }
  })
}

test "bands of any strength get the stripes' repeat or the whole print's" {
  var rng = random.new(each(0..60))
  print = drawn_bands(edit rng, each(Edge.all), 0.0, 0.7)
  for answer in print.answers(print.scan(rng.between(80, 240), drawn(edit rng, 2.3, 5.0))) {
    expect answer is :stripes | :whole_print
    if print.strength < 0.15 { expect answer is :stripes }
    if print.strength > 0.5 { expect answer is :whole_print }
  }
}

test "bands that aren't shown twice get no length" {
  var rng = random.new(each(0..40))
  print = drawn_bands(edit rng, each(Edge.all), 0.0, 0.7)
  for answer in print.answers(print.scan(rng.between(80, 240), drawn(edit rng, 1.3, 1.9))) {
    expect answer is :stripes
  }
}

test "soft bands that only just count get no size of their own making" {
  var rng = random.new(each(0..60))
  print = drawn_bands(edit rng, :soft, 0.3, 0.5)
  for answer in print.answers(print.scan(rng.between(80, 240), drawn(edit rng, 2.3, 5.0))) {
    expect answer is :stripes | :whole_print
  }
}

test "soft bands that once got a wrong size get their own" {
  // These got a length of half a millimeter, four stripes across, and no size at all.
  (period, cover, length, strength, degrees, width, repeats) = each(
    (10.62, 0.489, 100.7, 0.46, -3.8, 231, 3.49),
    (19.77, 0.314, 110.4, 0.36, -0.89, 167, 3.57),
    (27.91, 0.46, 96.3, 0.37, 0.1, 157, 3.88),
  )

  print = Banded { edge: :soft, period, cover, length, strength, degrees }
  expect print.answers(print.scan(width, repeats)) == [:whole_print, :whole_print]
}
