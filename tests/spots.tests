// Rows of spots on stripes. Lengths are in pixels, four to the millimeter.

import fabric { Layout, Repeat, Rgb }
import random
import /src/cloth { Cloth, cream, drawn, navy, red }
import /src/vector { Vector }
import ./answers { has_sizes, measured, millimeters }
import ./dots { Dots }
import ./swatches { gold, on_a4, phase, sampled }

// Navy stripes under rows of spots. Each row is `spacing` from the last, and its spots are `pitch`
// apart. The stripes and the rows are upright unless they're level, and upright rows may half-drop.
type Spots {
  period: F64,
  stripe: F64,
  spacing: F64,
  pitch: F64,
  radius: F64,
  ink: Rgb = gold,
  is_level: Bool = false,
  is_dropped: Bool = false,
}

fn Spots.color(self, point: Vector) -> Rgb {
  place = if @is_level { point.transposed() } else { point }
  drop = if @is_dropped { @pitch / 2.0 } else { 0.0 }
  spots = Dots { width: @spacing, height: @pitch, radius: @radius, drop }
  if spots.covers(place) { return @ink }
  if phase(place.x, @period) < @stripe { navy } else { cream }
}

fn Spots.scan(self) -> Cloth { sampled(800, 1120, 0.0, point => @color(point)) }

// Returns whether an answer has these sizes across the stripes and along them.
fn Spots.has(self, repeat: Repeat, across: F64, along: F64?) -> Bool {
  sizes = (some(millimeters(across)), along.map(pixels => millimeters(pixels)))
  (width, height) = if @is_level { (sizes.1, sizes.0) } else { sizes }
  has_sizes(repeat, width, height, slack: 0.2)
}

fn Spots.is_whole(self, repeat: Repeat) -> Bool {
  @has(repeat, @spacing, @pitch)
    and repeat.layout == (if @is_dropped { Layout.half_drop } else { Layout.straight })
}

fn Spots.is_rows(self, repeat: Repeat) -> Bool {
  @has(repeat, @spacing, none) and repeat.layout == :stripes
}

const close_spots = [
  Spots { period: 20.0, stripe: 7.0, spacing: 100.0, pitch: 20.0, radius: 8.0 },
  Spots { period: 28.0, stripe: 9.0, spacing: 112.0, pitch: 28.0, radius: 8.0 },
  Spots { period: 36.0, stripe: 12.0, spacing: 252.0, pitch: 72.0, radius: 20.0, is_level: true },
  Spots { period: 36.0, stripe: 12.0, spacing: 216.0, pitch: 36.0, radius: 12.0, is_level: true },
]

test "close spots get the whole print's repeat or their rows', whatever the noise" {
  set_time_limit(120s)
  print = close_spots[each(0..4)]
  repeat = measured(print.scan().grainy(each(0..=6)))
  expect print.is_whole(repeat) or print.is_rows(repeat)
}

test "close spots on a tilted A4 scan get the whole print's repeat or their rows'" {
  set_time_limit(120s)
  print = close_spots[0]
  repeat = Repeat { ..on_a4(1.0, 1, false, point => print.color(point)), tile: none }
  expect print.is_whole(repeat) or print.is_rows(repeat)
}

test "at a lower tolerance, close spots get the whole print's repeat" {
  print = close_spots[each(0..4)]
  expect print.is_whole(measured(print.scan().grainy(each(0, 1)), 0.05))
}

// The spots range from overlapping to apart, and from within the tolerance to well outside it.
fn drawn_spots(edit rng: random.Rng) -> Spots {
  (period, radius) = (drawn(edit rng, 12.0, 24.0), drawn(edit rng, 4.0, 8.0))
  is_level = rng.chance(0.4)
  Spots {
    period,
    stripe: period * drawn(edit rng, 0.25, 0.5),
    spacing: period * F64(rng.between(3, 6)),
    pitch: 2.0 * radius * drawn(edit rng, 0.8, 1.8),
    radius,
    ink: if rng.chance(0.6) { gold } else { red },
    is_level,
    is_dropped: not is_level and rng.chance(0.3),
  }
}

test "spots on stripes get only sizes that the cloth has, however close together they lie" {
  set_time_limit(120s)
  var rng = random.new(each(0..120))
  print = drawn_spots(edit rng)
  degrees = if rng.chance(0.3) { 0.0 } else { drawn(edit rng, -3.0, 3.0) }
  repeat = measured(sampled(520, 520, degrees, point => print.color(point)).grainy(rng.below(4)))
  expect print.is_whole(repeat)
    or print.has(repeat, print.spacing, none)
    or print.has(repeat, print.period, none)
}

const far_spots = Spots { period: 26.0, stripe: 8.0, spacing: 182.0, pitch: 200.0, radius: 22.0 }

test "spots that once got half their pitch, twice it, or a little more get their own" {
  (print, degrees, tolerance) = each(
    (Spots { period: 43.0, stripe: 11.0, spacing: 258.0, pitch: 62.0, radius: 23.0 }, 1.5, 0.2),
    (Spots { period: 13.56, stripe: 5.0, spacing: 67.8, pitch: 23.1, radius: 10.7 }, 1.6, 0.1),
    (Spots { ..far_spots, ink: Rgb { red: 30, green: 110, blue: 60 }, is_level: true }, 1.9, 0.1),
  )

  expect print.is_whole(
    measured(sampled(800, 1120, degrees, point => print.color(point)), tolerance)
  )
}
