// Rows of spots on stripes. Lengths are in pixels, four to the millimeter.

import fabric { Repeat, Rgb }
import /src/cloth { Cloth, cream, navy }
import /src/vector { Vector }
import ./swatches { has_sizes, is_in_dot, measured, on_a4, phase, sampled }

const gold = Rgb { red: 230, green: 160, blue: 20 }

// Navy stripes under rows of spots. Each row is `spacing` from the last, and its spots are `pitch`
// apart. The stripes and the rows are upright unless they're level.
type Spots {
  period: F64,
  stripe: F64,
  spacing: F64,
  pitch: F64,
  radius: F64,
  is_level: Bool = false,
}

fn Spots.color(self, point: Vector) -> Rgb {
  Vector { x, y } = if @is_level { point.transposed() } else { point }
  if is_in_dot(x, y, @spacing, @pitch, @radius) { return gold }
  if phase(x, @period) < @stripe { navy } else { cream }
}

fn Spots.scan(self) -> Cloth { sampled(800, 1120, 0.0, point => @color(point)) }

// Returns whether an answer has these sizes across the stripes and along them.
fn Spots.has(self, repeat: Repeat, across: F64?, along: F64?) -> Bool {
  if @is_level { has_sizes(repeat, along, across) } else { has_sizes(repeat, across, along) }
}

fn Spots.is_whole(self, repeat: Repeat) -> Bool {
  @has(repeat, @spacing, @pitch) and repeat.layout == :straight
}

fn Spots.is_rows(self, repeat: Repeat) -> Bool {
  @has(repeat, @spacing, none) and repeat.layout == :stripes
}

const close_spots = [
  Spots { period: 20.0, stripe: 7.0, spacing: 100.0, pitch: 20.0, radius: 8.0 },
  Spots { period: 28.0, stripe: 9.0, spacing: 112.0, pitch: 28.0, radius: 8.0 },
  Spots { period: 36.0, stripe: 12.0, spacing: 252.0, pitch: 72.0, radius: 20.0, is_level: true },
  Spots { period: 36.0, stripe: 12.0, spacing: 216.0, pitch: 36.0, radius: 12.0, is_level: true },
]

test "close spots get the whole print's repeat or their rows', whatever the noise" {
  set_time_limit(120s)
  print = close_spots[each(0..4)]
  repeat = measured(print.scan().grainy(each(0..=6)))
  expect print.is_whole(repeat) or print.is_rows(repeat)
}

test "so they do on a tilted A4 scan" {
  set_time_limit(120s)
  print = close_spots[0]
  repeat = Repeat { ..on_a4(1.0, 1, false, point => print.color(point)), tile: none }
  expect print.is_whole(repeat) or print.is_rows(repeat)
}

test "at a lower tolerance, close spots get the whole print's repeat" {
  print = close_spots[each(0..4)]
  expect print.is_whole(measured(print.scan().grainy(each(0, 1)), 0.05))
}
