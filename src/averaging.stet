// Averages all the repeats that a scan shows into one tile.
//
// The scan fades out toward its borders, over the length of one repeat. So wherever one repeat runs
// off the scan, the next has already taken over, and no line shows even under uneven light.
// It fades in the same way toward whatever is left out.

import parallel
import ./clearance { Clearance }
import ./frame { Frame }
import ./mask { Mask }
import ./picture { Scan, Tone, add_weighted, tone_of }
import ./placement { Placement, overhang }
import ./tile { Grid, Rgb, Tile }
import ./vector { Vector, vector }

// A weight that only counts where there's nothing else, such as just outside the scan.
const least_weight = 1e-6

pub fn average(scan: Scan, frame: Frame) -> Tile {
  claim result.grid == frame.grid

  placement = Placement.of(vector(scan.width, scan.height), frame)
  per_fade = Vector {
    x: 1.0 / min(F64(frame.grid.width), F64(scan.width) / 2.0),
    y: 1.0 / min(F64(frame.grid.height), F64(scan.height) / 2.0),
  }

  rows = if scan.kept is some(kept) {
    clearance = Clearance.of(kept, per_fade)
    parallel.filled_by(frame.grid.height, y => {
      average_row(scan, frame.grid, placement, per_fade, y, point => {
        (tone, share) = kept_sample(scan, kept, point)
        (tone, share * max(least_weight, clearance.at(point)))
      })
    })
  } else {
    parallel.filled_by(frame.grid.height, y => {
      average_row(scan, frame.grid, placement, per_fade, y, point => (sample(scan, point), 1.0))
    })
  }

  Tile { grid: frame.grid, pixels: rows.flatten() }
}

// `tone_at` returns the tone at a point of the scan, and how much it counts.
fn average_row(
  scan: Scan,
  grid: Grid,
  placement: Placement,
  per_fade: Vector,
  y: Int,
  tone_at: pure fn(Vector) -> (Tone, F64),
) -> List<Rgb> {
  var sums = List.filled(grid.width, [0.0; 3]), weights = List.filled(grid.width, 0.0)
  for row in placement.rows.first..=placement.rows.last {
    for column in placement.columns.first..=placement.columns.last {
      (left, top) = grid.corner(column, row)
      start = placement.origin.plus(placement.down.times(F64(top + y)))
      for x in 0..grid.width {
        point = start.plus(placement.right.times(F64(left + x)))
        faded = fade(point.x, scan.width, per_fade.x) * fade(point.y, scan.height, per_fade.y)
        if faded == 0.0 { continue }
        (tone, share) = tone_at(point)
        weight = faded * share
        for channel in 0..3 { sums[x][channel] += weight * F64(tone[channel]) }
        weights[x] += weight
      }
    }
  }

  List.filled_by(grid.width, x => mean_color(sums[x], weights[x]))
}

inline fn fade(position: F64, extent: Int, per_pixel: F64) -> F64 {
  inside = min(position, F64(extent - 1) - position)
  if inside < -overhang { 0.0 } else { ((inside + 0.5) * per_pixel).clamp(least_weight, 1.0) }
}

// Returns the color that's nearest to a weighted mean, given the sum of each channel.
pub inline fn mean_color(sum: [F64; 3], weight: F64) -> Rgb {
  Rgb { red: level(sum[0], weight), green: level(sum[1], weight), blue: level(sum[2], weight) }
}

fn level(sum: F64, weight: F64) -> u8 {
  u8((sum / weight + 0.5).to_int(0, 255) else panic("the scan shows every pixel of the tile"))
}

// Blends the four pixels around a point.
inline fn sample(scan: Scan, point: Vector) -> Tone {
  (left, right, across) = neighbors(point.x, scan.width)
  (top, bottom, down) = neighbors(point.y, scan.height)
  var tone: Tone = [0.0; 3]
  add_weighted(edit tone, tone_of(scan.row(top)[left]), (1.0 - across) * (1.0 - down))
  add_weighted(edit tone, tone_of(scan.row(top)[right]), across * (1.0 - down))
  add_weighted(edit tone, tone_of(scan.row(bottom)[left]), (1.0 - across) * down)
  add_weighted(edit tone, tone_of(scan.row(bottom)[right]), across * down)
  tone
}

// Blends those of the four pixels around a point that are kept, and returns their share of it too.
inline fn kept_sample(scan: Scan, kept: Mask, point: Vector) -> (Tone, F64) {
  (left, right, across) = neighbors(point.x, scan.width)
  (top, bottom, down) = neighbors(point.y, scan.height)
  if kept.has(left, top)
      and kept.has(right, top)
      and kept.has(left, bottom)
      and kept.has(right, bottom) {
    return (sample(scan, point), 1.0)
  }

  var sum: Tone = [0.0; 3], share: F32 = 0.0
  for (y, row_share) in [(top, 1.0 - down), (bottom, down)] {
    for (x, column_share) in [(left, 1.0 - across), (right, across)] {
      if not kept.has(x, y) { continue }
      add_weighted(edit sum, tone_of(scan.row(y)[x]), row_share * column_share)
      share += row_share * column_share
    }
  }

  if share == 0.0 {
    (sum, 0.0)
  } else {
    ([sum[0] / share, sum[1] / share, sum[2] / share], F64(share))
  }
}

// Returns the pixels on each side of a position, and the second one's share.
inline fn neighbors(position: F64, extent: Int) -> (Int, Int, F32) {
  before = position.to_int_clamped(0, extent - 1)
  (before, min(before + 1, extent - 1), F32((position - F64(before)).clamp(0.0, 1.0)))
}
