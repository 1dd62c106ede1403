// Fits a tile to the kept cloth, so that it has no holes.

import parallel
import ./frame { Frame }
import ./mask { Mask }
import ./placement { Placement }
import ./vector { Vector, round_int, vector }

// Returns the frame, cut down in a direction with no step to what the kept pixels can fill. It's
// none if some part of the repeat is left out everywhere.
pub fn filled(frame: Frame, kept: Mask) -> Frame? {
  claim if result is some(fitted) { identical(fitted.mismatch, frame.mismatch) }

  if frame.across.run is :never_repeats or frame.along.run is :never_repeats {
    return longest_stretch(frame, kept)
  }

  // The shorter a tile of stripes is, the more places each of its pixels can come from.
  var fitted = frame
  while has_hole(fitted, kept) {
    stripe = try [fitted.across, fitted.along].first_where(axis => axis.run is :never_changes)
    if stripe.size < 2.0 { return none }
    fitted = fitted.resized(round_int(stripe.size) / 2)
  }

  fitted
}

fn has_hole(frame: Frame, kept: Mask) -> Bool {
  placement = Placement.of(vector(kept.width, kept.height), frame)
  tiles = moves_to_tiles(placement, frame)
  parallel
    .filled_by(frame.grid.height, y => {
      start = placement.origin.plus(placement.down.times(F64(y)))
      fills_line(kept, tiles, start, placement.right, frame.grid.width)
    })
    .has(false)
}

fn longest_stretch(frame: Frame, kept: Mask) -> Frame? {
  claim if result is some(fitted) { identical(fitted.mismatch, frame.mismatch) }

  placement = Placement.of(vector(kept.width, kept.height), frame)
  tiles = moves_to_tiles(placement, frame)
  (pace, count, onward) = if frame.across.run is :repeats {
    (placement.right, frame.grid.width, placement.down)
  } else {
    (placement.down, frame.grid.height, placement.right)
  }

  // The first tile starts near the scan, so these are all the lines that cross it.
  reach = kept.width + kept.height
  lines = parallel.filled_by(2 * reach, i => {
    start = placement.origin.plus(onward.times(F64(i - reach)))
    (start, fills_line(kept, tiles, start, pace, count))
  })

  stretches = lines.chunks_by(((_, is_full)) => is_full).filter(stretch => stretch[0].1)
  longest = try stretches.max_by(stretch => stretch.size)
  frame.resized(longest.size, origin: longest[0].0)
}

// Returns the moves in the scan from the first tile to each that may touch it.
fn moves_to_tiles(placement: Placement, frame: Frame) -> List<Vector> {
  var moves = List<Vector>()
  for row in placement.rows.first..=placement.rows.last {
    for column in placement.columns.first..=placement.columns.last {
      (left, top) = frame.grid.corner(column, row)
      moves.push(placement.right.times(F64(left)).plus(placement.down.times(F64(top))))
    }
  }

  moves
}

// Returns whether each of `count` points of the first tile is kept in some tile.
fn fills_line(kept: Mask, tiles: [Vector], start: Vector, pace: Vector, count: Int) -> Bool {
  // The tile that had one point most likely has the next.
  var latest = 0
  for i in 0..count {
    point = start.plus(pace.times(F64(i)))
    if is_kept(kept, point.plus(tiles[latest])) { continue }
    latest = tiles.find_where(move => is_kept(kept, point.plus(move))) else return false
  }

  true
}

inline fn is_kept(kept: Mask, point: Vector) -> Bool {
  (x, y) = (round_int(point.x), round_int(point.y))
  0 <= x < kept.width and 0 <= y < kept.height and kept.has(x, y)
}
