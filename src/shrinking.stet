// Redraws a tile in fewer pixels, each the average of the cloth that it covers.

import parallel
import ./averaging { mean_color }
import ./picture { tone_of }
import ./tile { Grid, Rgb, Tile, as_half }
import ./vector { Vector, floor_int }

// Returns the same repeat in `width` by `height` pixels, with its drop or shift in proportion.
pub fn shrunk(tile: Tile, width: Int, height: Int) -> Tile {
  require width > 0, height > 0
  claim result.grid.width == width and result.grid.height == height
  claim keeps_layout(result.grid, tile.grid)

  if tile.grid.shift == 0 { return shrunk_columns(tile, width, height) }
  transposed(shrunk_columns(transposed(tile), height, width))
}

// No drop or shift appears from nowhere, and a half-drop stays one.
pub spec fn keeps_layout(small: Grid, full: Grid) -> Bool {
  (full.drop > 0 or small.drop == 0)
    and (full.shift > 0 or small.shift == 0)
    and if full.drop > 0 and full.height - 1 <= 2 * full.drop <= full.height + 1 {
      small.height - 1 <= 2 * small.drop <= small.height + 1
    }
}

fn shrunk_columns(tile: Tile, width: Int, height: Int) -> Tile {
  full = tile.grid
  grid = Grid { width, height, drop: scaled_drop(full, height) }
  size = Vector { x: F64(full.width) / F64(width), y: F64(full.height) / F64(height) }

  // What the drop lost in rounding is spread over the tile's width, or it would show at each join.
  slant = F64(full.drop) - F64(grid.drop) * size.y
  pixels = parallel.filled_by(width * height, i => {
    corner = Vector { x: F64(i % width) * size.x, y: F64(i / width) * size.y }
    covered_color(tile, corner, size, slant)
  })

  Tile { grid, pixels }
}

// Returns the nearest drop that a tile of this height can have.
fn scaled_drop(full: Grid, height: Int) -> Int {
  drop = min((2 * full.drop * height + full.height) / (2 * full.height), height - 1)

  // A size that's right between two pixels may round to one more than it did in the scan.
  if full.is_half_drop() { as_half(drop, height) } else { drop }
}

// Returns the average color of a patch of the cloth. The patch slants about the tile's middle, by
// `slant` pixels down over the whole tile's width.
fn covered_color(tile: Tile, corner: Vector, size: Vector, slant: F64) -> Rgb {
  var sum = [0.0; 3]
  for x in floor_int(corner.x)..=floor_int(corner.x + size.x) {
    top = corner.y + slant * ((F64(x) + 0.5) / F64(tile.grid.width) - 0.5)
    for y in floor_int(top)..=floor_int(top + size.y) {
      share = overlap(x, corner.x, size.x) * overlap(y, top, size.y)
      for channel, level in tone_of(tile.at(x, y)) { sum[channel] += share * F64(level) }
    }
  }

  mean_color(sum, size.x * size.y)
}

// Returns how much of a pixel lies in a stretch that reaches it.
fn overlap(pixel: Int, start: F64, length: F64) -> F64 {
  min(F64(pixel + 1), start + length) - max(F64(pixel), start)
}

// Swaps across and down, so that code for dropped columns also serves for shifted rows.
fn transposed(tile: Tile) -> Tile {
  Grid { width, height, drop, shift } = tile.grid
  Tile {
    grid: Grid { width: height, height: width, drop: shift, shift: drop },
    pixels: List.filled_by(tile.pixels.size, i => tile.pixels[(i % height) * width + i / height]),
  }
}
