// Redraws a tile in fewer pixels, each the average of the cloth that it covers.

import parallel
import ./averaging { mean_color }
import ./picture { tone_of }
import ./tile { Grid, Rgb, Tile }
import ./vector { Vector, floor_int }

// Returns the same repeat in `width` by `height` pixels, with its drop or shift in proportion.
pub fn shrunk(tile: Tile, width: Int, height: Int) -> Tile {
  require width > 0, height > 0

  if tile.grid.shift == 0 { return shrunk_columns(tile, width, height) }
  transposed(shrunk_columns(transposed(tile), height, width))
}

fn shrunk_columns(tile: Tile, width: Int, height: Int) -> Tile {
  full = tile.grid
  nearest_drop = (2 * full.drop * height + full.height) / (2 * full.height)
  grid = Grid { width, height, drop: min(nearest_drop, height - 1) }
  size = Vector { x: F64(full.width) / F64(width), y: F64(full.height) / F64(height) }

  // What the drop lost in rounding is spread over the tile's width, or it would show at each join.
  slant = F64(full.drop) - F64(grid.drop) * size.y
  pixels = parallel.filled_by(width * height, i => {
    corner = Vector { x: F64(i % width) * size.x, y: F64(i / width) * size.y }
    covered_color(tile, corner, size, slant)
  })

  Tile { grid, pixels }
}

// Returns the average color of a patch of the cloth. The patch slants about the tile's middle, by
// `slant` pixels down over the whole tile's width.
fn covered_color(tile: Tile, corner: Vector, size: Vector, slant: F64) -> Rgb {
  var sum = [0.0; 3]
  for x in floor_int(corner.x)..=floor_int(corner.x + size.x) {
    top = corner.y + slant * ((F64(x) + 0.5) / F64(tile.grid.width) - 0.5)
    for y in floor_int(top)..=floor_int(top + size.y) {
      share = overlap(x, corner.x, size.x) * overlap(y, top, size.y)
      for channel, level in tone_of(tile.at(x, y)) { sum[channel] += share * F64(level) }
    }
  }

  mean_color(sum, size.x * size.y)
}

// Returns how much of a pixel lies in a stretch that reaches it.
fn overlap(pixel: Int, start: F64, length: F64) -> F64 {
  min(F64(pixel + 1), start + length) - max(F64(pixel), start)
}

// Swaps across and down, so that code for dropped columns also serves for shifted rows.
fn transposed(tile: Tile) -> Tile {
  Grid { width, height, drop, shift } = tile.grid
  Tile {
    grid: Grid { width: height, height: width, drop: shift, shift: drop },
    pixels: List.filled_by(tile.pixels.size, i => tile.pixels[(i % height) * width + i / height]),
  }
}
