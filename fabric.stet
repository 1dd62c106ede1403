// Finds the repeat in a scan of printed cloth, and cuts one seamless tile of it.

pub module

import ./src/tile as tiles

pub type Rgb = tiles.Rgb
pub type Step = tiles.Step
pub type Grid = tiles.Grid
pub type Tile = tiles.Tile

pub type Problem = bad_size

// Returns `width` by `height` pixels of cloth, row by row, with a whole tile at the top left.
export fn preview(tile: Tile, width: Int, height: Int) -> List<Rgb> fails Problem {
  claim fails == (width < 1 or height < 1 or width * height > Int.max_value())
  claim if succeeds { result.size == width * height }
  claim if succeeds { tiles.repeats_at(result, width, height, tile.grid.across()) }
  claim if succeeds { tiles.repeats_at(result, width, height, tile.grid.along()) }
  claim if succeeds {
    every y in 0..min(height, tile.grid.height) {
      every x in 0..min(width, tile.grid.width) {
        result[y * width + x] == tile.pixels[y * tile.grid.width + x]
      }
    }
  }

  if width < 1 or height < 1 or width.checked_mul(height) is none { fail :bad_size }
  pixels = tile.render(0, 0, width, height)
  proof tiles.cloth_repeats(tile, pixels, width, height, tile.grid.across())
  proof tiles.cloth_repeats(tile, pixels, width, height, tile.grid.along())
  pixels
}
