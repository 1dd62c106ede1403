// Moves a tile's edges to where the print is calmest, so that its joins miss the motifs.

import parallel
import ./frame { Run }
import ./tile { Rgb, Tile }

// Returns a tile of the same cloth, with another corner.
pub fn recut(tile: Tile, across: Run, along: Run) -> Tile {
  claim result.grid == tile.grid

  // The joins between dropped columns run the whole length of the cloth, so they're chosen first.
  // For shifted rows it's the other way around.
  var left = 0, top = 0
  if tile.grid.shift == 0 {
    if across is :repeats { left = calmest_column(tile, top) }
    if along is :repeats { top = calmest_row(tile, left) }
  } else {
    top = calmest_row(tile, left)
    left = calmest_column(tile, top)
  }

  Tile { grid: tile.grid, pixels: tile.render(left, top, tile.grid.width, tile.grid.height) }
}

fn calmest_column(tile: Tile, top: Int) -> Int {
  calmest(tile.grid.width, tile.grid.height, (x, y) => detail(tile, x, top + y))
}

fn calmest_row(tile: Tile, left: Int) -> Int {
  calmest(tile.grid.height, tile.grid.width, (y, x) => detail(tile, left + x, y))
}

// Returns the line with the least detail on and near it. Its neighbors count, and the nearer ones
// most, so that a join runs down the middle of a gap and doesn't graze a motif.
fn calmest(count: Int, length: Int, detail_at: pure fn(Int, Int) -> Int) -> Int {
  lines = parallel.filled_by(count, line => {
    var sum = 0
    for place in 0..length { sum += detail_at(line, place) }
    F64(sum)
  })

  radius = count / 6
  bands = parallel.filled_by(count, line => {
    var sum = 0.0
    for offset in -radius..=radius {
      sum += F64(radius + 1 - offset.abs()).powi(2) * lines[(line + offset).floor_mod(count)]
    }

    sum
  })

  bands.find_min_by(band => band) else panic("a tile has pixels")
}

// Changes along a join count as well as those across it. Otherwise it could halve a solid motif.
fn detail(tile: Tile, x: Int, y: Int) -> Int {
  color = tile.at(x, y)
  distance(color, tile.at(x - 1, y)) + distance(color, tile.at(x, y - 1))
}

fn distance(a: Rgb, b: Rgb) -> Int {
  (Int(a.red) - Int(b.red)).abs()
    + (Int(a.green) - Int(b.green)).abs()
    + (Int(a.blue) - Int(b.blue)).abs()
}
