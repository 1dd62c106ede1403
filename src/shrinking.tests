import ./cloth { gray, mean_levels, painted, print_at, random_tile, worst_difference }
import ./vector { vector }

type Side = Int where 1 <= it <= 9

fn grays(levels: [F64]) -> List<Rgb> { levels.map(level => gray(level)) }

fn any_layout(width: Int, height: Int, offset: Int, is_brick: Bool) -> Grid {
  if is_brick { return Grid { width, height, shift: offset % width } }
  Grid { width, height, drop: offset % height }
}

test "a pixel that's partly covered counts by its share" {
  row = Tile { grid: Grid { width: 3, height: 1 }, pixels: grays([30.0, 90.0, 240.0]) }
  expect shrunk(row, 2, 1).pixels == grays([50.0, 190.0])
  expect shrunk(transposed(row), 1, 2).pixels == grays([50.0, 190.0])
  expect shrunk(row, 1, 1).pixels == grays([120.0])
}

test "a drop or a shift goes to the nearest pixel that's within the tile" {
  (offset, expected) = each((0, 0), (1, 0), (3, 1), (13, 3), (15, 4), (20, 5), (37, 9), (39, 9))
  dropped = random_tile(Grid { width: 8, height: 40, drop: offset })
  shifted = random_tile(Grid { width: 40, height: 8, shift: offset })
  expect shrunk(dropped, 2, 10).grid == Grid { width: 2, height: 10, drop: expected }
  expect shrunk(shifted, 10, 2).grid == Grid { width: 10, height: 2, shift: expected }
}

test "a half-drop stays one, even a pixel higher" {
  tile = random_tile(Grid { width: 2, height: 31, drop: each(15, 16) })
  height = each(1..=32)
  expect (2 * shrunk(tile, 2, height).grid.drop - height).abs() <= 1
}

test "a tile is unchanged at its own size" (width: Side, height: Side, offset: u8, is_brick: Bool) {
  tile = random_tile(any_layout(width, height, offset, is_brick))
  expect shrunk(tile, width, height) == tile
}

test "a tile keeps its average color at any size" (
  width: Side,
  height: Side,
  offset: u8,
  is_brick: Bool,
) {
  tile = random_tile(any_layout(each(8, 23), each(9, 31), offset, is_brick))
  (before, after) = (mean_levels(tile.pixels), mean_levels(shrunk(tile, width, height).pixels))
  for channel in 0..3 { expect (before[channel] - after[channel]).abs() <= 0.501 }
}

// Shrinks the slow way. A point of the small tile is some share of each of its two steps from the
// middle, and shows the cloth at those shares of the full tile's steps. Each pixel takes as many
// points as the full tile has pixels, so that no column or row gets more than its share of them.
fn sampled(tile: Tile, grid: Grid) -> List<Rgb> {
  full = tile.grid
  (across, along) = (vector(grid.width, grid.drop), vector(grid.shift, grid.height))
  painted(grid.width, grid.height, corner => {
    colors = List.filled_by(tile.pixels.size, i => {
      inside = Vector {
        x: (F64(i % full.width) + 0.5) / F64(full.width),
        y: (F64(i / full.width) + 0.5) / F64(full.height),
      }

      from = corner.plus(inside).minus(vector(grid.width, grid.height).times(0.5))
      point = vector(full.width, full.height)
        .times(0.5)
        .plus(vector(full.width, full.drop).times(from.cross(along) / across.cross(along)))
        .plus(vector(full.shift, full.height).times(across.cross(from) / across.cross(along)))
      tile.at(floor_int(point.x), floor_int(point.y))
    })

    levels = mean_levels(colors).map(level => gray(level).red)
    Rgb { red: levels[0], green: levels[1], blue: levels[2] }
  }).pixels
}

test "each pixel is the average of the cloth that it covers" (
  width: Side,
  height: Side,
  offset: u8,
  is_brick: Bool,
) {
  grid = any_layout(37, 41, offset, is_brick)
  (across, along) = (vector(grid.width, grid.drop), vector(grid.shift, grid.height))
  tile = Tile { grid, pixels: painted(37, 41, point => print_at(point, across, along)).pixels }
  small = shrunk(tile, width, height)
  expect worst_difference(small.pixels, sampled(tile, small.grid)) <= 2
}

test "a line doesn't jump at the joins when a half-drop's height becomes odd" {
  // Level bands, two to the tile. The drop is then half a pixel from where it should be.
  bands = painted(120, 44, point => gray(if point.y % 22.0 < 11.0 { 0.0 } else { 240.0 }))
  tile = Tile { grid: Grid { width: 120, height: 44, drop: 22 }, pixels: bands.pixels }
  small = shrunk(tile, 30, 11)
  for x in 0..60 {
    expect worst_difference(small.render(x, 0, 1, 11), small.render(x + 1, 0, 1, 11)) <= 5
  }
}
