import ./cloth { gray, is_same_cloth, painted, random_tile }
import ./tile { Grid }
import ./vector { vector }

type Side = Int where 1 <= it <= 8

test "the joins miss a spot, wherever the tile cut it before" (left: u8, top: u8) {
  grid = each(
    Grid { width: 30, height: 24 },
    Grid { width: 30, height: 24, drop: 12 },
    Grid { width: 30, height: 24, shift: 11 },
  )

  spot = painted(
    30,
    24,
    point => gray(if point.minus(vector(15, 12)).length() < 9.0 { 0.0 } else { 255.0 }),
  )
  moved = Tile { grid, pixels: spot.pixels }.render(left, top, 30, 24)
  tile = recut(Tile { grid, pixels: moved }, :repeats, :repeats)
  for x in 0..30 {
    expect tile.at(x, 0) == gray(255.0) and tile.at(x, 23) == gray(255.0)
  }

  for y in 0..24 {
    expect tile.at(0, y) == gray(255.0) and tile.at(29, y) == gray(255.0)
  }
}

test "a new cut is of the same cloth" (width: Side, height: Side, offset: u8) {
  grid = each(
    Grid { width, height, drop: offset % height },
    Grid { width, height, shift: offset % width },
  )

  expect is_same_cloth(recut(random_tile(grid), :repeats, :repeats), random_tile(grid))
}

test "a strip keeps its ends, since they don't join" {
  strip = random_tile(Grid { width: 9, height: 30 })
  expect strip.pixels[..9].has(recut(strip, :repeats, :never_repeats).pixels[0])
}
