import ./cloth {
  gray, is_same_cloth, painted, print_at, printed, random_tile, tiled, turned, worst_difference,
}
import ./frame { Axis }
import ./tile { Grid }

type Side = Int where 2 <= it <= 9

fn frame_of(grid: Grid, degrees: F64 = 0.0) -> Frame {
  across = turned(vector(grid.width, grid.drop), degrees)
  along = turned(vector(grid.shift, grid.height), degrees)
  Frame(
    across: Axis { run: :repeats, step: across, size: F64(grid.width) },
    along: Axis { run: :repeats, step: along, size: F64(grid.height) },
    mismatch: 0.0,
    drop: grid.drop,
    shift: grid.shift,
  )
}

test "an exact print comes back exactly" (width: Side, height: Side, offset: u8, extra: Side) {
  grid = each(
    Grid { width, height, drop: offset % height },
    Grid { width, height, shift: offset % width },
  )

  original = random_tile(grid)
  cloth = tiled(original, 2 * width + extra - 2, 2 * height)
  expect is_same_cloth(average(cloth.scan(), frame_of(grid)), original)
}

test "noise is averaged away" {
  cloth = painted(100, 100, _ => gray(128.0))
  tile = average(cloth.noisy(10.0).scan(), frame_of(Grid { width: 10, height: 10, drop: 5 }))
  expect worst_difference(tile.pixels, cloth.pixels) <= 3
}

test "uneven light leaves no seam, however much of a repeat is left over" {
  side = each(40, 47, 50, 73)
  cloth = painted(side, side, point => gray(50.0 + point.x + point.y))
  tile = average(cloth.scan(), frame_of(Grid { width: 20, height: 20 }))
  expect worst_difference(tile.pixels, tile.render(1, 1, 20, 20)) <= 1
}

test "a tilted print is straightened" {
  frame = frame_of(Grid { width: 30, height: 24, drop: 12 }, 7.0)
  cloth = printed(90, 80, frame.across.step, frame.along.step)
  tile = average(cloth.scan(), frame)

  // The straight print, from the same point of the cloth.
  start = turned(Placement.of(cloth.scan(), frame).origin, -7.0)
  straight = painted(30, 24, point => print_at(point.plus(start), vector(30, 12), vector(0, 24)))
  expect worst_difference(tile.pixels, straight.pixels) <= 4
}
