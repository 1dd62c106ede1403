import ./cloth {
  gray, is_same_cloth, painted, print_at, printed, random_tile, tiled, turned, worst_difference,
}
import ./frame { Axis }
import ./tile { Grid }

type Side = Int where 2 <= it <= 9

fn frame_of(grid: Grid, degrees: F64 = 0.0) -> Frame {
  across = turned(vector(grid.width, grid.drop), degrees)
  along = turned(vector(grid.shift, grid.height), degrees)
  Frame(
    across: Axis { run: :repeats, step: across, size: F64(grid.width) },
    along: Axis { run: :repeats, step: along, size: F64(grid.height) },
    mismatch: 0.0,
    drop: grid.drop,
    shift: grid.shift,
  )
}

test "an exact print comes back exactly" (width: Side, height: Side, offset: u8, extra: Side) {
  grid = each(
    Grid { width, height, drop: offset % height },
    Grid { width, height, shift: offset % width },
  )

  original = random_tile(grid)
  cloth = tiled(original, 2 * width + extra - 2, 2 * height)
  expect is_same_cloth(average(cloth.scan(), frame_of(grid)), original)
}

test "noise is averaged away" {
  cloth = painted(100, 100, _ => gray(128.0))
  tile = average(cloth.noisy(10.0).scan(), frame_of(Grid { width: 10, height: 10, drop: 5 }))
  expect worst_difference(tile.pixels, cloth.pixels) <= 3
}

test "uneven light leaves no seam, however much of a repeat is left over" {
  side = each(40, 47, 50, 73)
  cloth = painted(side, side, point => gray(50.0 + point.x + point.y))
  tile = average(cloth.scan(), frame_of(Grid { width: 20, height: 20 }))
  expect worst_difference(tile.pixels, tile.render(1, 1, 20, 20)) <= 1
}

test "a tilted print is straightened" {
  frame = frame_of(Grid { width: 30, height: 24, drop: 12 }, 7.0)
  cloth = printed(90, 80, frame.across.step, frame.along.step)
  tile = average(cloth.scan(), frame)

  // The straight print, from the same point of the cloth.
  start = turned(Placement.of(vector(90, 80), frame).origin, -7.0)
  straight = painted(30, 24, point => print_at(point.plus(start), vector(30, 12), vector(0, 24)))
  expect worst_difference(tile.pixels, straight.pixels) <= 4
}

test "what's left out of one repeat comes from the others" (width: Side, height: Side, offset: u8) {
  grid = Grid { width, height, drop: offset % height }
  original = random_tile(grid)
  kept = Mask.of(3 * width, 2 * height, (x, y) => not (1 <= x <= 2 * width and 1 <= y <= height))
  cloth = tiled(original, kept.width, kept.height).painted_outside(kept)
  expect is_same_cloth(average(cloth.scan_of(kept), frame_of(grid)), original)
}

test "nothing that's left out shows in a tilted tile, even where there's little else" {
  kept = Mask.of(90, 80, (x, y) => x % 7 != 3 and not (20 <= x < 70 and 25 <= y < 50))
  cloth = painted(90, 80, _ => gray(128.0)).painted_outside(kept)
  tile = average(cloth.scan_of(kept), frame_of(Grid { width: 30, height: 24, drop: 12 }, 7.0))
  expect tile.pixels.all(color => color == gray(128.0))
}

test "uneven light leaves no seam around what's left out" {
  kept = Mask.of(80, 80, (x, y) => not (5 <= x < 33 and 7 <= y < 36))
  cloth = painted(80, 80, point => gray(50.0 + point.x + point.y)).painted_outside(kept)
  tile = average(cloth.scan_of(kept), frame_of(Grid { width: 20, height: 20 }))
  expect worst_difference(tile.pixels, tile.render(1, 1, 20, 20)) <= 2
}
