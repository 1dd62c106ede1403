// Compares the reported steps with a plain search of all shifts.

import fabric { Grid, Repeat, Rgb, Step, Tile }
import math { tau }
import random
import /src/cloth { Cloth, drawn, gray, painted, random_tile, tiled, turned }
import /src/vector { round_int, vector }
import ./answers { found }
import ./plain_search { Candidate, PlainScan, area, is_step_of, shortest_two }

const dots_per_inch = 100.0

// Returns a grid whose steps are all steps of a finer one, and at most this many of them long.
fn coarser(edit rng: random.Rng, fine: Grid, most: Int) -> Grid {
  (columns, rows) = (rng.between(1, most), rng.between(1, most))
  drop = (columns * fine.drop + rng.below(rows) * fine.height) % (rows * fine.height)
  Grid { width: columns * fine.width, height: rows * fine.height, drop }
}

// Mixes a random print with one or two that repeat less often, so several repeats may fit.
fn layered(edit rng: random.Rng) -> Cloth {
  (width, height) = (rng.between(6, 10), 2 * rng.between(3, 5))
  fine = Grid { width, height, drop: rng.below(2) * height / 2 }
  var layers: List<(Tile, F64)> = [(random_tile(fine, rng.below(1 << 30)), 1.0)]
  for _ in 0..rng.between(1, 2) {
    grid = coarser(edit rng, fine, 3)
    layers.push((random_tile(grid, rng.below(1 << 30)), 0.15 * 16.0.pow(rng.float().powi(2))))
  }

  total = layers.sum(layer => layer.1)
  painted(rng.between(6 * width, 7 * width), rng.between(6 * height, 7 * height), point => {
    var sums = [0.0; 3]
    for (tile, weight) in layers {
      color = tile.at(round_int(point.x), round_int(point.y))
      for i, level in [color.red, color.green, color.blue] {
        sums[i] += weight * F64(level) / total
      }
    }

    Rgb { red: gray(sums[0]).red, green: gray(sums[1]).red, blue: gray(sums[2]).red }
  })
}

// The plain search stays on whole pixels, and a step between them may match this much better.
const margin = 1.1

// Returns the reported steps as they lie in the scan, before the tile was turned back.
fn reported_steps(repeat: Repeat) -> List<Step> {
  [repeat.across, repeat.along].filter_map(measurement => {
    step = (try measurement).step
    in_scan = turned(vector(step.x, step.y), repeat.tilt_degrees)
    Step { x: round_int(in_scan.x), y: round_int(in_scan.y) }
  })
}

fn is_same_repeat(a: (Step, Step), b: (Step, Step)) -> Bool {
  area(a.0, a.1) == area(b.0, b.1) and is_step_of(a.0, b) and is_step_of(a.1, b)
}

// The usual tolerance and two others, and some that are just either side of a short step's limit.
fn tolerances(candidates: [Candidate]) -> List<F64> {
  var all: List<F64> = [0.02, 0.1, 0.2]
  for candidate in candidates.filter(other => 0.02 < other.tolerance < 0.3).first_items(3) {
    all.extend([0.88 * candidate.tolerance, 1.12 * candidate.tolerance])
  }

  all
}

test "the reported steps fit, when that's worked out afresh" {
  var rng = random.new(each(0..60))
  cloth = layered(edit rng)
  plain = PlainScan.of(cloth)
  candidates = plain.candidates()
  for tolerance in tolerances(candidates) {
    repeat = found(cloth, [], tolerance, dots_per_inch)
    steps = reported_steps(repeat)
    for step in steps.filter(step => plain.shows_twice(step)) {
      expect plain.mismatch(step) <= 1.5 * tolerance * margin
    }

    // Two of the repeat's steps are within the tolerance itself, though they may be its diagonals.
    if steps is [across, along] {
      fits = candidates.filter(candidate => candidate.tolerance <= tolerance * margin)
      expect shortest_two(fits.filter(fit => is_step_of(fit.step, (across, along)))) is not none
    }
  }
}

test "the repeat is the smallest that a plain search of all shifts finds" {
  var rng = random.new(each(0..60))
  cloth = layered(edit rng)
  candidates = PlainScan.of(cloth).candidates()

  // The finest print that shows at all, and the one that repeats exactly.
  ground =
    shortest_two(candidates.filter(candidate => candidate.mismatch <= 0.6 * margin)) else return
  whole = shortest_two(candidates.filter(candidate => candidate.mismatch < 0.005))
  own = candidates.filter(candidate => is_step_of(candidate.step, ground))
  basic = own.filter(candidate => candidate.step == ground.0 or candidate.step == ground.1)
  for tolerance in tolerances(candidates) {
    repeat = found(cloth, [], tolerance, dots_per_inch)
    is_fit = basic.all(candidate => candidate.tolerance * margin <= tolerance)
      and own.all(candidate => candidate.mismatch * margin <= 1.5 * tolerance)
    if is_fit {
      expect repeat.tile?.grid is some(grid)
        and is_same_repeat((grid.across(), grid.along()), ground)
    } else if whole is some((first, second)) and reported_steps(repeat) is [across, along] {
      // A ground that doesn't fit may be passed over, but never the whole print.
      expect area(across, along) <= area(first, second)
    }
  }
}

test "a half-drop whose shades take turns gets no length at which they clash" {
  // Each half step changes the shade a little, so a whole step changes it twice as much.
  fine = random_tile(Grid { width: 12, height: 12, drop: 6 })
  cloth = tiled(fine, 72, 72).lit(point => 11.0 * (tau * point.y / 24.0).sin())
  plain = PlainScan.of(cloth)
  expect plain.mismatch(fine.grid.across()) < 0.1 and plain.mismatch(fine.grid.along()) > 0.15
  expect reported_steps(found(cloth, [], 0.1, dots_per_inch))
    == [Step { x: 24, y: 0 }, Step { x: 0, y: 24 }]
}

test "a whole print that's only just shown twice keeps its exact step" {
  var rng = random.new(965)
  expect reported_steps(found(layered(edit rng), [], 0.259, dots_per_inch))
    == [Step { x: 27, y: 3 }, Step { x: 0, y: 12 }]
}
