// Scans that may get a multiple of their repeat. Lengths are in pixels, four to the millimeter.

import fabric { Doubt, Grid, Repeat, Tile }
import random
import /src/cloth { Cloth, cream, drawn, inked, is_same_cloth, navy, painted, red }
import /src/vector { Vector }
import ./answers { found, measured, told }
import ./dots { Dots, alternating, usual_dots }
import ./swatches { mustard }

// The cloth strays to each side by `stray`, in a wave whose length is tau times `bend`.
fn Dots.wavy(self, width: Int, height: Int, stray: F64, bend: Vector) -> Cloth {
  painted(width, height, point => {
    wave = Vector { x: (point.y / bend.y).sin(), y: (point.x / bend.x).sin() }
    @color(point.plus(wave.times(stray)))
  })
}

fn Dots.flat(self, width: Int = 800, height: Int = 1120) -> Cloth {
  painted(width, height, point => @color(point))
}

test "wavy dots keep their long repeat, and their own is the doubt" {
  cloth = usual_dots.wavy(800, 1120, stray: 3.5, bend: Vector { x: 120.0, y: 90.0 })
  expect told(measured(cloth)) == "- x 140.0 unknown, or 14.0 x 20.0 half_drop"
}

test "dots that lie flat have no doubt" {
  expect told(measured(usual_dots.flat())) == "14.0 x 20.0 half_drop"
}

test "rows of similar colors keep their repeat, and one row is the doubt" {
  repeat = measured(alternating.flat())
  expect told(repeat) == "20.0 x 40.0 straight, or 20.0 x 20.0 straight"
  expect repeat.doubt is some(doubt) and 0.1 < doubt.mismatch < 0.2
}

test "there's no doubt at a tolerance that's far from the rows' difference, or that lets it in" {
  (tolerance, along) = each((0.05, "40.0"), (0.2, "20.0"), (0.5, "20.0"))
  expect told(measured(alternating.flat(), tolerance)) == "20.0 x {along} straight"
}

test "rows of very different colors have no doubt" {
  cloth = Dots { ..alternating, inks: [navy, mustard] }.flat()
  expect told(measured(cloth)) == "20.0 x 40.0 straight"
}

test "a doubt has no size in a direction that isn't shown twice" {
  cloth = alternating.flat(width: 120)
  expect told(measured(cloth)) == "- x 40.0 unknown, or - x 20.0 unknown"
  expect told(measured(cloth.transposed())) == "40.0 x - unknown, or 20.0 x - unknown"
}

test "a size that only the looser tolerance gives is no doubt" {
  short = alternating.flat(height: 280)
  expect told(measured(short)) == "20.0 x - unknown"
  expect told(measured(short, 0.2)) == "20.0 x 20.0 straight"

  small = alternating.flat(120, 280)
  expect measured(small) == Repeat {}
  expect told(measured(small, 0.2)) == "- x 20.0 unknown"
}

test "a spot on stripes keeps the whole print's repeat, and the stripes' is the doubt" {
  spots = Dots { width: 120.0, height: 160.0, radius: 20.0 }
  cloth = painted(500, 700, point => {
    if spots.covers(point) { red } else if point.x % 20.0 < 10.0 { navy } else { cream }
  })

  expect told(measured(cloth, dots_per_inch: 63.5)) == "48.0 x 64.0 straight, or 8.0 x - stripes"
}

test "a high tolerance may have a doubt, but one of a half or more has none" {
  cloth = Dots { ..alternating, inks: [navy, inked(cream, navy, -0.2)] }.flat(200, 400)
  expect told(measured(cloth, 0.3)) == "20.0 x 40.0 straight, or 20.0 x 20.0 straight"
  expect told(measured(cloth, 0.5)) == "20.0 x 40.0 straight"
  expect told(measured(cloth, 0.6)) == "20.0 x 20.0 straight"
}

test "an answer with a doubt keeps its own tile" {
  cloth = alternating.flat(240, 400)
  repeat = found(cloth)
  original = Tile {
    grid: Grid { width: 80, height: 160 },
    pixels: alternating.flat(80, 160).pixels,
  }

  expect repeat.doubt is not none
  expect repeat.tile is some(tile) and is_same_cloth(tile, original)
}

// What may keep a print's smallest repeat outside the tolerance.
type Trouble = waves | small_motifs | paleness | alternation

// Draws a print and a scan of it, which may be too narrow or too short for some of its steps.
fn troubled(edit rng: random.Rng, trouble: Trouble) -> Cloth {
  (width, height) = (drawn(edit rng, 14.0, 30.0), drawn(edit rng, 14.0, 30.0))
  drop = if rng.chance(0.5) { 0.0 } else { height / 2.0 }
  bold = Dots { width, height, drop, radius: min(width, height) / 4.0 }
  pale = inked(cream, navy, drawn(edit rng, -0.45, -0.35))
  (dots, stray, noise) = match trouble {
    :waves => (bold, drawn(edit rng, 0.5, 2.5), 0.0)
    :small_motifs => (Dots { ..bold, radius: drawn(edit rng, 1.0, 2.5) }, 0.5, 2.0)
    :paleness => (Dots { ..bold, inks: [pale, pale] }, drawn(edit rng, 0.0, 1.5), 1.0)
    :alternation => (Dots { ..bold, inks: [navy, inked(navy, red, rng.float() - 0.3)] }, 0.0, 2.0)
  }

  bend = Vector { x: drawn(edit rng, 8.0, 30.0), y: drawn(edit rng, 8.0, 30.0) }
  dots.wavy(rng.between(30, 240), rng.between(30, 240), stray, bend).noisy(noise)
}

// Works out the doubt as the merchant would, by calling again at twice the tolerance.
fn second_opinion(cloth: Cloth, answer: Repeat, tolerance: F64) -> Doubt? {
  if tolerance >= 0.5 { return none }
  looser = measured(cloth, 2.0 * tolerance)
  pairs = [(answer.across, looser.across), (answer.along, looser.along)]
  shares =
    pairs.filter_map(((reported, other)) => (try other).millimeters / (try reported).millimeters)
  if not shares.any(share => share < 0.75) { return none }
  Doubt {
    across_millimeters: looser.across?.millimeters,
    along_millimeters: looser.along?.millimeters,
    layout: looser.layout,
    mismatch: looser.mismatch,
  }
}

test "any scan has a doubt just when twice the tolerance gives a clearly smaller size" {
  var rng = random.new(each(0..6)), doubts = 0
  for i in 0..24 {
    cloth = troubled(edit rng, Trouble.all[i % 4])

    // A multiple is likeliest where the smallest repeat is only just outside the tolerance.
    needed = max(measured(cloth, 0.5).mismatch, 0.01)
    tolerance = needed * (1.05 - 0.8 * rng.float().powi(2))
    answer = measured(cloth, tolerance)
    expect answer.doubt == second_opinion(cloth, answer, tolerance)
    if answer.doubt is not none { doubts += 1 }
  }

  // The scans have to try both sides of the rule.
  expect 0 < doubts < 24
}
