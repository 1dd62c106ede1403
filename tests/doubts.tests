// Scans that may get a multiple of their repeat. Lengths are in pixels, four to the millimeter.

import fabric { Doubt, Measurement, Repeat, Rgb, find_repeat }
import random
import /src/cloth { Cloth, cream, drawn, inked, navy, painted, past_nearest, red }
import /src/vector { Vector, round_int }

// Leaves out the tile, which would fill the report of a failed test.
fn measured(cloth: Cloth, tolerance: F64 = 0.1) -> Repeat {
  Repeat { ..find_repeat(cloth.width, cloth.height, cloth.pixels, 101.6, tolerance), tile: none }
}

// A dot in the middle of each cell. Each column is `drop` lower than the last, and the rows take
// the two inks in turn.
type Dots { width: F64, height: F64, drop: F64 = 0.0, radius: F64, inks: [Rgb; 2] = [navy, navy] }

fn Dots.color(self, point: Vector) -> Rgb {
  down = point.y - @drop * (point.x / @width).floor()
  offset = Vector {
    x: past_nearest(point.x - @width / 2.0, @width),
    y: past_nearest(down - @height / 2.0, @height),
  }

  row = round_int((down / @height).floor())
  if offset.length() <= @radius { @inks[row.floor_mod(2)] } else { cream }
}

// The cloth strays to each side by `stray`, in a wave whose length is tau times `bend`.
fn Dots.wavy(self, width: Int, height: Int, stray: F64, bend: Vector) -> Cloth {
  painted(width, height, point => {
    wave = Vector { x: (point.y / bend.y).sin(), y: (point.x / bend.x).sin() }
    @color(point.plus(wave.times(stray)))
  })
}

// What may keep a print's smallest repeat outside the tolerance.
type Trouble = waves | small_motifs | paleness | alternation

// Draws a print and a scan of it, which may be too narrow or too short for some of its steps.
fn troubled(edit rng: random.Rng, trouble: Trouble) -> Cloth {
  (width, height) = (drawn(edit rng, 14.0, 30.0), drawn(edit rng, 14.0, 30.0))
  drop = if rng.chance(0.5) { 0.0 } else { height / 2.0 }
  bold = Dots { width, height, drop, radius: min(width, height) / 4.0 }
  pale = inked(cream, navy, drawn(edit rng, -0.45, -0.35))
  (dots, stray, noise) = match trouble {
    :waves => (bold, drawn(edit rng, 0.5, 2.5), 0.0)
    :small_motifs => (Dots { ..bold, radius: drawn(edit rng, 1.0, 2.5) }, 0.5, 2.0)
    :paleness => (Dots { ..bold, inks: [pale, pale] }, drawn(edit rng, 0.0, 1.5), 1.0)
    :alternation => (Dots { ..bold, inks: [navy, inked(navy, red, rng.float() - 0.3)] }, 0.0, 2.0)
  }

  bend = Vector { x: drawn(edit rng, 8.0, 30.0), y: drawn(edit rng, 8.0, 30.0) }
  dots.wavy(rng.between(30, 240), rng.between(30, 240), stray, bend).noisy(noise)
}

// Works out the doubt as the merchant would, by calling again at twice the tolerance.
fn second_opinion(cloth: Cloth, answer: Repeat, tolerance: F64) -> Doubt? {
  if tolerance >= 0.5 { return none }
  looser = measured(cloth, 2.0 * tolerance)
  pairs = [(answer.across, looser.across), (answer.along, looser.along)]
  shares =
    pairs.filter_map(((reported, other)) => (try other).millimeters / (try reported).millimeters)
  if not shares.any(share => share < 0.75) { return none }
  Doubt {
    across_millimeters: looser.across?.millimeters,
    along_millimeters: looser.along?.millimeters,
    layout: looser.layout,
    mismatch: looser.mismatch,
  }
}

test "any scan has a doubt just when twice the tolerance gives a clearly smaller size" {
  var rng = random.new(each(0..6)), doubts = 0
  for i in 0..24 {
    cloth = troubled(edit rng, Trouble.all[i % 4])

    // A multiple is likeliest where the smallest repeat is only just outside the tolerance.
    needed = max(measured(cloth, 0.5).mismatch, 0.01)
    tolerance = needed * (1.05 - 0.8 * rng.float().powi(2))
    answer = measured(cloth, tolerance)
    expect answer.doubt == second_opinion(cloth, answer, tolerance)
    if answer.doubt is not none { doubts += 1 }
  }

  // The scans have to try both sides of the rule.
  expect 0 < doubts < 24
}
