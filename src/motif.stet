// Lifts a motif off its ground. A shift by one of the ground's steps lays the ground on itself, so
// whatever still differs is the motif.

import parallel
import ./mask { Mask }
import ./picture { Picture, Tone }
import ./smoothing { Smoothed }
import ./vector { Vector, round_int }

// The motif's picture only has to show where the motifs are, so it's about this many pixels across.
const coarse_side = 200.0

// A squared difference is faint at this share of what the tolerance allows on average.
const faint_share = 0.05

// Somewhere on a motif, the three channels add up to this many times a faint difference.
const clear_peak: F32 = 12.0

// Returns the squared differences between a picture and its copies, shifted by each of the ground's
// steps. It's none if they show no motif.
pub fn lifted(picture: Picture, ground_steps: [Vector], tolerance: F64) -> Smoothed? {
  shifts = ground_steps.map(step => (round_int(step.x), round_int(step.y)))

  // The margins that some copy leaves uncovered.
  var left = 0, right = 0, top = 0, bottom = 0
  for (x, y) in shifts {
    left = max(left, 1 - x)
    right = max(right, 1 + x)
    top = max(top, 1 - y)
    bottom = max(bottom, 1 + y)
  }

  (width, height) = (picture.width - left - right, picture.height - top - bottom)
  if width < 1 or height < 1 { return none }

  // A difference needs its own pixel to be kept, and the nine around each of its copies.
  kept = picture.kept.map(mask => {
    nines = mask.whole_windows(3, 3, 1)
    Mask.of(width, height, (x, y) => {
      mask.has(left + x, top + y)
        and shifts.all(
          ((right_by, down_by)) => nines.has(left + x + right_by - 1, top + y + down_by - 1)
        )
    })
  })

  // Noise doesn't repeat, so it would spoil every step. An even level under the motif drowns it.
  faint = F32(faint_share * tolerance * picture.variance())
  rows = parallel.filled_by(height, y => {
    var sums = List<Tone>.filled(width, [faint; 3])
    tones = picture.row(top + y)[left..left + width]
    for (shift_x, shift_y) in shifts {
      add_differences(edit sums, tones, picture, left + shift_x, top + y + shift_y)
    }

    sums
  })

  blur = max(2.0, F64(picture.tones.size).sqrt() / coarse_side)
  motif = smoothing.soften(Picture { width, height, tones: rows.flatten(), kept }, blur)
  if motif.picture.tones.any(tone => tone.sum() > clear_peak * faint) { motif } else { none }
}

// Compares tones with the picture's, from (left, y) on. The ground's edges may be a pixel out of
// place, so a tone only differs by how far it's outside the range of the nine pixels there.
fn add_differences(edit sums: [Tone], tones: [Tone], picture: Picture, left: Int, y: Int) {
  for x, tone in tones {
    var low: Tone = [F32.max_value(); 3], high: Tone = [-F32.max_value(); 3]
    for row in y - 1..=y + 1 {
      for other in picture.row(row)[left + x - 1..left + x + 2] {
        for channel in 0..3 {
          low[channel] = min(low[channel], other[channel])
          high[channel] = max(high[channel], other[channel])
        }
      }
    }

    for channel, level in tone {
      sums[x][channel] += max(0.0, max(low[channel] - level, level - high[channel])).powi(2)
    }
  }
}
