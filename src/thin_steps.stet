// A step is thin if it compares only part of a repeat, since the rest lands on what's left out. It
// may then match by chance. Its multiples compare the rest, on the far side of a box.

part of mismatch

// A step is thin if it compares less of a repeat than this.
const full_support = 0.75

// The far multiples are compared in a picture that's about this many pixels across.
const far_side = 200.0

pub fn Mismatches.is_thin(self, step: Vector) -> Bool { @support(step) < full_support }

fn Mismatches.has_thin_step(self) -> Bool {
  if @pairing is none { return false }

  rows = parallel.filled_by(@reach_y + 1, y => {
    for x in -@reach_x..=@reach_x {
      if @shows_twice(vector(x, y)) and @is_thin(vector(x, y)) { return true }
    }

    false
  })

  rows.has(true)
}

// Returns a copy in which each thin step is worse by how much the picture differs at its multiples.
fn Mismatches.with_far_multiples(self, picture: Picture) -> Mismatches {
  pairing = @pairing else panic("a thin step has something left out")
  far = Differences.of(picture)
  rows = parallel.filled_by(@reach_y + 1, y => {
    List.filled_by(2 * @reach_x + 1, i => {
      step = vector(i - @reach_x, y)
      wanted = full_support * pairing.value.wanted(step)
      @rows[y][i] + F32(far.at_multiples(step, wanted - pairing.value.count(step)) / wanted)
    })
  })

  Mismatches { ..self, rows }
}

// How much a coarse copy of a picture differs at every shift, however long.
type Differences { coarse: Mismatches }

fn Differences.of(picture: Picture) -> Differences {
  Smoothed { picture: small, stride } =
    smoothing.soften(picture, max(2.0, F64(picture.tones.size).sqrt() / far_side))

  // A fine print is blurred away, so a difference is a share of the contrast that it had before.
  contrast = 2.0 * picture.variance() + noise_floor
  (reach_x, reach_y) = (small.width + margin, small.height + margin)
  (rows, pairing) =
    scores(small, reach_x, reach_y, overlap => overlap.difference() / (overlap.count * contrast))
  limit = vector(small.width, small.height)
  Differences { coarse: Mismatches { stride, limit, reach_x, reach_y, rows, pairing } }
}

// Adds up the differences of at most `count` pairs of pixels, from a step's second multiple on.
// The step and the count are in the pixels of the full picture.
fn Differences.at_multiples(self, step: Vector, count: F64) -> F64 {
  if step == vector(0, 0) { return 0.0 }

  pairing = @coarse.pairing else panic("a thin step has something left out")
  (pace, area) = (step.times(1.0 / F64(@coarse.stride)), F64(@coarse.stride * @coarse.stride))
  var sum = 0.0, lacking = count, shift = pace.times(2.0)
  while lacking > 0.0 and @coarse.has_room_for(shift) {
    pairs = min(lacking, area * pairing.value.count(shift))
    if pairs > 0.0 { sum += pairs * @coarse.between(shift) }
    lacking -= pairs
    shift = shift.plus(pace)
  }

  sum
}
