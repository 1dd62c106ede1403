// Finds every step that fits: the scan shows it twice, and matches itself there and at its
// multiples.

import parallel
import ./mismatch { Mismatches }
import ./multiples { Multiples }
import ./vector { Vector, floor_int, round_int, vector }

pub data Fit { step: Vector, mismatch: F64 }

pub spec fn is_within(mismatch: F64, tolerance: F64) -> Bool { 0.0 <= mismatch <= tolerance }

pub spec fn all_within(fits: [Fit], tolerance: F64) -> Bool {
  every fit in fits { is_within(fit.mismatch, tolerance) }
}

// A match that's just outside the tolerance shouldn't split a dip or break a row of repeats. So
// those are judged by a tolerance that's this many times wider.
pub const leniency = 1.5

// How much worse a whole-pixel shift can be than a match that lies half a pixel from it.
const whole_pixel_penalty = 0.35

// A print needs two pixels to change and change back.
const shortest_step = 1.5

// How far apart the shifts on a line are tried.
const line_pace = 0.125

// A move is long enough to test a dip's walls if it takes the mismatch this far up from no shift.
const telling_rise = 0.1

// A fine print has many thousands of dips, so they're walked down on every core. Stripes have few,
// each with many lows, and those are skipped once an earlier batch has found their dip.
const descents_at_once = 1024

const compass = [(1, 0), (-1, 0), (0, 1), (0, -1), (1, 1), (-1, -1), (1, -1), (-1, 1)]

// Returns the steps in the smoothed scan's pixels. Of a step and its opposite, it returns one.
// Two dips are one unless the mismatches between them rise above `rim`, which is usually lenient.
pub fn fitting_steps(mismatches: Mismatches, tolerance: F64, rim: F64? = none) -> List<Fit> {
  claim all_within(result, tolerance)

  matches = dips(mismatches, tolerance, rim else leniency * tolerance)
  texture = texture_steps(mismatches, matches, tolerance)
  fits = parallel.map(matches, dip => {
    fit = try follow(mismatches, dip, tolerance)
    if texture.any(short => is_beside_better(mismatches, fit, short)) { none } else { fit }
  })

  without_echoes(mismatches, fits.filter_map(fit => fit))
}

// A fine texture, such as a herringbone's lines, matches at a short step but not at its multiples.
// Returns those of the two shortest matches that clearly fail like that.
fn texture_steps(mismatches: Mismatches, matches: [Fit], tolerance: F64) -> List<Fit> {
  steps = matches.filter(dip => is_step(mismatches, dip.step)).sorted_by(dip => dip.step.length())
  steps.first_items(2).filter(dip => follow(mismatches, dip, leniency * tolerance) is none)
}

// A texture's step leads from each real repeat to a match that's poorer by about the texture's own
// mismatch. That one may have too few multiples in the scan to give it away.
fn is_beside_better(mismatches: Mismatches, fit: Fit, texture: Fit) -> Bool {
  [fit.step.plus(texture.step), fit.step.minus(texture.step)].any(other => {
    mismatches.covers(other)
      and descend(mismatches, other, 1.0).mismatch < fit.mismatch - texture.mismatch / 4.0
  })
}

// Returns the steps at which the scan matches itself, whatever it does at their multiples.
pub fn matching_steps(mismatches: Mismatches, level: F64) -> List<Fit> {
  dips(mismatches, level, leniency * level).filter(dip => is_step(mismatches, dip.step))
}

fn is_step(mismatches: Mismatches, shift: Vector) -> Bool {
  shift.length() >= shortest_step and mismatches.shows_twice(shift)
}

// A coarse weave surrounds each repeat of a soft print with poorer matches, a thread apart. Two
// real steps differ by a third, so of two that are closer than any step is long, this keeps the
// better.
fn without_echoes(mismatches: Mismatches, fits: [Fit]) -> List<Fit> {
  claim every fit in result {
    any other in fits { identical(fit, other) }
  }

  shortest = fits.min_by(fit => fit.step.length()) else return []
  radius = shortest.step.length() / 2.0

  // The steps that were kept and their opposites, by squares whose side is the radius.
  var kept = List<Fit>(), squares = Map<(Int, Int), List<Vector>>()
  for fit in fits.sorted_by(fit => fit.mismatch) {
    (x, y) = square_of(fit.step, radius)
    var is_echo = false
    for j in -1..=1 {
      for i in -1..=1 {
        others = squares.get((x + i, y + j)) else continue
        for other in others {
          // A gap that the scan doesn't show twice may be a real step, though it's not among these.
          gap = other.minus(fit.step)
          if gap.length() < radius and mismatches.shows_twice(gap) { is_echo = true }
        }
      }
    }

    if is_echo { continue }
    kept.push(fit)
    for step in [fit.step, fit.step.times(-1.0)] {
      squares.get_or_insert(square_of(step, radius), []).push(step)
    }
  }

  kept
}

fn square_of(step: Vector, side: F64) -> (Int, Int) {
  (floor_int(step.x / side), floor_int(step.y / side))
}

// Returns the best shift of each dip in the mismatches that reaches the tolerance.
fn dips(mismatches: Mismatches, tolerance: F64, rim: F64) -> List<Fit> {
  (reach_x, reach_y) = (floor_int(mismatches.limit.x) + 1, floor_int(mismatches.limit.y) + 1)
  var lows = List<(Int, Int)>()
  for y in 0..=reach_y {
    for x in (if y == 0 { 1 } else { -reach_x })..=reach_x {
      here = mismatches.at(x, y)
      if here > tolerance + whole_pixel_penalty { continue }
      if compass.all(((dx, dy)) => here <= mismatches.at(x + dx, y + dy)) { lows.push((x, y)) }
    }
  }

  lows.sort_by(((x, y)) => mismatches.at(x, y))

  // Any picture matches a copy that has barely moved, so the dip around no shift is no repeat.
  var flooded = Flooded.new(reach_x, reach_y), found = List<Fit>()
  flooded.fill(mismatches, 0, 0, rim)
  for batch in lows.chunks(descents_at_once) {
    starts = batch.filter(((x, y)) => not flooded.has(x, y))
    bottoms = parallel.map(starts, ((x, y)) => descend(mismatches, vector(x, y), 1.0))
    for i, (x, y) in starts {
      if flooded.has(x, y) or bottoms[i].mismatch > tolerance { continue }
      flooded.fill(mismatches, x, y, rim)
      found.push(bottoms[i])
    }
  }

  found
}

// Returns the best shift of each dip that reaches `level` on a line of shifts, nearest first.
pub fn dips_toward(mismatches: Mismatches, direction: Vector, level: F64) -> List<Fit> {
  var line = List<Fit>(), step = vector(0, 0)
  while mismatches.covers(step) {
    line.push(Fit { step, mismatch: mismatches.between(step) })
    step = step.plus(direction.times(line_pace))
  }

  // The first stretch is the dip around no shift.
  var found = List<Fit>()
  for stretch in line.chunks_by(fit => fit.mismatch <= leniency * level) {
    if stretch[0].step == vector(0, 0) { continue }
    lowest = stretch.min_by(fit => fit.mismatch) else panic("a stretch has shifts")
    whole_pixel = mismatches.at(round_int(lowest.step.x), round_int(lowest.step.y))
    if whole_pixel > level + whole_pixel_penalty { continue }
    dip = descend(mismatches, lowest.step, line_pace)
    if dip.mismatch <= level { found.push(dip) }
  }

  found
}

// Returns the first of these dips that fits, and is clearly better than those before it. One that
// only just fits, where a shorter one only just fails, is a multiple that fits by chance.
pub fn first_clear_fit(mismatches: Mismatches, in_line: [Fit], tolerance: F64) -> Fit? {
  claim if result is some(fit) { is_within(fit.mismatch, tolerance) }

  var limit = tolerance
  for dip in in_line {
    if dip.mismatch <= limit and follow(mismatches, dip, tolerance) is some(fit) { return fit }
    limit = min(limit, max(tolerance, dip.mismatch) - (leniency - 1.0) * tolerance)
  }

  none
}

// Checks the multiples of a dip that the scan shows twice, and makes the step more exact by them.
// A fine texture under a wide print matches at its own short step, and only fails further out.
pub fn follow(mismatches: Mismatches, dip: Fit, tolerance: F64) -> Fit? {
  claim if result is some(fit) { is_within(fit.mismatch, tolerance) }

  // Interpolation can take a close match a little below 0.
  mismatch = max(0.0, dip.mismatch)
  if not (mismatch <= tolerance and is_step(mismatches, dip.step)) { return none }
  if not is_pinned(mismatches, dip.step) { return none }

  var matched = Multiples(dip.step), multiple = 2.0, excess = 0.0
  while mismatches.has_room_for(matched.expected(multiple)) {
    // A multiple that lays the cloth on what's left out says nothing either way.
    if not mismatches.shows_twice(matched.expected(multiple)) {
      multiple += 1.0
      continue
    }

    found = descend(mismatches, matched.expected(multiple), matched.step.length() / 4.0)
    excess += found.mismatch - leniency * tolerance
    if found.mismatch <= leniency * tolerance and is_pinned(mismatches, found.step) {
      matched.add(multiple, found.step)
    }

    multiple += 1.0
  }

  // The multiples are judged by their average. If a wave in the cloth could rule a step out by
  // spoiling one of them, twice that step would be reported in its place.
  if excess > 0.0 { return none }

  Fit { step: matched.step, mismatch }
}

// A thin step may compare only parts that are plain in one direction, and then matches as well a
// long way to each side. A real one gets worse on every side, much as no shift does.
fn is_pinned(mismatches: Mismatches, step: Vector) -> Bool {
  if not mismatches.is_thin(step) { return true }

  compass.all(((x, y)) => {
    var move = vector(x, y)
    while mismatches.covers(move) and mismatches.between(move) < telling_rise {
      move = move.times(1.5)
    }

    if not (mismatches.covers(move) and mismatches.covers(step.plus(move))) { return true }
    mismatches.between(step.plus(move)) - mismatches.between(step) >= mismatches.between(move) / 8.0
  })
}

// Walks downhill by ever smaller moves, no further than `radius` from the start.
pub fn descend(mismatches: Mismatches, start: Vector, radius: F64) -> Fit {
  var best = Fit { step: start, mismatch: mismatches.between(start) }, pace = 0.5
  while pace > 0.005 {
    from = best.step
    for (x, y) in compass {
      step = from.plus(vector(x, y).times(pace))
      if step.minus(start).length() > radius or not mismatches.covers(step) { continue }
      mismatch = mismatches.between(step)
      if mismatch < best.mismatch { best = Fit { step, mismatch } }
    }

    if best.step == from { pace /= 2.0 }
  }

  // No mismatch is really below 0. The curve overshoots like that beside a sharp, exact match.
  (whole_x, whole_y) = (round_int(best.step.x), round_int(best.step.y))
  whole = Fit { step: vector(whole_x, whole_y), mismatch: mismatches.at(whole_x, whole_y) }
  if whole.mismatch < -best.mismatch { whole } else { best }
}

// The whole-pixel shifts that belong to dips that have been found.
type Flooded { reach_x: Int, reach_y: Int, marks: List<Bool> }

fn Flooded.new(reach_x: Int, reach_y: Int) -> Flooded {
  Flooded { reach_x, reach_y, marks: List.filled((reach_y + 1) * (2 * reach_x + 1), false) }
}

// A shift shares its mark with its opposite.
fn Flooded.index(self, x: Int, y: Int) -> Int { (y * (2 * @reach_x + 1) + x).abs() }

fn Flooded.has(self, x: Int, y: Int) -> Bool { @marks[@index(x, y)] }

// Marks each shift that can be reached from the first without rising above `level`.
fn Flooded.fill(edit self, mismatches: Mismatches, first_x: Int, first_y: Int, level: F64) {
  var waiting: List<(Int, Int)> = [(first_x, first_y)]
  while waiting.pop() is some((from_x, from_y)) {
    for (dx, dy) in compass {
      (x, y) = (from_x + dx, from_y + dy)
      if x.abs() > @reach_x or y.abs() > @reach_y { continue }
      if @has(x, y) or mismatches.at(x, y) > level { continue }
      @marks[@index(x, y)] = true
      waiting.push((x, y))
    }
  }
}
