// Finds the steps of spots that lie close together in rows, along stripes.
//
// A shift along the rows spoils little, so the dips at the spots' steps run together into valleys.
// A search of all shifts finds only the lowest point of each valley, which may be any number of
// spots along it. So here each valley's floor is followed, and its nearest dip is taken.

import ./fitting { Fit, all_within, is_within }
import ./mismatch { Mismatches }
import ./stripes { Trough }
import ./vector { Vector, round_int, vector }

// A valley ends where its floor rises to this many times the tolerance.
const valley_rim = 3.5

// With the motif stressed, a shift that lays it on itself is within this many times the tolerance.
const carried_level = 2.5

// Whole pixels and noise put ripples of less than this in a valley's floor.
const least_depth = 0.015

// A dip that falls short of the deepest by more than this share lays only some spots on others.
const partial_share = 0.25

// But a sharp dip that's between whole pixels may fall short by this share of the tolerance.
const sharp_share = 0.5

// Shifts that are closer than this, across the rows, are in the same valley.
const valley_breadth = 1.5

// `trough` is the start of the valley that goes through no shift.
pub data Valleys { mismatches: read Mismatches, trough: Trough, tolerance: F64 }

// Returns the step from one spot to the next in its row, and then any step to the next row. It's
// empty if no valley leads from spot to spot. `others` has a shift in each of the other valleys,
// nearest first, and `print_mismatch` is the spots' mismatch along the stripes.
pub fn Valleys.steps(
  self,
  others: [Fit],
  print_mismatch: F64,
  stressed: read Mismatches?,
) -> List<Fit> {
  claim all_within(result, @tolerance)

  dip = @next_spot(print_mismatch) else return []
  pitch = @fit_of(dip, stressed) else return []
  for other in @full_dips(others, pitch.step) {
    if @fit_of(other, stressed) is some(next_row) { return [pitch, next_row] }
  }

  [pitch]
}

// Returns whether the shortest of these steps that goes along the rows is the spots' own.
pub fn have_pitch(fits: [Fit], pitch: Vector) -> Bool {
  in_row = fits.filter(fit => fit.step.cross(pitch).abs() <= valley_breadth * pitch.length())
  in_row.map(fit => fit.step.length() / pitch.length()).min() is some(share) and 0.9 < share < 1.1
}

// Returns whether a shift that's shown twice lays the motif that was stressed on itself.
pub fn Valleys.carries(self, shift: Vector, stressed: Mismatches) -> Bool {
  stressed.between(shift) <= carried_level * @tolerance
}

fn Valleys.fit_of(self, dip: Fit, stressed: read Mismatches?) -> Fit? {
  claim if result is some(fit) { is_within(fit.mismatch, @tolerance) }

  fit = try fitting.follow(@mismatches, dip, @tolerance)
  if stressed is some(own) and not @carries(dip.step, own) { none } else { fit }
}

// Returns the first full dip in the valley that goes through no shift.
fn Valleys.next_spot(self, print_mismatch: F64) -> Fit? {
  // The floor at each pixel, and how far it's below the highest before it.
  var floor = List<Fit>(), depths = List<F64>(), peak = 0.0, shift = vector(0, 0)
  while @mismatches.covers(shift) {
    low = @floor_at(shift)
    if low.mismatch > valley_rim * @tolerance { break }
    peak = max(peak, low.mismatch)
    floor.push(low)
    depths.push(peak - low.mismatch)
    shift = low.step.plus(@trough.direction)
  }

  // A waver may make a deeper dip than the spots do.
  deepest = min(try depths.max(), print_mismatch)
  if deepest < least_depth { return none }
  start = try depths.find_where(depth => depth >= (1.0 - partial_share) * deepest)
  length = try depths[start..].find_where(depth => depth < deepest / 2.0)
  bottom = start + (try floor[start..start + length].find_min_by(low => low.mismatch))

  // Sharp dips may have been passed over on the way. They're known by being evenly spaced.
  sharp_depth = max(deepest / 3.0, deepest - sharp_share * @tolerance)
  var count = 1
  for parts in 2..=bottom / 3 {
    places = List.filled_by(parts - 1, i => round_int(F64((i + 1) * bottom) / F64(parts)))
    if places.all(at => depths[at] >= sharp_depth) { count = parts }
  }

  fitting.descend(@mismatches, floor[bottom].step.times(1.0 / F64(count)), 1.0)
}

// Returns the nearest dip in each valley. It leaves out the ground's, which may fit by chance.
fn Valleys.full_dips(self, others: [Fit], pitch: Vector) -> List<Fit> {
  dips = others.filter_map(other => @nearest_dip(other.step, pitch))
  levels = dips.map(dip => dip.mismatch)
  best = levels.min() else return []
  worst = levels.max() else return []
  level = best + max(partial_share * (worst - best), sharp_share * @tolerance)
  dips.filter(dip => dip.mismatch <= level)
}

// Returns the best shift in a valley that's within half a pitch of this one.
fn Valleys.nearest_dip(self, shift: Vector, pitch: Vector) -> Fit? {
  reach = round_int(pitch.length() / 2.0)
  floor = List
    .filled_by(2 * reach + 1, i => shift.plus(pitch.times(F64(i - reach) / pitch.length())))
    .filter(point => @mismatches.covers(point))
    .map(point => @floor_at(point))
  fitting.descend(@mismatches, (try floor.min_by(low => low.mismatch)).step, 1.0)
}

// Returns the best shift within half a pixel of one that's covered, across its valley.
fn Valleys.floor_at(self, shift: Vector) -> Fit {
  List
      .filled_by(17, i => shift.plus(@trough.sideways().times(F64(i - 8) / 16.0)))
      .filter(step => @mismatches.covers(step))
      .map(step => Fit { step, mismatch: @mismatches.between(step) })
      .min_by(fit => fit.mismatch)
    else panic("the shift itself is covered")
}
