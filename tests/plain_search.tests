// Finds a scan's repeats the slow and obvious way, by laying it on every shifted copy of itself.
// It's written from SPEC.md and NOTES.md, and has to share no code with the search that it checks.

import fabric { Step }
import /src/cloth { Cloth }

// The red, green and blue of each pixel in turn, without the detail that's taken for weave.
pub type PlainScan { width: Int, height: Int, levels: List<F64> }

// The blur is the one for a scan of up to 200 by 200 pixels. The rim that it can't cover is lost.
const blur_pixels = 0.85
const rim = 3

pub fn PlainScan.of(cloth: Cloth) -> PlainScan {
  heights = List.filled_by(2 * rim + 1, i => (-0.5 * (F64(i - rim) / blur_pixels).powi(2)).exp())
  bell = heights.map(height => height / heights.sum())
  (width, height) = (cloth.width - 2 * rim, cloth.height - 2 * rim)
  var levels = List<F64>()
  for y in 0..height {
    for x in 0..width {
      var red = 0.0, green = 0.0, blue = 0.0
      for j, down in bell {
        for i, across in bell {
          color = cloth.pixels[(y + j) * cloth.width + x + i]
          red += across * down * F64(color.red)
          green += across * down * F64(color.green)
          blue += across * down * F64(color.blue)
        }
      }

      levels.extend([red, green, blue])
    }
  }

  PlainScan { width, height, levels }
}

// Returns the share of the contrast that differs between the scan and a shifted copy.
pub fn PlainScan.mismatch(self, step: Step) -> F64 {
  var difference = 0.0, contrast = 0.0
  for channel in 0..3 {
    var count = 0.0, here_sum = 0.0, there_sum = 0.0, squares = 0.0, gaps = 0.0
    for y in max(0, -step.y)..min(@height, @height - step.y) {
      for x in max(0, -step.x)..min(@width, @width - step.x) {
        here = @levels[3 * (y * @width + x) + channel]
        there = @levels[3 * ((y + step.y) * @width + x + step.x) + channel]
        count += 1.0
        here_sum += here
        there_sum += there
        squares += here * here + there * there
        gaps += (here - there) * (here - there)
      }
    }

    // One part may be lighter than the other all over. A contrast of about a level is noise.
    noise = 0.5 * count
    difference += noise + gaps - (here_sum - there_sum).powi(2) / count
    contrast += noise + squares - (here_sum.powi(2) + there_sum.powi(2)) / count
  }

  difference / contrast
}

pub fn PlainScan.shows_twice(self, step: Step) -> Bool {
  2 * step.x.abs() <= @width + 2 * rim and 2 * step.y.abs() <= @height + 2 * rim
}

// Returns the lowest tolerance at which a step fits. Its multiples may average 1.5 times that.
fn PlainScan.tolerance_for(self, step: Step) -> F64 {
  var multiples = List<F64>(), next = Step { x: 2 * step.x, y: 2 * step.y }
  while @shows_twice(next) {
    multiples.push(@mismatch(next))
    next = Step { x: next.x + step.x, y: next.y + step.y }
  }

  if multiples.is_empty() { return @mismatch(step) }
  max(@mismatch(step), multiples.sum() / F64(multiples.size) / 1.5)
}

// Returns each step that's shown twice, and matches better than the eight around it. Of a step and
// its opposite, it returns one.
fn PlainScan.best_matches(self) -> List<Step> {
  (reach_x, reach_y) = (@width / 2 + rim, @height / 2 + rim)
  var mismatches = Map<(Int, Int), F64>(), steps = List<Step>()
  for y in -1..=reach_y + 1 {
    for x in -reach_x - 1..=reach_x + 1 { mismatches[(x, y)] = @mismatch(Step { x, y }) }
  }

  for y in 0..=reach_y {
    for x in (if y == 0 { 1 } else { -reach_x })..=reach_x {
      var lowest = F64.infinity()
      for j in -1..=1 {
        for i in -1..=1 { lowest = min(lowest, mismatches[(x + i, y + j)]) }
      }

      if mismatches[(x, y)] == lowest { steps.push(Step { x, y }) }
    }
  }

  steps
}

// A step, its mismatch, and the lowest tolerance at which it fits.
pub data Candidate { step: Step, mismatch: F64, tolerance: F64 }

// Returns the steps that could fit, shortest first.
pub fn PlainScan.candidates(self) -> List<Candidate> {
  @best_matches()
    .map(step => Candidate { step, mismatch: @mismatch(step), tolerance: @tolerance_for(step) })
    .sorted_by(candidate => candidate.step.x.pow(2) + candidate.step.y.pow(2))
}

// Returns the first of these steps and the first that leads off its line, if there are both.
pub fn shortest_two(candidates: [Candidate]) -> (Step, Step)? {
  first = (try candidates.first()).step
  (first, (try candidates.first_where(other => area(first, other.step) != 0)).step)
}

pub fn area(first: Step, second: Step) -> Int { (first.x * second.y - first.y * second.x).abs() }

// Returns whether a step is a sum of whole numbers of a repeat's two steps.
pub fn is_step_of(step: Step, repeat: (Step, Step)) -> Bool {
  cell = area(repeat.0, repeat.1)
  area(step, repeat.0) % cell == 0 and area(step, repeat.1) % cell == 0
}
