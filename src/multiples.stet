// Makes a step more exact, by a least-squares fit to where its multiples were found.

import ./vector { Vector }

pub type Multiples {
  // The step that best fits them so far.
  pub readonly step: Vector,
  // The sums of each place times its multiple, and of the multiples' squares.
  weighted: Vector,
  weight: F64,
}

// The step itself is the first multiple.
pub fn Multiples.new(step: Vector) -> Multiples { Multiples { step, weighted: step, weight: 1.0 } }

pub fn Multiples.expected(self, multiple: F64) -> Vector { @step.times(multiple) }

pub fn Multiples.add(edit self, multiple: F64, found: Vector) {
  @weighted = @weighted.plus(found.times(multiple))
  @weight += multiple * multiple
  @step = @weighted.times(1.0 / @weight)
}
