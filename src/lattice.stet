// Chooses a print's basic steps from all those that fit.

import ./fitting { Fit }
import ./vector { Vector }

pub type Lattice = empty | line(Fit) | plane(Fit, Fit)

// Returns the shortest step, and the shortest that leads off its line. Every other step of a
// lattice is a sum of those two.
pub fn basic_steps(fits: [Fit]) -> Lattice {
  claim (result is :empty) == fits.is_empty()
  claim if result is :line(first) {
    is_shortest(first, fits) and every fit in fits { not leaves_line(fit.step, first.step) }
  }

  claim if result is :plane(first, second) {
    is_shortest(first, fits)
      and leaves_line(second.step, first.step)
      and (any fit in fits { identical(fit, second) })
      and every fit in fits {
        if leaves_line(fit.step, first.step) { size(second) <= size(fit) }
      }
  }

  first = fits.min_by(fit => size(fit)) else return :empty
  others = fits.filter(fit => leaves_line(fit.step, first.step))
  second = others.min_by(fit => size(fit)) else return :line(first)
  :plane(first, second)
}

// Returns the basic steps of a ground, from steps that only match roughly. The multiples of the
// shortest may stray far from its line, so the second has to be 30 degrees off it.
pub fn ground(matches: [Fit]) -> Lattice {
  first = matches.min_by(fit => size(fit)) else return :empty
  others = matches.filter(fit => {
    first.step.cross(fit.step).abs() > 0.5 * first.step.length() * fit.step.length()
  })

  basic_steps(others + [first])
}

pub fn Lattice.steps(self) -> List<Fit> {
  match self {
    :empty => []
    :line(only) => [only]
    :plane(first, second) => [first, second]
  }
}

// Returns whether this part of another lattice is all of it. Any smaller part has fewer directions,
// or a cell that's at least twice as large.
pub fn Lattice.is_all_of(self, other: Lattice) -> Bool {
  (own, others) = (@steps().size, other.steps().size)
  own > others or (own == others and @cell_size() <= 1.5 * other.cell_size())
}

fn Lattice.cell_size(self) -> F64 {
  match self {
    :empty => F64.infinity()
    :line(only) => only.step.length()
    :plane(first, second) => first.step.cross(second.step).abs()
  }
}

spec fn is_shortest(chosen: Fit, fits: [Fit]) -> Bool {
  (any fit in fits { identical(fit, chosen) }) and every fit in fits { size(chosen) <= size(fit) }
}

// A step's length, in thousandths of a pixel.
fn size(fit: Fit) -> Int {
  (1000.0 * fit.step.length()).to_int_clamped(0, Int.max_value())
}

// The multiples of a step stray a little from its line, since no cloth lies quite flat.
fn leaves_line(step: Vector, line: Vector) -> Bool {
  line.cross(step).abs() / line.length() > max(1.0, 0.01 * step.length())
}

// Returns the two shortest steps of the lattice that two steps make, by Lagrange's reduction.
pub fn shortest_pair(first: Vector, second: Vector) -> (Vector, Vector) {
  var a = first, b = second
  loop {
    b = b.minus(a.times((a.dot(b) / a.dot(a)).round()))
    if b.length() >= a.length() { return (a, b) }
    swap(edit a, edit b)
  }
}

// Returns the short steps of the lattice that two steps make, each with its opposite. Each is a
// sum of at most `terms` of each of the two shortest.
pub fn short_steps(first: Vector, second: Vector, terms: Int) -> List<Vector> {
  // The scan may not have shown the two shortest steps twice.
  (a, b) = shortest_pair(first, second)
  var steps = List<Vector>()
  for i in -terms..=terms {
    for j in -terms..=terms {
      if i.gcd(j) == 1 { steps.push(a.times(F64(i)).plus(b.times(F64(j)))) }
    }
  }

  steps
}
