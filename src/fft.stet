// Fourier transforms of several sequences at once, one in each lane of a vector.
//
// `forward` leaves its frequencies in bit-reversed order, and `inverse` expects them so. A
// correlation only multiplies each frequency by itself, so it never needs them sorted.

import math { tau }

pub const lane_count = 4

// One complex number from each sequence.
pub data Lanes {
  real: [F64; lane_count] = [0.0; lane_count],
  imaginary: [F64; lane_count] = [0.0; lane_count],
}

// What transforms of one size share: the cosine and sine of each angle in half a turn.
pub type Plan { pub readonly size: Int, turns: List<(F64, F64)> }

// Plans the shortest transform that holds `count` items, and at least one for each lane.
pub fn Plan.new(count: Int) -> Plan {
  var size = lane_count
  while size < count { size *= 2 }

  turns = List.filled_by(size / 2, k => {
    angle = tau * F64(k) / F64(size)
    (angle.cos(), angle.sin())
  })

  Plan { size, turns }
}

pub simd fn Plan.forward(self, edit items: [Lanes]) {
  require items.size == @size

  var half = @size / 2
  while half >= 1 {
    stride = @size / (2 * half)
    for start in 0..@size by 2 * half {
      for k in 0..half {
        (cos, sin) = @turns[k * stride]
        (sum, difference) = sum_and_difference(items[start + k], items[start + k + half])
        items[start + k] = sum
        items[start + k + half] = turned(difference, cos, -sin)
      }
    }

    half /= 2
  }
}

// Undoes `forward`, but leaves each item multiplied by the plan's size.
pub simd fn Plan.inverse(self, edit items: [Lanes]) {
  require items.size == @size

  var half = 1
  while half < @size {
    stride = @size / (2 * half)
    for start in 0..@size by 2 * half {
      for k in 0..half {
        (cos, sin) = @turns[k * stride]
        second = turned(items[start + k + half], cos, sin)
        (sum, difference) = sum_and_difference(items[start + k], second)
        items[start + k] = sum
        items[start + k + half] = difference
      }
    }

    half *= 2
  }
}

inline fn sum_and_difference(a: Lanes, b: Lanes) -> (Lanes, Lanes) {
  var sum = Lanes {}, difference = Lanes {}
  for lane in 0..lane_count {
    sum.real[lane] = a.real[lane] + b.real[lane]
    sum.imaginary[lane] = a.imaginary[lane] + b.imaginary[lane]
    difference.real[lane] = a.real[lane] - b.real[lane]
    difference.imaginary[lane] = a.imaginary[lane] - b.imaginary[lane]
  }

  (sum, difference)
}

inline fn turned(a: Lanes, cos: F64, sin: F64) -> Lanes {
  var out = Lanes {}
  for lane in 0..lane_count {
    out.real[lane] = a.real[lane] * cos - a.imaginary[lane] * sin
    out.imaginary[lane] = a.real[lane] * sin + a.imaginary[lane] * cos
  }

  out
}
