// Multiplies a picture by each shifted copy of itself, all at once, by Fourier transforms.

import parallel
import ./fft { Lanes, Plan, lane_count }
import ./mask { Mask }
import ./picture { Picture }

// The sums of red, green and blue, and then of all their squares.
pub type Sums = [F64; 4]

// Each strip has a row in each lane, or else a column.
type Strips = List<List<Lanes>>

// Returns, for each shift, the sum of the products of the channels that it lays on each other.
// The shift (x, y) is at `[y][reach_x + x]`, for x within `reach_x` of 0, and y up to `reach_y`.
pub fn products(picture: Picture, reach_x: Int, reach_y: Int) -> List<List<F64>> {
  // The padding keeps a shifted copy from wrapping around onto the other side.
  across = Plan(picture.width + reach_x)
  down = Plan(picture.height + reach_y)

  planes = color_spectra(picture, across)
  columns = parallel.filled_by(
    across.size / lane_count,
    group => correlate_columns(planes, down, group, reach_y),
  )

  scale = 1.0 / (F64(across.size) * F64(down.size))
  bands = parallel.filled_by((reach_y + 1).ceil_div(lane_count), group => {
    var items = transposed(columns, group, across.size)
    across.inverse(edit items)
    List.filled_by(lane_count, lane => {
      List.filled_by(
        2 * reach_x + 1,
        i => items[(i - reach_x).floor_mod(across.size)].real[lane] * scale,
      )
    })
  })

  var rows = bands.flatten()
  rows.truncate(reach_y + 1)
  rows
}

// Returns a score for each shift, placed as in `products`, by the pairs of kept pixels that it lays
// on each other. `score` is given their count, the sums of each side, and the sum of their
// products.
pub fn kept_scores<T: Plain>(
  picture: Picture,
  kept: Mask,
  reach_x: Int,
  reach_y: Int,
  score: pure fn(F64, Sums, Sums, F64) -> T,
) -> List<List<T>> {
  across = Plan(picture.width + reach_x)
  down = Plan(picture.height + reach_y)

  // A tone that isn't kept is 0, so a plane's correlation with the mask is its sum over the pairs.
  colors = color_spectra(picture, across)
  squares = row_spectra(picture, across, (x, y) => {
    (0.0, picture.row(y)[x].sum(level => F64(level).powi(2)))
  })

  marks = row_spectra(picture, across, (x, y) => (if kept.has(x, y) { 1.0 } else { 0.0 }, 0.0))
  columns = parallel.filled_by(across.size / lane_count, group => {
    correlate_kept_columns(colors, squares, marks, down, group, reach_y)
  })

  scale = 1.0 / (F64(across.size) * F64(down.size))
  bands = parallel.filled_by((reach_y + 1).ceil_div(lane_count), group => {
    parts = List.filled_by(6, part => {
      var items = transposed(columns, 6 * group + part, across.size)
      across.inverse(edit items)
      items
    })

    List.filled_by(lane_count, lane => {
      List.filled_by(2 * reach_x + 1, i => {
        (ahead, back) = ((i - reach_x).floor_mod(across.size), (reach_x - i).floor_mod(across.size))

        // The colors add to the count too, but by as much as they take from the opposite shift's.
        count = (parts[0][ahead].imaginary[lane] + parts[3][back].imaginary[lane]) / 2.0
        score(
          (count * scale).round(),
          sums_in(parts[4][back], parts[5][back], lane, scale),
          sums_in(parts[1][ahead], parts[2][ahead], lane, scale),
          parts[0][ahead].real[lane] * scale,
        )
      })
    })
  })

  var rows = bands.flatten()
  rows.truncate(reach_y + 1)
  rows
}

inline fn sums_in(first: Lanes, second: Lanes, lane: Int, scale: F64) -> Sums {
  [
    first.real[lane] * scale,
    first.imaginary[lane] * scale,
    second.real[lane] * scale,
    second.imaginary[lane] * scale,
  ]
}

// Returns six parts for each group of shifts down: the products with the counts, the two halves of
// the sums, and then the same three for the opposite shifts.
simd fn correlate_kept_columns(
  colors: [Strips],
  squares: Strips,
  marks: Strips,
  plan: Plan,
  group: Int,
  reach: Int,
) -> List<Lanes> {
  var first = spectrum(colors[0], plan, group), second = spectrum(colors[1], plan, group)
  var power = spectrum(marks, plan, group)
  for i, square in spectrum(squares, plan, group) {
    (red_green, blue, mark) = (first[i], second[i], power[i])
    for lane in 0..lane_count {
      power[i].real[lane] = norm(red_green, lane) + norm(blue, lane)
      power[i].imaginary[lane] = norm(mark, lane)
      second[i].real[lane] += square.real[lane]
      second[i].imaginary[lane] += square.imaginary[lane]
    }

    first[i] = times_conjugate(first[i], mark)
    second[i] = times_conjugate(second[i], mark)
  }

  var planes = [power, first, second], parts = List<Lanes>()
  for edit items in planes { plan.inverse(edit items) }
  for top in 0..=reach by lane_count {
    for sign in [1, -1] {
      for items in planes {
        for y in top..top + lane_count { parts.push(items[(sign * y).floor_mod(plan.size)]) }
      }
    }
  }

  parts
}

inline fn norm(item: Lanes, lane: Int) -> F64 {
  item.real[lane] * item.real[lane] + item.imaginary[lane] * item.imaginary[lane]
}

inline fn times_conjugate(a: Lanes, b: Lanes) -> Lanes {
  var out = Lanes {}
  for lane in 0..lane_count {
    out.real[lane] = a.real[lane] * b.real[lane] + a.imaginary[lane] * b.imaginary[lane]
    out.imaginary[lane] = a.imaginary[lane] * b.real[lane] - a.real[lane] * b.imaginary[lane]
  }

  out
}

// The real part of a complex correlation is the sum of those of its two parts, so red and green
// share one transform.
fn color_spectra(picture: Picture, plan: Plan) -> [Strips; 2] {
  [
    row_spectra(picture, plan, (x, y) => (F64(picture.row(y)[x][0]), F64(picture.row(y)[x][1]))),
    row_spectra(picture, plan, (x, y) => (F64(picture.row(y)[x][2]), 0.0)),
  ]
}

// Transforms each row of a plane, which has a complex number for each pixel.
fn row_spectra(picture: Picture, plan: Plan, plane: pure fn(Int, Int) -> (F64, F64)) -> Strips {
  parallel.filled_by(picture.height.ceil_div(lane_count), group => {
    var items = List.filled(plan.size, Lanes {})
    for lane in 0..min(lane_count, picture.height - group * lane_count) {
      for x in 0..picture.width {
        (real, imaginary) = plane(x, group * lane_count + lane)
        items[x].real[lane] = real
        items[x].imaginary[lane] = imaginary
      }
    }

    plan.forward(edit items)
    items
  })
}

// Correlates one group of the spectra's columns with itself, and adds up the planes.
fn correlate_columns(planes: [Strips], plan: Plan, group: Int, reach: Int) -> List<Lanes> {
  var power = List.filled(plan.size, Lanes {})
  for strips in planes {
    for i, item in spectrum(strips, plan, group) {
      for lane in 0..lane_count { power[i].real[lane] += norm(item, lane) }
    }
  }

  plan.inverse(edit power)
  copy power[..(reach + 1).round_up(lane_count)]
}

// Finishes the transform of one group of a plane's columns.
fn spectrum(strips: Strips, plan: Plan, group: Int) -> List<Lanes> {
  var items = transposed(strips, group, plan.size)
  plan.forward(edit items)
  items
}

// Returns a strip that crosses the others at one group of their items, padded with zeros to `size`.
fn transposed(strips: [List<Lanes>], group: Int, size: Int) -> List<Lanes> {
  var items = List.filled(size, Lanes {})
  for i, strip in strips {
    for to in 0..lane_count {
      item = strip[group * lane_count + to]
      for from in 0..lane_count {
        items[i * lane_count + from].real[to] = item.real[from]
        items[i * lane_count + from].imaginary[to] = item.imaginary[from]
      }
    }
  }

  items
}
