// Multiplies a picture by each shifted copy of itself, all at once, by Fourier transforms.

import parallel
import ./fft { Lanes, Plan, lane_count }
import ./picture { Picture }

// Returns, for each shift, the sum of the products of the channels that it lays on each other.
// The shift (x, y) is at `[y][reach_x + x]`, for x within `reach_x` of 0, and y up to `reach_y`.
pub fn products(picture: Picture, reach_x: Int, reach_y: Int) -> List<List<F64>> {
  // The padding keeps a shifted copy from wrapping around onto the other side.
  across = Plan(picture.width + reach_x)
  down = Plan(picture.height + reach_y)

  // The real part of a complex correlation is the sum of those of its two parts, so red and green
  // share one transform.
  planes = [row_spectra(picture, across, 0, 1), row_spectra(picture, across, 2, none)]
  columns = parallel.filled_by(
    across.size / lane_count,
    group => correlate_columns(planes, down, group, reach_y),
  )

  scale = 1.0 / (F64(across.size) * F64(down.size))
  bands = parallel.filled_by((reach_y + 1).ceil_div(lane_count), group => {
    var items = transposed(columns, group, across.size)
    across.inverse(edit items)
    List.filled_by(lane_count, lane => {
      List.filled_by(
        2 * reach_x + 1,
        i => items[(i - reach_x).floor_mod(across.size)].real[lane] * scale,
      )
    })
  })

  var rows = bands.flatten()
  rows.truncate(reach_y + 1)
  rows
}

// Transforms each row of one or two channels. Each strip of the result has a row in each lane.
fn row_spectra(picture: Picture, plan: Plan, real: Int, imaginary: Int?) -> List<List<Lanes>> {
  parallel.filled_by(picture.height.ceil_div(lane_count), group => {
    var items = List.filled(plan.size, Lanes {})
    for lane in 0..min(lane_count, picture.height - group * lane_count) {
      for x, tone in picture.row(group * lane_count + lane) {
        items[x].real[lane] = tone[real]
        if imaginary is some(channel) { items[x].imaginary[lane] = tone[channel] }
      }
    }

    plan.forward(edit items)
    items
  })
}

// Correlates one group of the spectra's columns with itself, and adds up the planes.
fn correlate_columns(
  planes: [List<List<Lanes>>],
  plan: Plan,
  group: Int,
  reach: Int,
) -> List<Lanes> {
  var power = List.filled(plan.size, Lanes {})
  for strips in planes {
    var items = transposed(strips, group, plan.size)
    plan.forward(edit items)
    for i, item in items {
      for lane in 0..lane_count {
        (real, imaginary) = (item.real[lane], item.imaginary[lane])
        power[i].real[lane] += real * real + imaginary * imaginary
      }
    }
  }

  plan.inverse(edit power)
  copy power[..(reach + 1).round_up(lane_count)]
}

// Returns a strip that crosses the others at one group of their items, padded with zeros to `size`.
fn transposed(strips: [List<Lanes>], group: Int, size: Int) -> List<Lanes> {
  var items = List.filled(size, Lanes {})
  for i, strip in strips {
    for to in 0..lane_count {
      item = strip[group * lane_count + to]
      for from in 0..lane_count {
        items[i * lane_count + from].real[to] = item.real[from]
        items[i * lane_count + from].imaginary[to] = item.imaginary[from]
      }
    }
  }

  items
}
