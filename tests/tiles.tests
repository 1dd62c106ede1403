// Compares the tile of a flawed scan with the cloth that was scanned. Lengths are in pixels.

import fabric { Grid, Rgb, Tile, find_repeat, preview }
import random
import /src/cloth { cream, drawn, inked, navy, past_nearest, red, scanned }
import /src/vector { Vector, round_int, vector }

// A short swatch is a straight repeat that isn't shown twice in length.
table Swatch | drop: F64 | shift: F64 | has_length: Bool {
  straight   | 0.0       | 0.0        | true
  half_drop  | 0.5       | 0.0        | true
  third_drop | 0.3333    | 0.0        | true
  brick      | 0.0       | 0.39       | true
  stripes    | 0.0       | 0.0        | false
  short      | 0.0       | 0.0        | false
}

// A navy spot or stripe with a red one on its rim, so that a flipped tile differs.
type Print { swatch: Swatch, across: Vector, along: Vector, center: Vector, radius: F64 }

fn drawn_print(edit rng: random.Rng, swatch: Swatch) -> Print {
  (width, height) = (drawn(edit rng, 30.0, 44.0), drawn(edit rng, 30.0, 44.0))
  Print {
    swatch,
    across: Vector { x: width, y: swatch.drop * height },
    along: Vector { x: swatch.shift * width, y: height },
    center: Vector { x: drawn(edit rng, 0.0, width), y: drawn(edit rng, 0.0, height) },
    radius: 0.22 * min(width, height),
  }
}

fn Print.color(self, point: Vector) -> Rgb {
  from = point.minus(@center)
  (column, row) = ((from.x / @across.x).round(), (from.y / @along.y).round())
  x = past_nearest(from.x - row * @along.x, @across.x)
  y = if @swatch is :stripes { 0.0 } else { past_nearest(from.y - column * @across.y, @along.y) }
  offset = Vector { x, y }

  // The ink spreads over three pixels, so that being a tenth of one out of place changes little.
  rim = Vector { x: 0.8 * @radius, y: 0.3 * @radius }
  spot = inked(cream, navy, (@radius - offset.length()) / 3.0)
  inked(spot, red, (0.45 * @radius - offset.minus(rim).length()) / 3.0)
}

// Returns the tile of a scan with tilt, weave and noise, whose light changes by 30 levels each way.
fn Print.scanned_tile(self, edit rng: random.Rng) -> Tile {
  repeats_down = if @swatch is :short {
    drawn(edit rng, 1.5, 1.9)
  } else {
    drawn(edit rng, 2.6, 4.5)
  }

  width = round_int(drawn(edit rng, 2.6, 4.5) * @across.x)
  height = round_int(repeats_down * @along.y)

  // A short swatch has no second repeat to even out the light along it.
  light_down = if @swatch is :short { 0.0 } else { 30.0 }
  cloth = scanned(width, height, drawn(edit rng, -5.0, 5.0), point => @color(point)).lit(point => {
    light_down * (point.y / F64(height) - 0.5) - 30.0 * (point.x / F64(width) - 0.5)
  })

  find_repeat(width, height, cloth.pixels, 101.6).tile else panic("the scan repeats")
}

// Returns the color that a preview's pixel should have, given the point at its top left.
fn Print.true_color(self, grid: Grid, origin: Vector, x: Int, y: Int) -> Rgb {
  (across, along) = (vector(grid.width, grid.drop), vector(grid.shift, grid.height))
  columns = vector(x, y).cross(along) / across.cross(along)
  rows = across.cross(vector(x, y)) / across.cross(along)
  true_along = if @swatch.has_length { @along } else { along }
  @color(origin.plus(@across.times(columns)).plus(true_along.times(rows)))
}

// How many levels lighter one color is than another, in each channel.
type Excess = [F64; 3]

fn excess(a: Rgb, b: Rgb) -> Excess {
  [F64(a.red) - F64(b.red), F64(a.green) - F64(b.green), F64(a.blue) - F64(b.blue)]
}

// Returns the point of the cloth at the tile's top left, by trying ever finer moves.
fn Print.origin_of(self, tile: Tile) -> Vector {
  var best = vector(0, 0)
  for (pace, reach) in [(4.0, 6), (1.0, 3), (0.25, 3), (0.06, 3)] {
    side = 2 * reach + 1
    moves = List.filled_by(side * side, i => vector(i % side - reach, i / side - reach).times(pace))
    origins = moves.map(move => best.plus(move))
    best = origins.min_by(origin => @squared_error(tile, origin)) else panic("there are moves")
  }

  best
}

fn Print.squared_error(self, tile: Tile, origin: Vector) -> F64 {
  var sum = 0.0
  for y in 0..tile.grid.height by 2 {
    for x in 0..tile.grid.width by 2 {
      color = tile.pixels[y * tile.grid.width + x]
      sum += excess(color, @true_color(tile.grid, origin, x, y)).sum(level => level * level)
    }
  }

  sum
}

// A pixel of a preview. It's bare if the cloth has no ink on it or beside it.
type Pixel { error: Excess, is_bare: Bool }

// Compares a preview of two tiles each way with the flawless cloth, row by row. A short swatch's
// ends don't join, so its preview is one tile long.
fn Print.compared(self, tile: Tile) -> List<List<Pixel>> {
  width = 2 * tile.grid.width
  height = if @swatch is :short { tile.grid.height } else { 2 * tile.grid.height }
  (pixels, origin) = (preview(tile, width, height), @origin_of(tile))
  List.filled_by(height, y => {
    List.filled_by(width, x => {
      error = excess(pixels[y * width + x], @true_color(tile.grid, origin, x, y))
      is_bare = [(0, 0), (1, 0), (-1, 0), (0, 1), (0, -1)].all(((right, down)) => {
        @true_color(tile.grid, origin, x + right, y + down) == cream
      })

      Pixel { error, is_bare }
    })
  })
}

// Returns the largest jump in the bare ground's lightness, from any three lines to the next three.
// A seam could be anywhere, since the tile's corner is moved after the repeats are averaged.
fn worst_seam(lines: [List<Pixel>]) -> F64 {
  lightness = lines.map(line => {
    bare = line.filter(pixel => pixel.is_bare)
    if 3 * bare.size < line.size { return none }
    some(bare.sum(pixel => pixel.error.sum()) / F64(3 * bare.size))
  })

  var jumps = List<F64>()
  for i in 0..=lines.size - 6 {
    six = lightness[i..i + 6].filter_map(level => level)
    if six.size == 6 { jumps.push((six[..3].sum() - six[3..].sum()).abs() / 3.0) }
  }

  jumps.max() else panic("some of the cloth is bare")
}

fn columns_of(rows: [List<Pixel>]) -> List<List<Pixel>> {
  List.filled_by(rows[0].size, x => rows.map(row => row[x]))
}

test "the tile of a flawed scan looks like its cloth, and shows no joins" {
  var rng = random.new(each(0..15))
  print = drawn_print(edit rng, each(Swatch.all))
  tile = print.scanned_tile(edit rng)
  expect (F64(tile.grid.width) - print.across.x).abs() < 0.6
  if print.swatch.has_length { expect (F64(tile.grid.height) - print.along.y).abs() < 0.6 }

  rows = print.compared(tile)
  columns = columns_of(rows)
  errors = rows.flatten().flat_map(pixel => copy pixel.error[..])
  typical = (errors.sum(error => error * error) / F64(errors.size)).sqrt()

  // The scan itself is typically 13 levels off. Stripes and a short swatch average fewer repeats.
  expect typical < (if print.swatch.has_length { 3.5 } else { 6.0 })
  expect errors.all(error => error.abs() < 30.0)
  expect worst_seam(columns) < 3.0

  // A tilted scan shows a short swatch's unblended ends on one side only, so they take its light.
  ends = if print.swatch is :short { 3 } else { 0 }
  expect worst_seam(rows[ends..rows.size - ends]) < 3.0

  // The joins run over bare ground, except where they have to cross stripes.
  expect columns[0][..tile.grid.height].all(pixel => pixel.is_bare)
  if print.swatch.has_length {
    expect rows[0][..tile.grid.width].all(pixel => pixel.is_bare)
  }
}
