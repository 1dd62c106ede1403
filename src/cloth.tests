// Makes scans of cloth whose repeats are known.

import math { tau }
import random
import ./mask { Mask }
import ./picture { Scan }
import ./tile { Grid, Rgb, Tile }
import ./vector { Vector, vector }

pub data Cloth { width: Int, height: Int, pixels: List<Rgb> }

pub fn Cloth.scan(self) -> Scan { Scan { width: @width, height: @height, pixels: @pixels } }

pub fn Cloth.scan_of(self, kept: Mask) -> Scan { Scan { ..@scan(), kept } }

pub fn gray(level: F64) -> Rgb {
  byte = u8(level.round().to_int_clamped(0, 255))
  Rgb { red: byte, green: byte, blue: byte }
}

pub const navy = Rgb { red: 25, green: 35, blue: 90 }
pub const cream = Rgb { red: 235, green: 226, blue: 205 }
pub const red = Rgb { red: 170, green: 30, blue: 40 }

// Returns the color of a pixel that's `depth` pixels inside a patch of ink, or outside if below 0.
pub fn inked(ground: Rgb, ink: Rgb, depth: F64) -> Rgb {
  cover = (depth + 0.5).clamp(0.0, 1.0)
  Rgb {
    red: mixed(ground.red, ink.red, cover),
    green: mixed(ground.green, ink.green, cover),
    blue: mixed(ground.blue, ink.blue, cover),
  }
}

fn mixed(from: u8, to: u8, share: F64) -> u8 { gray(F64(from) + share * (F64(to) - F64(from))).red }

// Returns how far a position is past the nearest multiple of a period.
pub fn past_nearest(position: F64, period: F64) -> F64 {
  position - period * (position / period).round()
}

pub fn drawn(edit rng: random.Rng, low: F64, high: F64) -> F64 { low + (high - low) * rng.float() }

// Scans a print that lies at a tilt, with weave, uneven light and noise.
pub fn scanned(width: Int, height: Int, degrees: F64, color: fn(Vector) -> Rgb) -> Cloth {
  painted(width, height, point => color(turned(point, -degrees)))
    .lit(point => 10.0 * (1.9 * point.x).sin() * (2.3 * point.y).sin() + 0.03 * (point.x - point.y))
    .noisy(5.0)
}

pub fn painted(width: Int, height: Int, color: fn(Vector) -> Rgb) -> Cloth {
  pixels = List.filled_by(width * height, i => color(vector(i % width, i / width)))
  Cloth { width, height, pixels }
}

pub fn random_tile(grid: Grid, seed: Int = 1) -> Tile {
  var rng = random.new(seed), pixels = List<Rgb>()
  for _ in 0..grid.width * grid.height {
    bytes = rng.bytes(3)
    pixels.push(Rgb { red: bytes[0], green: bytes[1], blue: bytes[2] })
  }

  Tile { grid, pixels }
}

pub fn tiled(tile: Tile, width: Int, height: Int) -> Cloth {
  Cloth { width, height, pixels: tile.render(0, 0, width, height) }
}

// Returns the color of a smooth print that repeats at exactly these two steps.
pub fn print_at(point: Vector, across: Vector, along: Vector) -> Rgb {
  area = across.cross(along)
  (u, v) = (tau * point.cross(along) / area, tau * across.cross(point) / area)
  Rgb {
    red: gray(128.0 + 60.0 * u.sin() + 40.0 * (2.0 * v + u).cos()).red,
    green: gray(128.0 + 60.0 * v.sin() + 40.0 * (2.0 * u - v).sin()).red,
    blue: gray(128.0 + 80.0 * (u + v).cos()).red,
  }
}

pub fn printed(width: Int, height: Int, across: Vector, along: Vector) -> Cloth {
  painted(width, height, point => print_at(point, across, along))
}

// Paints random colors over all that isn't kept.
pub fn Cloth.painted_outside(self, kept: Mask, seed: Int = 2) -> Cloth {
  scribble = random_tile(Grid { width: @width, height: @height }, seed).pixels
  pixels = List.filled_by(@pixels.size, i => if kept.marks[i] { @pixels[i] } else { scribble[i] })
  Cloth { ..self, pixels }
}

// Exchanges across and down.
pub fn Cloth.transposed(self) -> Cloth {
  pixels = List.filled_by(@pixels.size, i => @pixels[(i % @height) * @width + i / @height])
  Cloth { width: @height, height: @width, pixels }
}

// Adds the same amount to each channel of a pixel.
pub fn Cloth.lit(self, amount: fn(Vector) -> F64) -> Cloth {
  pixels = List.filled_by(@pixels.size, i => {
    (color, extra) = (@pixels[i], amount(vector(i % @width, i / @width)))
    Rgb {
      red: gray(F64(color.red) + extra).red,
      green: gray(F64(color.green) + extra).red,
      blue: gray(F64(color.blue) + extra).red,
    }
  })

  Cloth { ..self, pixels }
}

pub fn Cloth.noisy(self, deviation: F64) -> Cloth {
  var rng = random.new(7)
  @lit(_ => deviation * rng.normal())
}

// Adds a whole number from -4 to 4 to each pixel, or nothing with a seed of 0.
pub fn Cloth.grainy(self, seed: Int) -> Cloth {
  var rng = random.new(seed)
  if seed == 0 { self } else { @lit(_ => F64(rng.between(-4, 4))) }
}

// Turns a step clockwise.
pub fn turned(step: Vector, degrees: F64) -> Vector {
  (cos, sin) = (degrees.to_radians().cos(), degrees.to_radians().sin())
  Vector { x: step.x * cos - step.y * sin, y: step.x * sin + step.y * cos }
}

// Returns the largest difference in any channel of two pictures.
pub fn worst_difference(a: [Rgb], b: [Rgb]) -> Int {
  var worst = 0
  for i, color in a {
    for (p, q) in [(color.red, b[i].red), (color.green, b[i].green), (color.blue, b[i].blue)] {
      worst = max(worst, (Int(p) - Int(q)).abs())
    }
  }

  worst
}

// Returns the average red, green and blue.
pub fn mean_levels(pixels: [Rgb]) -> List<F64> {
  sums = [pixels.sum(p => Int(p.red)), pixels.sum(p => Int(p.green)), pixels.sum(p => Int(p.blue))]
  sums.map(sum => F64(sum) / F64(pixels.size))
}

// Returns whether a tile makes the same cloth as another, from some starting point.
pub fn is_same_cloth(tile: Tile, original: Tile) -> Bool {
  grid = original.grid
  if tile.grid != grid { return false }
  for i, color in original.pixels {
    if color != tile.pixels[0] { continue }
    cut = original.render(i % grid.width, i / grid.width, grid.width, grid.height)
    if cut == tile.pixels { return true }
  }

  false
}
