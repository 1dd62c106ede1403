// What the tests of whole swatches share. Lengths are in pixels, four to the millimeter.

import fabric { Rectangle, Repeat, Rgb, find_repeat }
import /src/cloth { Cloth, cream, navy, painted, red, turned }
import /src/vector { Vector }

pub const white = Rgb { red: 250, green: 250, blue: 250 }
pub const black = Rgb { red: 20, green: 20, blue: 20 }
pub const gold = Rgb { red: 230, green: 160, blue: 20 }
pub const mustard = Rgb { red: 215, green: 165, blue: 40 }

pub fn box(left: Int, top: Int, width: Int, height: Int) -> Rectangle {
  Rectangle { left, top, width, height }
}

pub fn is_in(point: Vector, area: Rectangle) -> Bool {
  0.0 <= point.x - F64(area.left) < F64(area.width)
    and 0.0 <= point.y - F64(area.top) < F64(area.height)
}

// A straight repeat of 60 by 50 mm.
pub fn check(point: Vector) -> Rgb {
  if phase(point.y, 200.0) < 60.0 {
    navy
  } else if phase(point.x, 240.0) < 120.0 {
    red
  } else {
    cream
  }
}

pub fn phase(position: F64, period: F64) -> F64 { position - period * (position / period).floor() }

// Gives each pixel the color at its middle, on cloth that's turned about the scan's top left.
pub fn sampled(width: Int, height: Int, degrees: F64, print: fn(Vector) -> Rgb) -> Cloth {
  painted(width, height, point => print(turned(point.plus(Vector { x: 0.5, y: 0.5 }), -degrees)))
}

// Scans the same cloth on A4 at 300 dots per inch, with noise unless the seed is 0.
pub fn on_a4(degrees: F64, seed: Int, uncropped: Bool, print: fn(Vector) -> Rgb) -> Repeat {
  cloth = sampled(2480, 3508, degrees, point => print(point.times(101.6 / 300.0))).grainy(seed)
  find_repeat(cloth.width, cloth.height, cloth.pixels, 300.0, uncropped: uncropped)
}

pub const usual_swatch = box(160, 240, 480, 640)

// Scans the whole bed.
pub fn on_lid(swatch: Rectangle, lid: Rgb, print: fn(Vector) -> Rgb) -> Cloth {
  painted(800, 1120, point => if is_in(point, swatch) { print(point) } else { lid })
}

// Returns whether the kept cloth is inside a swatch, and within `slack` of each of its edges.
pub fn is_kept_of(repeat: Repeat, swatch: Rectangle, slack: Int = 12) -> Bool {
  kept = repeat.cloth else return false
  (left, top) = (kept.left - swatch.left, kept.top - swatch.top)
  losses = [left, top, swatch.width - kept.width - left, swatch.height - kept.height - top]
  losses.all(loss => 0 <= loss <= slack)
}

// Returns whether there's a tile, and it has no color but these.
pub fn is_tile_of(repeat: Repeat, colors: [Rgb]) -> Bool {
  repeat.tile is some(tile) and tile.pixels.all(color => colors.has(color))
}
