// How the tests ask for an answer, and how they read one.

import fabric { Layout, Rectangle, Repeat, find_repeat, usual_tolerance }
import /src/cloth { Cloth }

// Four pixels to the millimeter.
const usual_scale = 101.6

// Converts a length in a scan at the usual scale.
pub fn millimeters(pixels: F64) -> F64 { pixels / 4.0 }

pub fn found(
  cloth: Cloth,
  boxes: [Rectangle] = [],
  tolerance: F64 = usual_tolerance,
  dots_per_inch: F64 = usual_scale,
) -> Repeat {
  find_repeat(cloth.width, cloth.height, cloth.pixels, dots_per_inch, tolerance, boxes)
}

// Leaves out the tile, which would fill the report of a failed test.
pub fn measured(
  cloth: Cloth,
  tolerance: F64 = usual_tolerance,
  dots_per_inch: F64 = usual_scale,
) -> Repeat {
  Repeat { ..found(cloth, [], tolerance, dots_per_inch), tile: none }
}

pub fn uncropped(cloth: Cloth, boxes: [Rectangle] = []) -> Repeat {
  find_repeat(cloth.width, cloth.height, cloth.pixels, usual_scale, boxes: boxes, uncropped: true)
}

// Returns the sizes across and along, in whole pixels.
pub fn pixel_sizes(repeat: Repeat) -> (Int?, Int?) { (repeat.across?.step.x, repeat.along?.step.y) }

// Returns whether each measurement is within `slack` of its size, or is absent as the size is. All
// three are in millimeters.
pub fn has_sizes(repeat: Repeat, across: F64?, along: F64?, slack: F64) -> Bool {
  [(repeat.across, across), (repeat.along, along)].all(((measurement, wanted)) => {
    size = wanted else return measurement is none
    measurement is some(own) and (own.millimeters - size).abs() <= slack
  })
}

// The millimeters across and along, each to one decimal, and the layout. Any doubt follows them.
pub fn told(repeat: Repeat) -> Text {
  own = summary(repeat.across?.millimeters, repeat.along?.millimeters, repeat.layout)
  doubt = repeat.doubt else return own
  "{own}, or {summary(doubt.across_millimeters, doubt.along_millimeters, doubt.layout)}"
}

fn summary(across: F64?, along: F64?, layout: Layout) -> Text {
  sizes = [across, along].map(size => size.map(length => length.to_fixed(1)) else "-")
  "{sizes.join(" x ")} {layout}"
}

// The steps across and along.
pub fn steps(repeat: Repeat) -> Text {
  [repeat.across, repeat.along]
    .map(side => side.map(size => "({size.step.x},{size.step.y})") else "-")
    .join(" ")
}
