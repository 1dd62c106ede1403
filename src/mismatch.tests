import ./cloth { Cloth, gray, painted, printed, random_tile, tiled }
import ./mask { Mask }
import ./tile { Grid, Rgb }
import ./vector { vector }

fn compared(cloth: Cloth) -> Mismatches {
  Mismatches.of(smoothing.smooth(cloth.scan(), 100.0), cloth.width, cloth.height)
}

test "a repeat matches, in either direction, and other shifts don't" {
  mismatches = compared(tiled(random_tile(Grid { width: 20, height: 16, drop: 5 }), 64, 48))
  for (x, y) in [(0, 0), (20, 5), (-20, -5), (-20, 11), (0, 16)] {
    expect mismatches.at(x, y) < 0.002
  }

  for (x, y) in [(20, -5), (20, 0), (10, 8)] { expect mismatches.at(x, y) > 0.7 }
}

test "a match can lie between pixels" {
  mismatches = compared(printed(48, 48, Vector { x: 10.5, y: 0.0 }, vector(0, 12)))
  expect mismatches.at(10, 0) > 0.03
  expect mismatches.between(Vector { x: 10.5, y: 0.0 }) < 0.005
}

test "uneven light isn't a difference, but another ground color is" {
  cloth = printed(48, 48, vector(12, 0), vector(0, 12))
  expect compared(cloth.lit(point => point.x - 24.0)).at(24, 0) < 0.002

  dots = painted(48, 48, point => gray(60.0 + 30.0 * (point.y / 2.0).sin()))
  expect compared(dots.lit(point => if point.x < 24.0 { 0.0 } else { 120.0 })).at(24, 0) > 0.5
}

test "each channel counts" {
  channel = each(0..3)
  cloth = painted(40, 40, point => {
    var levels = [u8(90); 3]
    levels[channel] = gray(128.0 + 100.0 * point.x.sin()).red
    Rgb { red: levels[0], green: levels[1], blue: levels[2] }
  })

  expect compared(cloth).at(3, 0) > 1.5 and compared(cloth).at(0, 3) < 0.002
}

test "plain cloth matches nothing" {
  expect compared(painted(32, 32, _ => gray(200.0))).at(each(0, 5), 3) > 0.99
}

test "what's left out is no difference, and its edges are no part of the print" {
  kept = Mask.of(64, 48, (x, y) => not (20 <= x < 40 and 10 <= y < 25))
  cloth = printed(64, 48, vector(12, 0), vector(0, 12))
    .lit(point => if 20.0 <= point.x < 40.0 and 10.0 <= point.y < 25.0 { 255.0 } else { 0.0 })
  mismatches = Mismatches.of(smoothing.smooth(cloth.scan_of(kept), 100.0), 64, 48)
  expect compared(cloth).at(12, 0) > 0.3
  expect mismatches.at(12, 0) < 0.002 and mismatches.at(-12, 12) < 0.002
  expect mismatches.at(6, 0) > 0.7
}
