import random
import ./cloth { drawn, turned }
import ./fitting { Fit }
import ./vector { vector }

type Side = Int where 4 <= it <= 300

const scan_extent = Vector { x: 1000.0, y: 800.0 }

fn framed(first: Vector, second: Vector) -> Frame {
  found = Lattice.plane(Fit { step: first, mismatch: 0.0 }, Fit { step: second, mismatch: 0.0 })
  Frame.of(found, scan_extent) else panic("two steps always have a frame")
}

fn framed_line(step: Vector) -> Frame? { Frame.of(:line(Fit { step, mismatch: 0.0 }), scan_extent) }

test "a straight repeat keeps its size when it's tilted" (width: Side, height: Side) {
  degrees = each(0.0, 1.5, -4.0, 10.0)
  frame = framed(turned(vector(0, -height), degrees), turned(vector(width, 0), degrees))
  expect frame.grid == Grid { width, height }
  expect (frame.tilt_degrees() - degrees).abs() < 0.05
}

test "a half-drop is laid in columns, however narrow or flat" (width: Side, half: Side) {
  degrees = each(0.0, 1.5, -4.0, 10.0)
  frame = framed(turned(vector(width, half), degrees), turned(vector(-width, half), degrees))
  expect frame.grid == Grid { width, height: 2 * half, drop: half }
}

test "a tilted third or quarter drop isn't taken for a slanted print" {
  (width, drop, degrees) = (each(20, 45, 70, 150), each(30, 40), each(-7.5, -4.0, 5.0, 9.0))
  frame = framed(turned(vector(0, 120), degrees), turned(vector(width, drop), degrees))
  expect frame.grid == Grid { width, height: 120, drop }
}

test "other drops are kept" {
  (width, drop) = (each(20, 150), each(18, 30, 33, 60))
  expect framed(vector(0, 90), vector(width, drop)).grid == Grid { width, height: 90, drop }
}

test "bricks are laid in rows only if no step goes straight along the cloth" {
  expect framed(vector(90, 0), vector(45, 40)).grid == Grid { width: 45, height: 80, drop: 40 }
  expect framed(vector(90, 0), vector(30, 40)).grid == Grid { width: 30, height: 120, drop: 40 }
  expect framed(vector(100, 0), vector(37, 80)).grid == Grid { width: 100, height: 80, shift: 37 }
}

test "cloth that's a little out of square is squared" {
  expect framed(vector(100, each(-2, 2)), vector(0, 80)).grid == Grid { width: 100, height: 80 }
  expect framed(vector(100, 42), vector(0, 80)).grid == Grid { width: 100, height: 80, drop: 40 }
}

// Frames columns whose weft falls by `slope` of the way that it goes across.
fn framed_columns(width: F64, height: F64, drop: F64, slope: F64, degrees: F64) -> Frame {
  across = Vector { x: width, y: drop + slope * width }
  framed(turned(across, degrees), turned(Vector { x: 0.0, y: height }, degrees))
}

fn Frame.has_own(self, width: F64, height: F64, degrees: F64) -> Bool {
  (@across.size - width).abs() < 0.01
    and (@along.size - height).abs() < 0.01
    and (@tilt_degrees() - degrees).abs() < 0.2
}

// Draws either limit as often as all that's between them.
fn drawn_to_limits(edit rng: random.Rng, low: F64, high: F64) -> F64 {
  [low, high, drawn(edit rng, low, high)][rng.below(3)]
}

test "any common layout keeps its sizes at any slight slope and tilt" {
  share = each(0.0, 0.5, 1.0 / 3.0, 2.0 / 3.0, 0.25, 0.75)
  var rng = random.new(1)
  for _ in 0..2000 {
    width = drawn(edit rng, 30.0, 300.0)
    height = width * drawn_to_limits(edit rng, 0.15, 10.0)
    slope = drawn_to_limits(edit rng, -0.025, 0.025)
    degrees = drawn_to_limits(edit rng, -5.0, 5.0)
    frame = framed_columns(width, height, share * height, slope, degrees)
    expect frame.has_own(width, height, degrees) and frame.grid.shift == 0
    if share == 0.0 { expect frame.grid.drop == 0 }
    if share == 0.5 { expect (2 * frame.grid.drop - frame.grid.height).abs() <= 1 }
  }
}

test "any drop of a fifth to an eighth keeps its sizes on square cloth within 3° of straight" {
  (count, rises) = (F64(each(5..=8)), each(false, true))
  var rng = random.new(1)
  for _ in 0..2000 {
    width = drawn(edit rng, 20.0, 300.0)
    height = width * drawn_to_limits(edit rng, 0.5, 40.0)
    drop = if rises { height - height / count } else { height / count }
    degrees = drawn_to_limits(edit rng, -3.0, 3.0)
    frame = framed_columns(width, height, drop, 0.0, degrees)
    expect frame.has_own(width, height, degrees) and frame.grid.shift == 0 and frame.grid.drop > 0
  }
}

test "the grid's steps lead to the print's" (x: i8, y: i8, other_x: i8, other_y: i8) {
  (first, second) = (vector(x, y), vector(other_x, other_y))
  area = first.cross(second).abs()
  if area == 0.0 { return }

  frame = framed(first, second)
  expect (frame.across.step.cross(frame.along.step) - area).abs() < 1e-6
  (right, down) = frame.pixel_steps()
  for step in [frame.grid.across(), frame.grid.along()] {
    moved = right.times(F64(step.x)).plus(down.times(F64(step.y)))
    for count in [moved.cross(first) / area, moved.cross(second) / area] {
      expect (count - count.round()).abs() < 1e-6
    }
  }
}

test "one step makes a strip as long as the scan, unless it's slanted" {
  expect framed_line(vector(-40, 0))?.grid == Grid { width: 40, height: 800 }
  expect framed_line(vector(0, 40))?.grid == Grid { width: 1000, height: 40 }
  expect framed_line(vector(0, 40))?.across.run == :never_repeats
  expect framed_line(vector(40, 20)) is none
}
