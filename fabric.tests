import math { tau }
import random
import ./src/cloth {
  Cloth, cream, drawn, gray, inked, is_same_cloth, navy, painted, past_nearest, printed,
  random_tile, red, scanned, tiled, turned,
}
import ./src/vector { Vector, round_int, vector }
import ./tests/answers { found, has_sizes, measured, pixel_sizes }

type Side = Int where 10 <= it <= 24
type Tiny = Int where 1 <= it <= 24

// How many millimeters a size may be off.
const slack = 0.3

// At ten pixels to the millimeter.
fn found_finely(cloth: Cloth, tolerance: F64 = usual_tolerance) -> Repeat {
  found(cloth, [], tolerance, 254.0)
}

test "a straight repeat is measured, and its tile comes back exactly" (width: Side, height: Side) {
  original = random_tile(Grid { width, height })
  repeat = found_finely(tiled(original, 50, 48))
  expect pixel_sizes(repeat) == (width, height) and repeat.layout == :straight
  expect 0.0 <= repeat.mismatch < 0.01
  expect repeat.tile is some(tile) and is_same_cloth(tile, original)
}

test "a tiny scan of just two repeats is measured exactly" {
  grid = each(
    Grid { width: 3, height: 3 },
    Grid { width: 8, height: 7 },
    Grid { width: 6, height: 10, drop: 5 },
    Grid { width: 9, height: 12, drop: 6 },
  )

  original = random_tile(grid, each(1..6))
  repeat = found_finely(tiled(original, 2 * grid.width, 2 * grid.height))
  expect pixel_sizes(repeat) == (grid.width, grid.height)
  expect repeat.tile is some(tile) and is_same_cloth(tile, original)
}

test "each layout is told apart" {
  (grid, layout) = each(
    (Grid { width: 24, height: 30, drop: 15 }, Layout.half_drop),
    (Grid { width: 24, height: 31, drop: 15 }, Layout.half_drop),
    (Grid { width: 24, height: 30, drop: 10 }, Layout.other_drop),
    (Grid { width: 38, height: 30, shift: 14 }, Layout.brick),
  )

  original = random_tile(grid)
  repeat = found_finely(tiled(original, 100, 90))
  expect repeat.layout == layout
  expect repeat.across?.step == grid.across() and repeat.along?.step == grid.along()
  expect repeat.tile is some(tile) and is_same_cloth(tile, original)
}

test "a tilted, noisy, unevenly lit half-drop is measured in millimeters" {
  across = turned(Vector { x: 33.4, y: 20.6 }, 3.0)
  along = turned(Vector { x: 0.0, y: 41.2 }, 3.0)
  repeat =
    found_finely(printed(120, 130, across, along).lit(point => 0.2 * point.y - 13.0).noisy(12.0))
  expect pixel_sizes(repeat) == (33, 41) and repeat.layout == :half_drop
  expect repeat.across is some(width) and (width.millimeters - 3.34).abs() < 0.01
  expect repeat.along is some(height) and (height.millimeters - 4.12).abs() < 0.01
  expect (repeat.tilt_degrees - 3.0).abs() < 0.1
}

test "millimeters keep the fraction of a pixel, at any scale" {
  dots_per_inch = each(1.0, 72.0, 300.0, 2400.0, 1e12)
  (cloth, across, along) = each(
    (printed(90, 100, Vector { x: 21.4, y: 0.0 }, Vector { x: 0.0, y: 30.6 }), 21.4, 30.6),
    (printed(90, 100, Vector { x: 21.6, y: 15.2 }, Vector { x: 0.0, y: 30.4 }), 21.6, 30.4),
    (printed(120, 100, Vector { x: 38.4, y: 0.0 }, Vector { x: 14.0, y: 29.6 }), 38.4, 29.6),
    // A scan that's too short for a second step, and tilted stripes. Neither has a length.
    (
      printed(90, 50, turned(Vector { x: 21.4, y: 0.0 }, 5.0), turned(vector(0, 70), 5.0)),
      21.4,
      0.0,
    ),
    (striped(17.4, 7.0), 17.4, 0.0),
  )

  per_millimeter = dots_per_inch / 25.4
  upright = measured(cloth, dots_per_inch: dots_per_inch)
  level = measured(cloth.transposed(), dots_per_inch: dots_per_inch)
  expect (per_millimeter * (upright.across?.millimeters else 0.0) - across).abs() < 0.05
  expect (per_millimeter * (upright.along?.millimeters else 0.0) - along).abs() < 0.05
  if upright.layout is not :half_drop {
    expect (per_millimeter * (level.along?.millimeters else 0.0) - across).abs() < 0.05
    expect (per_millimeter * (level.across?.millimeters else 0.0) - along).abs() < 0.05
  }
}

test "two repeats are enough, and a pixel less isn't" {
  original = random_tile(Grid { width: 30, height: 26 })
  expect pixel_sizes(found_finely(tiled(original, 60, 52))) == (30, 26)
  expect pixel_sizes(found_finely(tiled(original, 59, 52))) == (none, 26)
  expect pixel_sizes(found_finely(tiled(original, 60, 51))) == (30, none)
  expect pixel_sizes(found_finely(tiled(original, 59, 51))) == (none, none)
  expect pixel_sizes(found_finely(tiled(original, 90, 20))) == (30, none)
  expect found_finely(tiled(original, 45, 40)) == Repeat {}
}

test "half of a drop isn't taken for the repeat along a short scan" {
  repeat = found_finely(tiled(random_tile(Grid { width: 20, height: 40, drop: 20 }), 100, 60))
  expect pixel_sizes(repeat) == (20, none) and repeat.layout == :unknown

  flat = Grid { width: 60, height: 12, drop: 6 }
  expect found_finely(tiled(random_tile(flat), 130, 20)).tile?.grid == flat
}

test "the smallest repeat within tolerance is chosen" {
  // Every second repeat has a mark.
  cloth = printed(120, 60, vector(20, 0), vector(0, 20))
    .lit(point => if point.x % 40.0 < 6.0 and point.y % 20.0 < 6.0 { 60.0 } else { 0.0 })
  expect pixel_sizes(found_finely(cloth)) == (20, 20)
  expect pixel_sizes(found_finely(cloth, 0.01)) == (40, 20)
}

// Returns stripes that are turned clockwise from upright.
fn striped(period: F64, degrees: F64) -> Cloth {
  normal = turned(vector(1, 0), degrees)
  painted(90, 80, point => {
    angle = tau * point.dot(normal) / period
    gray(128.0 + 70.0 * angle.sin() + 40.0 * (3.0 * angle).cos())
  })
}

test "stripes are measured across themselves only" {
  (degrees, noise) = (each(0.0, 2.0, -7.0), each(0.0, 10.0))
  upright = found_finely(striped(17.0, degrees).noisy(noise))
  level = found_finely(striped(17.0, 90.0 + degrees).noisy(noise))
  expect pixel_sizes(upright) == (17, none) and pixel_sizes(level) == (none, 17)
  for repeat in [upright, level] {
    expect repeat.layout == :stripes and (repeat.tilt_degrees - degrees).abs() < 0.5
  }
}

test "a tile of stripes comes back exactly" {
  line = random_tile(Grid { width: 13, height: 1 })
  original = Tile { grid: Grid { width: 13, height: 13 }, pixels: line.render(0, 0, 13, 13) }
  expect found_finely(tiled(line, 60, 50)).tile is some(tile) and is_same_cloth(tile, original)
}

test "slanted stripes repeat in both directions" {
  expect pixel_sizes(found_finely(striped(15.0, 30.0))) == (17, 30)
  expect pixel_sizes(found_finely(striped(15.0, -45.0))) == (21, 21)
  expect pixel_sizes(found_finely(striped(15.0, 15.0))) == (16, none)
}

test "a narrow scan of slanted stripes is measured in the direction that it shows twice" {
  normal = turned(vector(1, 0), 30.0)
  cloth = painted(30, 120, point => gray(128.0 + 100.0 * (tau * point.dot(normal) / 20.0).sin()))
  expect pixel_sizes(found_finely(cloth)) == (none, 40)
    and pixel_sizes(found_finely(cloth.transposed())) == (40, none)
}

test "stripes that aren't shown twice get nothing" {
  expect found_finely(striped(50.0, 0.0)) == Repeat {}
}

// Returns whether these are stripes, measured across themselves only.
fn is_stripes(repeat: Repeat, across: F64?, along: F64?) -> Bool {
  has_sizes(repeat, across, along, slack) and repeat.layout is :stripes | :unknown
}

// Returns soft stripes that stray to each side in a sine wave. The lengths are in pixels.
fn waved(period: F64, stray: F64, wave: F64, lean: F64) -> Cloth {
  painted(400, 1000, point => {
    x = point.x + lean * point.y + stray * (tau * point.y / wave).sin()
    gray(128.0 + 100.0 * (tau * x / period).sin())
  })
}

test "stripes that waver get no length, whichever way they lie" {
  cloth = waved(16.5, stray: 2.0, wave: 700.0, lean: 0.03)
  expect is_stripes(measured(cloth), 4.1, none)
  expect is_stripes(measured(cloth.transposed()), none, 4.1)
}

test "stripes of several widths and leans waver without getting a length" {
  period = each(12.5, 14.3, 16.5, 17.7, 20.5)
  cloth = waved(period, stray: each(2.0, 3.0), wave: 700.0, lean: each(0.0, 0.03, 0.06))
  expect is_stripes(measured(cloth), period / 4.0, none)
}

test "stripes that are printed wavy keep their length" {
  repeat = measured(waved(40.0, stray: 12.0, wave: 200.0, lean: 0.0))
  expect has_sizes(repeat, 10.0, 50.0, slack) and repeat.layout == :straight
}

// How stripes stray to each side, in pixels.
type Wave { stray: F64, length: F64, phase: F64 }

fn drawn_wave(edit rng: random.Rng, strays: (F64, F64), lengths: (F64, F64)) -> Wave {
  stray = drawn(edit rng, strays.0, strays.1)
  length = drawn(edit rng, lengths.0, lengths.1)
  Wave { stray, length, phase: drawn(edit rng, 0.0, tau) }
}

// Scans navy stripes, 60 by 150 mm at 101.6 dots per inch. `cover` is their share of the cloth.
fn bent_stripes(period: F64, cover: F64, waves: [Wave], degrees: F64) -> Cloth {
  scanned(240, 600, degrees, point => {
    x = point.x + waves.sum(wave => wave.stray * (tau * point.y / wave.length + wave.phase).sin())
    inked(cream, navy, cover * period / 2.0 - past_nearest(x, period).abs())
  })
}

test "plain stripes get their own size across and none along, however they waver" {
  var rng = random.new(each(0..90))
  waves: List<Wave> = match rng.below(3) {
    // A slow bend, a slight ripple that the scan shows twice, and an uneven waver.
    0 => [drawn_wave(edit rng, (0.5, 3.0), (310.0, 1200.0))]
    1 => [drawn_wave(edit rng, (0.5, 2.0), (220.0, 300.0))]
    else => List.filled_by(3, _ => drawn_wave(edit rng, (0.2, 0.7), (200.0, 900.0)))
  }

  period = drawn(edit rng, 10.0, 30.0)
  cover = drawn(edit rng, 0.25, 0.6)
  cloth = bent_stripes(period, cover, waves, drawn(edit rng, -4.0, 4.0))
  expect is_stripes(measured(cloth), period / 4.0, none)
  expect is_stripes(measured(cloth.transposed()), none, period / 4.0)
}

test "any printed wave that's shown twice keeps its length" {
  var rng = random.new(each(0..40))
  wave = drawn_wave(edit rng, (4.0, 14.0), (40.0, 280.0))
  period = drawn(edit rng, 12.0, 40.0)
  repeat = measured(bent_stripes(period, 0.5, [wave], drawn(edit rng, -4.0, 4.0)))
  expect has_sizes(repeat, period / 4.0, wave.length / 4.0, slack) and repeat.layout == :straight
}

test "slanted stripes with weave and noise are a straight repeat" {
  degrees = F64(each(30..60))
  repeat =
    measured(bent_stripes(20.3, 0.4, [Wave { stray: 0.5, length: 500.0, phase: 0.0 }], degrees))
  (cos, sin) = (degrees.to_radians().cos(), degrees.to_radians().sin())
  expect has_sizes(repeat, 20.3 / cos / 4.0, 20.3 / sin / 4.0, slack) and repeat.layout == :straight
}

test "slanted stripes that waver measure the same as straight ones" {
  (degrees, period) = (each(35.0, 45.0, -55.0), each(12.3, 16.0))
  cloth = bent_stripes(period, 0.5, [Wave { stray: 2.0, length: 400.0, phase: 0.0 }], degrees)
  (cos, sin) = (degrees.to_radians().cos(), degrees.to_radians().sin().abs())
  expect has_sizes(measured(cloth), period / cos / 4.0, period / sin / 4.0, slack)
}

// Returns a red spot that repeats every 120 by 160 pixels, on stripes that repeat every 20.
fn spotted(radius: Int, drop: Int) -> Cloth {
  painted(500, 700, point => {
    (x, y) = (round_int(point.x), round_int(point.y))
    (right, down) = (x % 120 - 60, (y - drop * (x / 120)).floor_mod(160) - 80)
    is_spot = right * right + down * down <= radius * radius
    if is_spot { red } else if x % 20 < 10 { navy } else { cream }
  })
}

fn is_spotted_ground(repeat: Repeat) -> Bool {
  has_sizes(repeat, 8.0, none, slack) and repeat.layout == :stripes
}

fn is_spotted_whole(repeat: Repeat, drop: Int) -> Bool {
  has_sizes(repeat, 48.0, 64.0, slack)
    and repeat.layout == (if drop == 0 { Layout.straight } else { Layout.half_drop })
    and repeat.across?.step == Step { x: 120, y: drop }
    and repeat.along?.step == Step { x: 0, y: 160 }
    and repeat.tilt_degrees.abs() < 0.01
}

test "a spot of any size on stripes gets the stripes' repeat or the whole print's" {
  (radius, drop) = (each(8..=31), each(0, 80))
  repeat = measured(spotted(radius, drop), dots_per_inch: 63.5)
  expect is_spotted_ground(repeat) or is_spotted_whole(repeat, drop)
  if radius <= 16 { expect is_spotted_ground(repeat) }
  if radius >= 22 { expect is_spotted_whole(repeat, drop) }
}

test "a spot on level stripes gets the same sizes, exchanged" {
  cloth = spotted(each(8..=31), 0)
  (upright, level) =
    (measured(cloth, dots_per_inch: 63.5), measured(cloth.transposed(), dots_per_inch: 63.5))
  expect has_sizes(level, none, 8.0, slack) or has_sizes(level, 64.0, 48.0, slack)
  expect pixel_sizes(level) == (pixel_sizes(upright).1, pixel_sizes(upright).0)
    and level.layout == upright.layout
}

test "the tolerance chooses between the stripes and the whole print" {
  drop = each(0, 80)
  expect is_spotted_whole(measured(spotted(19, drop), 0.02, dots_per_inch: 63.5), drop)
  expect is_spotted_ground(measured(spotted(19, drop), 0.3, dots_per_inch: 63.5))
}

type Ground = stripes | dots | checks

// A red flower on a navy ground, in pixels. With no petals it's a spot.
type Flowered {
  ground: Ground,
  period: F64,
  width: F64,
  height: F64,
  is_dropped: Bool,
  radius: F64,
  petals: F64,
}

// The flower's size ranges from well within the usual tolerance to well outside it.
fn drawn_flowers(edit rng: random.Rng, ground: Ground) -> Flowered {
  period = drawn(edit rng, 9.0, 18.0)
  width = period * F64(rng.between(3, 7))
  height = period * F64(2 * rng.between(2, 4))
  radius = (drawn(edit rng, 0.005, 0.03) * width * height).sqrt()
  petals = if rng.chance(0.5) { 0.0 } else { 6.0 }
  Flowered { ground, period, width, height, is_dropped: rng.chance(0.5), radius, petals }
}

fn Flowered.color(self, point: Vector) -> Rgb {
  in_ground = Vector { x: past_nearest(point.x, @period), y: past_nearest(point.y, @period) }
  distance = match @ground {
    :stripes => in_ground.x.abs()
    :dots => in_ground.length()
    :checks => min(in_ground.x.abs(), in_ground.y.abs())
  }

  drop = if @is_dropped { (point.x / @width - 0.4).round() * @height / 2.0 } else { 0.0 }
  offset = Vector {
    x: past_nearest(point.x - 0.4 * @width, @width),
    y: past_nearest(point.y - 0.3 * @height - drop, @height),
  }

  edge = @radius * (0.6 + 0.4 * (@petals * offset.y.atan2(offset.x) / 2.0).cos().abs())
  inked(inked(cream, navy, @period / 4.0 - distance), red, edge - offset.length())
}

// Measures a scan at 63.5 dots per inch, which shows this many repeats each way.
fn Flowered.measured(self, repeats: Vector, degrees: F64) -> Repeat {
  (width, height) = (round_int(repeats.x * @width), round_int(repeats.y * @height))
  measured(scanned(width, height, degrees, point => @color(point)), dots_per_inch: 63.5)
}

fn Flowered.is_ground(self, repeat: Repeat) -> Bool {
  if @ground is :stripes { return is_stripes(repeat, 0.4 * @period, none) }
  has_sizes(repeat, 0.4 * @period, 0.4 * @period, slack) and repeat.layout == :straight
}

fn Flowered.is_whole(self, repeat: Repeat) -> Bool {
  layout = if @is_dropped { Layout.half_drop } else { Layout.straight }
  has_sizes(repeat, 0.4 * @width, 0.4 * @height, slack) and repeat.layout == layout
}

test "any motif on a regular ground gets the ground's repeat or the whole print's" {
  var rng = random.new(each(0..60))
  print = drawn_flowers(edit rng, each(Ground.all))
  repeats = Vector { x: drawn(edit rng, 2.2, 4.5), y: drawn(edit rng, 2.2, 4.5) }
  repeat = print.measured(repeats, drawn(edit rng, -3.0, 3.0))
  expect print.is_ground(repeat) or print.is_whole(repeat)
  expect 0.0 <= repeat.mismatch <= usual_tolerance
}

test "a motif that isn't shown twice in length gets no length but its ground's" {
  var rng = random.new(each(0..40))
  print = Flowered { ..drawn_flowers(edit rng, each(Ground.all)), is_dropped: false }
  repeats = Vector { x: drawn(edit rng, 2.2, 4.5), y: drawn(edit rng, 1.3, 1.95) }
  repeat = print.measured(repeats, drawn(edit rng, -3.0, 3.0))
  expect print.is_ground(repeat) or has_sizes(repeat, 0.4 * print.width, none, slack)
}

test "stripes with every third one lighter measure one stripe or three, and never two" {
  lighter = F64(each(40..80))
  cloth = painted(200, 80, point => if point.x % 12.5 < 6.0 { navy } else { cream })
    .lit(point => if point.x % 37.5 < 6.0 { lighter } else { 0.0 })
  repeat = measured(cloth, dots_per_inch: 63.5)
  expect is_stripes(repeat, 5.0, none) or is_stripes(repeat, 15.0, none)
}

test "a coarse weave doesn't change the size of a soft print" {
  cloth = painted(300, 300, point => {
    weave = (0.9 * point.x).sin() * (0.8 * point.y).sin()
    print = (tau * point.x / 140.0).sin() + (tau * point.y / 140.0).sin()
    gray(128.0 + 50.0 * weave + 25.0 * print)
  })

  // The threads pull the match by up to half of their own spacing.
  repeat = found_finely(cloth)
  expect repeat.across is some(across) and (across.step.x - 140).abs() <= 4
  expect repeat.along is some(along) and (along.step.y - 140).abs() <= 4
}

test "cloth with no repeat gets nothing" {
  cloth = each(
    painted(60, 60, _ => gray(90.0)),
    painted(60, 60, _ => gray(90.0)).noisy(30.0),
    painted(60, 60, point => gray(40.0 + 2.3 * point.x + 0.7 * point.y)),
    painted(60, 60, point => gray(if point.x < 30.0 { 0.0 } else { 255.0 })),
    painted(60, 60, point => gray(4.0 * point.minus(vector(30, 30)).length())),
  )

  expect found_finely(cloth) == Repeat {}
}

test "any small scan gets an answer" (
  width: Tiny,
  height: Tiny,
  period: Tiny,
  seed: u8,
  tolerance: u8,
) {
  cloth = tiled(random_tile(Grid { width: period, height: 1 + seed % 9 }, seed), width, height)
  _ = found_finely(cloth, (F64(tolerance) + 0.5) / 256.0)
}

test "any two waves get an answer, at any scale and tolerance" {
  var rng = random.new(each(0..300))
  width = rng.between(1, [5, 90, 90][rng.below(3)])
  height = rng.between(1, [5, 90, 90][rng.below(3)])
  waves = List.filled_by(2, _ => {
    Vector { x: drawn(edit rng, -1.5, 1.5), y: drawn(edit rng, -1.5, 1.5) }.times(rng.float())
  })

  (bold, faint) = (200.0 * rng.float(), 200.0 * rng.float().powi(3))
  cloth = painted(width, height, point => {
    gray(128.0 + bold * point.dot(waves[0]).sin() + faint * point.dot(waves[1]).sin())
  }).noisy(30.0 * rng.float().powi(4))

  tolerance = [1e-300, 0.001, 0.03, 0.1, 0.3, 0.7, 0.999999][rng.below(7)]
  repeat = measured(cloth, tolerance, dots_per_inch: [1.0, 100.0, F64.max_value()][rng.below(3)])
  expect 0.0 <= repeat.mismatch <= tolerance and repeat.tilt_degrees.is_finite()
  for measurement in [repeat.across, repeat.along].filter_map(side => side) {
    expect measurement.millimeters > 0.0 and measurement.millimeters.is_finite()
  }
}

test "bad arguments are refused" {
  pixels = List.filled(6, gray(0.0))
  (width, height) = each((0, 0), (-2, -3), (2, 2), (Int.max_value(), 2))
  expect find_repeat(width, height, pixels, 300.0) fails :bad_size
  expect find_repeat(2, 3, pixels, each(0.0, -300.0, F64.infinity(), 0.0 / 0.0)) fails :bad_scale
  expect find_repeat(2, 3, pixels, 300.0, each(0.0, 1.0, 0.0 / 0.0)) fails :bad_tolerance
}

// Returns a tile whose pixels are numbered from 0, in their red.
fn numbered(grid: Grid) -> Tile {
  pixels = List.filled_by(grid.width * grid.height, i => Rgb { red: u8(i), green: 0, blue: 0 })
  Tile { grid, pixels }
}

fn preview_rows(grid: Grid, width: Int, height: Int) -> List<Text> {
  digits = preview(numbered(grid), width, height).map(pixel => "{pixel.red}")
  digits.chunks(width).map(row => row.join(""))
}

test "a straight preview lays tiles side by side" {
  expect preview_rows(Grid { width: 2, height: 2 }, 5, 3) == ["01010", "23232", "01010"]
}

test "a drop lowers each column" {
  expect preview_rows(Grid { width: 2, height: 3, drop: 1 }, 5, 3) == ["01452", "23014", "45230"]
}

test "a shift moves each row to the right" {
  expect preview_rows(Grid { width: 3, height: 1, shift: 1 }, 4, 3) == ["0120", "2012", "1201"]
}

test "a preview needs a size" {
  tile = numbered(Grid { width: 2, height: 2 })
  expect preview(tile, each(0, -1, Int.max_value()), 4) fails :bad_size
  expect preview(tile, 4, each(0, -1)) fails :bad_size
}
