import ./cloth { gray, painted }
import ./tile { Rgb }
import ./vector { Vector, round_int }

type Side = Int where 1 <= it <= 20

// Returns upright black and white lines.
fn lines(side: Int, period: Int) -> List<Rgb> {
  List.filled_by(side * side, i => {
    gray = if i % side % period < period / 2 { u8(0) } else { u8(255) }
    Rgb { red: gray, green: gray, blue: gray }
  })
}

fn contrast(picture: Picture) -> F32 {
  reds = picture.tones.map(tone => tone[0])
  (reds.max_by(red => red) else 0.0) - (reds.min_by(red => red) else 0.0)
}

test "plain cloth keeps its color, at any size" (width: Side, height: Side, color: Rgb) {
  pixels = List.filled(width * height, color)
  for tone in smooth(Scan { width, height, pixels }, 300.0).picture.tones {
    for channel in 0..3 {
      expect (tone[channel] - tone_of(color)[channel]).abs() < 0.001
    }
  }
}

test "threads vanish and the print stays" {
  threads = lines(600, 4)
  print = lines(600, 24)
  smoothed = smooth(Scan { width: 600, height: 600, pixels: print }, 300.0)
  expect smoothed.stride == 2
  expect contrast(smoothed.picture) > 240.0
  expect contrast(smooth(Scan { width: 600, height: 600, pixels: threads }, 300.0).picture) < 1.0
}

test "a tiny scan keeps its fine print" {
  pixels = lines(40, 4)
  expect contrast(smooth(Scan { width: 40, height: 40, pixels }, 300.0).picture) > 100.0
}

test "kept cloth comes out plain, whatever is beside it and however it's lit" {
  kept = Mask.of(90, 120, (x, y) => x + y > 50 and not (30 <= x < 60 and 70 <= y < 80))
  cloth = painted(90, 120, point => {
    is_kept = kept.has(round_int(point.x), round_int(point.y))
    gray(if is_kept { 100.0 + 0.3 * point.x - 0.2 * point.y } else { 255.0 })
  })

  picture = smooth(cloth.scan_of(kept), 100.0).picture
  expect picture.kept_count() > 6000 and picture.variance() < 0.1
  expect picture.between(Vector { x: 42.5, y: 72.5 }) is none
  expect picture.between(Vector { x: 42.5, y: 52.5 }) is not none
}

test "a part of a scan is smoothed as coarsely as the whole would be" {
  part = painted(600, 600, _ => gray(128.0))
  expect smooth(part.scan(), 250.0).stride == 1
  expect smooth(Scan { ..part.scan(), whole_size: 2067 * 2923 }, 250.0).stride == 2
}
