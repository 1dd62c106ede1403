import ./tile { Rgb }

type Side = Int where 1 <= it <= 20

// Returns upright black and white lines.
fn lines(side: Int, period: Int) -> List<Rgb> {
  List.filled_by(side * side, i => {
    gray = if i % side % period < period / 2 { u8(0) } else { u8(255) }
    Rgb { red: gray, green: gray, blue: gray }
  })
}

fn contrast(picture: Picture) -> F32 {
  reds = picture.tones.map(tone => tone[0])
  (reds.max_by(red => red) else 0.0) - (reds.min_by(red => red) else 0.0)
}

test "plain cloth keeps its color, at any size" (width: Side, height: Side, color: Rgb) {
  pixels = List.filled(width * height, color)
  for tone in smooth(Scan { width, height, pixels }, 300.0).picture.tones {
    for channel in 0..3 {
      expect (tone[channel] - tone_of(color)[channel]).abs() < 0.001
    }
  }
}

test "threads vanish and the print stays" {
  threads = lines(600, 4)
  print = lines(600, 24)
  smoothed = smooth(Scan { width: 600, height: 600, pixels: print }, 300.0)
  expect smoothed.stride == 2
  expect contrast(smoothed.picture) > 240.0
  expect contrast(smooth(Scan { width: 600, height: 600, pixels: threads }, 300.0).picture) < 1.0
}

test "a tiny scan keeps its fine print" {
  pixels = lines(40, 4)
  expect contrast(smooth(Scan { width: 40, height: 40, pixels }, 300.0).picture) > 100.0
}
