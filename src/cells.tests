import ./cloth { cream, gray, navy, painted }
import ./vector { Vector, vector }

fn corner_seed(cells: Cells) -> Seed {
  cells.seed(List.filled_by(7, x => (x, 0))) else panic("there are places")
}

test "a plain color is followed through noise and uneven light, even where it's clipped" {
  lid = each(gray(250.0), gray(20.0), gray(128.0))
  cloth = painted(400, 560, point => {
    if 100.0 <= point.x < 300.0 and 200.0 <= point.y < 400.0 { navy } else { lid }
  })

  (noise, is_steady) = (each(0.0, 5.0), each(true, false))
  scan = cloth
    .lit(point => {
      place = Vector { x: point.x / 200.0 - 1.0, y: point.y / 280.0 - 1.0 }
      if is_steady { 30.0 * place.x - 10.0 * place.y } else { -10.0 * place.dot(place) }
    })
    .noisy(noise)
  cells = Cells.of(scan.scan(), 101.6)
  like = cells.like(corner_seed(cells))
  patch = Mask.of(200, 280, (x, y) => like.has(x, y) and 50 <= x < 150 and 100 <= y < 200)
  expect patch.count() == 0 and like.count() > 200 * 280 - 100 * 100 - 20
}

test "a speck doesn't change a seed, and a pale ground isn't taken for it" {
  cloth = painted(200, 200, point => {
    if point.minus(vector(6, 0)).length() < 2.0 {
      navy
    } else if point.y < 100.0 {
      gray(250.0)
    } else {
      cream
    }
  })

  cells = Cells.of(cloth.scan(), 101.6)
  like = cells.like(corner_seed(cells))
  expect like.has(50, 49) and not like.has(3, 0) and not like.row(50).has(true)
}

test "a cell is the mean of its kept pixels alone" {
  kept = Mask.of(9, 5, (x, _) => x >= 3)
  cloth = painted(9, 5, _ => cream).painted_outside(kept)
  cells = Cells.of(cloth.scan_of(kept), 101.6)
  expect cells.kept.row(2) == [false, true, true, true, true]
  expect cells.like(try cells.seed([(4, 2)])) == cells.kept
  expect cells.within(2.75) == 5
}
