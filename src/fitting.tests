import ./cloth { Cloth, gray, painted, printed, random_tile, tiled }
import ./smoothing
import ./tile { Grid }

fn fits_of(cloth: Cloth) -> List<Fit> {
  fitting_steps(
    Mismatches.of(smoothing.smooth(cloth.scan(), 100.0), cloth.width, cloth.height),
    0.1,
  )
}

fn whole_steps(cloth: Cloth) -> List<(Int, Int)> {
  fits_of(cloth).map(fit => (round_int(fit.step.x), round_int(fit.step.y))).sorted()
}

test "the steps that fit are those of the lattice that the scan shows twice" {
  cloth = tiled(random_tile(Grid { width: 20, height: 24, drop: 12 }), 84, 56)
  expect whole_steps(cloth) == [(-40, 24), (-20, 12), (0, 24), (20, 12), (40, 0), (40, 24)]
}

test "a fine print has each of its steps once, though they fill several batches" {
  steps = whole_steps(tiled(random_tile(Grid { width: 5, height: 5 }), 300, 300))
  expect steps.size == 61 * 30 + 30 and steps.size > descents_at_once
  expect Set.of(steps).size == steps.size and steps.all(((x, y)) => x % 5 == 0 and y % 5 == 0)
}

test "a step is found to a small part of a pixel, despite noise" {
  across = Vector { x: 17.3, y: 0.4 }
  fits = fits_of(printed(100, 40, across, vector(0, 30)).noisy(10.0))
  expect fits.any(fit => fit.step.minus(across).length() < 0.05)
}

test "a fine texture under a print that doesn't repeat isn't a step" {
  cloth = painted(96, 96, point => {
    glow = 150.0 * (-point.minus(vector(40, 50)).length().powi(2) / 1500.0).exp()
    gray(50.0 + glow + 40.0 * (point.x.sin() + point.y.sin()))
  })

  expect fits_of(cloth).is_empty()
}

test "noise has no steps" {
  expect fits_of(painted(60, 60, _ => gray(128.0)).noisy(40.0)).is_empty()
}
