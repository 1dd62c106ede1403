import ./vector { vector }

fn fit(x: Int, y: Int, mismatch: F64 = 0.0) -> Fit { Fit { step: vector(x, y), mismatch } }

expect basic_steps([]) == :empty

test "the shortest step wins, even if a longer one matches better" {
  fits = [fit(80, 0), fit(40, 90), fit(0, 90, 0.09), fit(40, 0, 0.09), fit(0, 180)]
  expect basic_steps(fits) == :plane(fit(40, 0, 0.09), fit(0, 90, 0.09))
}

test "a tie goes to one step, and the other comes second" {
  expect basic_steps([fit(20, 12), fit(-20, 12)]) == :plane(fit(20, 12), fit(-20, 12))
}

test "multiples that stray a little are still one line" {
  expect basic_steps([fit(400, 3), fit(40, 0), fit(80, 1)]) == :line(fit(40, 0))
}

test "short steps include those that the scan didn't show" {
  steps = short_steps(vector(200, 15), vector(-200, 15), terms: 6)
  expect steps.has(vector(0, 30)) and steps.has(vector(400, 0)) and not steps.has(vector(0, 60))
}
