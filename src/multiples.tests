import ./vector { vector }

test "a far multiple counts for more than a near one" {
  var multiples = Multiples(vector(10, 0))
  expect multiples.expected(3.0) == vector(30, 0)

  // The first says 10 across and the third 11, with nine times the weight.
  multiples.add(3.0, vector(33, 0))
  expect (multiples.step.x - 10.9).abs() < 1e-9 and multiples.step.y == 0.0
}
