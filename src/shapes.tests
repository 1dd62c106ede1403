import random

fn sketch(rows: [Str]) -> Mask {
  Mask.of(rows[0].size, rows.size, (x, y) => rows[y][x] == '#')
}

fn scattered(seed: Int) -> Mask {
  var rng = random.new(seed), marks = List<Bool>()
  (width, height, share) = (rng.between(1, 12), rng.between(1, 12), rng.float().powi(2))
  for _ in 0..width * height { marks.push(rng.chance(share)) }
  Mask { width, height, marks }
}

test "marks that touch at a corner are one part, even if they only meet further down" {
  found = parts(sketch(["#.#..#", "#.#...", ".#..##"]))
  expect found.map(part => (part.area(), part.span())) == [(5, 3), (1, 1), (2, 2)]
}

test "the parts make up the mask, and none touches another" (seed: u16) {
  mask = scattered(seed)
  found = parts(mask)
  expect mask_of(found, mask.width, mask.height) == mask
  for part in found {
    near = grown(mask_of([part], mask.width, mask.height), 1)
    expect found.count(other => other.any((x, y) => near.has(x, y))) == 1
  }
}

test "a mask grows by its reach on every side" {
  expect grown(sketch(["#....", ".....", "....#"]), 1) == sketch(["##...", "##.##", "...##"])
}

test "a hull takes in what lies between its parts" {
  mask = sketch(["..#....", ".......", "#...#..", ".......", "#...#..", "......."])
  hull = Hull.of(parts(mask), 7, 6)
  expect Mask.of(7, 6, (x, y) => hull.depth(x, y) >= 0)
    == sketch(["..#....", ".###...", "#####..", "#####..", "#####..", "......."])
  expect hull.area() == 19 and hull.depth(2, 2) == 2
}

test "a hull holds every mark" (seed: u16) {
  mask = scattered(seed)
  hull = Hull.of(parts(mask), mask.width, mask.height)
  expect not parts(mask).any(part => part.any((x, y) => hull.depth(x, y) < 0))
}
