// The shapes that a mask's marks make: their connected parts, and the convex hull around them.

import ./mask { Mask }

// The marks of one row from `left` up to `right`, which is left out.
pub data Run { y: Int, left: Int, right: Int }

// Marks that touch each other, if only at a corner. The runs go from the top down.
pub data Part { runs: List<Run> }

pub fn parts(mask: Mask) -> List<Part> {
  // Each run leads to an earlier one of its part, and the first leads to itself.
  var runs = List<Run>(), leaders = List<Int>(), above = 0
  for y in 0..mask.height {
    row_start = runs.size
    for run in runs_in(mask.row(y), y) {
      leaders.push(runs.size)
      while above < row_start and runs[above].right < run.left { above += 1 }
      for other in above..row_start {
        if runs[other].left > run.right { break }
        (a, b) = (first_of(edit leaders, other), first_of(edit leaders, runs.size))
        leaders[max(a, b)] = min(a, b)
      }

      runs.push(run)
    }

    above = row_start
  }

  var found = Map<Int, List<Run>>()
  for i, run in runs { found.get_or_insert(first_of(edit leaders, i), []).push(run) }
  found.map((_, own) => Part { runs: own })
}

fn runs_in(row: [Bool], y: Int) -> List<Run> {
  var runs = List<Run>(), right = 0
  while row[right..].find(true) is some(gap) {
    left = right + gap
    right = left + (row[left..].find(false) else row.size - left)
    runs.push(Run { y, left, right })
  }

  runs
}

// Finds the first run of a part, and shortens the way there for the next time.
fn first_of(edit leaders: [Int], run: Int) -> Int {
  var at = run
  while leaders[at] != at {
    leaders[at] = leaders[leaders[at]]
    at = leaders[at]
  }

  at
}

pub fn Part.area(self) -> Int { @runs.sum(run => run.right - run.left) }

pub fn Part.height(self) -> Int { @runs[@runs.size - 1].y + 1 - @runs[0].y }

// Returns its width or its height, whichever is greater.
pub fn Part.span(self) -> Int {
  var left = @runs[0].left, right = @runs[0].right
  for run in @runs { (left, right) = (min(left, run.left), max(right, run.right)) }
  max(right - left, @height())
}

pub fn Part.any(self, test: fn(Int, Int) -> Bool) -> Bool {
  for run in @runs {
    for x in run.left..run.right {
      if test(x, run.y) { return true }
    }
  }

  false
}

pub fn Part.count(self, test: fn(Int, Int) -> Bool) -> Int {
  var count = 0
  for run in @runs {
    for x in run.left..run.right {
      if test(x, run.y) { count += 1 }
    }
  }

  count
}

pub fn Part.max(self, level: fn(Int, Int) -> Int) -> Int {
  var most = Int.min_value()
  for run in @runs {
    for x in run.left..run.right { most = max(most, level(x, run.y)) }
  }

  most
}

pub fn mask_of(found: [Part], width: Int, height: Int) -> Mask {
  var marks = List.filled(width * height, false)
  for part in found {
    for run in part.runs {
      marks[run.y * width + run.left..run.y * width + run.right].fill(true)
    }
  }

  Mask { width, height, marks }
}

// Marks each pixel that has a mark within `reach` of it, across and down.
pub fn grown(mask: Mask, reach: Int) -> Mask {
  (width, height) = (mask.width + 2 * reach, mask.height + 2 * reach)
  var clear = List.filled(width * height, true)
  for y in 0..mask.height {
    for x, mark in mask.row(y) { clear[(y + reach) * width + x + reach] = not mark }
  }

  windows = Mask { width, height, marks: clear }.whole_windows(2 * reach + 1, 2 * reach + 1, 1)
  Mask { ..windows, marks: windows.marks.map(is_clear => not is_clear) }
}

// The first and the last place of a line that are in a shape.
pub data Ends { first: Int, last: Int }

// The smallest convex shape around some parts. A line that misses it has no ends.
pub data Hull { rows: List<Ends?>, columns: List<Ends?> }

pub fn Hull.of(found: [Part], width: Int, height: Int) -> Hull {
  var rows = List<Ends?>.filled(height, none), columns = List<Ends?>.filled(width, none)
  for part in found {
    for run in part.runs {
      for x in run.left..run.right {
        rows[run.y] = including(rows[run.y], x)
        columns[x] = including(columns[x], run.y)
      }
    }
  }

  Hull { rows: convex(rows), columns: convex(columns) }
}

inline fn including(ends: Ends?, place: Int) -> Ends {
  Ends { first, last } = ends else return Ends { first: place, last: place }
  Ends { first: min(first, place), last: max(last, place) }
}

fn convex(lines: [Ends?]) -> List<Ends?> {
  firsts = lower_envelope(lines.map(ends => ends?.first))
  lasts = lower_envelope(lines.map(ends => ends.map(found => -found.last)))
  List.filled_by(lines.size, i => Ends { first: try firsts[i], last: -(try lasts[i]) })
}

// Returns the highest convex curve that passes under the levels, rounded up.
fn lower_envelope(levels: [Int?]) -> List<Int?> {
  var corners = List<(Int, Int)>()
  for at, found in levels {
    level = found else continue
    while corners.last_items(2) is [(a, low_a), (b, low_b)]
        and (low_b - low_a) * (at - a) >= (level - low_a) * (b - a) {
      _ = corners.pop()
    }

    corners.push((at, level))
  }

  var curve = copy levels
  for i in 1..corners.size {
    ((a, low_a), (b, low_b)) = (corners[i - 1], corners[i])
    for at in a..b {
      curve[at] = low_a + ((low_b - low_a) * (at - a)).ceil_div(b - a)
    }
  }

  curve
}

// Returns how many pixels lie between this one and the hull's edge. It's below 0 outside.
pub inline fn Hull.depth(self, x: Int, y: Int) -> Int {
  row = @rows[y] else return -1
  column = @columns[x] else return -1
  min(min(x - row.first, row.last - x), min(y - column.first, column.last - y))
}

pub fn Hull.area(self) -> Int {
  @rows.sum(row => row.map(ends => ends.last + 1 - ends.first) else 0)
}
