// Marks some of a picture's pixels, such as those that are kept.

import parallel

// An upright rectangle of whole pixels, placed by its top left one.
pub data Rectangle { left: Int, top: Int, width: Int, height: Int }

// The marks go row by row from the top left.
pub data Mask { width: Int, height: Int, marks: List<Bool> }
  where width > 0, height > 0, marks.size == width * height

pub inline fn Mask.of(width: Int, height: Int, is_marked: pure fn(Int, Int) -> Bool) -> Mask {
  var marks = List.filled(width * height, false)
  parallel.each_index(height, y => {
    for x, edit mark in marks.chunk(y, width) { mark = is_marked(x, y) }
  })

  Mask { width, height, marks }
}

pub fn Mask.row(self, y: Int) -> [Bool] { @marks[y * @width..(y + 1) * @width] }

pub inline fn Mask.has(self, x: Int, y: Int) -> Bool { @marks[y * @width + x] }

pub fn Mask.count(self) -> Int { @marks.count(mark => mark) }

// How many marks a row has.
pub spec fn Mask.in_row(self, y: Int) -> Int {
  claim 0 <= result <= @width

  if 0 <= y < @height { @marks[y * @width..(y + 1) * @width].count(mark => mark) } else { 0 }
}

// How many marks a column has in the first `rows`.
pub spec fn Mask.in_column(self, x: Int, rows: Int) -> Int {
  claim 0 <= result <= max(rows, 0)

  if rows <= 0 { return 0 }
  @in_column(x, rows - 1) + (if @marks.get((rows - 1) * @width + x) == true { 1 } else { 0 })
}

// The rectangle holds every mark, and has one on each of its sides.
pub spec fn Mask.is_framed_by(self, place: Rectangle) -> Bool {
  Rectangle { left, top, width, height } = place
  (every y in 0..@height {
    if @in_row(y) > 0 { top <= y < top + height }
  })
    and (every x in 0..@width {
      if @in_column(x, @height) > 0 { left <= x < left + width }
    })
    and 0 <= top < top + height <= @height
    and 0 <= left < left + width <= @width
    and @in_row(top) > 0
    and @in_row(top + height - 1) > 0
    and @in_column(left, @height) > 0
    and @in_column(left + width - 1, @height) > 0
}

pub fn Mask.row_counts(self) -> List<Int> {
  claim result.size == @height and every y in 0..@height { result[y] == @in_row(y) }

  parallel.filled_by(@height, y => @row(y).count(mark => mark))
}

pub simd fn Mask.column_counts(self) -> List<Int> {
  claim result.size == @width and every x in 0..@width { result[x] == @in_column(x, @height) }

  var counts = List.filled(@width, 0)
  for y in 0..@height {
    row = @row(y)
    counts = List.filled_by(@width, x => counts[x] + (if row[x] { 1 } else { 0 }))
  }

  counts
}

// Returns the marks that another mask of the same size has too.
pub fn Mask.within(self, other: Mask) -> Mask {
  Mask.of(@width, @height, (x, y) => @has(x, y) and other.has(x, y))
}

pub fn Mask.without(self, other: Mask) -> Mask {
  Mask.of(@width, @height, (x, y) => @has(x, y) and not other.has(x, y))
}

// Swaps left and right.
pub fn Mask.mirrored(self) -> Mask { Mask.of(@width, @height, (x, y) => @has(@width - 1 - x, y)) }

// Returns a mark for each window of `across` by `down` pixels that's wholly marked. The windows
// are `stride` pixels apart.
pub fn Mask.whole_windows(self, across: Int, down: Int, stride: Int) -> Mask {
  (width, height) = ((@width - across) / stride + 1, (@height - down) / stride + 1)
  var marks = List.filled(width * height, false)
  parallel.each_index(height, y => {
    line = @whole_columns(y * stride, down)
    var unbroken = 0, end = 0
    for x, edit mark in marks.chunk(y, width) {
      for is_whole in line[end..x * stride + across] {
        unbroken = if is_whole { unbroken + 1 } else { 0 }
      }

      end = x * stride + across
      mark = unbroken >= across
    }
  })

  Mask { width, height, marks }
}

simd fn Mask.whole_columns(self, top: Int, count: Int) -> List<Bool> {
  var line = List.filled(@width, true)
  for y in top..top + count {
    for x, mark in @row(y) { line[x] = line[x] and mark }
  }

  line
}
