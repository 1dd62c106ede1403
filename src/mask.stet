// Marks some of a picture's pixels, such as those that are kept.

import parallel

// An upright rectangle of whole pixels, placed by its top left one.
pub data Rectangle { left: Int, top: Int, width: Int, height: Int }

// The marks go row by row from the top left.
pub data Mask { width: Int, height: Int, marks: List<Bool> }
  where width > 0, height > 0, marks.size == width * height

pub inline fn Mask.of(width: Int, height: Int, is_marked: pure fn(Int, Int) -> Bool) -> Mask {
  var marks = List.filled(width * height, false)
  parallel.each_index(height, y => {
    for x, edit mark in marks.chunk(y, width) { mark = is_marked(x, y) }
  })

  Mask { width, height, marks }
}

pub fn Mask.row(self, y: Int) -> [Bool] { @marks[y * @width..(y + 1) * @width] }

pub inline fn Mask.has(self, x: Int, y: Int) -> Bool { @marks[y * @width + x] }

pub fn Mask.count(self) -> Int { @marks.count(mark => mark) }

pub fn Mask.row_counts(self) -> List<Int> {
  parallel.filled_by(@height, y => @row(y).count(mark => mark))
}

pub simd fn Mask.column_counts(self) -> List<Int> {
  var counts = List.filled(@width, 0)
  for y in 0..@height {
    for x, mark in @row(y) {
      counts[x] += if mark { 1 } else { 0 }
    }
  }

  counts
}

// Returns the marks that another mask of the same size has too.
pub fn Mask.within(self, other: Mask) -> Mask {
  Mask.of(@width, @height, (x, y) => @has(x, y) and other.has(x, y))
}

pub fn Mask.without(self, other: Mask) -> Mask {
  Mask.of(@width, @height, (x, y) => @has(x, y) and not other.has(x, y))
}

// Swaps left and right.
pub fn Mask.mirrored(self) -> Mask { Mask.of(@width, @height, (x, y) => @has(@width - 1 - x, y)) }

// Returns a mark for each window of `across` by `down` pixels that's wholly marked. The windows
// are `stride` pixels apart.
pub fn Mask.whole_windows(self, across: Int, down: Int, stride: Int) -> Mask {
  (width, height) = ((@width - across) / stride + 1, (@height - down) / stride + 1)
  var marks = List.filled(width * height, false)
  parallel.each_index(height, y => {
    line = @whole_columns(y * stride, down)
    var unbroken = 0, end = 0
    for x, edit mark in marks.chunk(y, width) {
      for is_whole in line[end..x * stride + across] {
        unbroken = if is_whole { unbroken + 1 } else { 0 }
      }

      end = x * stride + across
      mark = unbroken >= across
    }
  })

  Mask { width, height, marks }
}

simd fn Mask.whole_columns(self, top: Int, count: Int) -> List<Bool> {
  var line = List.filled(@width, true)
  for y in top..top + count {
    for x, mark in @row(y) { line[x] = line[x] and mark }
  }

  line
}
