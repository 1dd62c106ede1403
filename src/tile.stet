// A tile, and the endless cloth that copies of it make.

pub data Rgb { red: u8, green: u8, blue: u8 }

// A move in whole pixels, to the right and down.
pub data Step { x: Int, y: Int }

// How tiles are laid. Each column is `drop` lower than the one to its left, or else each row is
// `shift` further right than the one above it.
pub data Grid { width: Int, height: Int, drop: Int = 0, shift: Int = 0 }
  where 0 <= drop < height, 0 <= shift < width, drop == 0 or shift == 0

// The pixels go row by row from the top left.
pub data Tile { grid: Grid, pixels: List<Rgb> } where pixels.size == grid.width * grid.height

// The step from a tile to its neighbor on the right.
pub fn Grid.across(self) -> Step { Step { x: @width, y: @drop } }

// The step from a tile to its neighbor below.
pub fn Grid.along(self) -> Step { Step { x: @shift, y: @height } }

pub fn Grid.is_half_drop(self) -> Bool { @drop > 0 and is_half(@drop, @height) }

// Returns a drop that's half of a height. One that already counts as that is left as it is.
pub fn as_half(drop: Int, height: Int) -> Int {
  if is_half(drop, height) { drop } else { height / 2 }
}

// An odd height has no exact half, so the whole pixel on either side of it will do.
fn is_half(drop: Int, height: Int) -> Bool { (2 * drop - height).abs() <= 1 }

// Returns the point of the cloth at which one of its tiles starts.
pub fn Grid.corner(self, column: Int, row: Int) -> (Int, Int) {
  (
    column * @width + (row * @shift).floor_mod(@width),
    row * @height + (column * @drop).floor_mod(@height),
  )
}

// Returns the column and row of the tile that cover a point of the cloth.
pub fn Grid.locate(self, x: Int, y: Int) -> (Int, Int) {
  claim 0 <= result.0 < @width and 0 <= result.1 < @height
  claim if 0 <= x < @width and 0 <= y < @height { result == (x, y) }
  claim result.1 * @width + result.0 == index_at(self, x, y)

  if @shift == 0 {
    (x.floor_mod(@width), (y - x.floor_div(@width) * @drop).floor_mod(@height))
  } else {
    ((x - y.floor_div(@height) * @shift).floor_mod(@width), y.floor_mod(@height))
  }
}

// Returns the color at any point of the cloth, whose origin is a tile's top left corner.
pub fn Tile.at(self, x: Int, y: Int) -> Rgb {
  claim result == @pixels[index_at(@grid, x, y)]

  (column, row) = @grid.locate(x, y)
  @pixels[row * @grid.width + column]
}

// Returns a rectangle of the cloth, row by row.
pub fn Tile.render(self, left: Int, top: Int, width: Int, height: Int) -> List<Rgb> {
  require width > 0, height > 0
  claim result.size == width * height
  claim every y in 0..height {
    every x in 0..width {
      result[y * width + x] == @pixels[index_at(@grid, left + x, top + y)]
    }
  }

  List.filled_by(width * height, i => @at(left + i % width, top + i / width))
}

// Any two pixels of a picture that are one step apart have the same color.
pub spec fn repeats_at(pixels: [Rgb], width: Int, height: Int, step: Step) -> Bool {
  every y in 0..height - step.y {
    every x in 0..width - step.x {
      pixels[(y + step.y) * width + x + step.x] == pixels[y * width + x]
    }
  }
}

// Which of a tile's pixels covers a point of the cloth.
pub spec fn index_at(grid: Grid, x: Int, y: Int) -> Int {
  claim 0 <= result < grid.width * grid.height

  row = (y - x.floor_div(grid.width) * grid.drop).floor_mod(grid.height)
  column = (x - y.floor_div(grid.height) * grid.shift).floor_mod(grid.width)
  row * grid.width + column
}

// A picture of the cloth repeats at each of the grid's steps.
pub proof fn cloth_repeats(tile: Tile, pixels: [Rgb], width: Size, height: Size, step: Step) {
  require step == tile.grid.across() or step == tile.grid.along()
  require pixels.size == width * height
  require every y in 0..height {
    every x in 0..width {
      pixels[y * width + x] == tile.pixels[index_at(tile.grid, x, y)]
    }
  }

  claim repeats_at(pixels, width, height, step)

  prove every y in 0..height - step.y {
    every x in 0..width - step.x {
      pixels[(y + step.y) * width + x + step.x] == pixels[y * width + x]
    }
  } by {
    step_returns(tile.grid, step, x, y)
  }
}

// A step to a neighboring tile lands on the same pixel of it.
proof fn step_returns(grid: Grid, step: Step, x: Int, y: Int) {
  require step == grid.across() or step == grid.along()
  claim index_at(grid, x + step.x, y + step.y) == index_at(grid, x, y)

  one_more_period(y - x.floor_div(grid.width) * grid.drop, grid.height)
  one_more_period(x - y.floor_div(grid.height) * grid.shift, grid.width)
}

proof fn one_more_period(n: Int, period: Int) {
  require period > 0
  claim (n + period).floor_div(period) == n.floor_div(period) + 1
  claim (n + period).floor_mod(period) == n.floor_mod(period)
}
