// Returns a tile whose pixels are numbered from 0, in their red.
fn numbered(grid: Grid) -> Tile {
  pixels = List.filled_by(grid.width * grid.height, i => Rgb { red: u8(i), green: 0, blue: 0 })
  Tile { grid, pixels }
}

fn preview_rows(grid: Grid, width: Int, height: Int) -> List<Text> {
  digits = preview(numbered(grid), width, height).map(pixel => "{pixel.red}")
  digits.chunks(width).map(row => row.join(""))
}

test "a straight preview lays tiles side by side" {
  expect preview_rows(Grid { width: 2, height: 2 }, 5, 3) == ["01010", "23232", "01010"]
}

test "a drop lowers each column" {
  expect preview_rows(Grid { width: 2, height: 3, drop: 1 }, 5, 3) == ["01452", "23014", "45230"]
}

test "a shift moves each row to the right" {
  expect preview_rows(Grid { width: 3, height: 1, shift: 1 }, 4, 3) == ["0120", "2012", "1201"]
}

test "a preview needs a size" {
  tile = numbered(Grid { width: 2, height: 2 })
  expect preview(tile, each(0, -1, Int.max_value()), 4) fails :bad_size
  expect preview(tile, 4, each(0, -1)) fails :bad_size
}
