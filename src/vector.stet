// A move in fractions of a pixel, to the right and down.
pub data Vector { x: F64, y: F64 }

pub fn vector(x: Int, y: Int) -> Vector { Vector { x: F64(x), y: F64(y) } }

pub fn Vector.plus(self, other: Vector) -> Vector { Vector { x: @x + other.x, y: @y + other.y } }

pub fn Vector.minus(self, other: Vector) -> Vector { Vector { x: @x - other.x, y: @y - other.y } }

pub fn Vector.times(self, factor: F64) -> Vector { Vector { x: @x * factor, y: @y * factor } }

pub fn Vector.dot(self, other: Vector) -> F64 { @x * other.x + @y * other.y }

// The area between two vectors. It's positive from one that points right to one that points down.
pub fn Vector.cross(self, other: Vector) -> F64 { @x * other.y - @y * other.x }

pub fn Vector.length(self) -> F64 { @dot(self).sqrt() }

// Returns whether two vectors differ by at most 5% of the first.
pub fn Vector.is_near(self, other: Vector) -> Bool { @minus(other).length() <= 0.05 * @length() }

// For a coordinate that's known to be near the scan.
pub fn floor_int(coordinate: F64) -> Int {
  coordinate.floor().to_int() else panic("a coordinate is near the scan")
}

pub fn round_int(coordinate: F64) -> Int { floor_int(coordinate + 0.5) }

// Swaps across and down, so that code for columns also serves for rows.
pub fn Vector.transposed(self) -> Vector { Vector { x: @y, y: @x } }
