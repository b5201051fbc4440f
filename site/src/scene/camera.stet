// Fits the pot to a canvas of any shape. The scenery fills whatever is left over.
import ../pot/space { Vector, vector }

// This much always shows.
const middle = vector(space.width / 2.0, 72.0)
const least_width = 660.0
const least_height = 780.0

// `corner` is the canvas's top left in the pot's units, and `zoom` is how many pixels each one
// takes.
pub data Camera { corner: Vector, size: Vector, zoom: F64 }

pub fn Camera.new(width: F64, height: F64) -> Camera {
  zoom = min(width / least_width, height / least_height)
  size = vector(width, height) / zoom
  Camera { corner: middle - size / 2.0, size, zoom }
}

pub fn Camera.point_at(self, x: F64, y: F64) -> Vector { @corner + vector(x, y) / @zoom }

pub fn Camera.far_corner(self) -> Vector { @corner + @size }

expect Camera(1320.0, 780.0).point_at(660.0, 390.0) == middle
expect Camera(1320.0, 780.0).point_at(0.0, 0.0) == vector(-436.0, -318.0)
expect Camera(330.0, 500.0).point_at(330.0, 250.0) == vector(554.0, 72.0)
