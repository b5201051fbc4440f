// Fits the pot to a canvas of any shape. The scenery fills whatever is left over.
import ../pot/space { Vector, vector }

// This much always shows.
const middle = vector(space.width / 2.0, 72.0)
const least_width = 660.0
const least_height = 780.0

// The top of the stones on the lid, and the bottom of the trivet's feet.
const crown = -212.0
const foot = 388.0

// The band of the canvas that no words lie over, in pixels from its top.
pub data Clearing { top: F64, bottom: F64 }

// `corner` is the canvas's top left in the pot's units, and `zoom` is how many pixels each one
// takes.
pub data Camera { corner: Vector, size: Vector, zoom: F64 }

// The pot is in the middle, and moves or shrinks only as far as it must to be in the clearing.
pub fn Camera.new(width: F64, height: F64, clearing: Clearing) -> Camera {
  whole = min(width / least_width, height / least_height)
  zoom = min(whole, (clearing.bottom - clearing.top) / (foot - crown))
  size = vector(width, height) / zoom
  centered = middle - size / 2.0
  top = min(max(centered.y, foot - clearing.bottom / zoom), crown - clearing.top / zoom)
  Camera { corner: vector(centered.x, top), size, zoom }
}

pub fn Camera.point_at(self, x: F64, y: F64) -> Vector { @corner + vector(x, y) / @zoom }

pub fn Camera.far_corner(self) -> Vector { @corner + @size }
