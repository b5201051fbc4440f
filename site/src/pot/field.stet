// A number that varies across the water, such as its temperature. It's kept at the nodes of a grid,
// whose outermost nodes lie on the surface, the walls and the floor.
import math
import ./space { Vector, vector }

pub const spacing = 8.0
pub const columns = 57
pub const rows = 31
pub const nodes = columns * rows

// The nodes are in rows, from the surface down.
pub data Field { values: List<F64> } where values.size == nodes

pub fn Field.new(value: F64) -> Field { Field { values: List.filled(nodes, value) } }

pub fn node(column: Int, row: Int) -> Int {
  require 0 <= column < columns, 0 <= row < rows

  row * columns + column
}

pub fn position(column: Int, row: Int) -> Vector {
  vector(F64(column) * spacing, F64(row) * spacing)
}

// The nearest node that has a neighbor on every side.
pub fn inner_node_near(point: Vector) -> Int {
  claim columns <= result < nodes - columns

  column = (point.x / spacing + 0.5).to_int_clamped(1, columns - 2)
  row = (point.y / spacing + 0.5).to_int_clamped(1, rows - 2)
  node(column, row)
}

pub fn Field.mean(self) -> F64 { math.sum(@values) / F64(nodes) }

// Blends the four nodes round a point. A point outside the water reads the nearest edge.
pub fn Field.at(self, point: Vector) -> F64 {
  x = (point.x / spacing).clamp(0.0, F64(columns - 1))
  y = (point.y / spacing).clamp(0.0, F64(rows - 1))
  column = x.to_int_clamped(0, columns - 2)
  row = y.to_int_clamped(0, rows - 2)
  i = node(column, row)
  upper = blend(@values[i], @values[i + 1], x - F64(column))
  lower = blend(@values[i + columns], @values[i + columns + 1], x - F64(column))
  blend(upper, lower, y - F64(row))
}

// Each node moves a share of the way to the mean of its neighbors. The total stays the same.
pub fn Field.smoothed(self, share: F64) -> Field {
  var smooth = Field(0.0)
  for row in 0..rows {
    for column in 0..columns {
      beside =
        @values[node(max(column - 1, 0), row)] + @values[node(min(column + 1, columns - 1), row)]
      stacked =
        @values[node(column, max(row - 1, 0))] + @values[node(column, min(row + 1, rows - 1))]
      i = node(column, row)
      smooth.values[i] = blend(@values[i], (beside + stacked) / 4.0, share)
    }
  }

  smooth
}

fn blend(from: F64, to: F64, share: F64) -> F64 { from + (to - from) * share }
