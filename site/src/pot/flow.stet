// How the water moves. The flow is kept as its spin, and the velocities are worked out from that
// through a stream function. So the water can only go round: it never piles up or leaves the pot.
import ./field { Field, columns, node, rows, spacing }
import ./space { Vector, tick, vector }

// How fast water gains speed for each degree that it's warmer than the water beside it.
const buoyancy = 14.0

// The share of its spin that the water keeps after a tick.
const spin_kept = 0.995
const fastest_spin = 40.0

// Each tick starts from the last one's stream function, so a few sweeps are enough to catch up.
const sweeps = 10
const over_relaxation = 1.8

pub type Flow { spin: Field, stream: Field, rightward: Field, downward: Field }

pub fn Flow.new() -> Flow {
  Flow { spin: Field(0.0), stream: Field(0.0), rightward: Field(0.0), downward: Field(0.0) }
}

pub fn Flow.at(self, point: Vector) -> Vector { vector(@rightward.at(point), @downward.at(point)) }

// Gives the water at a point some more velocity, which makes an eddy on each side of it.
pub fn Flow.push(edit self, point: Vector, velocity: Vector) {
  i = field.inner_node_near(point)
  curl = velocity / (2.0 * spacing)
  @spin.values[i - 1] += curl.y
  @spin.values[i + 1] -= curl.y
  @spin.values[i - columns] -= curl.x
  @spin.values[i + columns] += curl.x
}

// A field as it is after drifting with the water for a tick.
pub fn Flow.carried(self, before: Field) -> Field {
  var after = Field(0.0)
  for row in 0..rows {
    for column in 0..columns {
      i = node(column, row)
      travel = vector(@rightward.values[i], @downward.values[i]) * tick
      after.values[i] = before.at(field.position(column, row) - travel)
    }
  }

  after
}

pub fn Flow.advance(edit self, temperatures: Field) {
  @spin_up(temperatures)
  for _ in 0..sweeps { @relax_stream() }
  @find_velocities()
}

// Water turns where it's warmer on one side than on the other. It slips freely along the edges.
fn Flow.spin_up(edit self, temperatures: Field) {
  carried = @carried(@spin)
  @spin = Field(0.0)
  for row in 1..rows - 1 {
    for column in 1..columns - 1 {
      i = node(column, row)
      slope = (temperatures.values[i + 1] - temperatures.values[i - 1]) / (2.0 * spacing)
      spin = carried.values[i] * spin_kept - buoyancy * slope * tick
      @spin.values[i] = spin.clamp(-fastest_spin, fastest_spin)
    }
  }
}

// One sweep toward the stream function that has this spin. It stays 0 at the edges.
fn Flow.relax_stream(edit self) {
  edit stream = @stream.values
  for row in 1..rows - 1 {
    for column in 1..columns - 1 {
      i = node(column, row)
      neighbors = stream[i - 1] + stream[i + 1] + stream[i - columns] + stream[i + columns]
      wanted = (neighbors + @spin.values[i] * spacing * spacing) / 4.0
      stream[i] += (wanted - stream[i]) * over_relaxation
    }
  }
}

// Water runs along the stream function's contours, and faster where they're closer together.
fn Flow.find_velocities(edit self) {
  for row in 0..rows {
    (above, below) = (max(row - 1, 0), min(row + 1, rows - 1))
    for column in 0..columns {
      (left, right) = (max(column - 1, 0), min(column + 1, columns - 1))
      down = @stream.values[node(column, below)] - @stream.values[node(column, above)]
      across = @stream.values[node(right, row)] - @stream.values[node(left, row)]
      @rightward.values[node(column, row)] = down / (F64(below - above) * spacing)
      @downward.values[node(column, row)] = -across / (F64(right - left) * spacing)
    }
  }
}
