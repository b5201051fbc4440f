// The wooden spoon. Its handle passes through a slot, so the cook never has to lift the lid.
import ./flow { Flow }
import ./space { Vector, tick, vector }

pub const slot = vector(318.0, space.rim - 36.0)
pub const resting_place = vector(408.0, 206.0)

const bowl_radius = 22.0
const sweep_radius = 32.0
const top_speed = 900.0

// The spoon eases toward a still hand without ever quite arriving, so this slow counts as still.
const still_speed = 1.0

// The share of the difference between its speed and the spoon's that the water takes up in a tick.
const grip = 0.55

// The places round its bowl where it pushes the water.
const paddle = [
  vector(0.0, 0.0),
  vector(16.0, 0.0),
  vector(-16.0, 0.0),
  vector(0.0, 16.0),
  vector(0.0, -16.0),
  vector(8.0, 8.0),
  vector(-8.0, 8.0),
  vector(8.0, -8.0),
  vector(-8.0, -8.0),
]

// It only has a velocity while it's held.
pub data Spoon { bowl: Vector = resting_place, velocity: Vector? = none }

// Follows the cook's hand and stirs. With no hand on it, it slips back to rest and stirs nothing.
pub fn Spoon.advance(edit self, hand: Vector?, edit flow: Flow) {
  goal = hand else {
    @velocity = none
    @bowl = @bowl.mix(resting_place, 0.06)
    return
  }

  reach = (space.in_water(goal, margin: bowl_radius) - @bowl) * 0.3
  step = reach.normalize_or_zero() * min(reach.length(), top_speed * tick)
  @bowl += step
  @velocity = step / tick
  for offset in paddle {
    flow.push(@bowl + offset, (step / tick - flow.at(@bowl + offset)) * grip)
  }
}

// The velocity of something at `point`, once the spoon has swept it along.
pub fn Spoon.swept(self, point: Vector, velocity: Vector) -> Vector {
  own = @velocity else return velocity
  if @reaches(point) { velocity.mix(own, 0.7) } else { velocity }
}

// Whether it's held, moving, and near enough to sweep something at `point`.
pub fn Spoon.scrapes(self, point: Vector) -> Bool {
  claim if result { (point - @bowl).length() < 32.0 }
  claim if @velocity is none or @velocity == vector(0.0, 0.0) { not result }

  @velocity is some(own) and own.length() > still_speed and @reaches(point)
}

fn Spoon.reaches(self, point: Vector) -> Bool { (point - @bowl).length() < sweep_radius }
