// A bubble of steam, from the floor of the pot to its end.
import random { Rng }
import ./flow { Flow }
import ./mountain { Altitude, boiling_point }
import ./space { Vector, tick, vector }
import ./water { Water }

const seed_radius = 1.0
const lift_off_radius = 3.0
const largest_radius = 13.0

// The chance at each tick that a bubble forms, a degree above the boiling point. It goes up with
// the square of that excess, so a low flame only simmers.
const forming_chance = 0.009

// How hard a bubble drags the water up with it, for each unit of its radius.
const lift = 1.3

type Radius = F64 where 0.0 <= it <= largest_radius

// A radius of 0 means that there's no bubble yet. So forming is just a bubble's first growth, and
// the rule about growing covers it too.
pub type Bubble { pub readonly position: Vector, pub readonly radius: Radius }

pub type Ending = collapsed | burst

// What became of a bubble, where, and how large it was by then.
pub data Pop { ending: Ending, position: Vector, radius: F64 }

pub fn Bubble.new() -> Bubble {
  claim result.radius == 0.0

  Bubble { position: vector(0.0, space.depth), radius: 0.0 }
}

pub fn Bubble.exists(self) -> Bool { @radius > 0.0 }

// The brief's rule: if a bubble has grown, then the water where it is has reached the boiling
// point.
pub spec fn grew_fairly(before: Bubble, after: Bubble, water: Water, altitude: Altitude) -> Bool {
  after.radius <= before.radius or water.temperature_at(after.position) >= boiling_point(altitude)
}

// There was a bubble, and it has ended as it broke the surface.
pub spec fn has_burst(before: Bubble, after: Bubble) -> Bool {
  before.radius > 0.0 and after.radius == 0.0 and after.position.y <= before.radius / 2.0
}

pub fn Bubble.advance(
  edit self,
  water: Water,
  flow: Flow,
  altitude: Altitude,
  edit rng: Rng,
) -> Pop? {
  claim grew_fairly(old self, self, water, altitude)

  // One that lasts the tick does grow in boiling water, and shrinks in any other.
  claim if old @radius > 0.0 and result is none {
    if water.temperature_at(@position) >= boiling_point(altitude) {
      @radius > old @radius or @radius == largest_radius
    } else {
      0.0 < @radius < old @radius
    }
  }

  claim if old @radius == 0.0 and @radius > 0.0 { @position.y == space.depth }

  // One that has popped is gone, so it can't give its steam twice.
  claim (result is not none) == (old @radius > 0.0 and @radius == 0.0)
  claim if result is some(pop) { pop.radius == old @radius }
  claim (result is some(Pop { ending: :burst, .. })) == has_burst(old self, self)
  claim if result is some(Pop { ending: :collapsed, .. }) {
    not (water.temperature_at(@position) >= boiling_point(altitude))
  }

  if not @exists() {
    @try_to_form(water, altitude, edit rng)
    return none
  }

  @position = @next_position(flow, rng.float() - 0.5)
  if @position.y <= @radius / 2.0 { return @pop(:burst) }

  radius = resized(@radius, water.temperature_at(@position), boiling_point(altitude))
  if radius == 0.0 { return @pop(:collapsed) }
  @radius = radius
  none
}

fn Bubble.try_to_form(edit self, water: Water, altitude: Altitude, edit rng: Rng) {
  @position = vector(rng.float() * space.width, space.depth)
  (temperature, boiling) = (water.temperature_at(@position), boiling_point(altitude))
  excess = temperature - boiling
  if temperature >= boiling and rng.float() < excess * excess * forming_chance {
    @radius = seed_radius
  }
}

// A small bubble clings to the floor. After that it rides the current, and rises by its size.
fn Bubble.next_position(self, flow: Flow, wobble: F64) -> Vector {
  if @position.y == space.depth and @radius < lift_off_radius { return @position }

  velocity = flow.at(@position) * 0.7 + vector(wobble * 260.0, -70.0 - 14.0 * @radius)
  space.in_water(@position + velocity * tick, margin: @radius / 2.0)
}

// A bubble's radius after a tick in water of this temperature. It's 0 once there's too little left.
fn resized(radius: Radius, temperature: F64, boiling: F64) -> Radius {
  require 70.0 <= boiling <= 101.0
  claim if temperature >= boiling { result > radius or result == largest_radius }
  claim if not (temperature >= boiling) { result < radius or result == 0.0 }

  if temperature >= boiling {
    return min(radius + (0.05 + 0.05 * (temperature - boiling)).clamp(0.05, 0.2), largest_radius)
  }

  shrunk = radius - (0.018 * (boiling - temperature)).clamp(0.001, 0.5)
  if shrunk >= seed_radius { shrunk } else { 0.0 }
}

fn Bubble.pop(edit self, ending: Ending) -> Pop {
  Pop { ending, position: @position, radius: replace(edit @radius, 0.0) }
}

// Rising bubbles drive the rolls once the water is too evenly hot to turn by itself.
pub fn Bubble.lift_water(self, edit flow: Flow) {
  if @exists() { flow.push(@position, vector(0.0, -lift * @radius)) }
}
