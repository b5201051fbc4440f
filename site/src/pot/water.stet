// The water's heat, in degrees Celsius. Rates are in degrees a second.
import ./burner { Burner }
import ./field { Field, columns, node, rows }
import ./flow { Flow }
import ./space { Vector, tick, vector }

// The water comes from the tap at this temperature, and cools back to it.
pub const cold = 15.0

// A full flame heats the spot above it fiercely, and all the rest gently, through the pot's metal.
const flame_heating = 62.0
const metal_heating = 2.6

// How the flame's heat is shared among the lowest rows of the water, from the floor up.
const floor_shares = [1.0, 0.8, 0.4]

// The share of its warmth that water loses each second.
const wall_cooling = 0.003
const surface_cooling = 0.06

// How much heat seeps between neighbors at each tick. No current crosses the floor or the surface,
// so this is the only way that their heat reaches the rest.
const conduction = 0.12

// The share of any heat above the boiling point that goes into steam at each tick.
const boiling_off = 0.2

// The steam under the lid heats things as water would that was this much cooler than the surface.
const headroom_chill = 22.0

const splash_radius = 76.0

pub data Water { temperatures: Field }

pub fn Water.new(temperature: F64) -> Water { Water { temperatures: Field(temperature) } }

pub fn Water.mean(self) -> F64 { @temperatures.mean() }

pub fn Water.temperature_at(self, point: Vector) -> F64 {
  @temperatures.at(point) - (if point.y < 0.0 { headroom_chill } else { 0.0 })
}

pub fn Water.advance(edit self, flow: Flow, burner: Burner, boiling_point: F64) {
  @drift(flow)
  @cool()
  @heat(burner, boiling_point)
  @boil_off(boiling_point)
}

// Carrying a field gains or loses a little of it, so the difference is handed back evenly.
fn Water.drift(edit self, flow: Flow) {
  before = @mean()
  @temperatures = flow.carried(@temperatures).smoothed(conduction)
  lost = before - @mean()
  for edit temperature in @temperatures.values { temperature += lost }
}

fn Water.cool(edit self) {
  for i in 0..field.nodes {
    rate = if i < columns { surface_cooling } else { wall_cooling }
    @temperatures.values[i] -= (@temperatures.values[i] - cold) * rate * tick
  }
}

// Only the flame itself takes water past the boiling point.
fn Water.heat(edit self, burner: Burner, boiling_point: F64) {
  gain = metal_heating * burner.strength() * tick
  for edit temperature in @temperatures.values {
    if temperature < boiling_point { temperature = min(temperature + gain, boiling_point) }
  }

  for column in 0..columns {
    heat = flame_heating * burner.heat_at(F64(column) * field.spacing) * tick
    for height, share in floor_shares {
      @temperatures.values[node(column, rows - 1 - height)] += heat * share
    }
  }
}

fn Water.boil_off(edit self, boiling_point: F64) {
  for edit temperature in @temperatures.values {
    if temperature > boiling_point { temperature -= (temperature - boiling_point) * boiling_off }
  }
}

// Pours a cup of cold water in at `x`. It's heavier than the rest, so it will sink.
pub fn Water.splash(edit self, x: F64) {
  for row in 0..rows {
    for column in 0..columns {
      away = (field.position(column, row) - vector(x, 24.0)).length() / splash_radius
      edit temperature = @temperatures.values[node(column, row)]
      temperature += (cold - temperature) * max(0.0, 1.0 - away * away)
    }
  }
}
