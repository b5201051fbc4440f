import random

fn heated(from: F64, burner: Burner, boiling_point: F64, seconds: Int) -> Water {
  var water = Water(from), flow = Flow()
  for _ in 0..seconds * space.ticks_a_second {
    flow.advance(water.temperatures)
    water.advance(flow, burner, boiling_point)
  }

  water
}

test "the water is hottest just above the burner, wherever that is" {
  burner = Burner { flame: 100, place: each(10, 50, 90) }
  water = heated(cold, burner, 100.0, 1)
  floor = List.filled_by(columns, column => field.position(column, rows - 1))
  hottest = floor.max_by(point => water.temperature_at(point)) else panic("the floor has nodes")
  expect hottest.x.is_near(burner.x(), 30.0)
  expect water.temperature_at(vector(burner.x(), space.depth)) > water.mean() + 10.0
}

test "however long it's heated, the pot as a whole stops at the boiling point" {
  boiling_point = each(70.2, 100.0)
  water = heated(65.0, Burner { flame: 100 }, boiling_point, 25)
  expect water.mean().is_near(boiling_point, 0.2)
}

test "with the flame out, hot water cools and cold water stays as it is" {
  expect 90.0 < heated(100.0, Burner { flame: 0 }, 100.0, 5).mean() < 99.0
  expect heated(cold, Burner { flame: 0 }, 100.0, 1).mean().is_near(cold, 1e-9)
}

test "stirring moves heat about, and makes none" {
  var water = Water(90.0), flow = Flow()
  water.splash(200.0)
  before = water.mean()
  for _ in 0..90 {
    flow.advance(water.temperatures)
    water.drift(flow)
  }

  expect before < 88.0 and water.mean().is_near(before, 1e-6)
  expect water.temperature_at(vector(200.0, 24.0)) > 70.0
}

test "a splash chills only the water that it lands in" {
  var water = Water(90.0)
  water.splash(200.0)
  expect water.temperature_at(vector(200.0, 24.0)) == cold
  expect water.temperature_at(vector(40.0, 24.0)) == 90.0
}

expect Water(90.0).temperature_at(vector(100.0, -30.0)) == 68.0

// The claims about bubbles and noodles share `temperature_at` with the code, so this is a slow
// version that shares nothing. Each node counts for less the further away it is, up to 8 units.
fn plain_temperature_at(water: Water, x: F64, y: F64) -> F64 {
  var total = 0.0
  for i, temperature in water.temperatures.values {
    across = (x.clamp(0.0, 448.0) - F64(i % 57 * 8)).abs() / 8.0
    down = (y.clamp(0.0, 240.0) - F64(i / 57 * 8)).abs() / 8.0
    total += temperature * max(1.0 - across, 0.0) * max(1.0 - down, 0.0)
  }

  if y < 0.0 { total - 22.0 } else { total }
}

test "the temperature at a point agrees with a plain version, on the edges and past them too" (
  seed: u16,
) {
  var water = Water(0.0), rng = random.new(seed)
  for edit temperature in water.temperatures.values { temperature = 15.0 + 90.0 * rng.float() }

  for x in [-5.0, 0.0, 448.0 * rng.float(), 445.0, 448.0, 460.0] {
    for y in [-104.0, -0.001, 0.0, 240.0 * rng.float(), 237.0, 240.0, 250.0] {
      expect water.temperature_at(vector(x, y)).is_near(plain_temperature_at(water, x, y), 1e-9)
    }
  }
}
