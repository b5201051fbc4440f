import random
import ./field

// Water whose lowest three rows are at one temperature, and whose others are at another.
fn layered(floor: F64, above: F64) -> Water {
  var water = Water(above)
  for i in field.node(0, field.rows - 3)..field.nodes { water.temperatures.values[i] = floor }
  water
}

// Waits ten seconds for a bubble to form and end.
fn first_pop(water: Water, altitude: Altitude) -> Pop? {
  var bubble = Bubble(), rng = random.new(1)
  still = Flow()
  for _ in 0..600 {
    if bubble.advance(water, still, altitude, edit rng) is some(pop) { return pop }
  }

  none
}

test "the same water bubbles on the mountain, and not by the sea" {
  expect first_pop(Water(90.0), 0) is none
  expect first_pop(Water(90.0), 2900) is none
  expect first_pop(Water(90.0), 3440) is not none
}

test "in boiling water, a bubble grows all the way up and bursts at the top" {
  pop = first_pop(layered(104.0, 100.0), 0) else panic("no bubble formed")
  expect pop.ending == :burst and pop.position.y < 7.0 and pop.radius > 6.0
}

test "a bubble leaves the floor, and collapses in a cooler layer" {
  pop = first_pop(layered(104.0, 90.0), 0) else panic("no bubble formed")
  expect pop.ending == :collapsed and 120.0 < pop.position.y < 224.0
}

test "the boiling point itself is hot enough to grow in, and a hair under it isn't" {
  expect resized(5.0, 100.0, 100.0) > 5.0
  expect resized(5.0, 99.999, 100.0) < 5.0
}
