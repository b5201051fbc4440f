import ./field
import ./space { vector }

// It stands on the floor, and leans on the right wall with its tip out of the water.
fn leaning() -> Noodle {
  Noodle(vector(228.0, 236.0), vector(0.6, -0.8), Grain { floor: 10.0, wave: 0.0 })
}

fn soak(edit noodle: Noodle, temperature: F64, seconds: Int) {
  (water, still) = (Water(temperature), Flow())
  for _ in 0..seconds * space.ticks_a_second {
    noodle.drift(still, Spoon {})
    noodle.cook(water)
  }
}

fn tip(noodle: Noodle) -> Vector { noodle.joints[segments].position }

test "in cold water a noodle stays a straight, dry stick" {
  var noodle = leaning()
  soak(edit noodle, 15.0, 10)
  expect noodle.softness.max() == 0
  expect (tip(noodle) - noodle.joints[0].position).length() > length * 0.99
  expect tip(noodle).y < -20.0
}

test "the end that's under water softens before the end that's out of it" {
  var noodle = leaning()
  soak(edit noodle, 100.0, 2)
  expect noodle.softness[0] == softness.al_dente / 12
  expect noodle.softness[segments - 1] < noodle.softness[0] / 2
}

test "a soft noodle slumps to the floor at its full length, and cold water doesn't stiffen it" {
  var noodle = leaning()
  soak(edit noodle, 100.0, 15)
  cooked = copy noodle.softness
  soak(edit noodle, 15.0, 25)
  expect noodle.softness == cooked
  expect noodle.joints.all(joint => joint.position.y > 190.0)
  for i in 0..segments {
    gap = (noodle.joints[i + 1].position - noodle.joints[i].position).length()
    expect gap.is_near(strand.segment_length, 1.0)
  }
}

test "the spoon knocks a dry stick off the wall without breaking it" {
  var noodle = leaning()
  still = Flow()
  for _ in 0..20 {
    noodle.drift(still, Spoon { bowl: noodle.middle_of(12), velocity: vector(-500.0, 0.0) })
  }

  expect tip(noodle).x < 400.0
  expect (tip(noodle) - noodle.joints[0].position).length() > length * 0.95
}

test "each segment softens by the heat at its own middle" {
  // The water is 0.2 °C hotter for each unit to the right, and is 40.05 °C at the left wall.
  var water = Water(0.0)
  for i in 0..field.nodes {
    water.temperatures.values[i] = 40.05 + 1.6 * F64(i % field.columns)
  }

  var noodle = Noodle(vector(0.0, 100.0), vector(1.0, 0.0), Grain { floor: 0.0, wave: 0.0 })
  noodle.cook(water)

  // The middles are at 41.55, 44.55, 47.55 °C and so on. A tick adds the square of the tenths of a
  // degree above 45 °C, and nothing counts past 100 °C.
  expect noodle.softness[..4] == [0, 0, 25 * 25, 55 * 55]
  expect noodle.softness[18..21] == [505 * 505, 535 * 535, 550 * 550]
}
