import ./field
import ./helpers { cooked, full_flame, lie, minute, no_flame, second, time_to_cook }
import ./space { vector }

// It stands on the floor, and leans on the right wall with its tip out of the water.
fn leaning() -> Noodle {
  Noodle(vector(228.0, 236.0), vector(0.6, -0.8), Grain { floor: 10.0, wave: 0.0 })
}

fn soak(edit noodle: Noodle, temperature: F64, seconds: Int) {
  (water, still) = (Water(temperature), Flow())
  for _ in 0..seconds * space.ticks_a_second {
    noodle.drift(still, Spoon {})
    noodle.cook(water)
  }
}

fn tip(noodle: Noodle) -> Vector { noodle.joints[segments].position }

test "in cold water a noodle stays a straight, dry stick" {
  var noodle = leaning()
  soak(edit noodle, 15.0, 10)
  expect noodle.softness.max() == 0
  expect (tip(noodle) - noodle.joints[0].position).length() > length * 0.99
  expect tip(noodle).y < -20.0
}

test "the end that's under water softens before the end that's out of it" {
  var noodle = leaning()
  soak(edit noodle, 100.0, 2)
  expect noodle.softness[0] == softness.al_dente / 12
  expect noodle.softness[segments - 1] < noodle.softness[0] / 2
}

test "a soft noodle slumps to the floor at its full length, and cold water doesn't stiffen it" {
  var noodle = leaning()
  soak(edit noodle, 100.0, 15)
  cooked = copy noodle.softness
  soak(edit noodle, 15.0, 25)
  expect noodle.softness == cooked
  expect noodle.joints.all(joint => joint.position.y > 190.0)
  for i in 0..segments {
    gap = (noodle.joints[i + 1].position - noodle.joints[i].position).length()
    expect gap.is_near(motion.segment_length, 1.0)
  }
}

test "the spoon knocks a dry stick off the wall without breaking it" {
  var noodle = leaning()
  still = Flow()
  for _ in 0..20 {
    noodle.drift(still, Spoon { bowl: noodle.middle_of(12), velocity: vector(-500.0, 0.0) })
  }

  expect tip(noodle).x < 400.0
  expect (tip(noodle) - noodle.joints[0].position).length() > length * 0.95
}

test "each segment softens by the heat at its own middle" {
  // The water is 0.2 °C hotter for each unit to the right, and is 40.05 °C at the left wall.
  var water = Water(0.0)
  for i in 0..field.nodes {
    water.temperatures.values[i] = 40.05 + 1.6 * F64(i % field.columns)
  }

  noodle = cooked(1, foot: vector(0.0, 100.0), water: water)

  // The middles are at 41.55, 44.55, 47.55 °C and so on. A tick adds the square of the tenths of a
  // degree above 45 °C, and nothing counts past 100 °C.
  expect noodle.softness[..4] == [0, 0, 25 * 25, 55 * 55]
  expect noodle.softness[18..21] == [505 * 505, 535 * 535, 550 * 550]
}

// It's just done enough to stick.
const soft_enough = time_to_cook(30)

// Its first two segments are in the lowest sixth of the water.
fn upright_at(x: F64) -> Noodle {
  cooked(soft_enough, foot: vector(x, 237.0), direction: vector(0.0, -1.0))
}

fn expect_to_stick_after(edit noodle: Noodle, burner: Burner, ticks: Int) {
  for _ in 0..ticks {
    expect noodle.stuck is none
    noodle.settle(burner, Spoon {})
  }

  expect noodle.stuck is not none
}

fn scrape(edit noodle: Noodle, segment: Segment) {
  noodle.settle(no_flame, Spoon { bowl: noodle.middle_of(segment), velocity: vector(90.0, 0.0) })
}

test "a segment sticks after two minutes, or after one above any part of a lit flame" {
  // The flame's middle is at 224, and it reaches 64 to each side.
  (x, burner, seconds) = each(
    (20.0, full_flame, 120),
    (288.0, full_flame, 120),
    (224.0, no_flame, 120),
    (224.0, full_flame, 60),
    (287.9, full_flame, 60),
    (160.1, Burner { flame: 1, place: 50 }, 60),
  )

  var noodle = upright_at(x)
  expect_to_stick_after(edit noodle, burner, seconds * second)
}

test "with 30 seconds above the flame and the rest away from it, a segment sticks at 1:30" {
  var noodle = upright_at(224.0)
  lie(edit noodle, full_flame, 30 * second)
  expect_to_stick_after(edit noodle, Burner { flame: 100, place: 100 }, minute)
}

test "a segment that rises out of the lowest sixth at 1:50 needs two whole minutes again" {
  var noodle = upright_at(20.0)
  lie(edit noodle, full_flame, 110 * second)
  for edit joint in noodle.joints { joint.position.y -= 30.0 }
  noodle.settle(full_flame, Spoon {})
  for edit joint in noodle.joints { joint.position.y += 30.0 }
  expect_to_stick_after(edit noodle, full_flame, 2 * minute)
}

test "a segment that stays at 29%, or just above the lowest sixth, never sticks" {
  (y, ticks, sticks) = each(
    (200.0, soft_enough, true),
    (237.0, soft_enough - 1, false),
    (199.9, time_to_cook(139), false),
  )
  var noodle = cooked(ticks, foot: vector(10.0, y))
  lie(edit noodle, full_flame, 10 * minute)
  expect (noodle.stuck is not none) == sticks
}

test "of the segments that qualify together, the deepest sticks, and then the first" {
  // Segment 10 is the first that's above the flame, and 18 is the last.
  (slope, burner, segment) =
    each((0.0, no_flame, 0), (0.05, no_flame, 23), (0.0, full_flame, 10), (0.05, full_flame, 18))

  var noodle = cooked(
    soft_enough,
    foot: vector(10.0, 210.0),
    direction: vector(1.0, slope).normalize_or_zero(),
  )
  lie(edit noodle, burner, 10 * minute)
  expect (noodle.stuck else -1) == segment
}

test "the spoon restarts the two minutes of the segments that it sweeps, and of no others" {
  var lying = cooked(soft_enough, foot: vector(10.0, 230.0)), upright = upright_at(20.0)
  lie(edit lying, no_flame, 110 * second)
  scrape(edit lying, 0)
  lie(edit lying, no_flame, 10 * second)
  expect lying.stuck == 3

  lie(edit upright, no_flame, 110 * second)
  scrape(edit upright, 0)
  expect_to_stick_after(edit upright, no_flame, 2 * minute)
}

test "a noodle is only freed at its stuck segment, and then all its counts restart" {
  var noodle = cooked(soft_enough, foot: vector(10.0, 230.0))
  lie(edit noodle, no_flame, 2 * minute)
  scrape(edit noodle, 3)
  expect noodle.stuck == 0
  scrape(edit noodle, 2)
  expect_to_stick_after(edit noodle, no_flame, 2 * minute)
}

fn is_scorched_by(noodle: Noodle, share: F64) -> Bool {
  scorch.share(noodle.scorch[0]) == share and noodle.scorch[1..].max() == 0
}

test "a stuck segment scorches in proportion to the flame's heat below it, up to 100%" {
  (x, burner, seconds, share) = each(
    (224.0, full_flame, 120, 0.5),
    (224.0, full_flame, 240, 1.0),
    (224.0, full_flame, 900, 1.0),
    (224.0, Burner { flame: 50, place: 50 }, 120, 0.25),
    (256.0, full_flame, 240, 0.75),
    (288.0, full_flame, 900, 0.0),
    (3.0, Burner { flame: 100, place: 100 }, 900, 0.0),
  )

  var noodle = upright_at(x)
  expect_to_stick_after(edit noodle, no_flame, 2 * minute)
  lie(edit noodle, burner, seconds * second)
  expect is_scorched_by(noodle, share)
}

test "a scorch stops when the flame or the segment leaves, and goes on from there later" {
  var noodle = upright_at(224.0)
  lie(edit noodle, full_flame, minute + 96 * second)
  lie(edit noodle, no_flame, minute)
  lie(edit noodle, Burner { flame: 100, place: 0 }, minute)
  scrape(edit noodle, 0)
  expect_to_stick_after(edit noodle, full_flame, minute)
  expect is_scorched_by(noodle, 0.4)

  lie(edit noodle, full_flame, 143 * second)
  expect noodle.scorch[0] < scorch.burnt
  lie(edit noodle, full_flame, second)
  expect is_scorched_by(noodle, 1.0)
}
