// The burner, which slides along under the pot.
import ./space

// How far the flame's heat spreads to each side of its middle.
pub const reach = 64.0

const leftmost = 56.0
const rightmost = space.width - leftmost

pub type Percent = Int where 0 <= it <= 100

// A place of 0 is at the pot's left, and one of 100 is at its right.
pub data Burner { flame: Percent = 70, place: Percent = 50 }

pub fn Burner.x(self) -> F64 { leftmost + (rightmost - leftmost) * F64(@place) / 100.0 }

pub fn Burner.strength(self) -> F64 { F64(@flame) / 100.0 }

// The place that puts the burner nearest to `x`.
pub fn place_at(x: F64) -> Percent {
  ((x - leftmost) / (rightmost - leftmost) * 100.0).round().to_int_clamped(0, 100)
}

// The flame's heat at a spot on the pot's floor. That's 1 in the middle of a full flame.
pub fn Burner.heat_at(self, x: F64) -> F64 {
  away = (x - @x()) / reach
  @strength() * max(0.0, 1.0 - away * away)
}

// Whether any part of a lit flame is under a spot on the floor.
pub fn Burner.is_lit_under(self, x: F64) -> Bool {
  claim if result { @flame > 0 and (x - @x()).abs() <= 64.0 }

  @heat_at(x) > 0.0
}

test "a burner can be put back where it was" (place: Percent) {
  expect place_at(Burner { place }.x()) == place
}

expect place_at(-500.0) == 0 and place_at(5000.0) == 100
