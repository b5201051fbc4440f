// What the pot's tests share. The figures here are README.md's, and don't come from the code's own
// constants, so that a slip in one of those fails a test.
import ./burner { Burner }
import ./motion { Grain }
import ./noodle { Noodle }
import ./pot { Pot }
import ./space { Vector, vector }
import ./spoon { Spoon }
import ./texture { Texture, texture_of }
import ./water { Water }

// These are the ticks in a second and in a minute on the cook's watch.
pub const second = 3
pub const minute = 60 * second

// The fewest ticks at 100 °C that leave a noodle this many percent done. Eight minutes make 100%.
pub fn time_to_cook(percent: Int) -> Int { (8 * minute * percent).ceil_div(100) }

// The same for a scorch over the middle of a full flame, where four minutes make 100%.
pub fn time_to_scorch(percent: Int) -> Int { (4 * minute * percent).ceil_div(100) }

pub const no_flame = Burner { flame: 0 }
pub const full_flame = Burner { flame: 100, place: 50 }

// A straight noodle that has been held still in the water for some ticks. Unless it's told
// otherwise, it lies level in open water at 100 °C.
pub fn cooked(
  ticks: Int,
  foot: Vector = vector(10.0, 100.0),
  direction: Vector = vector(1.0, 0.0),
  water: Water = Water(100.0),
) -> Noodle {
  var noodle = Noodle(foot, direction, Grain { floor: 0.0, wave: 0.0 })
  for _ in 0..ticks { noodle.cook(water) }
  noodle
}

// Leaves it lying where it is for some ticks, without cooking it.
pub fn lie(edit noodle: Noodle, burner: Burner, ticks: Int) {
  for _ in 0..ticks { noodle.settle(burner, Spoon {}) }
}

// It's 30% done, and stands upright with the middle of its first segment stuck at (x, y).
pub fn stuck_at(x: F64, y: F64) -> Noodle {
  var noodle = cooked(time_to_cook(30), foot: vector(x, y + 7.5), direction: vector(0.0, -1.0))
  lie(edit noodle, no_flame, 2 * minute)
  noodle
}

// It's stuck in the middle of the floor, and has had some ticks over the middle of a full flame.
pub fn scorched_for(ticks: Int) -> Noodle {
  var noodle = stuck_at(224.0, 230.0)
  lie(edit noodle, full_flame, ticks)
  noodle
}

pub fn taste(pot: Pot) -> Texture { texture_of(pot.noodles) else panic("the noodles have gone") }
