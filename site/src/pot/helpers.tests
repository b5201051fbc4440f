// Noodles that several files' tests need.
import ./burner { Burner }
import ./motion { Grain }
import ./noodle { Noodle }
import ./space { vector }
import ./spoon { Spoon }
import ./water { Water }

// It's 30% done, and stands upright with the middle of its first segment stuck at (x, y).
pub fn stuck_at(x: F64, y: F64) -> Noodle {
  var noodle = Noodle(vector(x, y + 7.5), vector(0.0, -1.0), Grain { floor: 0.0, wave: 0.0 })
  water = Water(100.0)
  for _ in 0..432 { noodle.cook(water) }
  for _ in 0..360 { noodle.settle(Burner { flame: 0 }, Spoon {}) }
  noodle
}

// It's stuck in the middle of the floor, and has had some ticks over the middle of a full flame.
pub fn scorched_for(ticks: Int) -> Noodle {
  var noodle = stuck_at(224.0, 230.0)
  for _ in 0..ticks { noodle.settle(Burner { flame: 100, place: 50 }, Spoon {}) }
  noodle
}
