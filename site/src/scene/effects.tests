import ../pot/burner { Burner }
import ../pot/lid

fn after(temperature: F64, stones: lid.Stones, seconds: Int) -> Effects {
  var pot = Pot(0, Burner { flame: 70 }, temperature, 1), effects = Effects()
  pot.set_stones(stones)
  for _ in 0..seconds * space.ticks_a_second {
    events = pot.advance(none)
    effects.advance(pot, events)
  }

  effects
}

fn shows(effects: Effects, kind: Kind) -> Bool {
  effects.particles.any(particle => particle.kind == kind)
}

test "there's spray only once bubbles burst, and steam only once the lid lifts" {
  (warm, held_down, dancing) = (after(40.0, 0, 5), after(100.0, 3, 5), after(100.0, 0, 5))
  expect warm.particles.is_empty()
  expect shows(held_down, :spray) and not shows(held_down, :steam)
  expect shows(dancing, :steam) and dancing.particles.size < 200
}
