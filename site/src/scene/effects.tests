import ../pot/burner { Burner }
import ../pot/lid

fn after(temperature: F64, stones: lid.Stones, seconds: Int) -> Effects {
  var pot = Pot(0, Burner { flame: 70 }, temperature, 1), effects = Effects()
  pot.set_stones(stones)
  for _ in 0..seconds * space.ticks_a_second {
    events = pot.advance(none)
    effects.advance(pot, events)
  }

  effects
}

fn shows(effects: Effects, kind: Kind) -> Bool {
  effects.particles.any(particle => particle.kind == kind)
}

test "there's spray only once bubbles burst, and steam only once the lid lifts" {
  (warm, held_down, dancing) = (after(40.0, 0, 5), after(100.0, 3, 5), after(100.0, 0, 5))
  expect warm.particles.is_empty()
  expect shows(held_down, :spray) and not shows(held_down, :steam)
  expect shows(dancing, :steam) and dancing.particles.size < 200
}

test "steam puffs out at an edge of the lid just when that edge is up" {
  var pot = Pot(0, Burner { flame: 100 }, 100.0, 1), effects = Effects(), tilts = 0
  for _ in 0..5 * space.ticks_a_second {
    events = pot.advance(none)
    effects.advance(pot, events)

    // A puff that's one tick old has an age of 1 / 90.
    puffs = effects.particles.filter(particle => particle.kind == :steam and particle.age < 0.02)
    expect puffs.any(puff => puff.position.x < 0.0) == (pot.lid.left > 0)
    expect puffs.any(puff => puff.position.x > space.width) == (pot.lid.right > 0)
    if (pot.lid.left > 0) != (pot.lid.right > 0) { tilts += 1 }
  }

  expect tilts > 10
}
