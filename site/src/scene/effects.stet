// Things that are only for show, and follow what the pot does: steam, spray, ripples and the
// streaks that trace the currents. None of them acts on the pot.
import random { Rng }
import ../pot/bubble { Pop }
import ../pot/pot { Events, Pot }
import ../pot/space { Vector, tick, vector }

const streak_count = 130
const ripple_points = 57

pub table Kind | seconds: F64 | fall: F64 | speed_kept: F64 {
  steam        | 1.5          | -130.0    | 0.955
  spray        | 0.5          | 900.0     | 1.0
  collapse     | 0.3          | 0.0       | 1.0
}

// Its `age` runs from 0 to 1.
pub data Particle { kind: Kind, position: Vector, velocity: Vector, size: F64, age: F64 = 0.0 }

pub data Streak { position: Vector, age: F64 }

// The surface is a row of springs. A height is upward from the level that the water rests at.
pub data Ripple { height: F64 = 0.0, speed: F64 = 0.0 }

pub type Effects {
  pub readonly particles: List<Particle>,
  pub readonly streaks: List<Streak>,
  pub readonly ripples: List<Ripple>,
  rng: Rng,
}
  claim @ripples.size == ripple_points

pub fn Effects.new() -> Effects {
  var rng = random.new(2), streaks = List<Streak>()
  for _ in 0..streak_count {
    streaks.push(Streak { position: anywhere(edit rng), age: rng.float() })
  }

  Effects { particles: [], streaks, ripples: List.filled(ripple_points, Ripple {}), rng }
}

fn anywhere(edit rng: Rng) -> Vector {
  vector(rng.float() * space.width, rng.float() * space.depth)
}

pub fn Effects.advance(edit self, pot: Pot, events: Events) {
  for pop in events.pops { @show_pop(pop) }
  if pot.lid.left > 0 { @puff(0.0, -1.0) }
  if pot.lid.right > 0 { @puff(space.width, 1.0) }
  @move_particles()
  @move_streaks(pot)
  @move_ripples(pot)
}

fn Effects.show_pop(edit self, pop: Pop) {
  match pop.ending {
    :collapsed => @particles.push(Particle {
      kind: :collapse,
      position: pop.position,
      velocity: vector(0.0, 0.0),
      size: 8.0,
    })
    :burst => @spatter(pop.position.x, pop.radius, 1)
  }
}

pub fn Effects.show_splash(edit self, x: F64) { @spatter(x, 16.0, 40) }

fn Effects.spatter(edit self, x: F64, force: F64, drops: Int) {
  at = (x / space.width * F64(ripple_points - 1)).to_int_clamped(1, ripple_points - 2)
  for i in at - 1..=at + 1 { @ripples[i].speed += force * 5.0 }
  for _ in 0..drops {
    velocity = vector((@rng.float() - 0.5) * 16.0, -10.0 - 14.0 * @rng.float()) * force
    @particles.push(Particle {
      kind: :spray,
      position: vector(x, -3.0),
      velocity,
      size: 1.0 + 1.4 * @rng.float(),
    })
  }
}

fn Effects.puff(edit self, x: F64, outward: F64) {
  velocity = vector(outward * (40.0 + 300.0 * @rng.float()), 10.0 - 130.0 * @rng.float())
  position = vector(x + outward * 16.0, space.rim - 6.0)
  @particles.push(Particle { kind: :steam, position, velocity, size: 24.0 + 26.0 * @rng.float() })
}

fn Effects.move_particles(edit self) {
  for edit particle in @particles {
    particle.velocity =
      particle.velocity * particle.kind.speed_kept + vector(0.0, particle.kind.fall * tick)
    particle.position += particle.velocity * tick
    particle.age += tick / particle.kind.seconds
  }

  @particles.retain(
    particle => particle.age < 1.0
      and (particle.kind != :spray or is_in_headroom(particle.position))
  )
}

fn is_in_headroom(point: Vector) -> Bool {
  0.0 < point.x < space.width and space.rim < point.y < 0.0
}

// Each streak lasts a while and starts again elsewhere, so that they never gather in one eddy.
fn Effects.move_streaks(edit self, pot: Pot) {
  for edit streak in @streaks {
    streak.position = space.in_water(streak.position + pot.flow.at(streak.position) * tick)
    streak.age += tick / 2.5
    if streak.age >= 1.0 { streak = Streak { position: anywhere(edit @rng), age: 0.0 } }
  }
}

// The surface heaps up where water is welling up beneath it.
fn Effects.move_ripples(edit self, pot: Pot) {
  for i in 0..ripple_points {
    x = space.width * F64(i) / F64(ripple_points - 1)
    swell = (-0.05 * pot.flow.at(vector(x, 28.0)).y).clamp(-8.0, 8.0)
    around = (@ripples[max(i - 1, 0)].height + @ripples[min(i + 1, ripple_points - 1)].height) / 2.0
    edit ripple = @ripples[i]
    ripple.speed =
      ripple.speed * 0.93 + (around - ripple.height) * 22.0 + (swell - ripple.height) * 1.6
  }

  for edit ripple in @ripples {
    ripple.height = (ripple.height + ripple.speed * tick).clamp(-14.0, 14.0)
  }
}

// The water's surface, from left to right.
pub fn Effects.surface(self) -> List<Vector> {
  List.filled_by(
    ripple_points,
    i => vector(space.width * F64(i) / F64(ripple_points - 1), -@ripples[i].height),
  )
}
