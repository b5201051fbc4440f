// Draws the effects: streaks in the water, and the spray and steam above it.
import browser
import math { pi }
import ../pot/flow { Flow }
import ../pot/space
import ./color { white }
import ./effects { Particle, Streak }
import ./paint { Pen }

// A streak shows the path that its water took in this many steps of `streak_step` seconds.
const streak_steps = 4
const streak_step = 0.08

pub fn draw_streak(pen: Pen, streak: Streak, flow: Flow) {
  var path = List.filled(1, streak.position)
  for i in 0..streak_steps {
    path.push(space.in_water(path[i] - flow.at(path[i]) * streak_step))
  }

  paint.line(pen, path, 1.4, white.css(opacity: 0.34 * (pi * streak.age).sin()))
}

pub fn draw_particle(pen: Pen, particle: Particle) {
  (at, age, size) = (particle.position, particle.age, particle.size)
  match particle.kind {
    :spray => paint.disc(pen, at, size, "#bfe9f2")
    :collapse => paint.ring(pen, at, 1.0 + size * (1.0 - age), 1.0, white.css(opacity: 0.7 * age))
    :steam => {
      opacity = 0.42 * (1.0 - age) * (1.0 - age)
      paint.glow(pen, at, size * (0.35 + 1.5 * age), white.css(opacity: opacity), "#ffffff00")
    }
  }
}
