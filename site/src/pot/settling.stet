// How long a segment has lain on the bottom, and so when it sticks.
import ./burner { Burner }
import ./softness { Softness }
import ./space { Vector }
import ./watch

const least_softness = softness.al_dente * 30 / 100

// The lowest sixth of the water begins at this depth.
const bottom = space.depth * 5.0 / 6.0

pub const ticks_to_stick = 2 * watch.ticks_a_minute

// The ticks that a segment has been settling for, without a break.
pub type Settled = Int where 0 <= it <= ticks_to_stick

// A segment's count after another tick with its middle at `place`.
pub fn counted(count: Settled, soft: Softness, place: Vector, burner: Burner) -> Settled {
  spec is_settling = soft * 100 >= 30 * softness.al_dente and place.y >= 200.0
  claim if not is_settling { result == 0 }
  claim if is_settling {
    result == min(count + (if burner.heat_at(place.x) > 0.0 { 2 } else { 1 }), 360)
  }

  if not (soft >= least_softness and place.y >= bottom) { return 0 }
  min(count + (if burner.is_lit_under(place.x) { 2 } else { 1 }), ticks_to_stick)
}
