// How a piece of noodle softens with the heat that it feels.

// Starch does nothing in water that's cooler than this. It's in tenths of a degree.
const starch_wakes = 450
const hottest = 1000

// A noodle is al dente after this many ticks at 100 °C, which is eight minutes on the cook's watch.
const ticks_to_cook = 1440

pub const al_dente = (hottest - starch_wakes) * (hottest - starch_wakes) * ticks_to_cook
pub const mush = 2 * al_dente

pub type Softness = Int where 0 <= it <= mush

// A temperature, in tenths of a degree.
pub type Heat = Int where 0 <= it <= hottest

pub fn heat_of(temperature: F64) -> Heat {
  claim if 0.0 <= temperature <= 100.0 { F64(result) <= temperature * 10.0 < F64(result + 1) }
  claim if temperature < 0.0 { result == 0 }
  claim if temperature > 100.0 { result == 1000 }

  (temperature * 10.0).to_int_clamped(0, hottest)
}

// How much softer a tick makes it. At the summit's boil, that's about a fifth of what it is by the
// sea.
pub fn softening(heat: Heat) -> Int {
  claim result >= 0 and (result == 0) == (heat <= 450)

  warmth = max(heat - starch_wakes, 0)
  warmth * warmth
}

pub proof fn hotter_is_faster(cooler: Heat, hotter: Heat) {
  claim if cooler < hotter and hotter > 450 { softening(cooler) < softening(hotter) }
}

pub fn softened(softness: Softness, temperature: F64) -> Softness {
  claim result >= softness
  claim result == mush or result - softness == softening(heat_of(temperature))
  claim result - softness <= softening(heat_of(temperature))
  claim if softening(heat_of(temperature)) == 0 { result == softness }
  claim if temperature <= 45.0 { result == softness }
  claim if temperature >= 45.2 { result > softness or result == mush }

  min(softness + softening(heat_of(temperature)), mush)
}

// How far along it is, where 0 is dry, 1 is al dente and 2 is mush.
pub fn doneness(softness: Softness) -> F64 { F64(softness) / F64(al_dente) }

expect softened(0, 100.0) * 1440 == al_dente
expect softened(0, 72.5) * 4 * 1440 == al_dente

// On the summit, the eight minutes become thirty-eight.
expect al_dente / softened(0, 70.2) / 180 == 38
expect softened(77, 45.0) == 77 and softened(77, -300.0) == 77
expect softened(mush - 1, 100.0) == mush
