// How a stuck piece of noodle burns over the flame.
import ./watch

// What a tick adds over the middle of a full flame.
const fastest = 1_000_000

pub const burnt = fastest * 4 * watch.ticks_a_minute

pub type Scorch = Int where 0 <= it <= burnt

// `heat` is the flame's on the floor below. Rounding up lets even its very edge do some harm.
pub fn scorched(scorch: Scorch, heat: F64) -> Scorch {
  claim result >= scorch
  claim if not (heat > 0.0) { result == scorch }

  min(scorch + (heat * F64(fastest)).ceil().to_int_clamped(0, fastest), burnt)
}

// How far along it is, where 0 is untouched and 1 is burnt.
pub fn share(scorch: Scorch) -> F64 { F64(scorch) / F64(burnt) }
