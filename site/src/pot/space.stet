// The pot's measurements. The origin is at the left end of the water's surface, and y points down.
import vectors

pub type Vector = vectors.Vec2<F64>

pub const width = 448.0
pub const depth = 240.0

// The lid rests on the rim, above the surface.
pub const rim = -104.0

// The pot moves in fixed ticks, so that it cooks alike on every screen. Speeds are for each second.
pub const ticks_a_second = 60
pub const tick = 1.0 / F64(ticks_a_second)

pub fn vector(x: F64, y: F64) -> Vector { vectors.vec2(x, y) }

// The nearest point that's in the water, and at least `margin` from its edges.
pub fn in_water(point: Vector, margin: F64 = 0.0) -> Vector {
  vector(point.x.clamp(margin, width - margin), point.y.clamp(margin, depth - margin))
}
