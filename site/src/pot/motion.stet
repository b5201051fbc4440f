// How a noodle moves: a chain of joints, which stays straight where it's dry and drifts where it's
// soft. Nothing here can change how soft it is.
import ./flow { Flow }
import ./softness { Softness }
import ./space { Vector, tick, vector }

pub const segment_length = 15.0

// A noodle hangs limp once it's this far toward al dente.
const limp_doneness = 0.3

const gravity = 900.0
const sinking_speed = 22.0

// Even a limp noodle springs weakly toward a shape of its own, which is wavy.
const curl = 0.24
const springiness = 0.03

// Stiffness is applied over spans of these many joints to each side. Neighbors alone would need
// hundreds of passes to hold a long stick straight.
const spans = [8, 4, 2, 1]
const passes = 5

pub data Joint { position: Vector, velocity: Vector = vector(0.0, 0.0) }

// What sets one noodle apart. They don't collide, so each has its own place in the heap on the
// floor.
pub data Grain { floor: F64, wave: F64 }

// How firmly a segment keeps straight, from 1 for a dry stick to 0 for a limp one.
pub fn stiffness_of(soft: Softness) -> F64 {
  claim 0.0 <= result <= 1.0
  claim if soft == 0 { result == 1.0 }

  // It's limp well before it's al dente, and stays so however long it's overcooked.
  claim if soft * 3 >= softness.al_dente { result == 0.0 }

  (1.0 - softness.doneness(soft) / limp_doneness).clamp(0.0, 1.0)
}

pub proof fn softer_is_never_stiffer(firmer: Softness, softer: Softness) {
  claim if firmer <= softer { stiffness_of(softer) <= stiffness_of(firmer) }
}

// Moves the joints on by a tick. `segments` has the softness of each segment between them, and the
// one that's `stuck` doesn't move.
pub fn advance(edit joints: [Joint], segments: [Softness], grain: Grain, flow: Flow, stuck: Size?) {
  require joints.size == segments.size + 1, not segments.is_empty()
  require (stuck else 0) < segments.size

  claim if stuck is some(i) {
    identical(joints[i].position, old joints[i].position)
      and identical(joints[i + 1].position, old joints[i + 1].position)
  }

  // Every force that depends on stiffness is given that of the segment which it acts on.
  claim before straighten(_, given, _) { identical(given, segments.map(stiffness_of)[..]) }
  claim before drifted(joint, given, _) {
    is_stiffness_at(joint.position, given, old joints, segments)
  }

  claim before confined(_, was, given, _) { is_stiffness_at(was, given, old joints, segments) }

  stiffness = segments.map(stiffness_of)
  var points = List.filled_by(joints.size, i => drifted(joints[i], stiffness[max(i - 1, 0)], flow))
  for _ in 0..passes {
    for span in spans { straighten(edit points, stiffness, span) }
    ripple(edit points, grain)
    keep_lengths(edit points)
    if stuck is some(segment) { tether(edit points, joints, segment) }
    for i in 0..points.size {
      points[i] = confined(points[i], joints[i].position, stiffness[max(i - 1, 0)], grain)
    }
  }

  if stuck is some(segment) { tether(edit points, joints, segment) }
  for i in 0..joints.size {
    joints[i] = Joint { position: points[i], velocity: (points[i] - joints[i].position) / tick }
  }
}

// A joint goes by the segment that ends at it, and the first joint by the first segment.
spec fn is_stiffness_at(
  position: Vector,
  given: F64,
  joints: [Joint],
  segments: [Softness],
) -> Bool {
  any i in 0..joints.size {
    identical(joints[i].position, position)
      and max(i - 1, 0) < segments.size
      and given == stiffness_of(segments[max(i - 1, 0)])
  }
}

// Where a joint would go if it were free. A dry stick is heavy, and the current barely moves it.
fn drifted(joint: Joint, stiffness: F64, flow: Flow) -> Vector {
  velocity = if joint.position.y < 0.0 {
    joint.velocity * 0.97 + vector(0.0, gravity * tick)
  } else {
    current = flow.at(joint.position) * (1.0 - 0.9 * stiffness)
    joint.velocity.mix(current + vector(0.0, sinking_speed * (1.0 + 5.0 * stiffness)), 0.2)
  }

  joint.position + velocity * tick
}

// Makes a straight rod of each run of `span` segments on both sides of a joint. A run is only as
// stiff as its softest segment.
fn straighten(edit points: [Vector], stiffness: [F64], span: Int) {
  require span >= 0, points.size == stiffness.size + 1

  for i in span..points.size - span {
    weakest = stiffness[i - span..i + span].min() else 0.0
    if weakest == 0.0 { continue }

    strength = weakest * weakest * weakest
    line_up(edit points, i, span, 0.0, strength)
    space_out(edit points, i - span, i + span, strength)
  }
}

// Going both ways along the noodle keeps a hard tug at either end from stretching it.
fn keep_lengths(edit points: [Vector]) {
  for i in 1..points.size { space_out(edit points, i - 1, i, 1.0) }
  for i in reverse 1..points.size { space_out(edit points, i - 1, i, 1.0) }
}

// Puts a stuck segment back where it was, and draws in the rest so that none of it is stretched.
fn tether(edit points: [Vector], joints: [Joint], segment: Int) {
  require points.size == joints.size, 0 <= segment < points.size - 1

  claim identical(points[segment], joints[segment].position)
  claim identical(points[segment + 1], joints[segment + 1].position)

  points[segment] = joints[segment].position
  points[segment + 1] = joints[segment + 1].position
  for i in reverse 0..segment { points[i] = drawn_in(points[i], points[i + 1]) }
  for i in segment + 2..points.size { points[i] = drawn_in(points[i], points[i - 1]) }
}

fn drawn_in(point: Vector, neighbor: Vector) -> Vector {
  along = point - neighbor
  neighbor + along.normalize_or_zero() * min(along.length(), segment_length)
}

fn ripple(edit points: [Vector], grain: Grain) {
  for i in 1..points.size - 1 {
    line_up(edit points, i, 1, curl * (F64(i) * 1.1 + grain.wave).sin(), springiness)
  }
}

// Draws a joint toward the middle of the two that are `span` away, or to one side of that by `bow`.
fn line_up(edit points: [Vector], i: Int, span: Int, bow: F64, strength: F64) {
  require 0 <= span <= i < points.size - span

  (before, after) = (points[i - span], points[i + span])
  wanted = before.mix(after, 0.5) + (after - before).perpendicular() * bow
  shift = (wanted - points[i]) * (strength / 3.0)
  points[i] += shift * 2.0
  points[i - span] -= shift
  points[i + span] -= shift
}

// Draws two joints toward being as far apart as they are on a straight noodle.
fn space_out(edit points: [Vector], first: Int, last: Int, strength: F64) {
  require 0 <= first <= last < points.size

  along = points[last] - points[first]
  wanted = along.normalize_or_zero() * (segment_length * F64(last - first))
  shift = (along - wanted) * (strength / 2.0)
  points[first] += shift
  points[last] -= shift
}

// Keeps a joint in the pot. A dry end digs in where it meets the floor, so that the stick can lean.
fn confined(point: Vector, was: Vector, stiffness: F64, grain: Grain) -> Vector {
  floor = space.depth - 3.0 - grain.floor * (1.0 - stiffness)
  x = if point.y >= floor and stiffness > 0.0 { was.x } else { point.x }
  vector(x.clamp(3.0, space.width - 3.0), point.y.clamp(space.rim + 3.0, floor))
}
