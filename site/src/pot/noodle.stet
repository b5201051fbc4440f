// A noodle, each of whose segments softens by the heat where it is. It can stick to the bottom, and
// scorch there.
import ./burner { Burner }
import ./flow { Flow }
import ./motion { Grain, Joint }
import ./scorch { Scorch, scorched }
import ./settling { Settled }
import ./softness { Softness, softened }
import ./space { Vector }
import ./spoon { Spoon }
import ./water { Water }

pub const segments = 24
pub const length = F64(segments) * motion.segment_length

pub type Segment = Int where 0 <= it < segments

// Each segment runs from one joint to the next.
pub type Noodle {
  pub readonly joints: List<Joint>,
  pub readonly softness: List<Softness>,
  pub readonly scorch: List<Scorch>,
  pub readonly stuck: Segment?,
  settled: List<Settled>,
  grain: Grain,
}
  claim @softness.size == 24 and @joints.size == 25 and @scorch.size == 24 and @settled.size == 24
  claim every method { aged_fairly(old self, self) }

// The brief's rule: a noodle keeps its number of segments, and none of them stiffens again.
pub spec fn aged_fairly(before: Noodle, after: Noodle) -> Bool {
  after.softness.size == before.softness.size
    and every i in 0..before.softness.size { after.softness[i] >= before.softness[i] }
}

pub spec fn is_dry(noodle: Noodle) -> Bool {
  every softness in noodle.softness { softness == 0 }
}

// Each segment has had one tick of the heat at the place where it is now.
pub spec fn felt_the_heat(before: Noodle, after: Noodle, water: Water) -> Bool {
  every i in 0..segments {
    after.softness[i] == softened(before.softness[i], water.temperature_at(after.middle_of(i)))
  }
}

pub spec fn is_untouched(noodle: Noodle) -> Bool {
  noodle.stuck is none
    and every i in 0..segments { noodle.scorch[i] == 0 and noodle.settled[i] == 0 }
}

// It's as done and as scorched as it was, and lies where it lay. It's free, and hasn't begun to
// settle.
pub spec fn came_back(served: Noodle, returned: Noodle) -> Bool {
  returned.softness == served.softness
    and returned.scorch == served.scorch
    and returned.stuck is none
    and every count in returned.settled { count == 0 }
    and every i in 0..=segments {
      identical(returned.joints[i].position, served.joints[i].position)
    }
}

// A stuck noodle is freed if the spoon scrapes it, and otherwise stays stuck at the same place.
pub spec fn held_fast(before: Noodle, after: Noodle, spoon: Spoon) -> Bool {
  segment = before.stuck else return true
  if spoon.scrapes(before.middle_of(segment)) { return after.stuck is none }
  after.stuck == before.stuck and identical(after.middle_of(segment), before.middle_of(segment))
}

// No scorch has gone down, and one has only gone up on a segment that's stuck above a lit flame.
pub spec fn scorched_fairly(before: Noodle, after: Noodle, burner: Burner) -> Bool {
  every i in 0..segments {
    after.scorch[i] == before.scorch[i]
      or (after.scorch[i] > before.scorch[i]
        and before.stuck == i
        and after.stuck == i
        and burner.is_lit_under(before.middle_of(i).x))
  }
}

// A dry stick that runs from `foot` along `direction`, whose length is 1.
pub fn Noodle.new(foot: Vector, direction: Vector, grain: Grain) -> Noodle {
  claim is_dry(result) and is_untouched(result)

  step = direction * motion.segment_length
  joints = List.filled_by(segments + 1, i => Joint { position: foot + step * F64(i) })
  Noodle {
    joints,
    softness: List.filled(segments, 0),
    scorch: List.filled(segments, 0),
    stuck: none,
    settled: List.filled(segments, 0),
    grain,
  }
}

pub fn Noodle.middle_of(self, segment: Int) -> Vector {
  require 0 <= segment < segments

  @joints[segment].position.mix(@joints[segment + 1].position, 0.5)
}

pub fn Noodle.stuck_place(self) -> Vector? { @middle_of(try @stuck) }

// Leaves it lying still and free, with its full time before it sticks.
pub fn Noodle.loosen(edit self) {
  claim came_back(old self, self)

  @stuck = none
  @settled.fill(0)
  for edit joint in @joints { joint.velocity = space.vector(0.0, 0.0) }
}

pub fn Noodle.cook(edit self, water: Water) {
  claim felt_the_heat(old self, self, water)

  @softness =
    List.filled_by(segments, i => softened(@softness[i], water.temperature_at(@middle_of(i))))
}

pub fn Noodle.drift(edit self, flow: Flow, spoon: Spoon) {
  claim @softness == old @softness
  claim if @stuck is some(segment) { identical(@middle_of(segment), old @middle_of(segment)) }
  claim before motion.advance(_, given, _, _, _) { given == old @softness }

  for edit joint in @joints { joint.velocity = spoon.swept(joint.position, joint.velocity) }
  motion.advance(edit @joints, @softness, @grain, flow, @stuck)
}

// Gives it a tick against the bottom of the pot, where it may stick, scorch or be scraped free.
pub fn Noodle.settle(edit self, burner: Burner, spoon: Spoon) {
  claim held_fast(old self, self, spoon) and scorched_fairly(old self, self, burner)
  claim if old @stuck is not none and @stuck is none {
    every count in @settled { count == 0 }
  }

  // Nothing sticks while it's firm, off the bottom, or short of its two minutes.
  claim if old @stuck is none and @stuck is some(i) {
    @softness[i] * 100 >= 30 * softness.al_dente and @middle_of(i).y >= 200.0 and @settled[i] == 360
  }

  if @stuck is some(segment) {
    place = @middle_of(segment)
    if spoon.scrapes(place) {
      @stuck = none
      @settled.fill(0)
    } else {
      @scorch[segment] = scorched(@scorch[segment], burner.heat_at(place.x))
    }

    return
  }

  for i in 0..segments {
    place = @middle_of(i)
    @settled[i] = if spoon.scrapes(place) {
      0
    } else {
      settling.counted(@settled[i], @softness[i], place, burner)
    }
  }

  @stuck = @deepest_settled()
}

// The deepest segment that has settled for long enough to stick. A tie goes to the first.
fn Noodle.deepest_settled(self) -> Segment? {
  var deepest: Segment? = none
  for i in 0..segments {
    if @settled[i] < settling.ticks_to_stick { continue }
    if deepest is some(other) and @middle_of(i).y <= @middle_of(other).y { continue }
    deepest = i
  }

  deepest
}
