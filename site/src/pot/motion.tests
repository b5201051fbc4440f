// These judge stiffness by how a noodle moves, and not by the number that stands for it.
import ./field { Field }

const grain = Grain { floor: 10.0, wave: 1.0 }

fn evenly(percent_done: Int) -> List<Softness> {
  List.filled(24, softness.al_dente / 100 * percent_done)
}

// It hangs in open water, bent into a V with a right angle at its middle.
fn bent() -> List<Joint> {
  step = segment_length / (2.0).sqrt()
  List.filled_by(25, i => Joint {
    position: vector(224.0 + F64(i - 12) * step, 150.0 - F64((i - 12).abs()) * step),
  })
}

fn moved(take joints: List<Joint>, segments: [Softness], flow: Flow, ticks: Int) -> List<Joint> {
  for _ in 0..ticks { advance(edit joints, segments, grain, flow, none) }
  joints
}

fn distance(joints: [Joint], from: Int, to: Int) -> F64 {
  (joints[to].position - joints[from].position).length()
}

fn eddy() -> Flow {
  var flow = Flow()
  for _ in 0..10 {
    flow.push(vector(224.0, 140.0), vector(300.0, -100.0))
    flow.advance(Field(20.0))
  }

  flow
}

test "the longer a bent noodle has cooked, the less it springs back, all the way to mush" {
  still = Flow()
  reaches = List.filled_by(201, done => distance(moved(bent(), evenly(done), still, 1), 0, 24))
  for done in 1..=200 { expect reaches[done] <= reaches[done - 1] + 0.01 }

  // Its ends start 255 apart, and are 360 apart when it's straight.
  expect reaches[0] > 330.0 and reaches[200] < 256.0
}

test "an overcooked noodle drifts and settles exactly as one that has just gone limp" {
  flow = eddy()
  limp = moved(bent(), evenly(34), flow, 300)
  expect limp.any(joint => joint.position.y > 226.0)
  expect moved(bent(), evenly(each(50, 100, 135, 170, 200)), flow, 300) == limp
}

test "a noodle that's cooked at one end goes limp at that end alone" {
  joints = moved(bent(), evenly(0)[..12] + evenly(200)[12..], eddy(), 120)
  expect distance(joints, 0, 12) > 178.0 and distance(joints, 12, 24) < 165.0
}

test "a stuck segment stays put, and the rest sways without stretching, however it's tugged" {
  (stuck, tug) = (each<Size>(0, 11, 23), each(0.0, 900.0))
  (flow, start) = (eddy(), bent())
  var joints = bent()
  for _ in 0..120 {
    for edit joint in joints { joint.velocity.x += tug }
    advance(edit joints, evenly(50), grain, flow, stuck)
    for i in stuck..=stuck + 1 { expect joints[i].position == start[i].position }
    for i in 0..24 { expect distance(joints, i, i + 1) < 15.001 }
  }

  far_end = if stuck < 12 { 24 } else { 0 }
  expect (joints[far_end].position - start[far_end].position).length() > 30.0
  expect List.filled_by(24, i => distance(joints, i, i + 1)).sum() > 0.9 * 360.0
}
