// The stir that the button asks for: along the floor from corner to corner, and back over the top.
import math { tau }
import ./space { Vector, vector }

const ticks_a_turn = 99
const turns = 2

// The hand goes round an oval that's mostly below the floor, which presses the spoon into each
// corner.
const middle = vector(space.width / 2.0, space.depth + 44.0)
const radii = vector(space.width / 2.0, space.depth)

type Phase = Int where 0 <= it < ticks_a_turn

pub type Stir { phase: Phase = 0, ticks_left: Size = 0 }

// Nobody is stirring yet.
pub fn Stir.new() -> Stir { Stir {} }

// A stir that's under way carries on round, or quick presses would keep it from the far corner.
pub fn Stir.start(edit self) {
  if @ticks_left == 0 { @phase = 0 }
  @ticks_left = turns * ticks_a_turn
}

// Where the spoon should head for in the coming tick, until the stir is over.
pub fn Stir.next_goal(edit self) -> Vector? {
  if @ticks_left == 0 { return none }

  @ticks_left -= 1
  @phase = (@phase + 1) % ticks_a_turn
  angle = tau * F64(@phase) / F64(ticks_a_turn)
  middle + radii.times(vector(angle.cos(), angle.sin()))
}
