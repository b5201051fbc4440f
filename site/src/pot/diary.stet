// What the pot has been doing lately, so that it can be put into words.
import ./pot { Events, Pot }
import ./space

// Something counts as still going on for this many ticks after it last happened.
const memory = 2 * space.ticks_a_second

pub type Mood = resting | warming | singing | simmering | held_down | dancing

// Each field counts down the ticks that such an event will be remembered for.
pub type Diary { collapse: Size = 0, burst: Size = 0, clank: Size = 0 }

pub fn Diary.new() -> Diary { Diary {} }

pub fn Diary.note(edit self, events: Events) {
  @collapse = remembered(@collapse, events.pops.any(pop => pop.ending == :collapsed))
  @burst = remembered(@burst, events.pops.any(pop => pop.ending == :burst))
  @clank = remembered(@clank, events.has_clanked)
}

fn remembered(ticks_left: Size, has_happened: Bool) -> Size {
  if has_happened { memory } else { max(ticks_left - 1, 0) }
}

pub fn Diary.mood(self, pot: Pot) -> Mood {
  // A mood may linger, but it never denies a lid that's up, or has the stones or the flame wrong.
  claim if pot.lid.is_open() { result == :dancing }
  claim if result is :simmering | :held_down { (result == :held_down) == (pot.lid.stones > 0) }
  claim if result is :resting | :warming { (result == :resting) == (pot.burner.flame == 0) }

  if pot.lid.is_open() or @clank > 0 { return :dancing }
  if @burst > 0 {
    return if pot.lid.stones > 0 { :held_down } else { :simmering }
  }

  if @collapse > 0 { return :singing }
  if pot.burner.flame > 0 { :warming } else { :resting }
}
