// The page's state: the pot, and what the cook is doing to it.
import ./hands
import ./noises
import ./pot/burner { Burner, Percent }
import ./pot/diary { Diary }
import ./pot/history { History, Reading, ticks_between_readings }
import ./pot/lid { Stones }
import ./pot/mountain { Altitude }
import ./pot/notebook { Bowl }
import ./pot/pot { Pot }
import ./pot/space
import ./pot/spoon
import ./pot/texture { texture_of }
import ./pot/water
import ./scene/effects { Effects }

// The page opens on a pot that's well on its way, so there's no wait for the rolls.
const opening_heat = 72.0
const head_start = 2 * space.ticks_a_second

// A hidden tab gets no frames. When it's back, the pot goes on from where it was.
const longest_frame = 0.25

// The meters that the pot is carried in a tick.
const stride = 50

pub table Pace | label: Str | ticks: Int {
  paused       | "Pause"    | 0
  normal       | "Play"     | 1
  fast         | "Fast"     | 3
}

pub var pace = Pace.normal

pub var ticks_passed = 0
pub var pot = warmed_pot()
pub var effects = Effects()
pub var destination: Altitude = 0
pub var history = History()
var diary = Diary()

pub live mood = @diary.mood(@pot)
pub live texture = texture_of(@pot.noodles)

// The time that has passed and hasn't yet made up a whole tick.
var spare_seconds = 0.0

fn warmed_pot() -> Pot {
  var warmed = Pot(0, Burner { place: 40 }, opening_heat, 1)
  for _ in 0..head_start { _ = warmed.advance(none) }
  warmed.add_noodles()
  warmed
}

pub fn set_pace(chosen: Pace) { @pace = chosen }

// Stirring or splashing would do nothing that could be seen while the pot is paused.
pub fn resume() {
  if @pace == :paused { @pace = :normal }
}

pub fn head_for(altitude: Altitude) { @destination = altitude }

pub fn set_flame(flame: Percent) { @pot.set_burner(Burner { ..@pot.burner, flame }) }

pub fn move_burner(place: Percent) { @pot.set_burner(Burner { ..@pot.burner, place }) }

pub fn set_stones(stones: Stones) { @pot.set_stones(stones) }

pub fn splash() {
  resume()
  @pot.splash()
  @effects.show_splash(spoon.slot.x)
}

pub fn add_noodles() { @pot.add_noodles() }

pub fn take_bowl() -> Bowl? {
  claim if result is some(bowl) {
    bowl.texture == texture_of(old @pot.noodles) and bowl.journey.lowest == old @pot.journey.lowest
  }

  // The camp that the pot names is the one that its bowl counts for.
  claim result?.camp() == (old @pot).camp()

  @pot.serve()
  @pot.served?.bowl
}

pub fn put_back() { @pot.put_back() }

pub fn empty_bowl() {
  claim @pot.served is none

  @pot.empty_bowl()
}

// Starts again with cold water and dry noodles. The burner and the stones stay as they were.
pub fn set_up_at(altitude: Altitude) {
  claim @pot.served is none

  stones = @pot.lid.stones
  @pot = Pot(altitude, @pot.burner, water.cold, Random.below(1_000_000))
  @pot.set_stones(stones)
  @diary = Diary()
  @effects = Effects()
  @destination = altitude
  add_noodles()
}

// The pot can be carried even while it's paused.
pub fn pass_time(seconds: F64) {
  @spare_seconds += min(seconds, longest_frame)
  while @spare_seconds >= space.tick {
    @spare_seconds -= space.tick
    if @pace == :paused { take_stride() }
    for _ in 0..@pace.ticks { pass_tick() }
  }
}

fn take_stride() {
  if @pot.altitude != @destination {
    @pot.carry_to(mountain.walk(@pot.altitude, @destination, stride))
  }
}

fn pass_tick() {
  take_stride()
  events = @pot.advance(hands.next_spoon_goal())
  @diary.note(events)
  @effects.advance(@pot, events)
  noises.play(events)
  @ticks_passed += 1
  if @ticks_passed % ticks_between_readings == 0 { take_reading() }
}

fn take_reading() {
  is_dancing = @mood == :dancing
  @history.add(Reading {
    water: @pot.water.mean(),
    boiling_point: @pot.boiling_point(),
    is_dancing,
  })
}
