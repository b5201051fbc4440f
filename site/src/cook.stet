// The page's state: the pot, and what the cook is doing to it.
import ./pot/burner { Burner }
import ./pot/mountain { Altitude }
import ./pot/pot { Pot }
import ./pot/space

// The page opens on a pot that's well on its way, so there's no wait for the rolls.
const opening_heat = 72.0
const head_start = 2 * space.ticks_a_second

// A hidden tab gets no frames. When it's back, the pot goes on from where it was.
const longest_frame = 0.25

pub var pot = warmed_pot()

// The time that has passed and hasn't yet made up a whole tick.
var spare_seconds = 0.0

fn warmed_pot() -> Pot {
  var warmed = Pot(0, Burner { place: 40 }, opening_heat, 1)
  for _ in 0..head_start { _ = warmed.advance(none) }
  warmed.add_noodles()
  warmed
}

pub fn carry_to(altitude: Altitude) { @pot.carry_to(altitude) }

pub fn pass_time(seconds: F64) {
  @spare_seconds += min(seconds, longest_frame)
  while @spare_seconds >= space.tick {
    @spare_seconds -= space.tick
    _ = @pot.advance(none)
  }
}
