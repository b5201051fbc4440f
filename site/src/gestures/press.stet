// When one press is only the second half of another.
import ../pot/space { Vector }

// In milliseconds and screen pixels.
const longest_gap = 500.0
const furthest_slip = 16.0

// A pointer's place is a point of the window. A key's is the id of the control that has the focus.
pub type Place = point(Vector) | key(name: Text, control: Text)

pub data Press { time: F64, place: Place }

pub fn Press.repeats(self, first: Press) -> Bool {
  if @time - first.time > longest_gap { return false }
  match (@place, first.place) {
    (:point(here), :point(there)) => (here - there).length() <= furthest_slip
    else => @place == first.place
  }
}

fn is_double(gap: F64, across: F64, down: F64) -> Bool {
  first = Press { time: 1000.0, place: :point(space.vector(100.0, 200.0)) }
  second = Press { time: 1000.0 + gap, place: :point(space.vector(100.0 + across, 200.0 + down)) }
  second.repeats(first)
}

test is_double {
  0.0, 0.0, 0.0      => true
  500.0, 0.0, -16.0  => true
  501.0, 0.0, 0.0    => false
  150.0, 16.1, 0.0   => false
  150.0, -11.0, 11.0 => true
  150.0, -12.0, 12.0 => false
}
