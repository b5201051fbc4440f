// What a finger on a slider means by it.
import ../pot/space { Vector }

// A finger that has gone fewer screen pixels than this may only be trembling.
const tremble = 6.0

// A finger is `resting` where it landed until it shows its direction. One that's `passing` belongs
// to the page, which it may scroll.
pub type Finger = lifted | resting(Vector) | sliding | passing

// `is_page_still` is false once the browser has taken the touch to scroll with.
pub fn Finger.after_move(self, point: Vector, is_page_still: Bool) -> Finger {
  // A finger that has scrolled the page can never go on to tap or drag the slider.
  claim if self is :passing or not is_page_still { result is :passing }

  // It only starts to drag by going further across than up or down.
  claim if result is :sliding and self is not :sliding {
    self is :resting(start) and (point.x - start.x).abs() > (point.y - start.y).abs()
  }

  if not is_page_still { return :passing }
  :resting(start) = self else return self
  (across, down) = ((point.x - start.x).abs(), (point.y - start.y).abs())
  if max(across, down) < tremble { return self }
  if across > down { :sliding } else { :passing }
}

fn from_the_origin(x: F64, y: F64) -> Finger {
  Finger.resting(space.vector(0.0, 0.0)).after_move(space.vector(x, y), true)
}

test from_the_origin {
  5.0, -5.0   => :resting(space.vector(0.0, 0.0))
  6.0, 0.0    => :sliding
  -20.0, 19.0 => :sliding
  20.0, -20.0 => :passing
  0.0, 6.0    => :passing
}
