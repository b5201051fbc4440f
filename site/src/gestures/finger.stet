// What a finger on a slider means by it.
import ../pot/space { Vector }

// A finger that has gone fewer screen pixels than this may only be trembling.
const tremble = 6.0

// A finger is `resting` where it landed until it shows its direction, and lifting it then is a tap.
// One that's `sliding` drags the slider. One that's `passing` belongs to the page, which it may
// scroll.
pub type Gesture = lifted | resting(Vector) | sliding | passing

// The browser tells of a finger twice: first as a pointer, and then as a touch. One that lands
// while another finger scrolls the page gets no pointer, which is the only way to tell it apart.
pub type Finger { pub readonly gesture: Gesture = :lifted, has_pointer: Bool = false }

pub fn Finger.new() -> Finger { Finger {} }

pub fn Finger.pointer_down(edit self) { @has_pointer = true }

pub fn Finger.pointer_up(edit self) { @has_pointer = false }

// The browser cancels the pointer when it takes the touch to scroll with.
pub fn Finger.pointer_cancel(edit self) {
  @has_pointer = false
  if @gesture is not :lifted { @gesture = :passing }
}

// `point` is none if the finger isn't alone, and `is_free` is false if the page has claimed its
// touch.
pub fn Finger.land(edit self, point: Vector?, is_free: Bool) {
  @gesture = if @has_pointer and is_free and point is some(start) {
    :resting(start)
  } else {
    :passing
  }
}

pub fn Finger.move(edit self, point: Vector, is_page_still: Bool) {
  @gesture = @gesture.after_move(point, is_page_still)
}

pub fn Finger.lift(edit self) { @gesture = :lifted }

// `is_page_still` is false once the browser has taken the touch to scroll with.
fn Gesture.after_move(self, point: Vector, is_page_still: Bool) -> Gesture {
  // A finger that has scrolled the page can never go on to tap or drag the slider.
  claim if self is :passing or not is_page_still { result is :passing }

  // It only starts to drag by going further across than up or down.
  claim if result is :sliding and self is not :sliding {
    self is :resting(start) and (point.x - start.x).abs() > (point.y - start.y).abs()
  }

  if not is_page_still { return :passing }
  :resting(start) = self else return self
  (across, down) = ((point.x - start.x).abs(), (point.y - start.y).abs())
  if max(across, down) < tremble { return self }
  if across > down { :sliding } else { :passing }
}

fn from_the_origin(x: F64, y: F64) -> Gesture {
  Gesture.resting(space.vector(0.0, 0.0)).after_move(space.vector(x, y), true)
}

test from_the_origin {
  5.0, -5.0   => :resting(space.vector(0.0, 0.0))
  6.0, 0.0    => :sliding
  -20.0, 19.0 => :sliding
  20.0, -20.0 => :passing
  0.0, 6.0    => :passing
}

type Signal = down | up | cancel | land | land_claimed | land_beside_another | lift

fn after(signals: [Signal]) -> Gesture {
  origin = space.vector(0.0, 0.0)
  var finger = Finger()
  for signal in signals {
    match signal {
      :down => finger.pointer_down()
      :up => finger.pointer_up()
      :cancel => finger.pointer_cancel()
      :land => finger.land(origin, true)
      :land_claimed => finger.land(origin, false)
      :land_beside_another => finger.land(none, true)
      :lift => finger.lift()
    }
  }

  finger.gesture
}

test after {
  [:down]                                     => :lifted
  [:down, :cancel]                            => :lifted
  [:down, :land, :up]                         => :resting(space.vector(0.0, 0.0))
  [:down, :land, :up, :lift]                  => :lifted
  [:down, :land, :cancel]                     => :passing
  [:land]                                     => :passing
  [:down, :up, :land]                         => :passing
  [:down, :land_claimed]                      => :passing
  [:down, :land, :down, :land_beside_another] => :passing
  [:down, :land, :cancel, :down, :land]       => :resting(space.vector(0.0, 0.0))
}
