// Keeps the second half of a double press from whatever a tasting has uncovered. Stet drops such a
// click, but by then its press has moved a slider, taken the spoon or moved the focus.
import browser
import ./gestures/press { Press }
import ./meals
import ./pot/space

var latest: Press? = none
var closing: Press? = none

// A press that begins as a repeat is ignored to its end, however long it's held.
var is_ignoring = false

// A tasting reports each press on it, or outside it, before that can close it.
pub fn note_pointer(event: PointerEvent) { @latest = of_pointer(event) }

pub fn note_key(event: KeyEvent) { @latest = of_key(event) }

// Call it as the latest press closes a tasting, with the id of the control that gets the focus.
pub fn ignore_repeat(focus: Str) {
  @closing = @latest.map(it => match it.place {
    :point(_) => it
    :key(name, _) => Press { ..it, place: :key(name, focus) }
  })
}

// The page reports each press as it begins, before the browser acts on it.
pub fn begin_pointer(event: PointerEvent) {
  @is_ignoring = is_repeat(event)
  if @is_ignoring { event.prevent_default() }
}

pub fn begin_key(event: KeyEvent) {
  if repeats_closing(of_key(event)) { event.prevent_default() }
}

// A control's own `on.pointerdown` runs before the page's, so it has to ask.
pub fn is_repeat(event: PointerEvent) -> Bool { repeats_closing(of_pointer(event)) }

// A press on the next tasting is a new one, however soon it comes.
fn repeats_closing(second: Press) -> Bool {
  meals.served is none and @closing is some(first) and second.repeats(first)
}

fn of_pointer(event: PointerEvent) -> Press {
  Press { time: event.time_stamp, place: :point(space.vector(event.client_x, event.client_y)) }
}

fn of_key(event: KeyEvent) -> Press {
  Press { time: event.time_stamp, place: :key(event.key, document.active_element?.id else "") }
}

// These capture, so they hear each event before any control does.
task cancel_what_is_ignored {
  // The page doesn't hear of a press that's on a tasting.
  window.on_pointerdown(_ => @is_ignoring = false, capture: true)

  window.on_touchstart(event => {
    if @is_ignoring { event.prevent_default() }
  }, capture: true, passive: false)

  window.on_click(event => {
    // A key's click has no count.
    if @is_ignoring and event.detail > 0 {
      event.prevent_default()
      event.stop_propagation()
    }
  }, capture: true)
}
