// A slider that a finger can scroll the page from. The browser's own jumps to a finger as it lands,
// before anyone knows what it's for, so here only the mouse and the keys are left to the browser.
import browser
import ../gestures/finger { Finger }
import ../pot/space { Vector }

// It runs from 0 to `most`.
pub view Slider(setting: Int, most: Size, on.slide: Int, ...input) {
  var touch = Finger.lifted
  var is_pressed = false
  live knob = "{setting}"

  // These are touch events, since a pointer's events end as soon as the page scrolls.
  fn follow_fingers(slider: HTMLInputElement) {
    // The browser gives the slider a touch that just misses it, but then only waits for a listener
    // that's further out.
    window.on_touchstart(event => {
      if slider.is_same_node(event.target_element) { land(event) }
    }, passive: false)

    slider.on_touchmove(event => move(slider, event), passive: false)
    slider.on_touchcancel(event => lift(event))
    slider.on_touchend(event => {
      if @touch is :resting(point) { slide_to(slider, point) }
      lift(event)
    })

    // The browser's jump to a finger is undone before it can be drawn.
    slider.on_input(_ => {
      if @touch is not :lifted { slider.value = @knob }
    })
  }

  // A touch can't be canceled while the page coasts, and is no press while another scrolls it. The
  // second half of a double tap has been canceled already.
  fn land(event: TouchEvent) {
    is_ours = event.cancelable and @is_pressed and not event.default_prevented
    @touch = if is_ours and point_of(event) is some(point) { :resting(point) } else { :passing }
  }

  fn move(slider: HTMLInputElement, event: TouchEvent) {
    point = point_of(event) else return
    @touch = @touch.after_move(point, event.cancelable)
    if @touch is :sliding {
      // Now the page can't scroll, whichever way the finger turns.
      event.prevent_default()
      slide_to(slider, point)
    }
  }

  fn lift(event: TouchEvent) {
    if event.target_touches.is_empty() { @touch = :lifted }
  }

  // Stet doesn't move the knob of a slider that's in use.
  fn slide_to(slider: HTMLInputElement, point: Vector) {
    chosen = (share_at(slider, point) * F64(most)).round().to_int_clamped(0, most)
    slider.value = "{chosen}"
    on.slide(chosen)
  }

  <input
    type="range"
    min="0"
    max={most}
    value={setting}
    on.mount={follow_fingers(element)}
    on.input={if @touch is :lifted { on.slide(value) }}
    on.pointerdown={@is_pressed = true}
    on.pointerup={@is_pressed = false}
    on.pointercancel={
      @is_pressed = false
      if @touch is not :lifted { @touch = :passing }
    }
    ...
  />
}

// Where the finger on the slider is, if there's just one.
fn point_of(event: TouchEvent) -> Vector? {
  [only] = event.target_touches else return none
  space.vector(only.client_x, only.client_y)
}

// How far a point is along the knob's travel, where 0 and 1 are its ends. The knob is 1rem wide.
fn share_at(slider: HTMLInputElement, point: Vector) -> F64 {
  rem = window.get_computed_style(document.document_element).get_property_value("font-size")
  knob_width = rem.replace("px", "").to_float() else panic("the page's text has no size")
  track = slider.get_bounding_client_rect()
  (point.x - track.x - knob_width / 2.0) / (track.width - knob_width)
}
