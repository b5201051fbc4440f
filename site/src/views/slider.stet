// A slider that a finger can scroll the page from. The browser's own jumps to a finger as it lands,
// before anyone knows what it's for, so here only the mouse and the keys are left to the browser.
import browser
import ../gestures/finger { Finger }
import ../pot/space { Vector }

// It runs from 0 to `most`.
pub view Slider(setting: Int, most: Size, on.slide: Int, ...input) {
  var finger = Finger()
  live knob = "{setting}"

  // Every change to `finger` is made here. It takes touch events as well as a pointer's, since
  // those end as soon as the page scrolls.
  fn follow_finger(slider: HTMLInputElement) {
    slider.on_pointerdown(_ => @finger.pointer_down())
    slider.on_pointerup(_ => @finger.pointer_up())
    slider.on_pointercancel(_ => @finger.pointer_cancel())

    // The browser gives the slider a touch that just misses it, but then only waits for a listener
    // that's further out.
    window.on_touchstart(event => {
      if not slider.is_same_node(event.target_element) { return }

      // A touch can't be canceled while the page coasts, and the second half of a double tap has
      // been canceled already.
      @finger.land(point_of(event), event.cancelable and not event.default_prevented)
    }, passive: false)

    slider.on_touchmove(event => {
      point = point_of(event) else return
      @finger.move(point, event.cancelable)
      if @finger.gesture is :sliding {
        // Now the page can't scroll, whichever way the finger turns.
        event.prevent_default()
        slide_to(slider, point)
      }
    }, passive: false)

    slider.on_touchend(event => {
      if @finger.gesture is :resting(point) { slide_to(slider, point) }
      if event.target_touches.is_empty() { @finger.lift() }
    })

    slider.on_touchcancel(event => {
      if event.target_touches.is_empty() { @finger.lift() }
    })

    // The browser has moved the knob. If it has jumped to a finger, that's undone before it can be
    // drawn. Otherwise the mouse or a key moved it.
    slider.on_input(_ => {
      if @finger.gesture is not :lifted {
        slider.value = @knob
      } else {
        on.slide(slider.value.to_int() else panic("a slider's steps are whole numbers"))
      }
    })
  }

  // Stet doesn't move the knob of a slider that's in use.
  fn slide_to(slider: HTMLInputElement, point: Vector) {
    chosen = (share_at(slider, point) * F64(most)).round().to_int_clamped(0, most)
    slider.value = "{chosen}"
    on.slide(chosen)
  }

  <input type="range" min="0" max={most} value={setting} on.mount={follow_finger(element)} .../>
}

// Where the finger on the slider is, if there's just one.
fn point_of(event: TouchEvent) -> Vector? {
  [only] = event.target_touches else return none
  space.vector(only.client_x, only.client_y)
}

// How far a point is along the knob's travel, where 0 and 1 are its ends. The knob is 1rem wide,
// which is set by the `stet/look` that style.css imports. A test compares a tap with a click, and
// fails if that changes.
fn share_at(slider: HTMLInputElement, point: Vector) -> F64 {
  rem = window.get_computed_style(document.document_element).get_property_value("font-size")
  knob_width = rem.replace("px", "").to_float() else panic("the page's text has no size")
  track = slider.get_bounding_client_rect()
  (point.x - track.x - knob_width / 2.0) / (track.width - knob_width)
}
