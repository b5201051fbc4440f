import random
import test_tabs { BoundingBox, css, wait }
import ../helpers {
  Pointer, on_the_summit, open_camp, open_paused, press_at, serve_at, settings, start_batch,
  text_of,
}

with test_tabs

test "a click outside a crunchy tasting leaves it open, with the focus on Put them back" {
  tab = open_paused()
  tab.click("Serve")
  wait(600ms)
  press_at(tab, :mouse, 300.0, 480.0)
  expect text_of(tab, "dialog h2") == "Crunchy" and tab.is_focused("Put them back")
  tab.click("Put them back")
  expect text_of(tab, "#noodles") == "Crunchy, 0% at 0:08"
}

fn is_near(box: BoundingBox, x: F64, y: F64) -> Bool {
  box.overlaps(BoundingBox { x: x - 24.0, y: y - 24.0, width: 48.0, height: 48.0 })
}

// A browser gives a button a tap that just misses it, so those aren't tried.
test "no press but on its buttons, and no key but Escape, loses a bowl that can go back" {
  set_time_limit(240s)

  pointer = each(Pointer.all)
  tab = open_camp(window: (390, 844), has_touch: true)
  start_batch(tab, "Summit")
  serve_at(tab, 134.0)
  (card, buttons) = (tab.bounding_box(css("dialog")), tab.bounding_boxes(css("dialog button")))
  var dice = random.new(1)
  for _ in 0..30 {
    (x, y) = (F64(1 + dice.below(388)), F64(1 + dice.below(842)))
    if buttons.any(button => is_near(button, x, y)) { continue }
    press_at(tab, pointer, x, y)
    expect tab.is_visible("Put them back")
    if not is_near(card, x, y) { expect tab.is_focused("Put them back") }
    tab.focus("Put them back")
  }

  for key in ["up", "down", "left", "right", "backspace", "delete", "a", "enter"] { tab.press(key) }
  expect text_of(tab, "#noodles") == "Crunchy, 0% at 0:00" and settings(tab) == on_the_summit
}
