// A tasting's offer to put a bowl back: what comes back, and what ends the offer.
import random
import test_tabs { BoundingBox, BrowserTab, becomes_true, css, role, wait }
import ../helpers {
  Pointer, bowls, camp_named, is_paused, marks_along, on_the_summit, open_camp, open_paused, pace,
  percent_done, pixel, press_at, serve_at, settings, start_batch, stir_until, text_of,
}

with test_tabs

fn serve_and_put_back(tab: BrowserTab) {
  tab.click("Serve")
  tab.click("Put them back")
}

test "crunchy noodles go back in a paused pot as often as they're served, and each bowl is kept" {
  tab = open_paused()
  figures = text_of(tab, ".readings, .narrator, .control h2")
  tab.click("Serve")
  expect text_of(tab, "dialog button") == "Put them back | Back to the pot | Try again"
  written = tab.stored(:local, "notebook")

  tab.click("Put them back")
  wait(1s)
  expect tab.count(role(:dialog)) == 0 and text_of(tab, "#noodles") == "Crunchy, 0% at 0:08"
  expect text_of(tab, ".readings, .narrator, .control h2") == figures
  expect is_paused(tab) and tab.is_focused("Stir")
  expect tab.is_disabled("Add noodles") and tab.is_enabled("Serve")
  expect text_of(tab, ".bowls strong") == "Crunchy, 0%"
    and tab.stored(:local, "notebook") == written

  for _ in 0..2 { serve_and_put_back(tab) }
  expect text_of(tab, ".bowls strong") == "Crunchy, 0% | Crunchy, 0% | Crunchy, 0%"
  expect text_of(tab, "#noodles") == "Crunchy, 0% at 0:08"
}

test "a chalky batch that's put back goes on to earn its stamp, timed from when it went in dry" {
  set_time_limit(240s)

  tab = open_camp()
  for button in ["Namche", "Fast", "Start again with cold water"] { tab.click(button) }

  // On Fast, each second is a minute. A frame is 12 seconds on the watch, so the first that reads
  // 60% or more may be a little over.
  stir_until(tab, 1s, () => percent_done(tab) >= 60)
  chalky = text_of(tab, "#noodles")
  expect chalky == "Chalky, 61% at 17:00"
  serve_and_put_back(tab)
  expect text_of(tab, "#noodles") == chalky

  stir_until(tab, 1s, () => percent_done(tab) >= 95)
  tab.click("Serve")
  expect text_of(tab, "dialog h2, dialog .stamp") == "Al dente | Stamped: Namche"
  expect text_of(tab, "dialog button") == "Back to the pot | Next: Base Camp"
  expect text_of(tab, ".bowls li")
    == "Al dente, 95% 21:24 at 3,440 m | Chalky, 61% 17:00 at 3,440 m"
}

fn open_with_stuck_noodles() -> BrowserTab {
  tab = open_camp()
  tab.click("Fast")
  wait(4800ms)
  tab.click("Play")
  expect text_of(tab, "#noodles").starts_with("Chalky")
  expect text_of(tab, "#sticking").contains(" stuck")
  tab
}

test "five minutes at the tasting add nothing to the batch, and it comes back free for two more" {
  set_time_limit(240s)

  tab = open_with_stuck_noodles()
  tab.type("Flame", "0")
  rows = [pixel(0.0, 210.0).1, pixel(0.0, 230.0).1]
  expect not marks_along(tab, rows).is_empty() and tab.count(css(".narrator strong")) == 1
  reading = text_of(tab, "#noodles")

  tab.click("Serve")
  wait(15s)
  tab.click("Put them back")
  expect text_of(tab, "#noodles") == reading and text_of(tab, "#flame") == "Off"
  expect pace(tab) == "Play"
  expect not text_of(tab, "#sticking").contains("stuck") and tab.count(css(".narrator strong")) == 0
  wait(200ms)
  expect marks_along(tab, rows).is_empty()
  expect not becomes_true(5600ms, () => text_of(tab, "#sticking").contains("stuck"))
}

test "noodles from the sea that are put back on the summit still count for the seashore" {
  tab = open_paused()
  tab.click("Summit")
  wait(3s)
  serve_and_put_back(tab)
  expect camp_named(tab) == "Counts for Seashore. Start again to cook for Summit."
  tab.click("Serve")
  expect text_of(tab, "dialog .muted") == "0% done, after 0:08 between 0 and 8,849 m"
}

test "the offer ends with its tasting, and only the latest bowl goes back" {
  set_time_limit(240s)

  tab = open_with_stuck_noodles()
  tab.click("Serve")
  expect tab.is_visible("Put them back")
  if each(false, true) { tab.click("Back to the pot") } else { tab.press("escape") }
  expect text_of(tab, "#noodles") == "None in the pot" and not tab.is_visible("Put them back")

  tab.click("Add noodles")
  expect text_of(tab, "#noodles") == "Crunchy, 0% at 0:00"
  serve_and_put_back(tab)
  expect text_of(tab, "#noodles") == "Crunchy, 0% at 0:00"

  tab.click("Serve")
  tab.reload()
  expect tab.count(role(:dialog)) == 0 and not tab.is_visible("Put them back")
  expect text_of(tab, "#noodles") == "Crunchy, 0% at 0:00" and bowls(tab) == 3
}

test "a click outside a crunchy tasting leaves it open, with the focus on Put them back" {
  tab = open_paused()
  tab.click("Serve")
  wait(600ms)
  press_at(tab, :mouse, 300.0, 480.0)
  expect text_of(tab, "dialog h2") == "Crunchy" and tab.is_focused("Put them back")
  tab.click("Put them back")
  expect text_of(tab, "#noodles") == "Crunchy, 0% at 0:08"
}

fn is_near(box: BoundingBox, x: F64, y: F64) -> Bool {
  box.overlaps(BoundingBox { x: x - 24.0, y: y - 24.0, width: 48.0, height: 48.0 })
}

// A browser gives a button a tap that just misses it, so those aren't tried.
test "no press but on its buttons, and no key but Escape, loses a bowl that can go back" {
  set_time_limit(240s)

  pointer = each(Pointer.all)
  tab = open_camp(window: (390, 844), has_touch: true)
  start_batch(tab, "Summit")
  serve_at(tab, 134.0)
  (card, buttons) = (tab.bounding_box(css("dialog")), tab.bounding_boxes(css("dialog button")))
  var dice = random.new(1)
  for _ in 0..30 {
    (x, y) = (F64(1 + dice.below(388)), F64(1 + dice.below(842)))
    if buttons.any(button => is_near(button, x, y)) { continue }
    press_at(tab, pointer, x, y)
    expect tab.is_visible("Put them back")
    if not is_near(card, x, y) { expect tab.is_focused("Put them back") }
    tab.focus("Put them back")
  }

  for key in ["up", "down", "left", "right", "backspace", "delete", "a", "enter"] { tab.press(key) }
  expect text_of(tab, "#noodles") == "Crunchy, 0% at 0:00" and settings(tab) == on_the_summit
}
