// Which presses count as the second half of a double press, and that those do nothing.
import random
import test_tabs { BrowserTab, css, role, wait }
import ./helpers {
  Pointer, bowls, canvas, is_paused, on_the_summit, open_camp, open_paused, pace, press_at,
  scrolled, serve_at, settings, start_batch, text_of,
}

with test_tabs

fn middle_of(tab: BrowserTab, target: Str) -> (F64, F64) {
  box = tab.bounding_box(target)
  (box.x + box.width / 2.0, box.y + box.height / 2.0)
}

fn tap_twice(tab: BrowserTab, label: Str, gap: Duration = 150ms) {
  (x, y) = middle_of(tab, label)
  press_at(tab, :finger, x, y)
  wait(gap)
  press_at(tab, :finger, x, y)
}

test "a double tap on Put them back leaves Altitude alone, but a tap after 600 ms moves it" {
  gap = each(150ms, 600ms)
  tab = open_camp(window: (390, 844), has_touch: true)
  start_batch(tab, "Summit")
  serve_at(tab, 134.0)
  tap_twice(tab, "Put them back", gap: gap)
  wait(4s)
  expect is_paused(tab) and bowls(tab) == 1
  if gap == 150ms {
    expect settings(tab) == on_the_summit and tab.is_focused("Stir")
  } else {
    expect settings(tab) == "2513 70 40 | 2,513 m | Counts for Kathmandu. | 70%"
  }
}

test "a double tap on a tasting's button leaves the slider behind it alone" {
  (width, height, offset, label) = each(
    (568, 320, 618.0, "Put them back"),
    (568, 320, 652.0, "Put them back"),
    (390, 844, 82.0, "Try again"),
  )
  tab = open_camp(window: (width, height), has_touch: true)
  start_batch(tab, "Namche")
  serve_at(tab, offset)
  tap_twice(tab, label)
  wait(4s)
  expect settings(tab) == "3440 70 40 | 3,440 m | Counts for Namche. | 70%"
}

test "a double click on a tasting's button leaves time paused, and the focus where one click does" {
  set_time_limit(120s)

  (width, height) = each((1280, 800), (320, 568))
  (label, noodles, focus) = each(
    ("Put them back", "Crunchy, 0% at 0:08", "Stir"),
    ("Back to the pot", "None in the pot", "Add noodles"),
    ("Try again", "Crunchy, 0% at 0:00", "Serve"),
  )
  tab = open_paused()
  tab.resize(width, height)
  tab.click("Serve")
  tab.double_click(label)
  expect is_paused(tab) and text_of(tab, "#noodles") == noodles
  expect tab.is_focused(focus) and tab.value("Position") == "40" and bowls(tab) == 1
}

test "a double click outside a scorched tasting closes it, and does no more" {
  set_time_limit(120s)

  tab = open_camp()
  tab.click("Fast")
  wait(12s)
  for button in ["Pause", "Serve"] { tab.click(button) }
  expect text_of(tab, "dialog h2") == "Scorched" and tab.is_focused("Back to the pot")

  card = tab.bounding_box(css("dialog"))
  tab.point_at(css("dialog"), 300.0 - card.x, 480.0 - card.y)
  tab.double_click(css("dialog"))
  expect tab.count(css("dialog")) == 0 and is_paused(tab)
  expect tab.is_focused("Add noodles")
}

// All that the page says, with its focus and how far it's scrolled.
fn everything(tab: BrowserTab) -> Text {
  "{tab.screen()} | {tab.texts(css("button:focus"))} | {scrolled(tab)}"
}

const closing_buttons = ["Put them back", "Back to the pot", "Try again"]

fn refill(tab: BrowserTab) {
  wait(600ms)
  if tab.is_enabled("Add noodles") { tab.click("Add noodles") }
}

// Scrolling by steps puts each part of the page behind the tasting's buttons in turn.
test "whatever lies behind a tasting, the second half of a double press does nothing" {
  set_time_limit(480s)

  (pointer, width, height) =
    each((Pointer.finger, 390, 844), (Pointer.finger, 568, 320), (Pointer.mouse, 700, 900))
  tab = open_camp(window: (width, height), has_touch: true)
  start_batch(tab, "Namche")
  var dice = random.new(1)
  for step in 0..24 {
    serve_at(tab, F64(30 * step))
    (x, y) = middle_of(tab, closing_buttons[step % 3])
    press_at(tab, pointer, x, y)
    expect tab.count(css("dialog")) == 0
    after_one = everything(tab)

    wait(Duration.from_ms(dice.below(490)))
    press_at(tab, pointer, x + F64(dice.below(23) - 11), y + F64(dice.below(23) - 11))
    wait(200ms)
    expect everything(tab) == after_one
    refill(tab)
  }
}

test "a second Enter or Space on a tasting's button does nothing either" {
  key = each("enter", "space")
  tab = open_paused()
  for label in closing_buttons {
    tab.click("Serve")
    tab.press_in(label, key)
    after_one = everything(tab)
    wait(150ms)
    tab.press(key)
    expect everything(tab) == after_one
    refill(tab)
  }
}

test "a second press that's held past the half second, or dragged away, still does nothing" {
  pointer = each(Pointer.all)
  tab = open_camp(window: (390, 844), has_touch: true)
  start_batch(tab, "Summit")
  serve_at(tab, 134.0)
  (x, y) = middle_of(tab, "Put them back")
  press_at(tab, pointer, x, y)
  after_one = everything(tab)

  slider = tab.bounding_box("Altitude")
  (across, down) = (x - slider.x, y - slider.y)
  if pointer == :finger {
    tab.finger_down("Altitude", across, down)
    wait(1s)
    tab.finger_move("Altitude", across + 80.0, down)
    tab.finger_up()
  } else {
    tab.point_at("Altitude", across, down)
    tab.pointer_down()
    wait(1s)
    tab.point_at("Altitude", across + 80.0, down)
    tab.pointer_up()
  }

  expect everything(tab) == after_one
}

test "a press just over 16 pixels from the one that closed a tasting works at once" {
  pointer = each(Pointer.all)
  tab = open_camp(window: (390, 844), has_touch: true)
  start_batch(tab, "Summit")
  serve_at(tab, 134.0)
  (x, y) = middle_of(tab, "Put them back")
  press_at(tab, pointer, x, y)
  press_at(tab, pointer, x + 17.0, y)
  expect tab.value("Altitude") == "2970"
}

test "a press where Put them back was takes the spoon a moment later, and one elsewhere at once" {
  (delay, shift) = each((600ms, 0.0), (0ms, -60.0))
  tab = open_camp()
  tab.click("Pause")
  tab.click("Serve")
  button = tab.bounding_box("Put them back")
  tab.click("Put them back")
  wait(delay)
  tab.point_at(canvas, button.x + button.width / 2.0 + shift, button.y + button.height / 2.0)
  tab.pointer_down()
  expect pace(tab) == "Play" and tab.count(css("canvas.holding")) == 1
}

test "after a key has closed a tasting, another key or another control works at once" {
  tab = open_paused()
  tab.click("Serve")
  tab.press_in("Put them back", "enter")
  if each(false, true) { tab.press("space") } else { tab.press_in("Play", "enter") }
  expect not is_paused(tab)
}

// It finds the controls on the page, so it will check any that are added later.
test "no control leaves it to Stet to say what a double press is" {
  tab = open_camp()
  expect tab.count(css(":is(button, .switches *):not([data-allow-double-press])")) == 0
}

test "a double click on Serve serves one bowl, and leaves its verdict showing" {
  tab = open_camp()
  tab.double_click("Serve")
  expect tab.count(role(:dialog)) == 1 and bowls(tab) == 1
  expect tab.is_focused("Put them back")
}

test "Enter twice on Serve serves a crunchy bowl and puts it back" {
  tab = open_paused()
  tab.press_in("Serve", "enter")
  wait(150ms)
  tab.press("enter")
  expect text_of(tab, "#noodles") == "Crunchy, 0% at 0:08" and bowls(tab) == 1
  expect tab.is_focused("Stir") and is_paused(tab)
}

test "holding Enter on Serve serves one bowl and leaves its tasting open, until Escape" {
  tab = open_paused()
  tab.focus("Serve")
  tab.key_down("enter")
  for _ in 0..4 {
    wait(300ms)
    tab.key_repeat("enter")
  }

  tab.key_up("enter")
  expect text_of(tab, "dialog h2") == "Crunchy" and bowls(tab) == 1
  tab.press("escape")
  expect tab.count(css("dialog")) == 0 and text_of(tab, "#noodles") == "None in the pot"
}
