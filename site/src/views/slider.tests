import random
import test_tabs { BrowserTab, css, wait }
import ../helpers {
  canvas, on_the_summit, open_camp, press_at, scroll_to, scrolled, settings, start_batch, text_of,
}

with test_tabs

fn open_on_the_summit(width: Int, height: Int) -> BrowserTab {
  tab = open_camp(window: (width, height), has_touch: true)
  start_batch(tab, "Summit")
  tab
}

// Puts a finger on a slider, at a share of its width, and gives that point of the window.
fn touch(tab: BrowserTab, label: Str, share: F64) -> (F64, F64) {
  box = tab.bounding_box(label)
  tab.finger_down(label, box.width * share, box.height / 2.0)
  (box.x + box.width * share, box.y + box.height / 2.0)
}

fn move_to(tab: BrowserTab, label: Str, x: F64, y: F64) {
  box = tab.bounding_box(label)
  tab.finger_move(label, x - box.x, y - box.y)
}

// Scrolls a slider to near the bottom of the window, where the picture doesn't cover it.
fn bring_into_reach(tab: BrowserTab, label: Str, height: Int) {
  scroll_to(tab, max(0.0, scrolled(tab) + tab.bounding_box(label).y - F64(height - 60)))
}

test "a swipe up from a slider scrolls the page, and leaves a summit batch alone" {
  set_time_limit(240s)

  // The knob is at 0.966 of Altitude's width.
  (width, height, label, share, rest, drift) = each(
    (390, 844, "Altitude", 0.5, 0s, 0.0),
    (390, 844, "Altitude", 0.5, 1s, 0.0),
    (390, 844, "Altitude", 0.966, 0s, -15.0),
    (844, 390, "Altitude", 0.5, 0s, 0.0),
    (320, 568, "Altitude", 0.5, 0s, 0.0),
    (390, 844, "Flame", 0.1, 0s, 0.0),
    (390, 844, "Position", 0.9, 0s, 0.0),
  )
  tab = open_on_the_summit(width, height)
  bring_into_reach(tab, label, height)
  at_first = scrolled(tab)
  (x, y) = touch(tab, label, share)
  wait(rest)
  move_to(tab, label, x + drift, y - 160.0)
  tab.finger_up()
  wait(4s)
  expect scrolled(tab) > at_first + 100.0
  expect settings(tab) == on_the_summit
}

const half_way_down = "4425 70 40 | 4,425 m | Counts for Namche. | 70%"

test "a tap sets a slider" {
  tab = open_on_the_summit(390, 844)
  expect touch(tab, "Altitude", 0.5).0 == 195.0
  tab.finger_up()
  wait(4s)
  expect settings(tab) == half_way_down
}

test "a sideways drag moves a slider before the finger lifts" {
  tab = open_on_the_summit(390, 844)
  (_, y) = touch(tab, "Altitude", 0.966)
  move_to(tab, "Altitude", 195.0, y)
  wait(4s)
  expect settings(tab) == half_way_down
}

test "a drag past either end of a slider stops there, and a turn upward doesn't scroll the page" {
  tab = open_camp(window: (390, 844), has_touch: true)
  scroll_to(tab, 200.0)
  track = tab.bounding_box("Flame")
  (_, y) = touch(tab, "Flame", 0.5)
  move_to(tab, "Flame", track.x - 60.0, y)
  expect tab.value("Flame") == "0" and text_of(tab, "#flame") == "Off"

  move_to(tab, "Flame", track.x + track.width + 15.0, y - 100.0)
  tab.finger_up()
  expect settings(tab) == "0 100 40 | 0 m | Counts for Seashore. | 100%"
  expect scrolled(tab) == 200.0
}

test "a tap on a slider, or a little below it, sets it to what a click on it does" {
  (label, x, y) = each(("Altitude", 77.0, 30.0), ("Flame", 40.0, 12.0), ("Position", 250.0, 12.0))
  tab = open_on_the_summit(390, 844)
  bring_into_reach(tab, label, 844)
  at_first = tab.value(label)
  box = tab.bounding_box(label)
  press_at(tab, :mouse, box.x + x, box.y + 12.0)
  clicked = tab.value(label)
  expect clicked != at_first

  tab.type(label, at_first)
  press_at(tab, :finger, box.x + x, box.y + y)
  expect tab.value(label) == clicked
}

test "after a finger has used a slider, its keys work and its knob follows a camp's button" {
  tab = open_on_the_summit(390, 844)
  (x, y) = touch(tab, "Altitude", 0.5)
  move_to(tab, "Altitude", x + each(0.0, 80.0), y - each(0.0, 40.0))
  tab.finger_up()
  tab.tap("Namche")
  expect tab.value("Altitude") == "3440"
  tab.press_in("Altitude", "left")
  wait(3s)
  expect settings(tab) == "3439 70 40 | 3,439 m | Counts for Kathmandu. | 70%"
}

test "a second finger that lands on a slider while the first scrolls leaves it alone" {
  tab = open_on_the_summit(390, 844)
  tab.finger_down(css(".doneness"), 100.0, 10.0, finger: 2)
  tab.finger_move(css(".doneness"), 100.0, -50.0, finger: 2)
  _ = touch(tab, "Altitude", 0.5)
  tab.finger_up()
  tab.finger_up(finger: 2)
  wait(4s)
  expect scrolled(tab) > 0.0 and settings(tab) == on_the_summit
}

test "one finger can drag a slider while another stirs" {
  tab = open_on_the_summit(390, 844)
  tab.finger_down(canvas, 195.0, 240.0, finger: 2)
  (_, y) = touch(tab, "Altitude", 0.966)
  move_to(tab, "Altitude", 195.0, y)
  wait(4s)
  expect tab.count(css("canvas.holding")) == 1 and settings(tab) == half_way_down
}

// A finger lands some way along a slider, may rest, and then goes two straight legs.
data Stroke { percent: Int, rests: Bool, legs: List<(Int, Int)> }

// Whether the page scrolled at any point of the stroke, and whether the settings changed at any.
fn effects_of(tab: BrowserTab, label: Str, stroke: Stroke) -> (Bool, Bool) {
  at_first = scrolled(tab)
  var has_scrolled = false, seen = Set.of([settings(tab)])
  var (x, y) = touch(tab, label, F64(stroke.percent) / 100.0)
  if stroke.rests { wait(1s) }
  seen.add(settings(tab))
  for (across, down) in stroke.legs {
    x = (x + F64(across)).clamp(1.0, 389.0)
    y = min(y + F64(down), 843.0)
    move_to(tab, label, x, y)
    if scrolled(tab) != at_first { has_scrolled = true }
    seen.add(settings(tab))
  }

  tab.finger_up()
  wait(200ms)
  seen.add(settings(tab))
  (has_scrolled, seen.size > 1)
}

// Half of the legs are short, since the browser makes up its mind in a finger's first few pixels.
fn draw_stroke(seed: Int) -> Stroke {
  var dice = random.new(seed), legs = List<(Int, Int)>()
  for _ in 0..2 {
    reach = if dice.below(2) == 0 { 20 } else { 120 }
    legs.push((dice.below(2 * reach) - reach, dice.below(reach + 20) - reach))
  }

  Stroke { percent: 2 + dice.below(97), rests: dice.below(4) == 0, legs }
}

// It finds the sliders on the page, so it will try any that are added later.
test "whatever path a finger takes from a slider, it never both scrolls and changes a setting" {
  set_time_limit(480s)

  tab = open_on_the_summit(390, 844)
  labels = tab.texts(css("label[for], label:has([type=range])"))
  expect labels.size == tab.count(css("[type=range]"))
  for seed in 0..45 {
    (label, stroke) = (labels[seed % labels.size], draw_stroke(seed))
    bring_into_reach(tab, label, 760)
    (has_scrolled, has_changed) = effects_of(tab, label, stroke)
    expect not (has_scrolled and has_changed)

    (across, down) = stroke.legs[0]
    if -down > across.abs() + 30 { expect has_scrolled }

    // The pot arrives before the next stroke.
    if has_changed { wait(3s) }
  }
}
