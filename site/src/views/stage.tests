// These read the canvas back, to check that it draws what the pot is doing.
import test_tabs { BrowserTab, TestColor, becomes_true, wait }
import ../helpers { canvas, color_at, marks_along, number_in, open_camp, text_of }

with test_tabs

// The colors along a level line, every two units.
fn colors_along(tab: BrowserTab, from: F64, y: F64) -> List<TestColor> {
  List.filled_by(40, i => color_at(tab, from + 2.0 * F64(i), y))
}

fn is_noodle(color: TestColor) -> Bool { color.r > 190 and color.b < color.r - 60 }

fn is_bubble(color: TestColor) -> Bool { min(color.r, color.b) > 200 }

// The top of the lid's knob is at -170 when it's shut.
fn lid_is_up(tab: BrowserTab) -> Bool {
  color_at(tab, 224.0, -172.5) == TestColor { r: 0x2b, g: 0x36, b: 0x3b, a: 255 }
}

test "dry noodles stand out of the water, and slump into it and pale as they cook" {
  set_time_limit(120s)

  tab = open_camp()
  expect colors_along(tab, 4.0, -16.0).any(is_noodle)
  tab.click("Fast")
  wait(7s)
  expect not colors_along(tab, 4.0, -16.0).any(is_noodle)

  // A dry noodle's green is 154, and a half cooked one's is 205.
  expect becomes_true(
    5s,
    () => colors_along(tab, 240.0, 150.0).any(color => is_noodle(color) and color.g > 200),
  )
}

test "a boil has bubbles over the burner and a lid that jumps, and cold water has neither" {
  set_time_limit(120s)

  tab = open_camp()
  tab.type("Flame", "100")
  tab.click("Summit")
  wait(5s)
  expect colors_along(tab, 150.0, 234.0).any(is_bubble)
  expect not colors_along(tab, 300.0, 234.0).any(is_bubble)
  expect becomes_true(10s, () => lid_is_up(tab))

  tab.click("Start again with cold water")
  wait(200ms)
  expect text_of(tab, ".narrator").starts_with("Warm water rises")
  expect not colors_along(tab, 150.0, 234.0).any(is_bubble)
  expect not becomes_true(2s, () => lid_is_up(tab))
}

// How far the lid is drawn above its seat at `x`. When it's shut, its red dome ends at -114.
fn lift_at(tab: BrowserTab, x: F64) -> Int {
  for lift in -2..=18 {
    color = color_at(tab, x, -115.0 - F64(lift))
    if color.r > color.g + 60 { return lift }
  }

  panic("there's no lid at {x}")
}

// The lift toward the lid's left end, and toward its right.
fn lifts(tab: BrowserTab) -> (Int, Int) { (lift_at(tab, 64.0), lift_at(tab, 384.0)) }

test "a lid with too little steam under it is drawn just as shut as one with none" {
  set_time_limit(120s)

  tab = open_camp()
  expect number_in(tab, "#lid") == 0.0 and lifts(tab) == (0, 0)

  tab.click("3 stones")
  tab.type("Flame", "55")
  tab.click("Summit")
  wait(8s)
  for _ in 0..10 {
    wait(200ms)
    expect 200.0 < number_in(tab, "#lid") < 660.0
    expect lifts(tab) == (0, 0) and not lid_is_up(tab)
  }
}

test "the lid is drawn tilting up at the burner's end, where most of the steam comes up" {
  set_time_limit(120s)

  is_burner_on_the_left = each(true, false)
  tab = open_camp()
  tab.type("Position", if is_burner_on_the_left { "0" } else { "100" })
  tab.click("Summit")
  wait(5s)

  var toward_burner = 0, away = 0
  for _ in 0..20 {
    wait(200ms)
    (left, right) = lifts(tab)
    expect 0 <= left <= 16 and 0 <= right <= 16
    if left == right { continue }
    if (left > right) == is_burner_on_the_left { toward_burner += 1 } else { away += 1 }
  }

  expect toward_burner >= 5 and toward_burner > 2 * away
}

test "a lid that's up with less push than weight is said to be falling" {
  set_time_limit(120s)

  tab = open_camp()
  tab.click("Summit")
  wait(5s)
  tab.set_frame_rate(60)
  expect becomes_true(3s, () => lid_is_up(tab) and number_in(tab, "#lid") < 300.0)
  expect text_of(tab, "#lid").ends_with(" g of push, 300 g of weight, so it's falling")
}

test "on a phone, stuck places are marked, through the heat camera too, until a finger scrapes them" {
  set_time_limit(120s)

  tab = open_camp()
  tab.resize(320, 568, pixel_ratio: 2.0)
  if each(false, true) { tab.click("Heat camera") }
  tab.click("Fast")
  wait(200ms)
  rows = [214.0, 220.0, 226.0, 232.0]
  expect marks_along(tab, rows).is_empty()

  wait(4400ms)
  marks = marks_along(tab, rows).reversed()
  expect marks.size >= 4
  tab.click("Play")
  tab.finger_down(canvas, marks[0].0, marks[0].1)
  for (x, y) in marks {
    tab.finger_move(canvas, x, y)
    wait(200ms)
  }

  expect marks_along(tab, rows).is_empty()
}
