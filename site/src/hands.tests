import test_tabs { BrowserTab, css, wait }
import ./helpers { canvas, color_at, is_paused, open_camp, open_paused, pace, pixel, point_at }
import ./pot/helpers as noodles
import ./pot/space { vector }

with test_tabs

// The hollow of the spoon's bowl is #9a6637.
fn spoon_is_at(tab: BrowserTab, x: F64, y: F64) -> Bool {
  color_at(tab, x, y) is test_tabs.TestColor { r: 154, g: 102, b: 55, .. }
}

fn spoon_is_resting(tab: BrowserTab) -> Bool { spoon_is_at(tab, 408.0, 206.0) }

test "the spoon follows a drag, stays in the water, and goes back when it's let go" {
  tab = open_camp()
  point_at(tab, 100.0, 100.0)
  wait(1s)
  expect spoon_is_resting(tab)

  tab.pointer_down()
  wait(1s)
  expect spoon_is_at(tab, 100.0, 100.0) and not spoon_is_resting(tab)

  point_at(tab, -150.0, 340.0)
  wait(1s)
  expect spoon_is_at(tab, 22.0, 218.0) and tab.value("Position") == "40"

  tab.pointer_up()
  wait(2s)
  expect spoon_is_resting(tab)
}

test "a right click on the water does nothing, where a left click sets a paused pot going" {
  tab = open_paused()
  point_at(tab, 100.0, 100.0)
  tab.right_click(canvas)
  wait(1s)
  expect is_paused(tab) and spoon_is_resting(tab) and tab.count(css("canvas.holding")) == 0

  tab.pointer_down()
  tab.pointer_up()
  expect pace(tab) == "Play"
}

test "the Stir button goes round for a few seconds" {
  tab = open_camp()
  tab.click("Stir")
  wait(600ms)
  expect not spoon_is_resting(tab)
  wait(5s)
  expect spoon_is_resting(tab)
}

test "the burner slides without jumping, stops at the pot's edge, and is drawn where it is" {
  tab = open_camp()
  point_at(tab, 220.0, 350.0)
  tab.pointer_down()
  expect tab.value("Position") == "40"
  point_at(tab, 304.0, 350.0)
  expect tab.value("Position") == "65"
  point_at(tab, 640.0, 100.0)
  tab.pointer_up()
  point_at(tab, 100.0, 350.0)
  expect tab.value("Position") == "100"

  wait(400ms)
  (canister, sand) = (color_at(tab, 392.0, 372.0), color_at(tab, 190.0, 364.0))
  expect canister.b > canister.r and sand.r > sand.b
}

test "a press beside the burner brings it there, and one on the scenery does nothing" {
  tab = open_camp()
  point_at(tab, 600.0, 340.0)
  tab.pointer_down()
  point_at(tab, 100.0, 340.0)
  tab.pointer_up()
  expect tab.value("Position") == "40"

  point_at(tab, 56.0, 340.0)
  tab.pointer_down()
  expect tab.value("Position") == "0"
}

test "one finger stirs while another slides the burner, until a call interrupts them" {
  tab = open_camp()
  (water, stove, further) = (pixel(100.0, 100.0), pixel(190.4, 350.0), pixel(392.0, 350.0))
  tab.finger_down(canvas, water.0, water.1)
  tab.finger_down(canvas, stove.0, stove.1, finger: 2)
  tab.finger_move(canvas, further.0, further.1, finger: 2)
  tab.finger_up(finger: 2)
  wait(1s)
  expect spoon_is_at(tab, 100.0, 100.0) and tab.value("Position") == "100"

  tab.cancel_touch()
  wait(2s)
  expect spoon_is_resting(tab)
}

test "a finger goes on stirring after a second has touched the water" {
  tab = open_camp()
  (first, second) = (pixel(100.0, 100.0), pixel(300.0, 100.0))
  tab.finger_down(canvas, first.0, first.1)
  tab.finger_down(canvas, second.0, second.1, finger: 2)
  tab.finger_up(finger: 2)
  wait(1s)
  expect spoon_is_at(tab, 100.0, 100.0)
}

test "whichever of three fingers is left on the spoon or the burner can still move it" {
  set_time_limit(120s)

  is_stirring = each(true, false)
  y = if is_stirring { 100.0 } else { 350.0 }
  tab = open_camp()
  for kept in 1..=3 {
    tab.type("Position", "50")
    for finger in 1..=3 {
      at = pixel(184.0 + 20.0 * F64(finger), y)
      tab.finger_down(canvas, at.0, at.1, finger: finger)
    }

    for finger in 1..=3 {
      if finger != kept { tab.finger_up(finger: finger) }
    }

    // The burner's whole travel is 336, so 84 to the left is a quarter of it.
    x = 184.0 + 20.0 * F64(kept) - 84.0
    tab.finger_move(canvas, pixel(x, y).0, pixel(x, y).1, finger: kept)
    wait(1s)
    expect spoon_is_at(tab, x, y) == is_stirring
    expect tab.value("Position") == (if is_stirring { "50" } else { "25" })

    tab.finger_up(finger: kept)
    expect tab.count(css("canvas.holding")) == 0
  }
}

// The zone at some screen pixels from a ring on the very floor, and then the same with no ring. A
// unit is about 0.3 of a pixel at 320 by 568.
fn zones_near(x: F64, across: F64, down: F64, zoom: F64) -> Text {
  point = vector(x, 237.0) + vector(across, down) / zoom
  stuck = [noodles.stuck_at(120.0, 210.0), noodles.stuck_at(x, 237.0)]
  "{zone_at(point, zoom, stuck).name} {zone_at(point, zoom, []).name}"
}

test zones_near {
  336.0, 0.0, 14.0, 0.3  => "pot stove"
  336.0, 0.0, 16.0, 0.25 => "pot stove"
  336.0, 0.0, 16.1, 0.25 => "stove stove"
  336.0, 11.0, 11.0, 0.3 => "pot stove"
  336.0, 12.0, 12.0, 0.3 => "stove stove"
  336.0, 0.0, 15.5, 1.0  => "pot stove"
  336.0, 0.0, 17.0, 1.0  => "stove stove"
  336.0, 0.0, 20.0, 2.0  => "pot pot"
  445.0, 15.0, 0.0, 0.3  => "pot scenery"
  445.0, 17.0, 0.0, 0.3  => "scenery scenery"
}
