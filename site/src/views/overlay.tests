// These find the pot by its pixels, to check that none of the words over the picture hides it.
import test_tabs { BoundingBox, BrowserTab, TestColor, css, wait }
import ../helpers { canvas, open_camp, text_of, windows }

with test_tabs

const longest_words = "Bubbles reach the top, but their steam can't lift the lid and its stones."
const longest_warning = "{longest_words} They're sticking. Stir!"

fn hold_the_lid_down(tab: BrowserTab) {
  tab.click("3 stones")
  tab.type("Flame", "45")
  tab.click("Summit")
  wait(8s)
}

// The noodles stick at one side or the other, so that none is left to catch in the middle.
fn let_them_stick(tab: BrowserTab) {
  tab.click("3 stones")
  tab.type("Flame", "45")
  tab.type("Position", "100")
  tab.click("Fast")
  wait(7s)
  tab.type("Position", "0")
  tab.click("Kathmandu")
  wait(4s)
  tab.click("Play")
  tab.type("Position", "50")
}

fn is_knob(color: TestColor) -> Bool { color == TestColor { r: 0x2b, g: 0x36, b: 0x3b, a: 255 } }

fn is_canister(color: TestColor) -> Bool { color.r < 90 and color.b > color.r + 60 }

// The box on the screen that has the pot, its stones and all of the burner's travel. The lid has to
// be shut, and the burner in the middle.
fn find_cookware(tab: BrowserTab) -> BoundingBox {
  picture = tab.bounding_box(canvas)
  middle = picture.width / 2.0
  var knob = 0.0, canister = picture.height.floor() - 1.0
  while not is_knob(tab.color_at(canvas, middle, knob)) { knob += 1.0 }
  while not is_canister(tab.color_at(canvas, middle, canister)) { canister -= 1.0 }

  // In the pot's units, the stones begin at -212 and the knob at -170. The canister's blue ends at
  // 378 and its foot at 385. The handles reach 283 to each side.
  zoom = (canister - knob) / 548.0
  BoundingBox {
    x: picture.x + middle - 283.0 * zoom,
    y: picture.y + knob - 42.0 * zoom,
    width: 566.0 * zoom,
    height: 597.0 * zoom,
  }
}

// Changes the window's size, and looks at the top of the page.
fn look_through(tab: BrowserTab, width: Int, height: Int, pixel_ratio: F64 = 1.0) {
  tab.resize(width, height, pixel_ratio: pixel_ratio)
  tab.scroll_by(css(".control:first-child h2"), 0.0, -2000.0)
  wait(200ms)
}

fn expect_in_full_view(tab: BrowserTab, cookware: BoundingBox, height: Int) {
  expect 0.0 <= cookware.y and cookware.y + cookware.height <= F64(height)
  for words in tab.bounding_boxes(css(".narrator, .heat-scale, .readings, h1, .masthead p")) {
    expect not words.overlaps(cookware)
    expect 0.0 <= words.y and words.y + words.height <= F64(height)
  }

  expect tab.is_visible("Cook the noodles al dente at all five camps.")
}

test "on a small phone, the burner, the pot and the goal can all be seen" {
  set_time_limit(240s)

  (width, height) = each((320, 568), (568, 320), (667, 375))
  tab = open_camp()
  tab.click("Heat camera")
  tab.type("Position", "50")
  hold_the_lid_down(tab)
  look_through(tab, width, height, pixel_ratio: 2.0)
  cookware = find_cookware(tab)
  for place in [0, 50, 100] {
    tab.type("Position", "{place}")
    look_through(tab, width, height, pixel_ratio: 2.0)
    expect text_of(tab, ".narrator") == longest_words
    expect_in_full_view(tab, cookware, height)

    // The burner is drawn in that box, and can be picked up there.
    (picture, zoom) = (tab.bounding_box(canvas), cookware.height / 597.0)
    x = picture.width / 2.0 + 3.36 * F64(place - 50) * zoom
    y = cookware.y - picture.y + 582.0 * zoom
    expect is_canister(tab.color_at(canvas, x, y))
    tab.point_at(canvas, x, y)
    expect tab.count(css("canvas.over-stove")) == 1
  }
}

type Telling = paused | warming | held_down | sticking

test "in any window from a small phone's up, no words hide the pot, whatever the narrator says" {
  set_time_limit(480s)

  telling = each(Telling.all)
  tab = open_camp()
  tab.type("Position", "50")
  match telling {
    :paused => tab.click("Pause")
    :warming => {
      tab.type("Flame", "5")
      tab.click("Start again with cold water")
    }
    :held_down => hold_the_lid_down(tab)
    :sticking => let_them_stick(tab)
  }

  for (width, height) in windows {
    // A small phone is 568 pixels long, and less than that has no room between the words.
    if max(width, height) < 568 { continue }
    look_through(tab, width, height)
    expect (text_of(tab, ".narrator") == longest_words) == (telling == :held_down)
    expect (text_of(tab, ".narrator") == longest_warning) == (telling == :sticking)
    cookware = find_cookware(tab)
    expect_in_full_view(tab, cookware, height)

    // The pot doesn't make room by shrinking to nothing, or by moving as the words change.
    expect cookware.height >= 150.0
    tab.click("Heat camera")
    look_through(tab, width, height)
    expect find_cookware(tab) == cookware
    expect_in_full_view(tab, cookware, height)
    tab.click("Heat camera")
  }
}

test "the narrator adds the worst trouble to its line about the boil, except when time is paused" {
  set_time_limit(120s)

  dancing = "The lid is dancing, with the water at 100 °C."
  tab = open_camp()
  tab.click("Fast")
  wait(7s)
  expect text_of(tab, ".narrator") == "{dancing} It's catching! Stir!"
  tab.type("Flame", "0")
  expect text_of(tab, ".narrator") == "{dancing} They're sticking. Stir!"
  tab.click("Pause")
  expect text_of(tab, ".narrator") == "Time is paused. Stir, or press Play, to go on."

  tab.type("Flame", "70")
  tab.click("Fast")
  wait(4s)
  expect text_of(tab, ".narrator") == "{dancing} Scorched. Start again."
}
