import test_tabs { BoundingBox, BrowserTab, TestColor, css, open_blank_tab, wait }
import ./helpers {
  color_at, is_paused, number_in, open_camp, open_paused, percent_done, point_at, text_of, windows,
}

with test_tabs

test "the pot is carried up, and the boiling point falls as it goes" {
  tab = open_camp()
  expect text_of(tab, "#height") == "0 m" and text_of(tab, "#boils") == "100.0 °C"

  tab.click("Base Camp")
  wait(600ms)
  expect 85.0 < number_in(tab, "#boils") < 99.0
  wait(2s)
  expect text_of(tab, "#height") == "5,364 m" and text_of(tab, "#boils") == "81.9 °C"
  expect tab.value("Altitude") == "5364"

  tab.type("Altitude", "2970")
  wait(1s)
  expect text_of(tab, "#height") == "2,970 m" and text_of(tab, "#boils") == "90.0 °C"
  expect tab.count(css(".trail [aria-pressed=true]")) == 0
}

test "the ground is sand by the sea, grass at Namche and snow on top" {
  tab = open_camp()
  sand = color_at(tab, -200.0, 360.0)
  expect sand.r > sand.g > sand.b

  tab.click("Namche")
  wait(2s)
  grass = color_at(tab, -150.0, 380.0)
  expect grass.g > grass.r > grass.b

  tab.click("Summit")
  wait(2s)
  snow = color_at(tab, -200.0, 360.0)
  expect snow.b > snow.r > 200
}

test "the flame heats the water, and a splash or no flame cools it" {
  tab = open_camp()
  at_first = number_in(tab, "#water")
  wait(2s)
  heated = number_in(tab, "#water")
  expect 3.0 < heated - at_first < 5.0

  tab.type("Flame", "0")
  wait(2s)
  cooled = number_in(tab, "#water")
  expect text_of(tab, "#flame") == "Off" and heated - 1.0 < cooled < heated

  tab.click("Cold splash")
  expect 3.0 < cooled - number_in(tab, "#water") < 6.0
}

test "on the summit the lid dances at 70 °C, until stones outweigh the steam" {
  set_time_limit(120s)

  tab = open_camp()
  expect text_of(tab, "#lid") == "0 g of push, 300 g of weight"
  tab.click("Summit")
  wait(6s)
  expect text_of(tab, ".narrator") == "The lid is dancing, with the water at 70 °C."

  bare = color_at(tab, 128.0, -204.0)
  tab.click("3 stones")
  tab.type("Flame", "55")
  wait(5s)
  expect text_of(tab, "#lid").ends_with(", 660 g of weight")
    and 200.0 < number_in(tab, "#lid") < 660.0
  expect text_of(tab, ".narrator").ends_with("can't lift the lid and its stones.")
  expect tab.attribute(css(".steam .mark"), "style") == "left: 82.5%;"
  expect color_at(tab, 128.0, -204.0).r > bare.r + 80
}

test "someone who has asked for less motion starts paused" {
  tab = open_blank_tab()
  tab.set_reduced_motion(true)
  tab.visit("/")
  wait(100ms)
  expect is_paused(tab)
}

test "the heat camera shows cold water in its scale's coldest color, and hot water in another" {
  tab = open_paused()
  tab.click("Heat camera")
  wait(400ms)
  hot = color_at(tab, 224.0, 30.0)
  expect hot.r > 150 and hot.g < 90 and tab.count(css(".heat-scale")) == 1

  tab.click("Start again with cold water")
  wait(400ms)
  expect color_at(tab, 224.0, 30.0) == TestColor { r: 0x17, g: 0x45, b: 0x7e, a: 255 }
}

test "the pot boils on with the sound turned on, off and on again" {
  tab = open_camp()
  expect not tab.is_checked("Sound")
  for _ in 0..3 { tab.click("Sound") }
  tab.click("Summit")
  wait(5s)
  expect tab.is_checked("Sound") and text_of(tab, ".narrator").starts_with("The lid is dancing")
}

test "the page fits a phone, and the pot stays in sight while the controls scroll" {
  tab = open_camp()
  tab.resize(360, 720)
  tab.click("Heat camera")
  expect not tab.overflows_horizontally(css("html"))
  expect tab.bounding_box(css("canvas")).y == 0.0
}

test "the pot is still there in a window that's zoomed to 400%" {
  tab = open_camp()
  tab.resize(320, 200)
  expect tab.bounding_box(css("canvas")).width >= 260.0
}

fn is_inside(inner: BoundingBox, outer: BoundingBox) -> Bool {
  outer.x <= inner.x <= outer.x + outer.width - inner.width
    and outer.y <= inner.y <= outer.y + outer.height - inner.height
}

// Each window is tried at its own height, and at four others.
test "in a window of any shape, the picture has room, and no words or controls are cut off" {
  set_time_limit(240s)

  other_height = each<Int?>(none, 200, 320, 480, 900)
  tab = open_paused()
  tab.click("Heat camera")
  for (width, height) in windows {
    tab.resize(width, other_height else height)
    picture = tab.bounding_box(css("canvas"))
    expect picture.width >= 260.0 and picture.height >= 175.0
    for words in ["h1", ".readings", ".narrator", ".heat-scale"] {
      expect is_inside(tab.bounding_box(css(words)), picture)
    }

    for part in ["html", "hgroup", ".controls"] { expect not tab.overflows_horizontally(css(part)) }
  }
}

// How far across its gauge a part's right edge is, from 0 to 1.
fn reach_of(tab: BrowserTab, gauge: Str, part: Str) -> F64 {
  (whole, box) = (tab.bounding_box(css(gauge)), tab.bounding_box(css("{gauge} {part}")))
  (box.x + box.width - whole.x) / whole.width
}

test "the gauges and the trail show the figures that are written above them" {
  set_time_limit(120s)

  tab = open_camp()
  tab.click("Namche")
  wait(10s)
  tab.click("Pause")
  done = F64(percent_done(tab))
  expect done > 10.0 and reach_of(tab, ".doneness", ".level").is_near(done / 200.0, 0.005)
  expect reach_of(tab, ".doneness", ".band").is_near(0.6, 0.005)

  push = number_in(tab, "#lid")
  expect push > 50.0 and reach_of(tab, ".steam", ".level").is_near(push / 800.0, 0.005)
  expect (tab.attribute(css(".porter"), "style") else "").starts_with("left: 38.87")
}

// It finds the controls on the page, so it will try any that are added later. The buttons are
// pressed in both orders, in case one of them puts back a pot that another has kept.
test "no control sets the noodles back, except serving them and starting again" {
  set_time_limit(240s)

  is_reversed = each(false, true)
  tab = open_camp()
  tab.click("Fast")
  wait(4s)
  var done = percent_done(tab)
  expect done > 10

  labels = tab.texts(css("button:enabled"))
  expect labels.has("Cold splash") and labels.has("Summit")
  for label in if is_reversed { labels.reversed() } else { labels } {
    if label is "Serve" | "Start again with cold water" { continue }
    tab.click(css("button", text: label))
    expect_no_setback(tab, edit done)
    if label is "Pause" { tab.click("Fast") }
  }

  for label in tab.texts(css("label:has([type=checkbox])")) {
    tab.click(label)
    expect_no_setback(tab, edit done)
  }

  for label in tab.texts(css("label:not(:has([type=checkbox]))")) {
    tab.type(label, "0")
    expect_no_setback(tab, edit done)
  }

  // These are the water, the stove and the scenery.
  for (x, y) in [(100.0, 100.0), (300.0, 350.0), (600.0, 340.0)] {
    point_at(tab, x, y)
    tab.pointer_down()
    point_at(tab, x + 40.0, y)
    tab.pointer_up()
    expect_no_setback(tab, edit done)
  }
}

// It looks at once too, since a small setback is soon cooked away.
fn expect_no_setback(tab: BrowserTab, edit done: Int) {
  expect percent_done(tab) >= done
  wait(200ms)
  now = percent_done(tab)
  expect now >= done
  done = now
}

test "the page survives someone who presses things at random" {
  set_time_limit(240s)

  open_camp().run_random_steps(30)
}
