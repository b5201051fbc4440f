import test_tabs { BrowserTab, css, wait }
import ../helpers { open_camp }

with test_tabs

fn points_of(tab: BrowserTab, selector: Str) -> List<Text> {
  (tab.attribute(css(selector), "points") else "").split(' ').list().map(point => Text(point))
}

test "the chart follows the water and the boiling point, and shades the lid's dance" {
  set_time_limit(120s)

  tab = open_camp()
  wait(1s)
  expect tab.count(css("rect.dance")) == 0
  tab.click("Summit")
  wait(6s)
  began = tab.attribute(css("rect.dance"), "x")?.to_float() else panic("the dance has no start")
  lasted =
    tab.attribute(css("rect.dance"), "width")?.to_float() else panic("the dance has no length")
  expect 460.0 < began < 480.0 and began + lasted == 480.0

  tab.type("Flame", "0")
  tab.click("Start again with cold water")
  wait(1s)

  // 100 °C is at the top, and each degree less is 2 further down. There are two readings a second.
  (water, boiling) = (points_of(tab, "polyline.water"), points_of(tab, "polyline.boiling"))
  expect boiling.size == 16 and boiling[0] == "450,0.0" and boiling[15] == "480,59.6"
  expect water[15] == "480,170.0"
}
