import test_tabs { css, wait }
import ./helpers { color_at, number_in, open_camp, text_of }

with test_tabs

test "the pot is carried up, and the boiling point falls as it goes" {
  tab = open_camp()
  expect text_of(tab, "#height") == "0 m" and text_of(tab, "#boils") == "100.0 °C"

  tab.click("Base Camp")
  wait(600ms)
  expect 85.0 < number_in(tab, "#boils") < 99.0
  wait(2s)
  expect text_of(tab, "#height") == "5,364 m" and text_of(tab, "#boils") == "81.9 °C"
  expect tab.value("Altitude") == "5364"

  tab.type("Altitude", "2970")
  wait(1s)
  expect text_of(tab, "#height") == "2,970 m" and text_of(tab, "#boils") == "90.0 °C"
  expect tab.count(css(".trail [aria-pressed=true]")) == 0
}

test "the ground is sand by the sea, grass at Namche and snow on top" {
  tab = open_camp()
  sand = color_at(tab, -200.0, 360.0)
  expect sand.r > sand.g > sand.b

  tab.click("Namche")
  wait(2s)
  grass = color_at(tab, -150.0, 380.0)
  expect grass.g > grass.r > grass.b

  tab.click("Summit")
  wait(2s)
  snow = color_at(tab, -200.0, 360.0)
  expect snow.b > snow.r > 200
}

test "the flame heats the water, and a splash or no flame cools it" {
  tab = open_camp()
  at_first = number_in(tab, "#water")
  wait(2s)
  heated = number_in(tab, "#water")
  expect 3.0 < heated - at_first < 5.0

  tab.type("Flame", "0")
  wait(2s)
  cooled = number_in(tab, "#water")
  expect text_of(tab, "#flame") == "Off" and heated - 1.0 < cooled < heated

  tab.click("Cold splash")
  expect 3.0 < cooled - number_in(tab, "#water") < 6.0
}

test "on the summit the lid dances at 70 °C, until stones outweigh the steam" {
  set_time_limit(120s)

  tab = open_camp()
  expect text_of(tab, "#lid") == "0 g of push, 300 g of weight"
  tab.click("Summit")
  wait(6s)
  expect text_of(tab, ".narrator") == "The lid is dancing, with the water at 70 °C."

  bare = color_at(tab, 128.0, -204.0)
  tab.click("3 stones")
  tab.type("Flame", "55")
  wait(5s)
  expect text_of(tab, "#lid").ends_with(", 660 g of weight")
    and 200.0 < number_in(tab, "#lid") < 660.0
  expect text_of(tab, ".narrator").ends_with("can't lift the lid and its stones.")
  expect tab.attribute(css(".steam .mark"), "style") == "left: 82.5%;"
  expect color_at(tab, 128.0, -204.0).r > bare.r + 80
}
