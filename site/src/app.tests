import test_tabs { css, open_tab, wait }

test "the boiling point follows the altitude" with test_tabs {
  tab = open_tab("/")
  tab.type("Altitude", "5364")
  expect tab.is_visible("Water boils at 81.9 °C.")
}

test "the ground is sand by the sea, grass at Namche and snow on top" with test_tabs {
  tab = open_tab("/")
  tab.set_frame_rate(4)
  wait(500ms)
  sand = tab.color_at(css("canvas"), 20.0, 700.0)
  expect sand.r > sand.g > sand.b

  tab.type("Altitude", "3440")
  wait(3s)
  grass = tab.color_at(css("canvas"), 20.0, 700.0)
  expect grass.g > grass.r > grass.b

  tab.type("Altitude", "8849")
  wait(3s)
  snow = tab.color_at(css("canvas"), 20.0, 700.0)
  expect snow.b > snow.r > 200
}
