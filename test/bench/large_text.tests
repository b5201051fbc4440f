import test_tabs { BrowserTab, css, open_blank_tab, wait }

with test_tabs

fn open_with_text(pixels: Int, width: Int, height: Int) -> BrowserTab {
  tab = open_blank_tab()
  tab.add_touch_screen()
  tab.resize(width, height)
  tab.set_frame_rate(2)
  tab.store(:local, "text_size", "{pixels}")
  tab.visit("/")
  wait(500ms)
  expect tab.bounding_box("Altitude").height == 1.5 * F64(pixels)
  tab
}

fn expect_to_fit(tab: BrowserTab, selector: Str, width: Int) {
  for box in tab.bounding_boxes(css(selector)) {
    expect 0.0 <= box.x and box.x + box.width <= F64(width)
  }
}

test "with text at 20 pixels, a phone has room for the noodles' control and a tasting's buttons" {
  set_time_limit(120s)

  (width, height) = each((320, 568), (360, 740))
  tab = open_with_text(20, width, height)
  expect_to_fit(tab, ".buttons button, #noodles", width)
  expect not tab.overflows_horizontally(css("html"))
  for label in ["Put them back", "Try again", "Back to the pot"] {
    tab.tap("Serve")
    wait(600ms)
    expect_to_fit(tab, "dialog button", width)
    tab.tap(label)
    expect tab.count(css("dialog")) == 0
    wait(600ms)
  }
}
