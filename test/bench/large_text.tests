import test_tabs { BoundingBox, BrowserTab, css, wait }
import ../helpers { bowls, open_camp, windows }

with test_tabs

// sampler.stet hears of it.
fn set_text_size(tab: BrowserTab, pixels: Int) {
  tab.store(:local, "text_size", "{pixels}")
  expect tab.bounding_box("Altitude").height == 1.5 * F64(pixels)
}

fn expect_to_fit(tab: BrowserTab, selector: Str, width: Int) {
  for box in tab.bounding_boxes(css(selector)) {
    expect 0.0 <= box.x and box.x + box.width <= F64(width)
  }
}

test "with text at 20 pixels, a phone has room for the noodles' control and a tasting's buttons" {
  set_time_limit(120s)

  (width, height) = each((320, 568), (360, 740))
  tab = open_camp(window: (width, height), has_touch: true, frame_rate: 4)
  set_text_size(tab, 20)
  expect_to_fit(tab, ".buttons button, #noodles", width)
  expect not tab.overflows_horizontally(css("html"))
  for label in ["Put them back", "Try again", "Back to the pot"] {
    tab.tap("Serve")
    wait(600ms)
    expect_to_fit(tab, "dialog button", width)
    tab.tap(label)
    expect tab.count(css("dialog")) == 0
    wait(600ms)
  }
}

// Every stamp widens a camp's button, and the bowl's journey takes as many words as any can.
const full_notebook = `
  {"stamps": [0, 1400, 3440, 5364, 8849], "bowls": [{"texture": {"mean": 100, "firmest": 90},
  "journey": {"lowest": 5364, "highest": 8849, "ticks": 20000}}]}
  `

// The line that its label runs along.
fn middle_of(box: BoundingBox) -> BoundingBox {
  BoundingBox { ..box, y: box.y + box.height / 2.0, height: 1.0 }
}

fn expect_page_to_fit(tab: BrowserTab) {
  for (width, height) in windows {
    tab.resize(width, height)
    expect_to_fit(tab, "button, input, label, h1, h2, h2 span, p, dd, li, .heat-scale", width)
    expect not tab.overflows_horizontally(css("html, hgroup, .control, .control :is(h2, button)"))

    camps = tab.bounding_boxes(css(".trail button"))
    for camp in camps {
      expect camps.count(other => other.overlaps(middle_of(camp))) == 1
    }
  }
}

test "with text from 16 to 20 pixels, every control and figure fits across any window" {
  set_time_limit(480s)

  tab = open_camp(window: (320, 568), has_touch: true, notebook: full_notebook, frame_rate: 4)
  set_text_size(tab, each(16, 18, 20))
  expect tab.count(css(".earned")) == 5 and bowls(tab) == 1
  for label in ["Heat camera", "3 stones", "Fast"] { tab.click(label) }
  wait(12s)
  tab.click("Base Camp")
  wait(4s)
  tab.click("Pause")
  expect tab.has_text(css("#noodles"), "Scorched") and tab.count(css("#counts-for strong")) == 1
  expect_page_to_fit(tab)

  for label in ["Start again with cold water", "Serve"] { tab.click(label) }
  for (width, height) in windows {
    tab.resize(width, height)
    expect_to_fit(tab, "dialog, dialog *", width)
    expect not tab.overflows_horizontally(css("dialog, dialog button"))
  }
}

test "with text at 20 pixels, Serve stays still as the noodles' figures grow" {
  set_time_limit(240s)

  tab = open_camp(window: (each(320, 376, 390), 740), has_touch: true, frame_rate: 4)
  set_text_size(tab, 20)
  tab.click("Fast")
  at_first = tab.bounding_box("Serve")
  wait(12s)
  expect tab.has_text(css("#noodles"), "Scorched") and tab.bounding_box("Serve") == at_first
}
