import test_tabs { BrowserTab, css, wait }
import ../helpers { marks_along, number_in, open_camp, pixel, text_of }
import ../pot/burner { Percent }

fn figures(stuck: Size, scorch: Percent) -> Text {
  sticking_figures(Texture { mean: 60, firmest: 50, stuck, scorch })
}

test figures {
  3, 40 => "3 stuck, 40% scorched"
  1, 0  => "1 stuck"
  0, 40 => "40% scorched"
  0, 0  => ""
}

test "the opening pot sticks by 5:00 and scorches from 7:00 to 12:00, and the next batch is clean"
    with test_tabs {
  set_time_limit(240s)

  // The watch is at 0:08. On Fast, each second is a minute.
  tab = open_camp()
  tab.click("Fast")
  wait(4800ms)
  expect text_of(tab, "#noodles").ends_with("4:56") and text_of(tab, "#sticking").contains(" stuck")
  wait(2200ms)
  expect text_of(tab, "#noodles").starts_with("Chalky")

  tab.click("Pause")
  at_the_pause = text_of(tab, "#sticking")
  wait(3s)
  expect text_of(tab, "#sticking") == at_the_pause and at_the_pause.ends_with("% scorched")

  tab.click("Fast")
  wait(4800ms)
  expect text_of(tab, "#noodles").starts_with("Scorched")
    and text_of(tab, "#noodles").ends_with("11:56")
  expect text_of(tab, "#sticking").ends_with(" stuck, 100% scorched")
    and number_in(tab, "#sticking") <= 14.0
  rows = [pixel(0.0, 210.0).1, pixel(0.0, 230.0).1]
  expect not marks_along(tab, rows).is_empty()

  for button in ["Serve", "Back to the pot", "Add noodles"] { tab.click(button) }
  expect text_of(tab, "#noodles") == "Crunchy, 0% at 0:00" and text_of(tab, "#sticking") == ""
  wait(200ms)
  expect marks_along(tab, rows).is_empty()
}

// How far down the controls each button is, in a few windows.
fn button_places(tab: BrowserTab) -> List<F64> {
  var places = List<F64>()
  for (width, height) in [(320, 568), (600, 320), (1280, 800)] {
    tab.resize(width, height)
    top = tab.bounding_box(css(".controls")).y
    places.append(tab.bounding_boxes(css(".controls button")).map(box => box.y - top))
  }

  places
}

test "the buttons stay still as the noodles stick and scorch, and all fit at 1280 by 800"
    with test_tabs {
  set_time_limit(240s)

  tab = open_camp()
  tab.click("Fast")
  at_first = button_places(tab)
  wait(12s)
  expect text_of(tab, "#sticking").ends_with(" stuck, 100% scorched")
  expect button_places(tab) == at_first
  expect tab.bounding_box(css(".controls")).height <= 800.0
}
