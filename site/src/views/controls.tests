// The noodles' control: its figures, the camp that it names, and its buttons.
import test_tabs { BrowserTab, css, wait }
import ../helpers { camp_named, marks_along, number_in, open_camp, open_paused, pixel, text_of }
import ../pot/burner { Percent }

with test_tabs

fn figures(stuck: Size, scorch: Percent) -> Text {
  sticking_figures(Texture { mean: 60, firmest: 50, stuck, scorch })
}

test figures {
  3, 40 => "3 stuck, 40% scorched"
  1, 0  => "1 stuck"
  0, 40 => "40% scorched"
  0, 0  => ""
}

test "the opening pot sticks by 5:00 and scorches from 7:00 to 12:00, and the next batch is clean" {
  set_time_limit(240s)

  // The watch is at 0:08. On Fast, each second is a minute.
  tab = open_camp()
  tab.click("Fast")
  wait(4800ms)
  expect text_of(tab, "#noodles").ends_with("4:56") and text_of(tab, "#sticking").contains(" stuck")
  wait(2200ms)
  expect text_of(tab, "#noodles").starts_with("Chalky")

  tab.click("Pause")
  at_the_pause = text_of(tab, "#sticking")
  wait(3s)
  expect text_of(tab, "#sticking") == at_the_pause and at_the_pause.ends_with("% scorched")

  tab.click("Fast")
  wait(4800ms)
  expect text_of(tab, "#noodles").starts_with("Scorched")
    and text_of(tab, "#noodles").ends_with("11:56")
  expect text_of(tab, "#sticking").ends_with(" stuck, 100% scorched")
    and number_in(tab, "#sticking") <= 14.0
  rows = [pixel(0.0, 210.0).1, pixel(0.0, 230.0).1]
  expect not marks_along(tab, rows).is_empty()

  for button in ["Serve", "Back to the pot", "Add noodles"] { tab.click(button) }
  expect text_of(tab, "#noodles") == "Crunchy, 0% at 0:00" and text_of(tab, "#sticking") == ""
  wait(200ms)
  expect marks_along(tab, rows).is_empty()
}

// How far down the controls each button is, in a few windows.
fn button_places(tab: BrowserTab) -> List<F64> {
  var places = List<F64>()
  for (width, height) in [(320, 568), (600, 320), (1280, 800)] {
    tab.resize(width, height)
    top = tab.bounding_box(css(".controls")).y
    places.append(tab.bounding_boxes(css(".controls button")).map(box => box.y - top))
  }

  places
}

test "the buttons stay still as the noodles stick and scorch, and all fit at 1280 by 800" {
  set_time_limit(240s)

  tab = open_camp()
  tab.click("Fast")
  at_first = button_places(tab)
  wait(12s)
  expect text_of(tab, "#sticking").ends_with(" stuck, 100% scorched")
  expect button_places(tab) == at_first
  expect tab.bounding_box(css(".controls")).height <= 800.0
}

test "the keyboard's focus moves on from a button that has just been disabled" {
  tab = open_camp()
  tab.press_in("Serve", "enter")
  tab.press_in("Back to the pot", "enter")
  expect tab.is_focused("Add noodles")
  wait(600ms)
  tab.press("enter")
  expect tab.is_focused("Stir")
}

test "the noodles' control names the camp that they count for, and how to cook for a higher one" {
  tab = open_paused()
  expect camp_named(tab) == "Counts for Seashore."
  tab.click("Summit")
  expect camp_named(tab) == "Counts for Seashore. Start again to cook for Summit."
  wait(3s)
  expect camp_named(tab) == "Counts for Seashore. Start again to cook for Summit."
  tab.click("Start again with cold water")
  expect camp_named(tab) == "Counts for Summit."

  tab.type("Altitude", "3439")
  expect camp_named(tab) == "Counts for Summit."
  wait(2s)
  expect camp_named(tab) == "Counts for Kathmandu."
  tab.click("Serve")
  expect camp_named(tab) == ""
}

table camp_at(altitude: Int) -> Str {
  0..=1399    => "Seashore"
  1400..=3439 => "Kathmandu"
  3440..=5363 => "Namche"
  5364..=8848 => "Base Camp"
  else        => "Summit"
}

// The lowest altitude in the newest bowl's entry, such as "0:00 between 1,399 and 5,364 m".
fn lowest_of_last_bowl(tab: BrowserTab) -> Int {
  entry = text_of(tab, ".bowls li:first-child small")
  entry.words().list()[2].replace(",", "").to_int() else panic("the bowl has no altitude")
}

// A second isn't enough for the longer carries, so some bowls are served on the way.
test "wherever the pot goes, the camp that's named is the one that its bowl counts for" {
  set_time_limit(240s)

  start = each(0, 3439, 5364, 8849)
  tab = open_paused()
  for (first, then) in [(1399, 1400), (8849, 3440), (0, 8849), (5363, 8848)] {
    tab.type("Altitude", "{start}")
    tab.click("Start again with cold water")
    for altitude in [first, then] {
      tab.type("Altitude", "{altitude}")
      wait(1s)
    }

    named = camp_named(tab)
    tab.click("Serve")
    tab.press("escape")
    lowest = lowest_of_last_bowl(tab)
    counted = "Counts for {camp_at(lowest)}."
    if then > lowest and camp_at(then) != camp_at(lowest) {
      expect named == "{counted} Start again to cook for {camp_at(then)}."
    } else {
      expect named == counted
    }

    // A new bundle counts from where it goes in, and starting again keeps its promise.
    expect camp_named(tab) == ""
    tab.click("Add noodles")
    here = text_of(tab, "#height").replace(",", "").cut(' ').0.to_int() else panic("no height")
    expect camp_named(tab).starts_with("Counts for {camp_at(here)}.")
    tab.click("Start again with cold water")
    expect camp_named(tab) == "Counts for {camp_at(then)}."
  }
}
