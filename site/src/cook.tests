import test_tabs { BrowserTab, wait }
import ./helpers { open_camp, text_of }

with test_tabs

fn height_and_time(tab: BrowserTab) -> Text {
  "{text_of(tab, "#height")} at {text_of(tab, "#noodles").cut_last(' ').1 else "no time"}"
}

test "the climb takes a minute on the cook's watch, on Play and on Fast, and none when paused" {
  (button, half_the_climb, halfway, on_top) = each(
    ("Fast", 500ms, "4,500 m at 0:30", "8,849 m at 1:00"),
    ("Play", 1500ms, "4,500 m at 0:30", "8,849 m at 1:00"),
    ("Pause", 1500ms, "4,500 m at 0:00", "8,849 m at 0:00"),
  )

  tab = open_camp()
  tab.set_frame_rate(10)
  wait(200ms)
  tab.click(button)
  tab.click("Start again with cold water")
  tab.click("Summit")
  wait(half_the_climb)
  expect height_and_time(tab) == halfway
  wait(half_the_climb)
  expect height_and_time(tab) == on_top
}
