import test_tabs { becomes_true, wait }
import ../helpers { open_camp, text_of }
import ../pot/mountain { Camp }
import ./helpers as bench { small_window, whole_bundle, work_the_controls }

with test_tabs

const fair_boil = "grew lifted softened"

test "at every camp, the page's own pot keeps the brief's three rules through a boil" {
  set_time_limit(480s)

  camp = each(Camp.all)
  tab = open_camp(window: small_window)
  tab.type("Flame", "100")
  tab.click(camp.title)
  expect becomes_true(30s, () => text_of(tab, ".narrator").starts_with("The lid is dancing"))
  wait(3s)

  // At this rate, a frame on Play has one tick at most.
  tab.set_frame_rate(64)
  wait(1s)
  work_the_controls(tab)
  expect text_of(tab, "#height") == "{camp.altitude.with_commas()} m"
  expect text_of(tab, "#seen") == fair_boil and text_of(tab, "#segments") == whole_bundle

  // Only these take the noodles out, or put dry ones in their place.
  for (label, sighting, left) in [
    ("Start again with cold water", "stiffened", whole_bundle),
    ("Serve", "noodles_came_or_went", ""),
    ("Add noodles", "noodles_came_or_went", whole_bundle),
  ] {
    tab.click("Pause")
    wait(50ms)
    tab.click("Forget")
    tab.click(label)
    wait(50ms)
    tab.press("escape")
    expect text_of(tab, "#seen") == sighting and text_of(tab, "#segments") == left
  }
}
