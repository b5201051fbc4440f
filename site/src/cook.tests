// How time passes on the page, at each pace, and what starting again keeps.
import test_tabs { BrowserTab, TestColor, css, wait }
import ./helpers { color_at, is_paused, number_in, open_camp, open_paused, pace, settings, text_of }

with test_tabs

fn height_and_time(tab: BrowserTab) -> Text {
  "{text_of(tab, "#height")} at {text_of(tab, "#noodles").cut_last(' ').1 else "no time"}"
}

test "the climb takes a minute on the cook's watch, on Play and on Fast, and none when paused" {
  (button, half_the_climb, halfway, on_top) = each(
    ("Fast", 500ms, "4,500 m at 0:30", "8,849 m at 1:00"),
    ("Play", 1500ms, "4,500 m at 0:30", "8,849 m at 1:00"),
    ("Pause", 1500ms, "4,500 m at 0:00", "8,849 m at 0:00"),
  )

  tab = open_camp()
  tab.set_frame_rate(10)
  wait(200ms)
  tab.click(button)
  tab.click("Start again with cold water")
  tab.click("Summit")
  wait(half_the_climb)
  expect height_and_time(tab) == halfway
  wait(half_the_climb)
  expect height_and_time(tab) == on_top
}

data Sight { figures: Text, chart: Text?, colors: List<TestColor> }

// What's to be seen after each of some steps, which are 12 seconds apart on the cook's watch.
fn sights(button: Str, between_steps: Duration) -> List<Sight> {
  tab = open_camp()
  tab.set_frame_rate(10)
  wait(200ms)
  tab.click(button)

  var seen = List<Sight>()
  for step in [
    "Summit", "Stir", "1 stone", "Heat camera", "0 stones", "Kathmandu", "Cold splash", "Base Camp",
  ] {
    tab.click(step)
    wait(between_steps)
    seen.push(Sight {
      figures: text_of(tab, ".readings, .narrator, .control h2"),
      chart: tab.attribute(css("polyline.boiling"), "points"),
      colors: List.filled_by(20, i => color_at(tab, 22.0 * F64(i), 10.0 + 11.0 * F64(i))),
    })
  }

  tab.close()
  seen
}

test "Fast only makes the same things happen sooner" {
  set_time_limit(120s)

  (on_play, on_fast) = (sights("Play", 600ms), sights("Fast", 200ms))
  expect on_play.any(sight => sight.figures.contains("The lid is dancing"))
  for i, sight in on_play { expect on_fast[i] == sight }
}

// The figures after six minutes of neglect, and then a minute into a stir.
fn neglected_and_stirred(button: Str, minute: Duration) -> List<Text> {
  tab = open_camp()
  tab.click(button)
  wait(minute * 6)
  neglected = text_of(tab, ".narrator, #noodles, #sticking")
  tab.click("Stir")
  wait(minute)
  stirred = text_of(tab, ".narrator, #noodles, #sticking")
  tab.close()
  [neglected, stirred]
}

test "noodles stick, scorch and are stirred free alike on Play and on Fast" {
  set_time_limit(240s)

  on_play = neglected_and_stirred("Play", 3s)
  expect on_play[0].contains(" stuck, ") and on_play[0].contains("Stir!")
  expect not on_play[1].contains("stuck") and not on_play[1].contains("Stir!")
  expect on_play[1].ends_with("% scorched")
  expect neglected_and_stirred("Fast", 1s) == on_play
}

test "Pause stops the cooking but not the climb, a stir goes on, and Fast is three times as fast" {
  tab = open_camp()
  tab.click("Start again with cold water")
  tab.click("Pause")
  tab.click("Kathmandu")
  wait(2s)
  expect text_of(tab, "#water, #height, #noodles") == "15.0 °C | 1,400 m | Crunchy, 0% at 0:00"
  expect text_of(tab, ".narrator").starts_with("Time is paused.")

  tab.click("Stir")
  wait(1s)
  expect text_of(tab, "#noodles") == "Crunchy, 0% at 0:20"
  tab.click("Fast")
  wait(1s)
  expect text_of(tab, "#noodles") == "Crunchy, 0% at 1:20"
}

test "a hidden tab's pot doesn't cook on unwatched" {
  tab = open_camp()
  before = number_in(tab, "#water")
  tab.hide()
  wait(5m)
  tab.show()
  wait(200ms)
  expect number_in(tab, "#water") - before < 1.5
}

// Turns the flame down, moves it to the right, and puts two stones on the lid.
fn rearrange(tab: BrowserTab) {
  tab.type("Flame", "30")
  tab.type("Position", "80")
  tab.click("2 stones")
}

test "settings leave time paused, a splash sets it going, and a splash or a stir leaves it on Fast" {
  tab = open_paused()
  tab.click("Namche")
  rearrange(tab)
  tab.click("Heat camera")
  wait(3s)
  expect is_paused(tab)

  tab.click("Cold splash")
  expect pace(tab) == "Play"
  for button in ["Fast", "Cold splash", "Stir"] {
    tab.click(button)
    expect pace(tab) == "Fast"
  }
}

test "Start again puts a cold pot where this one is heading, and keeps the burner, stones and pace" {
  tab = open_paused()
  rearrange(tab)
  tab.click("Summit")
  wait(1s)
  expect text_of(tab, "#height") == "3,000 m"

  tab.click("Start again with cold water")
  expect settings(tab) == "8849 30 80 | 8,849 m | Counts for Summit. | 30%"
  expect text_of(tab, "#water, #boils") == "15.0 °C | 70.2 °C"
  expect text_of(tab, "#lid") == "0 g of push, 540 g of weight" and is_paused(tab)
}
