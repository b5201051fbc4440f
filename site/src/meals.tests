import test_tabs { BrowserTab, becomes_true, css, role, wait }
import ./helpers {
  bowls, is_al_dente, is_paused, marks_along, open_camp, pace, percent_done, pixel, stir_until,
  text_of,
}

with test_tabs

test "al dente noodles earn a stamp that outlasts a reload, and lead on to the next camp" {
  set_time_limit(240s)

  tab = open_camp()
  expect tab.is_visible("Nothing has been served yet.")
  tab.type("Flame", "100")
  tab.click("1 stone")
  stir_until(tab, 2s, () => is_al_dente(tab))
  expect text_of(tab, ".narrator") == "The noodles are al dente. Serve them!"
  tab.click("Serve")
  expect text_of(tab, "dialog h2, dialog .stamp") == "Al dente | Stamped: Seashore"

  expect text_of(tab, ".camp-seashore") == "Seashore ✓"

  tab.click("Next: Kathmandu")
  expect text_of(tab, "#height, #water, #boils") == "15.0 °C | 95.3 °C | 1,400 m"
  expect text_of(tab, "#noodles") == "Crunchy, 0% at 0:00" and text_of(tab, "#flame") == "100%"
  expect text_of(tab, "#lid") == "0 g of push, 420 g of weight"

  tab.reload()
  expect text_of(tab, ".stamps .earned strong") == "Seashore"
  expect bowls(tab) == 1 and not tab.is_visible("Nothing has been served yet.")
}

test "a bowl that's served too soon earns nothing, and the pot takes one bundle at a time" {
  tab = open_camp()
  expect tab.is_disabled("Add noodles")
  tab.click("Serve")
  expect text_of(tab, "dialog h2") == "Crunchy" and tab.is_visible("Try again")
  tab.press("escape")
  expect tab.count(role(:dialog)) == 0 and tab.count(css(".earned")) == 0
  expect text_of(tab, "#noodles") == "None in the pot" and tab.is_disabled("Serve")

  // Three seconds are a minute on the cook's watch.
  tab.click("Add noodles")
  tab.click("Kathmandu")
  wait(3s)
  tab.click("Serve")
  expect text_of(tab, ".bowls li:first-child small") == "1:00 between 0 and 1,400 m"
  expect bowls(tab) == 2
}

test "a saved notebook reads back, and a full one has no next camp" {
  tab = open_camp(
    notebook: `{"bowls": [{"texture": {"mean": 130, "firmest": 110}, "journey": {"lowest": 5364, "highest": 5364, "ticks": 3723}}], "stamps": [0, 1400, 3440, 5364, 8849]}`
  )
  expect text_of(tab, ".bowls li") == "Soft, 130% 20:41 at 5,364 m"
  expect text_of(tab, ".stamps li:last-child") == "Summit boils at 70 °C ✓ Al dente"
  tab.click("Serve")
  expect tab.is_visible("You've cooked them just right at every camp.")
  expect text_of(tab, "dialog button") == "Put them back | Back to the pot"
}

test "a bowl that an older page saved keeps its verdict and its stamp" {
  texture = each(`{"mean": 118, "firmest": 87}`, `{"mean": 118, "firmest": 87, "softest": 150}`)
  tab = open_camp(
    notebook: `{"bowls": [{"texture": `
      + texture
      + `, "journey": {"lowest": 0, "highest": 0, "ticks": 7590}}], "stamps": [0]}`
  )
  expect text_of(tab, ".bowls strong, .earned strong") == "Seashore | Al dente, 118%"

  // Serving writes the old bowl out again.
  tab.click("Serve")
  tab.reload()
  expect text_of(tab, ".bowls strong, .earned strong") == "Seashore | Crunchy, 0% | Al dente, 118%"
}

test "noodles with mush in them aren't called ready or stamped, and are still patchy after a reload" {
  set_time_limit(240s)

  // Splashes keep the water too cold to cook, apart from the corner that's over the flame.
  tab = open_camp()
  tab.set_frame_rate(6)
  tab.type("Flame", "100")
  tab.type("Position", "0")
  tab.click("Fast")
  tab.click("Start again with cold water")
  for _ in 0..40 {
    wait(1s / 3)
    tab.click("Cold splash")
  }

  stir_until(tab, 2s, () => is_al_dente(tab))
  expect becomes_true(10s, () => not is_al_dente(tab))
  expect text_of(tab, "#noodles").starts_with("Patchy")
  expect text_of(tab, ".narrator").starts_with("The lid is dancing")
  expect tab.count(css(".ready")) == 0

  tab.click("Serve")
  expect text_of(tab, "dialog h2, dialog h2 + p") == "Patchy | Some parts have gone to mush."
  expect tab.count(css(".stamp, .earned")) == 0
  tab.reload()
  expect text_of(tab, ".bowls strong").starts_with("Patchy") and tab.count(css(".earned")) == 0
}

test "clumped or scorched noodles aren't called ready or stamped, and read the same after a reload" {
  set_time_limit(240s)

  (title, remark) =
    each(("Clumped", "They needed a stir."), ("Scorched", "It tastes of the bottom of the pot."))
  tab = open_camp()
  tab.click("Fast")
  expect becomes_true(12s, () => text_of(tab, "#noodles").starts_with(title))
  expect text_of(tab, ".narrator").starts_with("The lid is dancing")
    and tab.count(css(".ready")) == 0

  tab.click("Serve")
  expect text_of(tab, "dialog h2, dialog h2 + p") == "{title} | {remark}"
  charred_strands = if title == "Scorched" { 11 } else { 0 }
  expect tab.count(css("dialog .char")) == charred_strands
  expect tab.count(css(".stamp, .earned")) == 0
  tab.reload()
  expect text_of(tab, ".bowls strong").starts_with(title) and tab.count(css(".earned")) == 0
  expect tab.count(css(".bowls .char")) == charred_strands
}

test "a notebook that can't be read starts again" {
  tab = open_camp(notebook: `{"stamps": [-5]}`)
  expect tab.is_visible("Nothing has been served yet.")
}

test "the keyboard's focus moves on from a button that has just been disabled" {
  tab = open_camp()
  tab.press_in("Serve", "enter")
  tab.press_in("Back to the pot", "enter")
  expect tab.is_focused("Add noodles")
  wait(600ms)
  tab.press("enter")
  expect tab.is_focused("Stir")
}

test "a bundle that goes in on the mountain is timed from there, and the next camp is uphill" {
  set_time_limit(120s)

  tab = open_camp(notebook: `{"stamps": [3440]}`)
  tab.click("Namche")
  wait(5s)
  tab.click("Serve")
  tab.press("escape")
  tab.click("Add noodles")
  wait(3s)
  percent = text_of(tab, "#noodles").words().list()[1]
  tab.click("Serve")
  expect percent != "0%"
  expect text_of(tab, "dialog .muted") == "{percent} done, after 1:00 at 3,440 m"
  expect text_of(tab, "dialog .primary") == "Next: Base Camp"
}

test "a bowl counts for where it was carried while time was paused" {
  tab = open_camp()
  tab.click("Pause")
  tab.click("Kathmandu")
  tab.click("Start again with cold water")
  for camp in ["Seashore", "Namche", "Kathmandu"] {
    tab.click(camp)
    wait(2s)
  }

  tab.click("Serve")
  expect text_of(tab, "dialog .muted") == "0% done, after 0:00 between 0 and 3,440 m"
}

fn camp_named(tab: BrowserTab) -> Text { text_of(tab, "#counts-for") }

test "the noodles' control names the camp that they count for, and how to cook for a higher one" {
  tab = open_camp()
  tab.click("Pause")
  expect camp_named(tab) == "Counts for Seashore."
  tab.click("Summit")
  expect camp_named(tab) == "Counts for Seashore. Start again to cook for Summit."
  wait(3s)
  expect camp_named(tab) == "Counts for Seashore. Start again to cook for Summit."
  tab.click("Start again with cold water")
  expect camp_named(tab) == "Counts for Summit."

  tab.type("Altitude", "3439")
  expect camp_named(tab) == "Counts for Summit."
  wait(2s)
  expect camp_named(tab) == "Counts for Kathmandu."
  tab.click("Serve")
  expect camp_named(tab) == ""
}

table camp_at(altitude: Int) -> Str {
  0..=1399    => "Seashore"
  1400..=3439 => "Kathmandu"
  3440..=5363 => "Namche"
  5364..=8848 => "Base Camp"
  else        => "Summit"
}

// The lowest altitude in the newest bowl's entry, such as "0:00 between 1,399 and 5,364 m".
fn lowest_of_last_bowl(tab: BrowserTab) -> Int {
  entry = text_of(tab, ".bowls li:first-child small")
  entry.words().list()[2].replace(",", "").to_int() else panic("the bowl has no altitude")
}

// A second isn't enough for the longer carries, so some bowls are served on the way.
test "wherever the pot goes, the camp that's named is the one that its bowl counts for" {
  set_time_limit(240s)

  start = each(0, 3439, 5364, 8849)
  tab = open_camp()
  tab.click("Pause")
  for (first, then) in [(1399, 1400), (8849, 3440), (0, 8849), (5363, 8848)] {
    tab.type("Altitude", "{start}")
    tab.click("Start again with cold water")
    for altitude in [first, then] {
      tab.type("Altitude", "{altitude}")
      wait(1s)
    }

    named = camp_named(tab)
    tab.click("Serve")
    tab.press("escape")
    lowest = lowest_of_last_bowl(tab)
    counted = "Counts for {camp_at(lowest)}."
    if then > lowest and camp_at(then) != camp_at(lowest) {
      expect named == "{counted} Start again to cook for {camp_at(then)}."
    } else {
      expect named == counted
    }

    // A new bundle counts from where it goes in, and starting again keeps its promise.
    expect camp_named(tab) == ""
    tab.click("Add noodles")
    here = text_of(tab, "#height").replace(",", "").cut(' ').0.to_int() else panic("no height")
    expect camp_named(tab).starts_with("Counts for {camp_at(here)}.")
    tab.click("Start again with cold water")
    expect camp_named(tab) == "Counts for {camp_at(then)}."
  }
}

fn serve_and_put_back(tab: BrowserTab) {
  tab.click("Serve")
  tab.click("Put them back")
}

test "crunchy noodles go back in a paused pot as often as they're served, and each bowl is kept" {
  tab = open_camp()
  tab.click("Pause")
  figures = text_of(tab, ".readings, .narrator, .control h2")
  tab.click("Serve")
  expect text_of(tab, "dialog button") == "Put them back | Back to the pot | Try again"
  written = tab.stored(:local, "notebook")

  tab.click("Put them back")
  wait(1s)
  expect tab.count(role(:dialog)) == 0 and text_of(tab, "#noodles") == "Crunchy, 0% at 0:08"
  expect text_of(tab, ".readings, .narrator, .control h2") == figures
  expect is_paused(tab) and tab.is_focused("Stir")
  expect tab.is_disabled("Add noodles") and tab.is_enabled("Serve")
  expect text_of(tab, ".bowls strong") == "Crunchy, 0%"
    and tab.stored(:local, "notebook") == written

  for _ in 0..2 { serve_and_put_back(tab) }
  expect text_of(tab, ".bowls strong") == "Crunchy, 0% | Crunchy, 0% | Crunchy, 0%"
  expect text_of(tab, "#noodles") == "Crunchy, 0% at 0:08"
}

test "a chalky batch that's put back goes on to earn its stamp, timed from when it went in dry" {
  set_time_limit(240s)

  tab = open_camp()
  for button in ["Namche", "Fast", "Start again with cold water"] { tab.click(button) }

  // On Fast, each second is a minute. A frame is 12 seconds on the watch, so the first that reads
  // 60% or more may be a little over.
  stir_until(tab, 1s, () => percent_done(tab) >= 60)
  chalky = text_of(tab, "#noodles")
  expect chalky == "Chalky, 61% at 17:00"
  serve_and_put_back(tab)
  expect text_of(tab, "#noodles") == chalky

  stir_until(tab, 1s, () => percent_done(tab) >= 95)
  tab.click("Serve")
  expect text_of(tab, "dialog h2, dialog .stamp") == "Al dente | Stamped: Namche"
  expect text_of(tab, "dialog button") == "Back to the pot | Next: Base Camp"
  expect text_of(tab, ".bowls li")
    == "Al dente, 95% 21:24 at 3,440 m | Chalky, 61% 17:00 at 3,440 m"
}

fn open_with_stuck_noodles() -> BrowserTab {
  tab = open_camp()
  tab.click("Fast")
  wait(4800ms)
  tab.click("Play")
  expect text_of(tab, "#noodles").starts_with("Chalky")
  expect text_of(tab, "#sticking").contains(" stuck")
  tab
}

test "five minutes at the tasting add nothing to the batch, and it comes back free for two more" {
  set_time_limit(240s)

  tab = open_with_stuck_noodles()
  tab.type("Flame", "0")
  rows = [pixel(0.0, 210.0).1, pixel(0.0, 230.0).1]
  expect not marks_along(tab, rows).is_empty() and tab.count(css(".narrator strong")) == 1
  reading = text_of(tab, "#noodles")

  tab.click("Serve")
  wait(15s)
  tab.click("Put them back")
  expect text_of(tab, "#noodles") == reading and text_of(tab, "#flame") == "Off"
  expect pace(tab) == "Play"
  expect not text_of(tab, "#sticking").contains("stuck") and tab.count(css(".narrator strong")) == 0
  wait(200ms)
  expect marks_along(tab, rows).is_empty()
  expect not becomes_true(5600ms, () => text_of(tab, "#sticking").contains("stuck"))
}

test "the offer ends with its tasting, and only the latest bowl goes back" {
  set_time_limit(240s)

  tab = open_with_stuck_noodles()
  tab.click("Serve")
  expect tab.is_visible("Put them back")
  if each(false, true) { tab.click("Back to the pot") } else { tab.press("escape") }
  expect text_of(tab, "#noodles") == "None in the pot" and not tab.is_visible("Put them back")

  tab.click("Add noodles")
  expect text_of(tab, "#noodles") == "Crunchy, 0% at 0:00"
  serve_and_put_back(tab)
  expect text_of(tab, "#noodles") == "Crunchy, 0% at 0:00"

  tab.click("Serve")
  tab.reload()
  expect tab.count(role(:dialog)) == 0 and not tab.is_visible("Put them back")
  expect text_of(tab, "#noodles") == "Crunchy, 0% at 0:00" and bowls(tab) == 3
}

test "noodles from the sea that are put back on the summit still count for the seashore" {
  tab = open_camp()
  tab.click("Pause")
  tab.click("Summit")
  wait(3s)
  serve_and_put_back(tab)
  expect camp_named(tab) == "Counts for Seashore. Start again to cook for Summit."
  tab.click("Serve")
  expect text_of(tab, "dialog .muted") == "0% done, after 0:08 between 0 and 8,849 m"
}
