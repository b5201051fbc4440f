// Serving: which bowls earn a stamp, where they count for, and which camp comes next.
import test_tabs { becomes_true, css, role, wait }
import ./helpers {
  bowls, is_al_dente, is_paused, open_camp, open_paused, start_batch, stir_until, text_of,
}

with test_tabs

test "the README's example earns a first stamp" {
  set_time_limit(240s)

  tab = open_camp()
  tab.click("Start again with cold water")
  stir_until(tab, 3s, () => text_of(tab, ".narrator") == "The noodles are al dente. Serve them!")

  // Seventeen minutes on the watch are 51 real seconds.
  expect text_of(tab, "#noodles").contains(" at 17:")
  wait(2s)
  tab.click("Serve")
  expect text_of(tab, "dialog h2, dialog h2 + p, dialog .stamp")
    == "Al dente | Springy all the way through. | Stamped: Seashore"
}

test "al dente noodles earn a stamp that outlasts a reload, and lead on to the next camp" {
  set_time_limit(240s)

  tab = open_camp()
  expect tab.is_visible("Nothing has been served yet.")
  tab.type("Flame", "100")
  tab.click("1 stone")
  stir_until(tab, 2s, () => is_al_dente(tab))
  expect text_of(tab, ".narrator") == "The noodles are al dente. Serve them!"
  tab.click("Serve")
  expect text_of(tab, "dialog h2, dialog .stamp") == "Al dente | Stamped: Seashore"

  expect text_of(tab, ".camp-seashore") == "Seashore ✓"

  tab.click("Next: Kathmandu")
  expect text_of(tab, "#height, #water, #boils") == "15.0 °C | 95.3 °C | 1,400 m"
  expect text_of(tab, "#noodles") == "Crunchy, 0% at 0:00" and text_of(tab, "#flame") == "100%"
  expect text_of(tab, "#lid") == "0 g of push, 420 g of weight"

  tab.reload()
  expect text_of(tab, ".stamps .earned strong") == "Seashore"
  expect bowls(tab) == 1 and not tab.is_visible("Nothing has been served yet.")
}

test "a bowl that's served too soon earns nothing, and the pot takes one bundle at a time" {
  tab = open_camp()
  expect tab.is_disabled("Add noodles")
  tab.click("Serve")
  expect text_of(tab, "dialog h2") == "Crunchy" and tab.is_visible("Try again")
  tab.press("escape")
  expect tab.count(role(:dialog)) == 0 and tab.count(css(".earned")) == 0
  expect text_of(tab, "#noodles") == "None in the pot" and tab.is_disabled("Serve")

  // Three seconds are a minute on the cook's watch.
  tab.click("Add noodles")
  tab.click("Kathmandu")
  wait(3s)
  tab.click("Serve")
  expect text_of(tab, ".bowls li:first-child small") == "1:00 between 0 and 1,400 m"
  expect bowls(tab) == 2
}

test "noodles with mush in them aren't called ready or stamped, and are still patchy after a reload" {
  set_time_limit(240s)

  // Splashes keep the water too cold to cook, apart from the corner that's over the flame.
  tab = open_camp()
  tab.set_frame_rate(6)
  tab.type("Flame", "100")
  tab.type("Position", "0")
  tab.click("Fast")
  tab.click("Start again with cold water")
  for _ in 0..40 {
    wait(1s / 3)
    tab.click("Cold splash")
  }

  stir_until(tab, 2s, () => is_al_dente(tab))
  expect becomes_true(10s, () => not is_al_dente(tab))
  expect text_of(tab, "#noodles").starts_with("Patchy")
  expect text_of(tab, ".narrator").starts_with("The lid is dancing")
  expect tab.count(css(".ready")) == 0

  tab.click("Serve")
  expect text_of(tab, "dialog h2, dialog h2 + p") == "Patchy | Some parts have gone to mush."
  expect tab.count(css(".stamp, .earned")) == 0
  tab.reload()
  expect text_of(tab, ".bowls strong").starts_with("Patchy") and tab.count(css(".earned")) == 0
}

test "clumped or scorched noodles aren't called ready or stamped, and read the same after a reload" {
  set_time_limit(240s)

  (title, remark) =
    each(("Clumped", "They needed a stir."), ("Scorched", "It tastes of the bottom of the pot."))
  tab = open_camp()
  tab.click("Fast")
  expect becomes_true(12s, () => text_of(tab, "#noodles").starts_with(title))
  expect text_of(tab, ".narrator").starts_with("The lid is dancing")
    and tab.count(css(".ready")) == 0

  tab.click("Serve")
  expect text_of(tab, "dialog h2, dialog h2 + p") == "{title} | {remark}"
  charred_noodles = if title == "Scorched" { 11 } else { 0 }
  expect tab.count(css("dialog .char")) == charred_noodles
  expect tab.count(css(".stamp, .earned")) == 0
  tab.reload()
  expect text_of(tab, ".bowls strong").starts_with(title) and tab.count(css(".earned")) == 0
  expect tab.count(css(".bowls .char")) == charred_noodles
}

test "a bundle that goes in on the mountain is timed from there, and the next camp is uphill" {
  set_time_limit(120s)

  tab = open_camp(notebook: `{"stamps": [3440]}`)
  tab.click("Namche")
  wait(5s)
  tab.click("Serve")
  tab.press("escape")
  tab.click("Add noodles")
  wait(3s)
  percent = text_of(tab, "#noodles").words().list()[1]
  tab.click("Serve")
  expect percent != "0%"
  expect text_of(tab, "dialog .muted") == "{percent} done, after 1:00 at 3,440 m"
  expect text_of(tab, "dialog .primary") == "Next: Base Camp"
}

test "a bowl counts for where it was carried while time was paused" {
  tab = open_paused()
  tab.click("Kathmandu")
  tab.click("Start again with cold water")
  for camp in ["Seashore", "Namche", "Kathmandu"] {
    tab.click(camp)
    wait(2s)
  }

  tab.click("Serve")
  expect text_of(tab, "dialog .muted") == "0% done, after 0:00 between 0 and 3,440 m"
}

test "al dente noodles that are carried up from the sea only stamp the seashore, and say why" {
  set_time_limit(240s)

  tab = open_camp()
  stir_until(tab, 2s, () => is_al_dente(tab))
  for button in ["Pause", "Namche"] { tab.click(button) }
  wait(2s)
  expect text_of(tab, "#height") == "3,440 m"

  tab.click("Serve")
  expect text_of(tab, "dialog h2") == "Al dente"
  expect text_of(tab, "dialog .muted").ends_with(" between 0 and 3,440 m")
  expect text_of(tab, "dialog .stamp, dialog .stamp + p")
    == "Stamped: Seashore | A bowl counts for the lowest place that it has been."
  expect text_of(tab, "dialog button") == "Back to the pot | Next: Namche"
  expect text_of(tab, ".earned strong") == "Seashore"
}

test "with no camp left uphill, the next is the lowest without a stamp, and the pot starts there" {
  tab = open_camp(notebook: `{"stamps": [0, 8849]}`)
  start_batch(tab, "Summit")
  tab.click("Serve")
  expect text_of(tab, "dialog button:last-child") == "Next: Kathmandu"

  tab.click("Next: Kathmandu")
  expect text_of(tab, "#water, #boils, #height") == "15.0 °C | 95.3 °C | 1,400 m"
  expect text_of(tab, "#noodles, #counts-for") == "Crunchy, 0% at 0:00 | Counts for Kathmandu."
  expect is_paused(tab)
}
