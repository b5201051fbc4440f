import test_tabs { BrowserTab, becomes_true, css, open_blank_tab, wait }
import ../pot/mountain { Camp }

with test_tabs

const whole_bundle = "24 24 24 24 24 24 24 24 24 24 24 24 24 24"
const fair_boil = "grew lifted softened"

// A small window is quicker to draw.
fn open_bench(frame_rate: Int) -> BrowserTab {
  tab = open_blank_tab()
  tab.resize(640, 360)
  tab.set_frame_rate(frame_rate)
  tab.visit("/")
  tab
}

fn text_of(tab: BrowserTab, selector: Str) -> Text { tab.texts(css(selector)).join(" | ") }

test "ten seconds after Namche is picked, the pot has 14 noodles of 24 segments each" {
  set_time_limit(120s)

  tab = open_bench(5)
  tab.click("Namche")
  wait(10s)
  expect text_of(tab, "#height") == "3,440 m" and text_of(tab, "#segments") == whole_bundle
}

// It finds the controls on the page, so it will try any that are added later.
fn work_the_controls(tab: BrowserTab) {
  buttons = tab.texts(css(".control:not(:has(.trail)) button:enabled"))
  expect buttons.has("Cold splash") and buttons.has("3")

  // The splash comes last, since it stops the boil.
  for label in buttons.sorted_by(label => label == "Cold splash") {
    if label is "Serve" | "Start again with cold water" { continue }
    tab.click(css("button", text: label))
    wait(200ms)
    if label is "Pause" | "Fast" { tab.click("Play") }
  }

  for label in tab.texts(css("label:has([type=checkbox])")) { tab.click(label) }
  for label in tab.texts(css("label:has([type=range])")) {
    tab.type(label, "0")
    wait(200ms)
  }
}

test "at every camp, the page's own pot keeps the brief's three rules through a boil" {
  set_time_limit(480s)

  camp = each(Camp.all)
  tab = open_bench(5)
  tab.type("Flame", "100")
  tab.click(camp.title)
  expect becomes_true(30s, () => text_of(tab, ".narrator").starts_with("The lid is dancing"))
  wait(3s)

  // At this rate, a frame on Play has one tick at most.
  tab.set_frame_rate(64)
  wait(1s)
  work_the_controls(tab)
  expect text_of(tab, "#height") == "{camp.altitude.with_commas()} m"
  expect text_of(tab, "#seen") == fair_boil and text_of(tab, "#segments") == whole_bundle

  // Only these take the noodles out, or put dry ones in their place.
  for (label, sighting, left) in [
    ("Start again with cold water", "stiffened", whole_bundle),
    ("Serve", "noodles_came_or_went", ""),
    ("Add noodles", "noodles_came_or_went", whole_bundle),
  ] {
    tab.click("Pause")
    wait(50ms)
    tab.click("Forget")
    tab.click(label)
    wait(50ms)
    tab.press("escape")
    expect text_of(tab, "#seen") == sighting and text_of(tab, "#segments") == left
  }
}

test "on the page's own pot, only the moving spoon frees a noodle, and only the flame scorches one" {
  set_time_limit(240s)

  tab = open_bench(5)
  tab.click("Fast")
  wait(7s)
  tab.click("Play")
  tab.set_frame_rate(64)
  tab.click("Summit")
  tab.click("Cold splash")
  wait(1s)
  expect text_of(tab, "#floor") == "held scorched"
  work_the_controls(tab)
  expect text_of(tab, "#floor") == "held scorched scraped"
}
