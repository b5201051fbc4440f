// What the tests of the witness share.
import test_tabs { BrowserTab, css, wait }

pub const whole_bundle = "24 24 24 24 24 24 24 24 24 24 24 24 24 24"

// It's quicker to draw.
pub const small_window = (640, 360)

// It finds the controls on the page, so it will try any that are added later.
pub fn work_the_controls(tab: BrowserTab) {
  buttons = tab.texts(css(".control:not(:has(.trail)) button:enabled"))
  expect buttons.has("Cold splash") and buttons.has("3")

  // The splash comes last, since it stops the boil.
  for label in buttons.sorted_by(label => label == "Cold splash") {
    if label is "Serve" | "Start again with cold water" { continue }
    tab.click(css("button", text: label))
    wait(200ms)
    if label is "Pause" | "Fast" { tab.click("Play") }
  }

  for label in tab.texts(css("label:has([type=checkbox])")) { tab.click(label) }
  for label in tab.texts(css("label:has([type=range])")) {
    tab.type(label, "0")
    wait(200ms)
  }
}
