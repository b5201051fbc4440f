// What the page tests share, here and in test/bench.
import test_tabs { BrowserTab, TestColor, becomes_true, css, open_blank_tab, wait }

// The bench has other canvases.
pub const canvas = css("canvas[role=img]")

// Opens the page and waits for two frames, which at the usual rate leaves the watch at 0:08. A few
// frames a second are quicker to test than sixty, and cook just the same.
pub fn open_camp(
  window: (Int, Int)? = none,
  has_touch: Bool = false,
  notebook: Str? = none,
  frame_rate: Int = 5,
) -> BrowserTab {
  tab = open_blank_tab()
  if has_touch { tab.add_touch_screen() }
  if window is some((width, height)) { tab.resize(width, height) }
  tab.set_frame_rate(frame_rate)
  tab.store(:local, "notebook", notebook)
  tab.visit("/")
  wait(2s / frame_rate)
  tab
}

pub fn open_paused() -> BrowserTab {
  tab = open_camp()
  tab.click("Pause")
  tab
}

// These include the least of each layout, and those on each side of a change of layout. When
// style.css gains such a change, add its windows here.
pub const windows = [
  // These are upright.
  (320, 568), (340, 600), (360, 640), (360, 740), (376, 700), (390, 844), (400, 640), (568, 568),
  (760, 800), (761, 1024),

  // These are sideways.
  (326, 320), (480, 320), (568, 320), (599, 400), (600, 320), (600, 599), (667, 375), (844, 390),
  (1010, 521), (1280, 600), (1280, 800), (1920, 320),
]

// Scrolls to this far below the top of the page.
pub fn scroll_to(tab: BrowserTab, offset: F64) {
  tab.hover(css("#height"))
  tab.scroll_by(css("#height"), 0.0, offset - scrolled(tab))
}

pub fn scrolled(tab: BrowserTab) -> F64 { -tab.bounding_box(css("main")).y }

pub type Pointer = mouse | finger

// Presses and lets go at a point of the window, whatever lies there.
pub fn press_at(tab: BrowserTab, pointer: Pointer, x: F64, y: F64) {
  layer = css(if tab.count(css("dialog")) > 0 { "dialog" } else { "main" })
  box = tab.bounding_box(layer)
  match pointer {
    :mouse => {
      tab.point_at(layer, x - box.x, y - box.y)
      tab.pointer_down()
      tab.pointer_up()
    }
    :finger => {
      tab.finger_down(layer, x - box.x, y - box.y)
      tab.finger_up()
    }
  }
}

// Leaves dry noodles in a paused pot, with the page at its top.
pub fn start_batch(tab: BrowserTab, camp: Str) {
  for button in ["Pause", camp, "Start again with cold water"] { tab.click(button) }
  scroll_to(tab, 0.0)
}

// Serves by the keyboard with the page scrolled this far, and waits until a press is a new one.
pub fn serve_at(tab: BrowserTab, offset: F64) {
  tab.focus("Serve")
  scroll_to(tab, offset)
  tab.press("enter")
  wait(600ms)
}

// Where Altitude, Flame and Position stand, and what the page says of the pot.
pub fn settings(tab: BrowserTab) -> Text {
  knobs = ["Altitude", "Flame", "Position"].map(label => tab.value(label)).join(" ")
  "{knobs} | {text_of(tab, "#height, #counts-for, #flame")}"
}

pub const on_the_summit = "8849 70 40 | 8,849 m | Counts for Summit. | 70%"

pub fn text_of(tab: BrowserTab, selector: Str) -> Text { tab.texts(css(selector)).join(" | ") }

// The number that a figure such as "81.9 °C" or "45%" begins with.
pub fn number_in(tab: BrowserTab, selector: Str) -> F64 {
  text = text_of(tab, selector).replace("%", " ")
  text.cut(' ').0.to_float() else panic("{selector} reads {text}")
}

pub fn is_paused(tab: BrowserTab) -> Bool { pace(tab) == "Pause" }

// The label of the Time button that's pressed.
pub fn pace(tab: BrowserTab) -> Text { text_of(tab, "[aria-label=Time] [aria-pressed=true]") }

pub fn camp_named(tab: BrowserTab) -> Text { text_of(tab, "#counts-for") }

// How many bowls the notebook shows.
pub fn bowls(tab: BrowserTab) -> Int { tab.count(css(".bowls li")) }

// Presses Stir at this interval until the noodles are ready.
pub fn stir_until(tab: BrowserTab, interval: Duration, is_ready: fn() -> Bool) {
  for _ in 0..30 {
    tab.click("Stir")
    if becomes_true(interval, is_ready) { return }
  }

  panic("after 30 stirs, the noodles read {text_of(tab, "#noodles")}")
}

pub fn is_al_dente(tab: BrowserTab) -> Bool { text_of(tab, "#noodles").starts_with("Al dente") }

pub fn percent_done(tab: BrowserTab) -> Int {
  figure = text_of(tab, "#noodles")
  figure.cut('%').0.cut_last(' ').1?.to_int() else panic("the noodles read {figure}")
}

// The canvas is 912 by 800 pixels. It shows 780 of the pot's units from top to bottom, with
// (224, 72) in the middle.
pub fn pixel(x: F64, y: F64) -> (F64, F64) {
  (456.0 + (x - 224.0) * 800.0 / 780.0, 400.0 + (y - 72.0) * 800.0 / 780.0)
}

pub fn color_at(tab: BrowserTab, x: F64, y: F64) -> TestColor {
  (across, down) = pixel(x, y)
  tab.color_at(canvas, across, down)
}

pub fn point_at(tab: BrowserTab, x: F64, y: F64) {
  (across, down) = pixel(x, y)
  tab.point_at(canvas, across, down)
}

// The pixels on some level lines across the canvas that have the green of a stuck place's ring.
pub fn marks_along(tab: BrowserTab, rows: [F64]) -> List<(F64, F64)> {
  width = tab.bounding_box(canvas).width
  var found = List<(F64, F64)>()
  for step in 50..150 {
    x = width * F64(step) / 200.0
    for y in rows {
      color = tab.color_at(canvas, x, y)
      if color.g > 180 and color.g > color.r + 40 and color.b < 100 { found.push((x, y)) }
    }
  }

  found
}
