import test_tabs { BrowserTab, css, wait }
import ../helpers { canvas, open_camp, pace, text_of }
import ../pot/space { Vector, vector }
import ../scene/camera { Camera, Clearing }
import ./helpers as bench { small_window, whole_bundle, work_the_controls }

with test_tabs

test "ten seconds after Namche is picked, the pot has 14 noodles of 24 segments each" {
  set_time_limit(120s)

  tab = open_camp(window: small_window)
  tab.click("Namche")
  wait(10s)
  expect text_of(tab, "#height") == "3,440 m" and text_of(tab, "#segments") == whole_bundle
}

test "on the page's own pot, only the moving spoon frees a noodle, and only the flame scorches one" {
  set_time_limit(240s)

  tab = open_camp(window: small_window)
  tab.click("Fast")
  wait(7s)
  tab.click("Play")
  tab.set_frame_rate(64)
  tab.click("Summit")
  tab.click("Cold splash")
  wait(1s)
  expect text_of(tab, "#floor") == "held scorched"
  work_the_controls(tab)
  expect text_of(tab, "#floor") == "held scorched scraped"
}

fn stuck_places(tab: BrowserTab) -> List<Vector> {
  tab.texts(css("#places li")).map(text => {
    numbers = text.words().list().filter_map(word => word.to_float())
    vector(numbers[0], numbers[1])
  })
}

// Where a point of the pot is on the canvas, in screen pixels.
fn on_screen(tab: BrowserTab, point: Vector) -> Vector {
  (picture, clear) = (tab.bounding_box(canvas), tab.bounding_box(css(".clearing")))
  top = clear.y - picture.y
  seen_by = Camera(picture.width, picture.height, Clearing { top, bottom: top + clear.height })
  (point - seen_by.corner) * seen_by.zoom
}

// What a finger takes there, and the burner's Position then. No time passes.
fn touch(tab: BrowserTab, at: Vector) -> Text {
  tab.type("Position", "40")
  tab.click("Pause")
  tab.finger_down(canvas, at.x, at.y)
  is_holding = tab.count(css("canvas.holding")) == 1
  tab.finger_up()

  // Only taking the spoon sets a paused pot going.
  held = if pace(tab) == "Play" { "spoon" } else { "burner" }
  "{if is_holding { held } else { "nothing" }} at {tab.value("Position")}"
}

test "on a small phone, a touch just below a ring takes the spoon, and leaves the burner alone" {
  set_time_limit(240s)

  tab = open_camp(window: small_window)
  tab.resize(320, 568, pixel_ratio: each(1.0, 2.0))
  tab.click("Fast")
  wait(9s)
  place = stuck_places(tab).filter(it => it.x > 260.0).max_by(it => it.y)
    else panic("none is stuck there")
  ring = on_screen(tab, place)
  brought = "burner at {((place.x - 56.0) / 3.36).to_fixed(0)}"
  expect touch(tab, ring + vector(0.0, 14.0)) == "spoon at 40"
  expect touch(tab, ring + vector(0.0, 15.5)) == "spoon at 40"
  expect touch(tab, ring + vector(0.0, 16.5)) == brought
  expect touch(tab, on_screen(tab, vector(190.4, 350.0))) == "burner at 40"

  // The pointer's shape says the same.
  tab.point_at(canvas, ring.x, ring.y + 14.0)
  expect tab.count(css("canvas.over-pot")) == 1

  for button in ["Serve", "Back to the pot", "Add noodles"] { tab.click(button) }
  expect touch(tab, ring + vector(0.0, 14.0)) == brought
}

test "noodles that are put back on the running page are as soft, as scorched and where they were" {
  set_time_limit(120s)

  tab = open_camp(window: small_window)
  tab.click("Fast")
  wait(5s)
  tab.click("Pause")
  batch = text_of(tab, "#batch")
  for _ in 0..3 {
    tab.click("Serve")
    expect text_of(tab, "#batch") != batch
    tab.click("Put them back")
    expect text_of(tab, "#segments") == whole_bundle and text_of(tab, "#batch") == batch
  }
}
