// What the notebook shows of the bowls and stamps that were saved.
import test_tabs { css }
import ../helpers { open_camp, open_paused, text_of }

with test_tabs

test "a saved notebook reads back, and a full one has no next camp" {
  tab = open_camp(
    notebook: `{"bowls": [{"texture": {"mean": 130, "firmest": 110}, "journey": {"lowest": 5364, "highest": 5364, "ticks": 3723}}], "stamps": [0, 1400, 3440, 5364, 8849]}`
  )
  expect text_of(tab, ".bowls li") == "Soft, 130% 20:41 at 5,364 m"
  expect text_of(tab, ".stamps li:last-child") == "Summit boils at 70 °C ✓ Al dente"
  tab.click("Serve")
  expect tab.is_visible("You've cooked them just right at every camp.")
  expect text_of(tab, "dialog button") == "Put them back | Back to the pot"
}

test "a bowl that an older page saved keeps its verdict and its stamp" {
  texture = each(`{"mean": 118, "firmest": 87}`, `{"mean": 118, "firmest": 87, "softest": 150}`)
  tab = open_camp(
    notebook: `{"bowls": [{"texture": `
      + texture
      + `, "journey": {"lowest": 0, "highest": 0, "ticks": 7590}}], "stamps": [0]}`
  )
  expect text_of(tab, ".bowls strong, .earned strong") == "Seashore | Al dente, 118%"

  // Serving writes the old bowl out again.
  tab.click("Serve")
  tab.reload()
  expect text_of(tab, ".bowls strong, .earned strong") == "Seashore | Crunchy, 0% | Al dente, 118%"
}

test "of thirteen bowls, the notebook keeps the latest twelve, with the newest first" {
  set_time_limit(120s)

  tab = open_paused()
  for altitude in 100..=1300 by 100 {
    tab.type("Altitude", "{altitude}")
    for button in ["Start again with cold water", "Serve"] { tab.click(button) }
    tab.press("escape")
  }

  tab.reload()
  expect tab.texts(css(".bowls strong")) == List.filled(12, Text("Crunchy, 0%"))
  expect tab.texts(css(".bowls small"))
    == List.filled_by(12, i => "0:00 at {(1300 - 100 * i).with_commas()} m")
}

test "a notebook that can't be read shows as empty, and is put aside at the next bowl" {
  unreadable = each("not a notebook", `{"stamps": [-5]}`)
  tab = open_camp(notebook: unreadable)
  expect tab.is_visible("Nothing has been served yet.")
  expect tab.stored(:local, "notebook") == unreadable
  expect tab.stored(:local, "notebook.unread") is none

  for button in ["Pause", "Serve"] { tab.click(button) }
  tab.reload()
  expect text_of(tab, ".bowls strong") == "Crunchy, 0%"
  expect tab.stored(:local, "notebook.unread") == unreadable
}
