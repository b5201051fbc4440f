// What the notebook shows of the bowls and stamps that were saved.
import test_tabs
import ../helpers { open_camp, text_of }

with test_tabs

test "a saved notebook reads back, and a full one has no next camp" {
  tab = open_camp(
    notebook: `{"bowls": [{"texture": {"mean": 130, "firmest": 110}, "journey": {"lowest": 5364, "highest": 5364, "ticks": 3723}}], "stamps": [0, 1400, 3440, 5364, 8849]}`
  )
  expect text_of(tab, ".bowls li") == "Soft, 130% 20:41 at 5,364 m"
  expect text_of(tab, ".stamps li:last-child") == "Summit boils at 70 °C ✓ Al dente"
  tab.click("Serve")
  expect tab.is_visible("You've cooked them just right at every camp.")
  expect text_of(tab, "dialog button") == "Put them back | Back to the pot"
}

test "a bowl that an older page saved keeps its verdict and its stamp" {
  texture = each(`{"mean": 118, "firmest": 87}`, `{"mean": 118, "firmest": 87, "softest": 150}`)
  tab = open_camp(
    notebook: `{"bowls": [{"texture": `
      + texture
      + `, "journey": {"lowest": 0, "highest": 0, "ticks": 7590}}], "stamps": [0]}`
  )
  expect text_of(tab, ".bowls strong, .earned strong") == "Seashore | Al dente, 118%"

  // Serving writes the old bowl out again.
  tab.click("Serve")
  tab.reload()
  expect text_of(tab, ".bowls strong, .earned strong") == "Seashore | Crunchy, 0% | Al dente, 118%"
}

test "a notebook that can't be read starts again" {
  tab = open_camp(notebook: `{"stamps": [-5]}`)
  expect tab.is_visible("Nothing has been served yet.")
}
