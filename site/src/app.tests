import test_tabs { open_tab }

test "the boiling point follows the altitude" with test_tabs {
  tab = open_tab("/")
  tab.type("Altitude", "5364")
  expect tab.is_visible("Water boils at 81.9 °C.")
}
