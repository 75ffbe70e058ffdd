import test_tabs

import ../maker { edit_ring, kept }

with test_tabs

test "a name that's empty or too long isn't taken" {
  tab = edit_ring()
  for name in ["", "   ", "a".repeat(31)] {
    tab.type("Name", name)
    expect tab.is_visible("A name has 1 to 30 characters.") and kept(tab)[0].name == "The Ring"
  }

  tab.focus("Drops")
  expect tab.value("Name") == "The Ring" and tab.is_disabled("Undo")
}
