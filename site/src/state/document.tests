import json
import test_tabs { css, open_blank_tab }
import ../helpers { open_small, saved }
import ../rules/village { shore }

with test_tabs

test "no edit, undo or redo erases work from another tab that this one hasn't heard of yet" {
  for button in ["Add a trip for Boat 1", "Undo", "Redo"] {
    tab = open_small()
    for step in ["Add a trip for Truck", "Add a trip for Truck", "Undo"] { tab.click(step) }

    var other = saved(tab)
    other.add_family(shore, "Faro", 2)
    tab.store(:local, "drill", json.encode(other), is_heard: false)
    tab.click(button)
    expect saved(tab) == other

    // The page catches up, and says that this change wasn't made.
    expect tab.texts(css("#trial-as_drawn")) == ["As drawn 18 stranded"] and tab.is_disabled("Undo")
    expect tab.is_visible("Another tab has just changed the drill, so this change wasn't made.")
    tab.close()
  }
}

test "changes that couldn't be saved aren't taken for another tab's, and are saved when there's room" {
  tab = open_small()
  tab.set_storage_full(true)
  for step in ["Add a trip for Truck", "Add a trip for Truck", "Undo"] { tab.click(step) }
  tab.set_storage_full(false)
  tab.click("Add a trip for Boat 1")
  expect saved(tab).trips.map(it => it.vehicle) == [:truck, :first_boat]
}

test "nor is a saved drill that's damaged, whose text is put aside at the first change" {
  tab = open_blank_tab()
  tab.store(:local, "drill", "damaged")
  tab.visit("/")
  tab.click("Add a trip for Truck")
  expect saved(tab).trips.size == 11 and tab.stored(:local, "drill.unread") == "damaged"
}
