import test_tabs { css, open_tab }
import ../helpers { open_small, open_stored, save_in_another_tab, saved }
import ../rules/journey { trip }
import ../rules/village { school, shore }

with test_tabs

test "two tabs edit the same drill, and neither can undo the other's work" {
  one = open_small([trip(:truck, 30, shore, school)])
  one.click("Add a trip for Truck")
  other = open_tab("/")
  other.click("Truck from Shore to School at 14:15")
  other.click("Remove this trip")
  other.click("Add a trip for Boat 1")

  expect one.count(css(".truck .trip")) == 1 and one.count(css(".first_boat .trip")) == 1
  expect one.is_disabled("Undo")
}

test "no edit, undo or redo erases work from another tab that this one hasn't heard of yet" {
  for button in ["Add a trip for Boat 1", "Undo", "Redo"] {
    tab = open_small()
    for step in ["Add a trip for Truck", "Add a trip for Truck", "Undo"] { tab.click(step) }

    var other = saved(tab)
    other.add_family(shore, "Faro", 2)
    save_in_another_tab(tab, other)
    tab.click(button)
    expect saved(tab) == other

    // The page catches up, and says that this change wasn't made.
    expect tab.texts(css("#trial-as_drawn")) == ["As drawn 18 stranded"] and tab.is_disabled("Undo")
    expect tab.is_visible("Another tab has just changed the drill, so this change wasn't made.")
    tab.close()
  }
}

test "changes that couldn't be saved aren't taken for another tab's, and are saved when there's room" {
  tab = open_small()
  tab.set_storage_full(true)
  for step in ["Add a trip for Truck", "Add a trip for Truck", "Undo"] { tab.click(step) }
  tab.set_storage_full(false)
  tab.click("Add a trip for Boat 1")
  expect saved(tab).trips.map(it => it.vehicle) == [:truck, :first_boat]
}

test "nor is a saved drill that's damaged, whose text is put aside at the first change" {
  tab = open_stored("damaged")
  tab.click("Add a trip for Truck")
  expect saved(tab).trips.size == 11 and tab.stored(:local, "drill.unread") == "damaged"
}
