import json
import test_tabs { css }
import ../helpers { open_small, saved }
import ../rules/village { shore }

with test_tabs

test "no edit, undo or redo erases work from another tab that this one hasn't heard of yet" {
  for button in ["Add a trip for Boat 1", "Undo", "Redo"] {
    tab = open_small()
    for step in ["Add a trip for Truck", "Add a trip for Truck", "Undo"] { tab.click(step) }

    var other = saved(tab)
    other.add_family(shore, "Faro", 2)
    tab.store(:local, "drill", json.encode(other), is_heard: false)
    tab.click(button)
    expect saved(tab) == other

    // The page catches up, and says that this change wasn't made.
    expect tab.texts(css("#trial-as_drawn")) == ["As drawn 18 stranded"] and tab.is_disabled("Undo")
    expect tab.is_visible("Another tab has just changed the drill, so this change wasn't made.")
    tab.close()
  }
}
