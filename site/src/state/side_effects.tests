// What the page says after an edit, of all that the edit changed.
import test_tabs { BrowserTab, css, role, wait }
import ../helpers {
  choose_start, inventory, notices, open_drill, open_small, save_in_another_tab, saved, stranded,
}
import ../rules/drill { Drill }
import ../rules/example
import ../rules/example_drills { site }

with test_tabs

test "the page says what went with a place, whether a key or its button removes it" {
  for is_by_key in [true, false] {
    tab = open_drill(example.san_isidro())
    tab.click(role(:button, "Isla Puti"))
    if is_by_key { tab.press("delete") } else { tab.click("Remove Isla Puti") }
    expect notices(tab)
      == ["Removed Isla Puti, with 6 families, 2 routes and 3 trips. Undo brings them back."]

    tab.click("Undo")
    expect saved(tab) == example.san_isidro() and stranded(tab) == [0, 19, 19, 34]
    tab.close()
  }
}

test "whichever place is removed, and if Redo removes it again, the page counts just what's gone" {
  set_time_limit(120s)
  for place in example.san_isidro().village.places {
    tab = open_drill(example.san_isidro())
    before = inventory(tab)
    tab.press_in(role(:button, place.name), "enter")
    tab.press("delete")
    [_, families, routes, trips, _] =
      List.filled_by(5, i => before[i] - inventory(tab)[i]) else panic("there are five counts")
    words = "Removed {place.name}, with {families.with_noun("family", "families")}, {routes.with_noun("route")} and {trips.with_noun("trip")}. Undo brings them back."
    expect notices(tab).filter(it => it.starts_with("Removed")) == [words]

    wait(10s)
    tab.press("ctrl+z")
    expect notices(tab) == [] and saved(tab) == example.san_isidro()
    tab.press("ctrl+shift+z")
    expect notices(tab) == [words]
    tab.close()
  }
}

test "removing a shelter tells all that it changed, and Redo tells only of the removal" {
  tab = open_drill(example.san_isidro())
  choose_start(tab, "Isla Puti", ["Alon", "Cruz"], "Chapel")
  tab.click(role(:button, "Chapel"))
  tab.click("Remove Chapel")
  removal = "Removed Chapel, with 0 families, 4 routes and 6 trips. Undo brings them back."
  expect notices(tab) == [
    removal,
    "Truck has no route from Chapel any more, so it now starts from Baybay.",
    "Boat 1 has no route from Chapel any more, so it now starts from Isla Puti.",
    "Boat 2 has no route from Chapel any more, so it now starts from Isla Puti.",
    "2 families start at home again, and not in Chapel. Undo puts everything back.",
  ]

  // Toasts stay for as long as the pointer is on them.
  tab.hover(css("h1"))
  wait(10s)
  tab.click("Undo")
  expect notices(tab) == []
  tab.click("Redo")
  expect notices(tab) == [removal]
}

// Alon starts in Hill School, and the truck has a pick-up that goes there from the Chapel.
fn open_at_a_busy_school() -> BrowserTab {
  tab = open_drill(example.san_isidro())
  choose_start(tab, "Isla Puti", ["Alon"], "Hill School")
  tab.click(role(:button, "Chapel"))
  for step in ["Only for waiting", "Add a trip for Truck"] { tab.click(step) }
  expect tab.is_visible("Truck from Chapel to Hill School at 14:15")
  tab.click(role(:button, "Hill School"))
  tab
}

test "a tick tells of the families that it sends home, and then of the trips that it removes" {
  tab = open_at_a_busy_school()
  tab.click("Only for waiting")
  expect notices(tab) == [
    "1 family starts at home again, and not in Hill School. Undo puts everything back.",
    "Removed 1 trip to Hill School from another waiting shelter. Undo puts everything back.",
  ]
}

const stopped = "Another tab has just changed the drill, so this change wasn't made."

test "a tick or a removal that another tab's change stops says only that" {
  for step in ["Only for waiting", "Remove Hill School"] {
    tab = open_at_a_busy_school()
    save_in_another_tab(tab, Drill { ..saved(tab), title: "Other" })
    tab.click(step)
    expect notices(tab) == [stopped]
    tab.close()
  }
}

test "it says no more if the other tab has made that very change" {
  for step in ["Only for waiting", "Remove Hill School"] {
    tab = open_at_a_busy_school()
    var other = saved(tab)
    school = site("Hill School")
    if step == "Only for waiting" {
      other.set_waiting(school, true)
    } else {
      other.remove_place(school)
    }

    save_in_another_tab(tab, other)
    tab.click(step)
    expect notices(tab) == [stopped]
    tab.close()
  }
}

test "Redo tells of a removal only at its own step, however far Undo has gone back" {
  tab = open_small()
  tab.click("Add a keyframe")
  tab.press_in(role(:button, "Chapel"), "enter")
  tab.press("delete")
  tab.click("Add a trip for Truck")
  for _ in 0..2 {
    for _ in 0..3 { tab.click("Undo") }
    told = List.filled_by(3, _ => {
      wait(10s)
      tab.click("Redo")
      notices(tab)
    })

    expect told
      == [[], ["Removed Chapel, with 0 families, 1 route and 0 trips. Undo brings them back."], []]
  }
}
