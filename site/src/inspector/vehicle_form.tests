import test_tabs { BrowserTab, css, open_tab, wait }
import ../helpers { draw, notices, open_drill, open_small, save_in_another_tab, saved }
import ../rules/drill { Drill }
import ../rules/example_drills { site }
import ../rules/geometry { Spot }

with test_tabs

fn open_with_crossings_removed() -> BrowserTab {
  tab = open_tab("/")
  for ends in ["Baybay–Chapel", "Isla Gamay–Chapel", "Isla Puti–Isla Gamay", "Isla Puti–Chapel"] {
    tab.press_in("{ends} crossing", "enter")
    tab.click("Remove this crossing")
  }

  tab.reload()
  tab
}

test "the boats start where they did when their only crossing is drawn again, even after a reload" {
  for (from, to) in [("Chapel", "Isla Puti"), ("Isla Puti", "Chapel")] {
    tab = open_with_crossings_removed()
    draw(tab, "Crossing", from, to)
    expect notices(tab) == []
    tab.click("Boat 1 from Isla Puti to Chapel at 10:15")
    expect tab.texts(css("#outcome")) == ["Brings 10 people to shelter at 11:29."]
    for boat in ["Boat 1, 10 seats", "Boat 2, 8 seats"] {
      tab.click(boat)
      expect tab.value("Starts from") == "{site("Chapel")}"
    }

    tab.store(:local, "drill", none)
    tab.close()
  }
}

test "if the next crossing is somewhere else, the page says where each boat now starts" {
  tab = open_with_crossings_removed()
  draw(tab, "Crossing", "Isla Gamay", "Isla Puti")
  expect notices(tab) == [
    "Boat 1 has no route from Chapel any more, so it now starts from Isla Puti.",
    "Boat 2 has no route from Chapel any more, so it now starts from Isla Puti.",
  ]
}

test "a vehicle with no route says where it's kept, and a road doesn't make the boats forget that" {
  tab = open_with_crossings_removed()
  draw(tab, "Road", "Baybay", "Chapel")
  tab.click("Boat 1 from Isla Puti to Chapel at 10:15")
  expect tab.texts(css("#outcome")) == ["Not made. There's no route that it can use."]
  tab.click("Boat 1, 10 seats")
  expect tab.count(css("#inspector select")) == 0
  expect tab.texts(css("#inspector p"))
    == ["It can use only crossings. Draw one at Chapel, and it will still start from there."]
}

test "the page gives a vehicle's first base, but not one that Undo, Redo or another drill brings" {
  var sketch = drill.blank()
  for x in [200, 600] { _ = sketch.add_place(:shelter(9), Spot { x, y: 300 }) }
  tab = open_drill(sketch)
  draw(tab, "Road", "Shelter 2", "Shelter 1")
  expect notices(tab) == ["Truck now starts from Shelter 1."]

  wait(10s)
  for step in ["Undo", "Redo", css("#file-menu"), "Load the example", "Replace"] { tab.click(step) }
  expect tab.count(css(".place")) == 9 and notices(tab) == []
}

test "it says nothing of a base if another tab's change stops the edit" {
  tab = open_small()
  tab.press_in("Mill–School bridge", "enter")
  save_in_another_tab(tab, Drill { ..saved(tab), title: "Other" })
  tab.click("Remove this bridge")
  expect notices(tab) == ["Another tab has just changed the drill, so this change wasn't made."]
}
