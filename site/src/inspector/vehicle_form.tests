import test_tabs { BrowserTab, css, open_tab }
import ../helpers { draw, notices, site }

with test_tabs

fn open_with_crossings_removed() -> BrowserTab {
  tab = open_tab("/")
  for ends in ["Baybay–Chapel", "Isla Gamay–Chapel", "Isla Puti–Isla Gamay", "Isla Puti–Chapel"] {
    tab.press_in("{ends} crossing", "enter")
    tab.click("Remove this crossing")
  }

  tab.reload()
  tab
}

test "the boats start where they did when their only crossing is drawn again, even after a reload" {
  for (from, to) in [("Chapel", "Isla Puti"), ("Isla Puti", "Chapel")] {
    tab = open_with_crossings_removed()
    draw(tab, "Crossing", from, to)
    expect notices(tab) == []
    tab.click("Boat 1 from Isla Puti to Chapel at 10:15")
    expect tab.texts(css("#outcome")) == ["Brings 10 people to shelter at 11:29."]
    for boat in ["Boat 1, 10 seats", "Boat 2, 8 seats"] {
      tab.click(boat)
      expect tab.value("Starts from") == "{site("Chapel")}"
    }

    tab.store(:local, "drill", none)
    tab.close()
  }
}

test "if the next crossing is somewhere else, the page says where each boat now starts" {
  tab = open_with_crossings_removed()
  draw(tab, "Crossing", "Isla Gamay", "Isla Puti")
  expect notices(tab) == [
    "Boat 1 has no route from Chapel any more, so it now starts from Isla Puti.",
    "Boat 2 has no route from Chapel any more, so it now starts from Isla Puti.",
  ]
}
