// A drill that an earlier version of the page saved still opens.
import test_tabs { css }
import ../helpers { departure_row, marks, open_stored }

with test_tabs

// The page wrote this before it had waiting shelters.
const old_drill: Str = embed "old_drill.json"

test "an old drill opens with no waiting shelter, and has the times that it had" {
  tab = open_stored(old_drill)
  expect tab.count(css(".trip, .shelter.waiting")) == 0 and tab.count(css(".roll-call li")) == 3
  expect departure_row(tab, "Baybay").starts_with("Baybay 15:19 Truck to Hill School")
    and marks(tab, "Baybay") == (1, 1)

  tab.click(css("#trial-wider"))
  expect departure_row(tab, "Baybay").starts_with("Baybay 14:56 Truck to Chapel")
    and marks(tab, "Baybay") == (0, 0)
}

test "in an old drill, everyone starts at home" {
  tab = open_stored(old_drill)
  expect tab.count(css(".trip")) == 0
  expect tab.texts(css(".roll-call li")) == ["114 at home", "0 aboard", "0 in shelter"]
}
