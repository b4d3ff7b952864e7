import test_tabs { css, role }
import ../helpers { enter, open_small, scrub }
import ../rules/journey { trip }
import ../rules/village { islet, school, shore }

with test_tabs

test "a neighborhood shows its last way out, on the map too" {
  tab = open_small()
  tab.click(css("#departures button", showing: "Shore"))
  expect tab.texts(css("#last-way p")) == [
    "The last load has to leave by 17:10.",
    "Truck to Chapel via Mill, before dark. Chapel has room for only 10 people from here.",
  ]
  expect tab.count(css(".route.traced")) == 2
}

test "families can be added, changed and removed" {
  tab = open_small([trip(:truck, 0, shore, school)])
  tab.click(role(:button, "Shore"))
  enter(tab, "New family's name", " Faro ")
  enter(tab, "People in Abad", "11")
  tab.click("Remove the Cruz family")
  expect tab.texts(css("h3")) == ["3 families, 20 people"]

  // The Abads no longer fit in the truck.
  tab.click(css(".trip"))
  expect tab.texts(css("#story li")).last() == "Aboard: Bato (5), Faro (4)."
}

test "the order of the families decides who boards" {
  tab = open_small([trip(:truck, 0, shore, school)])
  tab.click(role(:button, "Shore"))
  tab.press_in(css(".families li:first-child button:not(.ghost)"), "space")
  tab.press("down")
  tab.press("space")
  tab.click(css(".trip"))
  expect tab.texts(css("#story li")).last() == "Aboard: Bato (5), Cruz (3)."
}

test "a blank name, or a number out of range, changes nothing" {
  tab = open_small()
  tab.click(role(:button, "Shore"))
  enter(tab, "Name", "  ")
  enter(tab, "People in Abad", "0")
  enter(tab, "New family's name", " ")
  tab.click("Done")
  expect tab.is_disabled("Undo")
}

test "a name that's typed is kept when something else is picked" {
  tab = open_small()
  tab.click(role(:button, "Shore"))
  tab.type("Name", "Beach")
  tab.click(role(:button, "Islet"))
  expect tab.value("Name") == "Islet" and tab.is_visible(role(:button, "Beach"))
}

test "a smaller shelter or vehicle takes fewer people" {
  tab = open_small([trip(:truck, 0, shore, school)])
  tab.click(role(:button, "School"))
  enter(tab, "People it holds", "8")
  expect tab.is_visible("The plan brings 6 people here.")

  tab.click("Truck, 10 seats")
  enter(tab, "People it holds", "5")
  tab.type("Starts from", "Shore")
  expect tab.attribute(css(".trip"), "data-tip")
    == "Truck from Shore to School. Brings 5 people to shelter at 10:40."
}

test "a route's limit and time move its closing and the last departure" {
  tab = open_small()
  scrub(tab, 19)
  tab.press_in("Islet–School crossing", "enter")
  expect tab.texts(css("#wind")) == ["Its strongest wind at 10:19 is 10 km/h."]

  enter(tab, "Wind limit in km/h", "75")
  enter(tab, "Minutes to travel", "20")
  expect tab.texts(css("#closing"))
    == ["It closes at 12:29, and stays closed for the rest of the drill."]
  expect tab.is_visible("Islet 12:09")

  // With no time given, its 7.5 km take half an hour.
  enter(tab, "Minutes to travel", "")
  expect tab.is_visible("Islet 11:59")
}

test "removing a shelter takes its routes and trips with it" {
  tab = open_small([trip(:truck, 0, shore, school), trip(:first_boat, 0, islet, school)])
  tab.click(role(:button, "School"))
  tab.click("Remove School")
  expect tab.count(css(".route")) == 2 and tab.count(css(".trip")) == 0
  expect tab.texts(css("#departures b")) == ["No route", "17:10"]

  tab.click("Undo")
  expect tab.count(css(".route")) == 4 and tab.count(css(".trip")) == 2
}
