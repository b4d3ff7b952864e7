import test_tabs { css, open_tab }
import ../helpers { choose_start, notices, open_drill, open_small, scrub }
import ../rules/drill

with test_tabs

test "adding twice queues the second trip behind the first" {
  tab = open_small()
  scrub(tab, 0)
  tab.click("Add a trip for Truck")
  tab.click("Add a trip for Truck")
  expect tab.texts(css("#story li"))[0] == "It waits until 11:10 for the trip before it."
  expect tab.texts(css(".trip")) == ["Shore 9", "Shore 5"]
}

test "a vehicle with nowhere to go says what it needs" {
  tab = open_drill(drill.blank())
  tab.click("Add a trip for Boat 1")
  expect tab.is_visible(
    "Boat 1 needs crossings that join its base to a neighborhood and a shelter."
  )
}

test "a new trip doesn't pass over a neighborhood because some of its families start in shelters" {
  tab = open_tab("/")
  choose_start(tab, "Baybay", ["Lim"], "Hill School")
  tab.click("Add a trip for Truck")
  expect tab.attribute("Truck from Baybay to Hill School at 14:15", "aria-pressed") == "true"
}

test "a suggestion says how many trips it planned" {
  tab = open_tab("/")
  tab.click("Suggest a plan")
  expect notices(tab) == ["Planned 11 trips. Undo brings back the ones from before."]
  expect tab.texts(css(".trial strong")) == List.filled(4, Text("Everyone sheltered"))
}

test "a suggested plan mends the example, and can be undone" {
  tab = open_tab("/")
  expect tab.count(css(".trial .danger")) == 3

  tab.click("Suggest a plan")
  expect tab.count(css(".trial .success")) == 4
  tab.click("Suggest a plan")
  expect tab.is_visible("No better plan was found, so the trips are as they were.")

  tab.click("Undo")
  expect tab.count(css(".trial .danger")) == 3
}
