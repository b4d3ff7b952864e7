import test_tabs { css, open_tab }
import ../helpers { choose_start, notices }

with test_tabs

test "a new trip doesn't pass over a neighborhood because some of its families start in shelters" {
  tab = open_tab("/")
  choose_start(tab, "Baybay", ["Lim"], "Hill School")
  tab.click("Add a trip for Truck")
  expect tab.attribute("Truck from Baybay to Hill School at 14:15", "aria-pressed") == "true"
}

test "a suggestion says how many trips it planned" {
  tab = open_tab("/")
  tab.click("Suggest a plan")
  expect notices(tab) == ["Planned 11 trips. Undo brings back the ones from before."]
  expect tab.texts(css(".trial strong")) == List.filled(4, Text("Everyone sheltered"))
}
