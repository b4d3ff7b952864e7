// The README's worked example, step by step.
import test_tabs { css, open_tab }
import ./helpers { departure_row, enter, notices, scrub, stranded }

with test_tabs

test "the worked example comes out as the README shows it" {
  tab = open_tab("/")
  expect tab.texts(css("#clock")) == ["14:15"]
  expect tab.texts(css(".roll-call li")) == ["25 at home", "25 aboard", "64 in shelter"]
  expect stranded(tab) == [0, 19, 19, 34]

  scrub(tab, 207)
  expect tab.texts(css("#clock")) == ["13:27"]
  expect tab.texts(css(".route.closed")) == ["Closed 13:27", "Closed 13:27"]
  expect departure_row(tab, "Isla Puti")
    == "Isla Puti 13:06 Boat 1 to Chapel via Isla Gamay, before the crossing closes at 13:27."

  tab.click(css("#trial-wider"))
  tab.click("Boat 1 from Isla Puti to Chapel at 12:10")
  expect tab.texts(css("#outcome"))
    == ["Stuck with 9 people aboard. The Isla Puti–Chapel crossing closes at 13:09."]

  enter(tab, "Starts at", "11:30")
  expect tab.texts(css("#outcome")) == ["Brings 9 people to shelter at 12:44."]
  expect stranded(tab) == [0, 10, 0, 34]

  tab.click("Suggest a plan")
  expect notices(tab) == ["Planned 11 trips. Undo brings back the ones from before."]
  expect stranded(tab) == [0, 0, 0, 0]

  tab.click("Briefing")
  expect tab.texts(css(".departures tbody tr"))[0].starts_with("Isla Puti 27 ")
  cells = tab.texts(css(".departures td")).map(it => Text(it.cut(' ').0))
  expect cells[2..6] == ["13:06", "12:21", "12:48", "12:03"]
  expect tab.texts(css("section[aria-label='Trips'] tbody tr")).size == 11
  expect tab.texts(css(".failures")) == List.filled(3, Text("No trip fails."))
  expect tab.texts(css(".detours tbody tr")) == tab.texts(css("#detours-both tbody tr"))
  expect tab.texts(css("#detours-both tbody tr"))
    == ["Boat 1 11:14 Isla Puti Chapel via Isla Gamay 12:45"]
  expect not tab.is_disabled("Print")
}
