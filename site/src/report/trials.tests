// Choosing a storm has to change every part of the page. One that went on showing the storm as
// drawn would call a trip safe when it isn't.
import test_tabs { BrowserTab, css, role }
import ../helpers { open_drill, open_small, scrub }
import ../rules/drill { small_drill }
import ../rules/journey { trip }
import ../rules/village { islet, school, shore }

with test_tabs

// As drawn, these bring in both of the islet's families by 11:30. In the worst storm, the crossing
// closes at 10:34, with the Diazes on it in one boat, and the other on its way to the islet.
fn open_in_the_worst_storm() -> BrowserTab {
  tab = open_small([trip(:second_boat, 0, islet, school), trip(:first_boat, 20, islet, school)])
  tab.click(css("#trial-both"))
  scrub(tab, 100)
  tab
}

test "the map and the roll call follow the chosen storm" {
  tab = open_in_the_worst_storm()
  expect tab.texts(css(".roll-call li")) == ["21 at home", "4 aboard", "0 in shelter"]
  expect tab.texts(css(".place .count")) == ["14", "0/20", "7", "0/10"]
  expect tab.texts(css(".place .deadline")) == ["Leave by 17:10", "Cut off"]
  expect tab.name_of(css(".vehicle.first_boat")) == "Boat 1, 0 aboard, stuck"
  expect tab.name_of(css(".vehicle.second_boat")) == "Boat 2, 4 aboard, stuck"

  tab.click("Show it as drawn")
  expect tab.texts(css(".roll-call li")) == ["14 at home", "0 aboard", "11 in shelter"]
  expect tab.name_of(css(".vehicle.second_boat")) == "Boat 2, 0 aboard"
}

test "a trip's block and its form follow the chosen storm" {
  tab = open_in_the_worst_storm()
  outcome = "Stuck with nobody aboard. The Islet–School crossing closes at 10:34."
  expect tab.count(css(".trip.failed")) == 2
  expect tab.attribute(css(".first_boat .trip"), "data-tip")
    == "Boat 1 from Islet to School. {outcome}"

  tab.click(css(".first_boat .trip"))
  expect tab.texts(css("#outcome")) == [outcome]
}

test "the forms of places and routes follow the chosen storm" {
  tab = open_in_the_worst_storm()
  tab.click(role(:button, "Islet"))
  expect tab.texts(css("#last-way p")) == [
    "No vehicle can bring a family of 7 to a shelter with room in time. Smaller families may still get out.",
  ]

  tab.click(role(:button, "School"))
  expect tab.is_visible("The plan brings 0 people here.")

  tab.click(css(".route.crossing"))
  expect tab.texts(css("#closing"))
    == ["It closes at 10:34, and stays closed for the rest of the drill."]

  // As this minute ends, the eye is 54 units from the islet, and the edge is 240 from the eye.
  expect tab.texts(css("#wind")) == ["Its strongest wind at 11:40 is 77 km/h."]
}

test "the neighborhoods are in order of urgency for the chosen storm" {
  // With so long a road, the shore's last truck has to leave by 11:00 to be in before dark.
  var drill = small_drill()
  drill.village.route(11).minutes = 380
  drill.village.setup(:truck).base = shore
  tab = open_drill(drill)
  expect tab.texts(css("#departures strong")) == ["Shore", "Islet"]

  tab.click(css("#trial-wider"))
  expect tab.texts(css("#departures strong")) == ["Islet", "Shore"]
}
