import test_tabs { css, open_tab, role }
import ../helpers { on_the_map, open_drill, open_small, scrub }
import ../rules/drill { small_drill }
import ../rules/example_drills { unplanned_example }
import ../rules/journey { trip }
import ../rules/village { chapel, islet, ring_village, school, shore }

with test_tabs

test "each neighborhood's last departure is listed, soonest first, for the chosen storm" {
  tab = open_small()
  expect tab.texts(css("#departures li")) == [
    "Islet 11:09 Boat 1 to School, before the crossing closes at 11:39.",
    "Shore 17:10 Truck to Chapel via Mill, before dark. Chapel has room for only 10 people from here.",
  ]
  expect tab.texts(css(".flag")) == ["Islet 11:09", "Shore 17:10"]

  // A storm that's 20% wider closes the crossing 20 minutes sooner.
  tab.click(css("#trial-wider"))
  expect tab.texts(css("#departures b")) == ["10:49", "17:10"]
  expect tab.texts(css(".route.closed")) == ["Closed 11:19"]

  // The last boat would have to leave at 10:24, before one that's large enough could get there.
  tab.click(css("#trial-earlier"))
  expect tab.texts(css("#departures li"))[0]
    == "Islet Cut off No vehicle can bring a family of 7 to a shelter with room in time. Smaller families may still get out."
  expect tab.texts(css(".flag")) == ["Shore 17:10"]
}

test "the list warns when the truck has to come before the bridge closes, the way round being too slow" {
  var sketch = small_drill()
  sketch.village = ring_village()
  sketch.village.route(15).minutes = 90
  expect open_drill(sketch).texts(css("#departures li"))[1]
    == "Shore 17:10 Truck to Chapel via Mill, before dark. It has to leave its base by 14:59, and wait here. Chapel has room for only 10 people from here."
}

test "a neighborhood with no room to go to, or no route, says which" {
  var sketch = small_drill()
  sketch.remove_route(14)
  for shelter in [school, chapel] { sketch.village.place(shelter).role = :shelter(5) }
  expect open_drill(sketch).texts(css("#departures li")) == [
    "Shore No room There's no room for a family of 6, aboard or in a shelter in reach. Smaller families may still get out.",
    "Islet No route No vehicle can get from here to a shelter.",
  ]
}

test "a neighborhood isn't told that nobody can leave when only its largest family can't" {
  // In the earlier storm the large boat can't come in time, but the small one is already there.
  tab = open_small([trip(:second_boat, 0, islet, school)])
  tab.click(css("#trial-earlier"))
  expect tab.texts(css(".trip")) == ["Islet 4"] and tab.count(css(".trip.failed")) == 0
  expect tab.texts(css("#departures li"))[0]
    == "Islet Cut off No vehicle can bring a family of 7 to a shelter with room in time. Smaller families may still get out."
}

test "no hope is held out for smaller families where there are none" {
  var sketch = small_drill()
  sketch.change_families(islet, families => families.retain(it => it.size == 7))
  sketch.village.setup(:first_boat).seats = 6
  expect open_drill(sketch).texts(css("#departures li"))[0]
    == "Islet No room There's no room for a family of 7, aboard or in a shelter in reach."

  sketch.change_families(islet, families => families.clear())
  sketch.village.place(school).role = :shelter(0)
  expect open_drill(sketch).texts(css("#departures li"))[0]
    == "Islet No room There's no room for anyone, aboard or in a shelter in reach."
}

test "a last departure says when its shelter can't take the whole neighborhood" {
  // The first trip leaves one place in the chapel, so the Batos can't follow it at 17:10.
  tab = open_small([trip(:truck, 0, shore, chapel), trip(:truck, 370, shore, chapel)])
  expect tab.texts(css(".trip")) == ["Shore 9", "Shore 0"]
  expect tab.texts(css("#departures li"))[1]
    == "Shore 17:10 Truck to Chapel via Mill, before dark. Chapel has room for only 10 people from here."
}

test "a last departure goes to a shelter with room for everyone, if that's no earlier" {
  expect open_drill(unplanned_example("Hill School", 20)).texts(css("#departures li"))[2..4] == [
    "Baybay 15:19 Truck to Chapel via Riverside and Market, before the road closes at 15:36.",
    "Riverside 16:59 Truck to Hill School via Bukid and Rice Mill, before the road closes at 17:38. It has to leave its base by 15:52, and wait here. Hill School has room for only 20 people from here.",
  ]
}

test "a last departure names the families that are too large for it" {
  var sketch = small_drill()
  sketch.village.setup(:first_boat).seats = 6
  expect open_drill(sketch).texts(css("#departures li"))[0]
    == "Islet 11:09 Boat 1 to School, before the crossing closes at 11:39. No vehicle here can take Enad (7)."
}

test "the list, a neighborhood's panel and the briefing say that a time needs its vehicle free" {
  caution = "For the last load, and only if its vehicle is free then. If it takes several loads, or another neighborhood needs that vehicle, start sooner."
  tab = open_tab("/")
  expect tab.texts(css("#departures > small")) == [caution]

  tab.click(role(:button, "Riverside"))
  expect tab.texts(css("#last-way small")) == [caution]

  tab.click("Briefing")
  expect tab.texts(css(".briefing .caution")) == [caution]
}

test "the map counts down to a neighborhood's last departure" {
  tab = open_small()
  tags = [0, 45, 69, 70].map(minute => {
    scrub(tab, minute)
    tab.texts(css(".place .deadline"))[1]
  })

  expect tags == ["Leave by 11:09", "24 min left", "Leave now", "Too late"]
}

test "the countdown begins half an hour before" {
  tab = open_tab("/")
  scrub(tab, 155)
  expect on_the_map(tab, "Isla Puti", ".deadline") == ["Leave by 13:06"]
  scrub(tab, 156)
  expect on_the_map(tab, "Isla Puti", ".deadline") == ["30 min left"]
}

test "a flag takes the playhead to its minute" {
  tab = open_small()
  tab.click("Islet 11:09")
  expect tab.texts(css("#clock")) == ["11:09"]
}

test "each storm has its own count and list of the stranded" {
  tab = open_small([
    trip(:truck, 0, shore, school),
    trip(:truck, 100, shore, chapel),
    trip(:second_boat, 0, islet, school),
    trip(:first_boat, 20, islet, school),
  ])
  expect tab.texts(css(".trial")) == [
    "As drawn Everyone sheltered",
    "45 min earlier 7 stranded",
    "20% wider 7 stranded",
    "Earlier and wider 11 stranded",
  ]
  expect tab.is_visible("Nobody. Every family reaches a shelter.")

  tab.click(css("#trial-both"))
  expect tab.texts(css("#stranded li"))
    == ["4 From Islet, stuck aboard Boat 2 Diaz (4)", "7 At home in Islet: a trip fails Enad (7)"]
}

test "with no trips, everyone is stranded at home" {
  expect open_small().texts(css("#stranded li")) == [
    "14 At home in Shore: no trip comes Abad (6), Bato (5), Cruz (3)",
    "11 At home in Islet: no trip comes Diaz (4), Enad (7)",
  ]
}

test "an empty map says what to do" {
  tab = open_drill(drill.blank())
  expect tab.is_visible("Add a neighborhood and a shelter to the map, and join them with a route.")
  expect tab.texts(css("#trial-as_drawn")) == ["As drawn No residents yet"]
}
