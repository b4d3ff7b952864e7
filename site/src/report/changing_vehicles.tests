// Last departures that change vehicles at a waiting shelter, and that shelter's own.
import test_tabs { css, role }
import ../helpers { departure_row, enter, marks, on_the_map, open_drill, scrub }
import ../rules/drill { Drill }
import ../rules/example
import ../rules/example_drills { landing_example, site, truck_from_the_chapel, two_boats }
import ../rules/journey { trip }
import ../rules/outlook { Trial }

with test_tabs

const by_boat =
  "Boat 1 to Chapel via Isla Gamay, before the crossing closes at 13:27, arriving at 13:55."

const room = "Hill School has room for only 16 people from here."

test "a departure with a change gives both legs, in the list, the panel and the briefing" {
  tab = open_drill(landing_example(example.san_isidro().trips))
  scrub(tab, 0)
  words = "{by_boat} Then Truck to Hill School via Market, leaving Chapel by 15:52, before the road closes at 16:04. {room}"
  expect departure_row(tab, "Isla Puti") == "Isla Puti 13:06 {words}"
    and marks(tab, "Isla Puti") == (1, 1)
  caution = tab.texts(css("#departures > small"))[0]
  expect caution.ends_with(
    "With a change, both vehicles come from their bases, and both have to be free."
  )

  tab.click(role(:button, "Isla Puti"))
  expect tab.texts(css("#last-way p"))[1] == words
    and tab.texts(css("#last-way small")) == [caution]

  tab.click("Briefing")
  expect tab.texts(css(".departures tbody tr"))[0].starts_with("Isla Puti 27 13:06 {words}")
  expect tab.texts(css(".briefing .caution")) == [caution]
}

test "a waiting shelter has its own last departure, and a tag while anyone waits" {
  tab = open_drill(landing_example(example.san_isidro().trips))
  words = "Truck to Hill School via Market, before the road closes at 16:04. {room}"
  expect departure_row(tab, "Chapel") == "Chapel 15:52 {words}"
    and tab.texts(css(".flag")).has("Chapel 15:52")

  // The first boat lands at 11:29.
  scrub(tab, 88)
  expect on_the_map(tab, "Chapel", ".deadline").is_empty() and marks(tab, "Chapel") == (0, 1)
  scrub(tab, 89)
  expect on_the_map(tab, "Chapel", ".deadline") == ["Leave by 15:52"]
    and marks(tab, "Chapel") == (1, 1)

  tab.click(role(:button, "Chapel"))
  expect tab.texts(css("#last-way p")) == ["The last load has to leave by 15:52.", words]
  tab.click("Briefing")
  expect tab.texts(css(".departures tbody tr")).any(it => it.starts_with("Chapel 60 15:52 {words}"))
}

test "its families are those that the plan brings there as drawn, even if it takes them on" {
  pick_ups = [truck_from_the_chapel("11:14"), truck_from_the_chapel("12:00")]
  var sketch = landing_example(two_boats() + pick_ups)
  sketch.village.place(site("Hill School")).set_capacity(18)
  tab = open_drill(sketch)
  expect departure_row(tab, "Chapel")
    == "Chapel 15:52 Truck to Hill School via Market, before the road closes at 16:04."
  scrub(tab, 480)
  expect on_the_map(tab, "Chapel", ".deadline").is_empty()

  // This boat lands as drawn, and is caught in an earlier storm.
  var late = landing_example([trip(:first_boat, 130, site("Isla Puti"), site("Chapel"))])
  late.worse.earlier = 90
  late.village.setup(:truck).seats = 5
  other = open_drill(late)
  other.click(css("#trial-earlier"))
  expect other.count(css(".trip.failed")) == 1
  expect departure_row(other, "Chapel").ends_with("No vehicle here can take Dagat (6).")
}

fn with_a_weak_road(trips: List<journey.Trip>) -> Drill {
  var made = landing_example(trips)
  for edit route in made.village.routes {
    if route.touches(site("Market")) and route.touches(site("Chapel")) { route.limit = 50 }
  }

  made
}

test "if the road closes first, the boat has to meet the last truck" {
  tab = open_drill(with_a_weak_road([]))
  expect departure_row(tab, "Isla Gamay")
    == "Isla Gamay 14:39 Boat 1 to Chapel, in time to change, arriving at 15:07. Then Truck to Hill School via Market, leaving Chapel by 15:17, before the road closes at 15:29."
  times = Trial.all.map(trial => {
    tab.click(css("#trial-{trial.name}"))
    ["Chapel", "Isla Gamay"]
      .map(place => Text(departure_row(tab, place).trim_prefix(place)[1..6]))
      .join(" ")
  })

  expect times == ["15:17 14:39", "14:32 13:54", "14:54 14:16", "14:09 13:31"]
}

test "those two trips work, and a boat that's a minute later misses the truck" {
  boat = trip(:first_boat, 241, site("Isla Gamay"), site("Chapel"))
  tab = open_drill(with_a_weak_road([boat, truck_from_the_chapel("15:07")]))
  tab.click(css(".truck .trip"))
  expect tab.texts(css("#outcome")) == ["Brings 8 people to shelter at 15:43."]
  expect tab.texts(css("#story li")).last() == "Aboard: Abrenica (5), Gomez (3)."

  tab.click(css(".first_boat .trip"))
  enter(tab, "Starts at", "14:02")
  tab.click(css(".truck .trip"))
  expect tab.texts(css("#story li")).last()
    == "These arrive during the boarding, and miss it: Abrenica (5), Gomez (3)."
}

test "both vehicles and both shelters have to hold the largest family that can travel" {
  var sketch = landing_example()
  sketch.village.setup(:truck).seats = 6
  tab = open_drill(sketch)
  expect departure_row(tab, "Isla Puti").starts_with("Isla Puti 13:06")
    and marks(tab, "Isla Puti") == (1, 1)
  expect departure_row(tab, "Isla Puti")
    .ends_with("16:04. No way from here has enough seats throughout for Alon (7).")
  expect departure_row(tab, "Isla Gamay").starts_with("Isla Gamay 14:45")
    and marks(tab, "Isla Gamay") == (0, 0)

  tab.click("Truck, 6 seats")
  enter(tab, "People it holds", "16")
  tab.click(role(:button, "Chapel"))
  enter(tab, "People it holds", "6")
  tab.click("Done")
  expect departure_row(tab, "Isla Puti")
    .starts_with("Isla Puti No room There's no room for a family of 7")
  expect departure_row(tab, "Isla Gamay").starts_with("Isla Gamay 14:45")
    and marks(tab, "Isla Gamay") == (0, 0)
}

test "the briefing has the trips to and from a waiting shelter, and their detours" {
  // Isla Puti's own crossing is still open for the boat as drawn, and not in the earlier storms.
  boat = trip(:first_boat, 90, site("Isla Puti"), site("Chapel"))
  tab = open_drill(landing_example([boat, truck_from_the_chapel("13:20")]))
  tab.click("Briefing")
  expect tab.texts(css("section[aria-label='Trips'] tbody tr")) == [
    "Truck 13:20 Chapel 13:30 Hill School via Market 13:56 Dagat (6), Navarro (4)",
    "Boat 1 11:30 Isla Puti 12:12 Chapel, to wait 12:44 Dagat (6), Navarro (4)",
  ]
  expect tab.texts(css("#detours-earlier tbody tr"))
    == ["Boat 1 11:30 Isla Puti Chapel via Isla Gamay, to wait 13:01"]
}
