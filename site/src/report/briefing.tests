import test_tabs { BrowserTab, css, open_tab, role }
import ../helpers { enter, open_drill, open_small }
import ../rules/clock { time_of_day }
import ../rules/drill { Drill }
import ../rules/example
import ../rules/example_drills { site }
import ../rules/journey { trip }
import ../rules/outlook
import ../rules/samples { sample_count, sample_drill }
import ../rules/village { Vehicle, chapel, islet, school, shore }

with test_tabs

test "the briefing sets the four storms side by side" {
  tab = open_small([
    trip(:truck, 5, shore, chapel),
    trip(:first_boat, 20, islet, school),
    trip(:second_boat, 200, islet, school),
  ])

  // What's being shown on the map makes no difference to it.
  tab.click(css("#trial-both"))
  tab.click("Briefing")
  cut_off = "Cut off No vehicle can bring a family of 7 to a shelter with room in time. Smaller families may still get out."
  by_boat = "Boat 1 to School, before the crossing closes at"
  by_truck = "17:10 Truck to Chapel via Mill, before dark."
  waits = "{by_truck} It has to leave its base by"
  room = "Chapel has room for only 10 people from here."
  expect tab.texts(css("section[aria-label='Latest workable departures'] tr")) == [
    "Neighborhood People As drawn 45 min earlier 20% wider Earlier and wider",
    "Islet 11 11:09 {by_boat} 11:39. {cut_off} 10:49 {by_boat} 11:19. {cut_off}",
    "Shore 14 {by_truck} {room} {waits} 16:14, and wait here. {room} {by_truck} {room} {waits} 16:02, and wait here. {room}",
  ]
  expect tab.texts(css("section[aria-label='When routes close'] tbody tr")) == [
    "Islet–School crossing 50 km/h 11:39 10:54 11:19 10:34",
    "Mill–School bridge 70 km/h 17:19 16:34 17:07 16:22",
    "Shore–Mill road 90 km/h Stays open Stays open Stays open Stays open",
    "Mill–Chapel road 90 km/h Stays open Stays open Stays open Stays open",
  ]
  expect tab.texts(css("section[aria-label='Trips'] tbody tr")) == [
    "Truck 10:05 Shore via Mill 10:45 Chapel via Mill 11:35 Abad (6), Cruz (3)",
    "Boat 1 10:20 Islet 11:00 School 11:30 Diaz (4)",
    "Boat 2 13:20 Islet – School – Called off. The Islet–School crossing closes at 11:39.",
  ]
  expect tab.texts(css("#stranded-as_drawn small")) == ["Bato (5)", "Enad (7)"]
  expect tab.texts(css("#stranded-wider small")) == ["Bato (5)", "Diaz (4)", "Enad (7)"]
}

test "each table of trips has its own columns" {
  tab = open_tab("/")
  tab.click("Briefing")
  expect tab.texts(css(":is(section[aria-label='Trips'], #failures-both, #detours-both) thead"))
    == [
      "Vehicle Starts Picks up in Leaves Shelter Arrives Aboard",
      "Vehicle Planned start Picks up in What happens",
      "Vehicle Planned start Picks up in Shelter Arrives",
    ]
}

test "a departure that works only the long way round says so, in the list and on the sheet" {
  // Isla Puti's own crossing to the chapel takes 32 minutes, and closes at 13:27.
  tab = open_tab("/")
  words = "Boat 1 to Chapel via Isla Gamay, before the crossing closes at 13:27."
  expect tab.texts(css("#departures li"))[0] == "Isla Puti 13:06 {words}"

  tab.click("Briefing")
  expect tab.texts(css("section[aria-label='Latest workable departures'] tbody tr"))[0]
    .starts_with("Isla Puti 27 13:06 {words}")
}

test "a last departure names its way in just when the usual one wouldn't get through" {
  way_in = "Its way in from Chapel is via Market, Hill School and Rice Mill."
  way_out = "Truck to Hill School via Rice Mill, before the road closes at"
  wider = "{way_out} 17:22. {way_in} It has to leave its base by 15:41, and wait here."
  both = "{way_out} 16:37. {way_in} It has to leave its base by 14:56, and wait here."

  tab = open_tab("/")
  tab.click(css("#trial-both"))
  expect tab.texts(css("#departures li", showing: "way in")) == ["Bukid 16:16 {both}"]

  tab.click(role(:button, "Bukid"))
  expect tab.texts(css("#last-way p"))[1] == both

  tab.click("Briefing")
  expect tab.texts(css(".departures td", showing: "way in")) == ["17:01 {wider}", "16:16 {both}"]
}

// The road is a minute slower than the bridge beside it, and outlasts it.
fn example_with_a_road_beside_the_bridge() -> Drill {
  var made = example.san_isidro()
  road = made.connect(:road, site("Riverside"), site("Market")) else panic("there's no road yet")
  made.village.route(road).limit = 150
  made.village.route(road).minutes = 16
  made.trips[3].starts = 274
  made
}

test "where a road and a bridge join the same two places, the sheet says which is taken" {
  tab = open_drill(example_with_a_road_beside_the_bridge())
  tab.click("Briefing")
  by_bridge = "via Market (by the Riverside–Market bridge)"
  expect tab.texts(css("section[aria-label='Trips'] tbody tr"))[3]
    == "Truck 14:34 Riverside {by_bridge} 15:11 Hill School {by_bridge} 15:40 Villar (7), Ramos (3)"
  expect tab.texts(css("section[aria-label='Latest workable departures'] tbody tr"))[2].starts_with(
    "Baybay 29 15:19 Truck to Hill School via Riverside and Market (by the Riverside–Market road), before"
  )
}

// The "detours" or the "failures" under each of the three worse storms, or the words that say that
// there are none.
fn listed(tab: BrowserTab, part: Str) -> List<List<Text>> {
  ["earlier", "wider", "both"].map(storm => tab.texts(css("#{part}-{storm} :is(tbody tr, p)")))
}

const no_detours: List<Text> = ["No detours."]

test "the sheet gives both of a trip's ways, and its detour in a worse storm, whichever is shown" {
  tab = open_tab("/")
  for shown in ["as_drawn", "earlier", "wider", "both"] {
    tab.click(css("#trial-{shown}"))
    tab.click("Briefing")
    expect tab.texts(css("section[aria-label='Trips'] tbody tr"))[3]
      == "Truck 14:38 Riverside via Market 15:15 Hill School via Market 15:44 Villar (7), Ramos (3)"
    expect tab.texts(css("section[aria-label='Detours'] h4"))
      == ["45 min earlier", "20% wider", "Earlier and wider"]
    expect listed(tab, "detours") == [
      no_detours,
      no_detours,
      ["Truck 14:38 Riverside via Market Hill School via Bukid and Rice Mill 15:54"],
    ]
    tab.click("Close")
  }
}

test "a trip's way in may be the long way round, and one that fails in a worse storm is no detour" {
  var late = Drill {
    ..example.san_isidro(),
    trips: [trip(:truck, 360, site("Riverside"), site("Hill School"))],
  }

  late.village.setup(:truck).base = site("Hill School")
  tab = open_drill(late)
  tab.click("Briefing")
  expect tab.texts(css("section[aria-label='Trips'] tbody tr")) == [
    "Truck 16:00 Riverside via Rice Mill and Bukid 16:49 Hill School via Bukid and Rice Mill 17:28 Mercado (5), Aquino (6), Tan (4)",
  ]
  expect listed(tab, "detours") == [no_detours, no_detours, no_detours]
}

test "taking the road in place of the bridge beside it is a detour" {
  tab = open_drill(example_with_a_road_beside_the_bridge())
  tab.click("Briefing")
  expect listed(tab, "detours") == [
    no_detours,
    no_detours,
    [
      "Truck 14:34 Riverside via Market (by the Riverside–Market bridge) Hill School via Market (by the Riverside–Market road) 15:41",
    ],
  ]
}

test "a detour gives the trip's planned start, though it's held up behind another" {
  var drill = example.san_isidro()
  drill.trips[3].starts = 210
  tab = open_drill(drill)
  tab.click("Briefing")
  expect tab.texts(css("section[aria-label='Trips'] tbody tr"))[3].starts_with("Truck 14:34")
  expect listed(tab, "detours")[2]
    == ["Truck 13:30 Riverside via Market Hill School via Bukid and Rice Mill 15:50"]
}

test "the sheet says how far a trip goes before it's called off, if a later one succeeds from there" {
  // As drawn, the truck is caught on the road from Baybay. An earlier storm closes that road before
  // the truck gets to it, which leaves it free to go on to Bukid.
  hill = site("Hill School")
  trips = [trip(:truck, 270, site("Baybay"), hill), trip(:truck, 280, site("Bukid"), hill)]
  tab = open_drill(Drill { ..example.san_isidro(), trips })
  tab.click("Briefing")
  saved: List<Text> = [
    "Truck 14:40 Bukid Hill School via Rice Mill 15:46",
    "Truck's 14:30 trip to Baybay is called off, and goes only as far as Riverside via Market. From there it starts for Bukid at 14:57.",
  ]
  expect listed(tab, "detours") == [saved, no_detours, saved]
}

test "it does so for the storm as drawn too, and for a trip that never leaves" {
  hill = site("Hill School")
  trips = [trip(:truck, 320, site("Baybay"), hill), trip(:truck, 330, site("Bukid"), hill)]
  tab = open_drill(Drill { ..example.san_isidro(), trips })
  tab.click("Briefing")
  expect tab.texts(css("section[aria-label='Trips'] > p")) == [
    "Truck's 15:20 trip to Baybay is called off, and goes only as far as Riverside via Market. From there it starts for Bukid at 15:47.",
  ]

  // The small boat finds the crossing to Isla Puti closed. Nothing depends on its last trip.
  (puti, gamay, hall) = (site("Isla Puti"), site("Isla Gamay"), site("Chapel"))
  by_boat = [
    trip(:second_boat, 210, puti, hall),
    trip(:second_boat, 215, gamay, hall),
    trip(:second_boat, 300, puti, hall),
  ]
  other = open_drill(Drill { ..example.san_isidro(), trips: by_boat })
  other.click("Briefing")
  expect other.texts(css("section[aria-label='Trips'] > p")) == [
    "Boat 2's 13:30 trip to Isla Puti is called off before it leaves Chapel. From there it starts for Isla Gamay at 13:35.",
  ]
}

test "the sheet lists the trips that fail in each worse storm, on the screen and in print" {
  (to_chapel, not_made) = (
    "The Isla Puti–Chapel crossing closes at",
    "Boat 1 13:30 Isla Gamay Not made. The vehicle is stuck on an earlier trip.",
  )

  tab = open_tab("/")
  tab.click("Briefing")
  for is_printing in [false, true] {
    tab.set_printing(is_printing)
    expect listed(tab, "failures") == [
      [
        "Boat 1 12:10 Isla Puti Called off. {to_chapel} 12:42.",
        "Boat 1 13:30 Isla Gamay Called off. The Isla Puti–Isla Gamay crossing closes at 12:42.",
      ],
      ["Boat 1 12:10 Isla Puti Stuck with 9 people aboard. {to_chapel} 13:09.", not_made],
      [
        "Truck 15:48 Bukid Stuck with 15 people aboard. The Rice Mill–Hill School road closes at 16:37.",
        "Boat 1 12:10 Isla Puti Stuck with nobody aboard. {to_chapel} 12:24.",
        not_made,
      ],
    ]
  }
}

test "it says so if none fails, and lists one that also fails as drawn" {
  tab = open_tab("/")
  for title in ["Isla Puti to Chapel at 12:10", "Isla Gamay to Chapel at 13:30"] {
    tab.click("Boat 1 from {title}")
    tab.click("Remove this trip")
  }

  tab.click("Briefing")
  road = "The Rice Mill–Hill School road closes at"
  expect listed(tab, "failures") == [
    ["No trip fails."],
    ["No trip fails."],
    ["Truck 15:48 Bukid Stuck with 15 people aboard. {road} 16:37."],
  ]

  tab.click("Close")
  tab.click("Truck from Bukid to Hill School at 15:48")
  enter(tab, "Starts at", "17:00")
  tab.click("Briefing")
  expect listed(tab, "failures") == [
    ["Truck 17:00 Bukid Called off. {road} 16:53."],
    ["Truck 17:00 Bukid Stuck with 15 people aboard. The Bukid–Rice Mill bridge closes at 17:38."],
    ["Truck 17:00 Bukid Called off. {road} 16:37."],
  ]
}

test "in random villages, the sheet shows a trip as failing under just the storms in which it fails" {
  set_time_limit(240s)
  var told = Set<Text>()
  for seed in 0..sample_count by 37 {
    drill = sample_drill(seed)
    outlooks = outlook.outlooks(drill)
    tab = open_drill(drill)

    // What happens is read from each trip's block, under the storm in question.
    var expected = List<List<Text>>()
    for under in outlooks[1..] {
      tab.click(css("#trial-{under.trial.name}"))
      var rows = List<Text>()
      for vehicle in Vehicle.all {
        for i, made in under.rehearsal.journeys.filter(it => it.trip.vehicle == vehicle) {
          if made.outcome is :completed { continue }
          tip = tab.attribute(css(".{vehicle.name} .trip:nth-of-type({i + 1})"), "data-tip") else ""
          story = tip.cut_text(". ").1 else panic("the tip has a title and a story")
          home = drill.village.place(made.trip.home).name
          rows.push("{vehicle.label} {time_of_day(made.trip.starts)} {home} {story}")
          told.add(story.cut(' ').0)
        }
      }

      expected.push(if rows.is_empty() { ["No trip fails."] } else { rows })
    }

    tab.click("Briefing")
    expect listed(tab, "failures") == expected
    as_drawn = tab.texts(css("section[aria-label='Trips'] tbody tr"))
    for i, made in outlooks[0].rehearsal.journeys {
      is_shown_failing =
        ["Called off.", "Stuck with", "Not made."].any(it => as_drawn[i].contains(it))
      expect is_shown_failing == (made.outcome is not :completed)
    }

    tab.close()
  }

  expect ["Called", "Stuck", "Not"].all(word => told.has(word))
}

test "an empty drill's briefing says that it's empty" {
  tab = open_drill(drill.blank())
  tab.click("Briefing")
  expect tab.is_visible("No trips are planned yet.")
  tab.click("Close")
  expect not tab.is_visible("No trips are planned yet.")
}
