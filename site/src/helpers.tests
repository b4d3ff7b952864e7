import json
import test_tabs { BrowserTab, css, open_blank_tab, role }
import ./rules/clock
import ./rules/drill { Drill, small_drill }
import ./rules/example
import ./rules/journey { Trip, trip }
import ./rules/village { Capacity }

pub fn open_drill(saved: Drill) -> BrowserTab {
  tab = open_blank_tab()
  tab.store(:local, "drill", json.encode(saved))
  tab.visit("/")
  tab
}

// The village that's pictured in rules/village.tests. As the storm is drawn, its crossing closes at
// 11:39 and its bridge at 17:19.
pub fn open_small(trips: List<Trip> = []) -> BrowserTab { open_drill(small_drill(trips)) }

pub fn scrub(tab: BrowserTab, minute: Int) { tab.type("Time", "{minute}") }

pub fn enter(tab: BrowserTab, field: Str, text: Str) {
  tab.type(field, text)
  tab.press("enter")
}

pub fn saved(tab: BrowserTab) -> Drill {
  drill.from_text(tab.stored(:local, "drill") else "") else panic("no drill is saved")
}

// The page doesn't hear of it until it next tries to save.
pub fn save_in_another_tab(tab: BrowserTab, other: Drill) {
  tab.store(:local, "drill", json.encode(other), is_heard: false)
}

// The toasts that are showing, oldest first.
pub fn notices(tab: BrowserTab) -> List<Text> {
  newest_first = tab.texts(css("[aria-label=Notifications] [data-kind]"))
  newest_first.reversed().map(it => Text(it.trim_suffix(" ×")))
}

pub fn draw(tab: BrowserTab, tool: Str, from: Str, to: Str) {
  tab.press_in("{tool} tool", "enter")
  for place in [from, to] { tab.press_in(role(:button, place), "enter") }
  tab.press_in("Select tool", "enter")
}

// Sets "Starts in" for some of a neighborhood's families.
pub fn choose_start(tab: BrowserTab, home: Str, families: [Str], shelter: Str) {
  tab.click(role(:button, home))
  for family in families { tab.type("{family} starts in", shelter) }
}

// How many people each of the four storms strands.
pub fn stranded(tab: BrowserTab) -> List<Int> {
  tab.texts(css(".trial strong")).map(it => {
    if it == "Everyone sheltered" { return 0 }
    it.trim_suffix(" stranded").to_int() else panic("it's a count")
  })
}

// The id of a place in the example.
pub fn site(name: Str) -> Int {
  (example.san_isidro().village.places.first_where(it => it.name == name)
    else panic("no {name}")).id
}

// The example with no trips, and a shelter that holds this many.
pub fn unplanned_example(shelter: Str, holds: Capacity) -> Drill {
  var made = Drill { ..example.san_isidro(), trips: [] }
  made.village.place(site(shelter)).role = :shelter(holds)
  made
}

// The example with the Chapel only for waiting, and these trips in place of its own.
pub fn landing_example(trips: List<Trip> = []) -> Drill {
  var made = Drill { ..example.san_isidro(), trips }
  made.set_waiting(site("Chapel"), true)
  made
}

// The same with no trips, and nobody on the mainland.
pub fn islanders_only() -> Drill {
  var made = landing_example()
  for home in ["Baybay", "Riverside", "Bukid"] {
    made.change_families(site(home), families => families.clear())
  }

  made
}

// Starts every family of these neighborhoods in a shelter of the example.
pub fn start_all_in(edit made: Drill, shelter: Str, homes: [Str]) {
  for home in homes {
    made.change_families(site(home), families => {
      for edit family in families { family.starts_in = site(shelter) }
    })
  }
}

// A boat from each island to the Chapel, both starting at 10:00.
pub fn two_boats() -> List<Trip> {
  [
    trip(:first_boat, 0, site("Isla Puti"), site("Chapel")),
    trip(:second_boat, 0, site("Isla Gamay"), site("Chapel")),
  ]
}

pub fn truck_from_the_chapel(starts: Str) -> Trip {
  trip(:truck, clock.parse(starts) else panic("no such time"), site("Chapel"), site("Hill School"))
}
