// Driving the page, and reading it back. The drills to open are in rules/.
import json
import test_tabs { BrowserTab, css, open_blank_tab, role }
import ./rules/drill { Drill, small_drill }
import ./rules/example_drills { site }
import ./rules/journey { Trip }

// Opens the page in a browser that has this text as its saved drill.
pub fn open_stored(text: Str) -> BrowserTab {
  tab = open_blank_tab()
  tab.store(:local, "drill", text)
  tab.visit("/")
  tab
}

pub fn open_drill(saved: Drill) -> BrowserTab { open_stored(json.encode(saved)) }

// The village that's pictured in rules/village.tests. As the storm is drawn, its crossing closes at
// 11:39 and its bridge at 17:19.
pub fn open_small(trips: List<Trip> = []) -> BrowserTab { open_drill(small_drill(trips)) }

pub fn scrub(tab: BrowserTab, minute: Int) { tab.type("Time", "{minute}") }

pub fn enter(tab: BrowserTab, field: Str, text: Str) {
  tab.type(field, text)
  tab.press("enter")
}

pub fn saved(tab: BrowserTab) -> Drill {
  drill.from_text(tab.stored(:local, "drill") else "") else panic("no drill is saved")
}

// The page doesn't hear of it until it next tries to save.
pub fn save_in_another_tab(tab: BrowserTab, other: Drill) {
  tab.store(:local, "drill", json.encode(other), is_heard: false)
}

// The toasts that are showing, oldest first.
pub fn notices(tab: BrowserTab) -> List<Text> {
  newest_first = tab.texts(css("[aria-label=Notifications] [data-kind]"))
  newest_first.reversed().map(it => Text(it.trim_suffix(" ×")))
}

pub fn draw(tab: BrowserTab, tool: Str, from: Str, to: Str) {
  tab.press_in("{tool} tool", "enter")
  for place in [from, to] { tab.press_in(role(:button, place), "enter") }
  tab.press_in("Select tool", "enter")
}

// Sets "Starts in" for some of a neighborhood's families.
pub fn choose_start(tab: BrowserTab, home: Str, families: [Str], shelter: Str) {
  tab.click(role(:button, home))
  for family in families { tab.type("{family} starts in", shelter) }
}

// How many people each of the four storms strands.
pub fn stranded(tab: BrowserTab) -> List<Int> {
  tab.texts(css(".trial strong")).map(it => {
    if it == "Everyone sheltered" { return 0 }
    it.trim_suffix(" stranded").to_int() else panic("it's a count")
  })
}

// The header's counts, once the playhead is at this minute.
pub fn roll_call(tab: BrowserTab, minute: Int) -> List<Text> {
  scrub(tab, minute)
  tab.texts(css(".roll-call li"))
}

// A place's row in the list of last departures.
pub fn departure_row(tab: BrowserTab, place: Str) -> Text {
  tab.texts(css("#departures li")).first_where(it => it.starts_with(place)) else panic("no {place}")
}

// Part of the marker of a place in the example, such as its ".count" or its ".deadline".
pub fn on_the_map(tab: BrowserTab, place: Str, part: Str) -> List<Text> {
  tab.texts(css("#place-{site(place)} {part}"))
}

// How many warning marks there are on the tag of a place in the example, and on its flag.
pub fn marks(tab: BrowserTab, place: Str) -> (Int, Int) {
  (
    tab.count(css("#place-{site(place)} .mark")),
    tab.count(css(".flag[aria-label^='{place}'] .mark")),
  )
}

// How many places, families, routes, trips and keyframes there are.
pub fn inventory(tab: BrowserTab) -> List<Int> {
  open = saved(tab)
  (places, routes) = (open.village.places, open.village.routes)
  families = places.flat_map(it => it.families())
  [places.size, families.size, routes.size, open.trips.size, open.storm.keyframes.size]
}
