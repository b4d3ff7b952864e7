import json
import test_tabs { BrowserTab, open_blank_tab }
import ./rules/drill { Drill, small_drill }
import ./rules/example
import ./rules/journey { Trip }
import ./rules/village { Capacity }

pub fn open_drill(saved: Drill) -> BrowserTab {
  tab = open_blank_tab()
  tab.store(:local, "drill", json.encode(saved))
  tab.visit("/")
  tab
}

// The village that's pictured in rules/village.tests. As the storm is drawn, its crossing closes at
// 11:39 and its bridge at 17:19.
pub fn open_small(trips: List<Trip> = []) -> BrowserTab { open_drill(small_drill(trips)) }

pub fn scrub(tab: BrowserTab, minute: Int) { tab.type("Time", "{minute}") }

pub fn enter(tab: BrowserTab, field: Str, text: Str) {
  tab.type(field, text)
  tab.press("enter")
}

pub fn saved(tab: BrowserTab) -> Drill {
  drill.from_text(tab.stored(:local, "drill") else "") else panic("no drill is saved")
}

// The id of a place in the example.
pub fn site(name: Str) -> Int {
  (example.san_isidro().village.places.first_where(it => it.name == name)
    else panic("no {name}")).id
}

// The example with no trips, and a shelter that holds this many.
pub fn unplanned_example(shelter: Str, holds: Capacity) -> Drill {
  var made = Drill { ..example.san_isidro(), trips: [] }
  made.village.place(site(shelter)).role = :shelter(holds)
  made
}
