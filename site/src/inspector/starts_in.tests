// A family can start the drill in an ordinary shelter.
import random
import test_tabs { css, open_tab, role }
import ../helpers {
  choose_start, departure_row, enter, on_the_map, open_drill, open_small, roll_call, saved, scrub,
  stranded,
}
import ../rules/drill { Drill }
import ../rules/example
import ../rules/example_drills { site }
import ../rules/village { Vehicle }

with test_tabs

test "a family that starts in a shelter is counted there, and the boat passes it over" {
  tab = open_tab("/")
  choose_start(tab, "Isla Puti", ["Alon"], "Hill School")
  expect tab.texts(css("h3")) == ["6 families, 27 people"]
  expect roll_call(tab, 0) == ["107 at home", "0 aboard", "7 in shelter"]
  expect on_the_map(tab, "Isla Puti", ".count") == ["20"]
  expect on_the_map(tab, "Hill School", ".count") == ["7/70"]
  expect stranded(tab) == [0, 12, 12, 27]
  tab.click("Boat 1 from Isla Puti to Chapel at 12:10")
  expect tab.texts(css("#story li")).last() == "Aboard: Cruz (2)."

  choose_start(tab, "Isla Puti", ["Alon"], "Home")
  expect stranded(tab) == [0, 19, 19, 34] and saved(tab) == example.san_isidro()
  tab.click("Undo")
  expect stranded(tab) == [0, 12, 12, 27] and tab.value("Alon starts in") == "{site("Hill School")}"
}

test "the shelter's panel and the briefing give those who start in a shelter apart from the rest" {
  (section, rows) = ("Already in shelter", css("section[aria-label='Already in shelter'] tr"))
  tab = open_tab("/")
  choose_start(tab, "Isla Puti", ["Alon"], "Hill School")
  tab.click(role(:button, "Hill School"))
  expect tab.texts(css("#intake")) == ["7 people start here. The plan brings 54 people here."]
  tab.click(role(:button, "Chapel"))
  expect tab.texts(css("#intake")) == ["The plan brings 53 people here."]

  choose_start(tab, "Baybay", ["Lim"], "Chapel")
  tab.click("Briefing")
  expect tab.texts(css(".briefing h3")).has(section)
  expect tab.texts(rows)
    == ["Family People Neighborhood Shelter", "Lim 3 Baybay Chapel", "Alon 7 Isla Puti Hill School"]
  tab.click("Close")

  choose_start(tab, "Baybay", ["Lim"], "Home")
  choose_start(tab, "Isla Puti", ["Alon"], "Home")
  tab.click("Briefing")
  expect not tab.texts(css(".briefing h3")).has(section) and tab.count(rows) == 0
}

test "the help explains the choice" {
  tab = open_tab("/")
  tab.click("How it works")
  expect tab.has_text(css(".help"), "choose that shelter under “Starts in”")
}

test "a neighborhood whose families all start in shelters has a time, but no tag" {
  tab = open_tab("/")
  scrub(tab, 0)
  expect on_the_map(tab, "Bukid", ".deadline") == ["Leave by 17:17"]
  choose_start(tab, "Bukid", ["Magsino", "Flores", "Castro"], "Hill School")
  expect stranded(tab) == [0, 19, 19, 19]
  expect on_the_map(tab, "Bukid", ".count") == ["0"] and on_the_map(tab, "Bukid", ".deadline") == []

  tab.click("Truck from Bukid to Hill School at 15:48")
  expect tab.texts(css("#outcome"))[0].starts_with("Arrives empty at 16:40.")
  tab.click("Done")
  expect departure_row(tab, "Bukid").starts_with("Bukid 17:17 ")
}

test "a family that no boat holds stops marking the time once it starts in a shelter" {
  var drill = Drill { ..example.san_isidro(), trips: [] }
  for boat in Vehicle.all[1..] { drill.village.setup(boat).seats = 6 }
  tab = open_drill(drill)
  scrub(tab, 0)
  tab.click(role(:button, "Isla Puti"))
  expect on_the_map(tab, "Isla Puti", ".deadline") == ["Leave by 13:06"]
  expect tab.name_of(css(".deadline .mark")) == "No vehicle here can take Alon (7)."
  expect tab.has_text(css("#last-way"), "Alon (7)")

  tab.type("Alon starts in", "Hill School")
  expect on_the_map(tab, "Isla Puti", ".deadline") == ["Leave by 13:06"]
  expect tab.count(css(".mark")) == 0 and not tab.has_text(css("#last-way"), "Alon")
  tab.click("Briefing")
  expect tab.texts(css(".departures tbody tr"))[0].starts_with("Isla Puti 20 13:06 ")
}

test "a family that starts in a shelter needs no route" {
  var drill = example.san_isidro()
  for route in copy drill.village.routes {
    if route.touches(site("Isla Gamay")) { drill.remove_route(route.id) }
  }

  tab = open_drill(drill)
  expect departure_row(tab, "Isla Gamay").starts_with("Isla Gamay No route ")
  expect stranded(tab)[0] == 18
  choose_start(tab, "Isla Gamay", ["Santos"], "Hill School")
  tab.click("Done")
  expect stranded(tab)[0] == 12
  expect tab.texts(css("#stranded small")) == ["Abrenica (5), Gomez (3), Yap (4)"]
}

test "families start at home again if their shelter is ticked or removed, and one Undo restores it" {
  for step in ["Only for waiting", "Remove Chapel"] {
    tab = open_drill(example.san_isidro())
    choose_start(tab, "Isla Puti", ["Alon", "Cruz"], "Chapel")
    before = saved(tab)
    expect stranded(tab) == [0, 10, 10, 25]
    expect tab.texts(css(".families li:first-child option")) == ["Home", "Hill School", "Chapel"]

    tab.click(role(:button, "Chapel"))
    tab.click(step)
    expect tab.is_visible(
      "2 families start at home again, and not in Chapel. Undo puts everything back."
    )
    expect roll_call(tab, 0)[0] == "114 at home"
    if step == "Only for waiting" { expect stranded(tab) == [60, 60, 60, 75] }
    tab.click(role(:button, "Isla Puti"))
    expect tab.texts(css(".families li:first-child option")) == ["Home", "Hill School"]
    expect tab.value("Alon starts in") == ""

    tab.click("Undo")
    expect stranded(tab) == [0, 10, 10, 25] and saved(tab) == before
    expect tab.value("Alon starts in") == "{site("Chapel")}"
    tab.close()
  }
}

test "only those who started in that shelter are said to start at home again" {
  tab = open_small()
  choose_start(tab, "Shore", ["Abad"], "School")
  choose_start(tab, "Islet", ["Diaz"], "Chapel")
  tab.press_in(role(:button, "Shore"), "enter")
  tab.press("delete")
  tab.click(role(:button, "School"))
  tab.click("Only for waiting")
  expect not tab.screen().contains("at home again")

  tab.press_in(role(:button, "Chapel"), "enter")
  tab.press("delete")
  expect tab.is_visible(
    "1 family starts at home again, and not in Chapel. Undo puts everything back."
  )
}

test "no run of choices, sizes, ticks and undos overfills a shelter, or spoils what's saved" {
  set_time_limit(120s)
  tab = open_small()
  var rng = random.new(1), refusals = 0, most_sheltered = 0
  for _ in 0..150 {
    before = saved(tab)
    (homes, shelters) = (before.village.neighborhoods(), before.village.shelters())
    (home, shelter) = (homes[rng.below(2)], shelters[rng.below(2)])
    family = home.families()[rng.below(2)]
    action = rng.below(12)
    tab.press_in(role(:button, if action < 8 { home.name } else { shelter.name }), "enter")
    match action {
      0..=5 => if shelter.is_ordinary_shelter() {
        tab.type("{family.name} starts in", shelter.name)
        if family.starts_in != shelter.id and saved(tab) == before { refusals += 1 }
      }
      6 | 7 => enter(tab, "People in {family.name}", "{1 + rng.below(12)}")
      8 | 9 => enter(tab, "People it holds", "{rng.below(25)}")
      10 => tab.click("Only for waiting")
      else => if not tab.is_disabled("Undo") { tab.click("Undo") }
    }

    village = saved(tab).village
    families = village.places.flat_map(it => it.families())
    most_sheltered = max(most_sheltered, families.count(it => it.starts_in is not none))
    for place in village.shelters() {
      inside = families.filter(it => it.starts_in == place.id).sum(it => Int(it.size))
      expect inside <= if place.is_for_waiting() { 0 } else { place.capacity() }
      expect tab.texts(css("#place-{place.id} .count")) == ["{inside}/{place.capacity()}"]
    }
  }

  expect refusals > 5 and most_sheltered >= 3
}

test "a change that would start more people in a shelter than it holds is refused" {
  refusal = "so this change wasn't made."
  tab = open_small()
  choose_start(tab, "Shore", ["Abad", "Bato"], "Chapel")
  expect tab.is_visible("That would start 11 people in Chapel, with room for only 10, {refusal}")
  expect tab.value("Bato starts in") == ""

  // Filling it exactly is allowed.
  choose_start(tab, "Islet", ["Diaz"], "Chapel")
  full = saved(tab)
  enter(tab, "People in Diaz", "6")
  expect tab.is_visible("That would start 12 people in Chapel, with room for only 10, {refusal}")
  expect tab.value("People in Diaz") == "4"

  tab.click(role(:button, "Chapel"))
  enter(tab, "People it holds", "9")
  expect tab.is_visible("That would start 10 people in Chapel, with room for only 9, {refusal}")
  expect tab.value("People it holds") == "10" and saved(tab) == full
  expect roll_call(tab, 0) == ["15 at home", "0 aboard", "10 in shelter"]

  // A refusal is no step to undo.
  tab.click("Undo")
  expect roll_call(tab, 0) == ["19 at home", "0 aboard", "6 in shelter"]
}

test "the choice fits a phone, even with a long name for a shelter" {
  var drill = example.san_isidro()
  long_name = "W".repeat(30)
  drill.village.place(site("Chapel")).name = long_name
  tab = open_drill(drill)
  tab.resize(340, 800)
  choose_start(tab, "Isla Puti", ["Alon"], long_name)
  box = tab.bounding_box("Alon starts in")
  expect not tab.overflows_horizontally(css("html")) and box.width > 120.0
  expect box.x + box.width <= 340.0
}
