// Where each vehicle starts, and what the page says when that changes.
import random { Rng }
import test_tabs { BrowserTab, css, open_tab, role, wait }
import ../helpers { draw, notices, open_drill, open_small, save_in_another_tab, saved }
import ../rules/drill { Drill }
import ../rules/example_drills { site }
import ../rules/geometry { Spot }
import ../rules/village { RouteKind, Vehicle, small_village }

with test_tabs

test "removing the only road from a vehicle's base says where it starts now" {
  tab = open_small()
  tab.press_in("Mill–School bridge", "enter")
  tab.click("Remove this bridge")
  expect tab.is_visible("Truck has no route from School any more, so it now starts from Shore.")
}

test "whatever is removed, the page names just the vehicles that now start somewhere else" {
  before = small_village()
  for name in before.places.map(it => Text(it.name)) + before.routes.map(it => before.name_of(it)) {
    tab = open_small()
    tab.press_in(role(:button, name), "enter")
    tab.press("delete")

    after = saved(tab).village
    for vehicle in Vehicle.all {
      base = after.setup(vehicle).base
      has_moved = base is not none and base != before.setup(vehicle).base
      expect tab.screen().contains("{vehicle.label} has no route from") == has_moved
    }

    tab.close()
  }
}

fn open_with_crossings_removed() -> BrowserTab {
  tab = open_tab("/")
  for ends in ["Baybay–Chapel", "Isla Gamay–Chapel", "Isla Puti–Isla Gamay", "Isla Puti–Chapel"] {
    tab.press_in("{ends} crossing", "enter")
    tab.click("Remove this crossing")
  }

  tab.reload()
  tab
}

test "the boats start where they did when their only crossing is drawn again, even after a reload" {
  for (from, to) in [("Chapel", "Isla Puti"), ("Isla Puti", "Chapel")] {
    tab = open_with_crossings_removed()
    draw(tab, "Crossing", from, to)
    expect notices(tab) == []
    tab.click("Boat 1 from Isla Puti to Chapel at 10:15")
    expect tab.texts(css("#outcome")) == ["Brings 10 people to shelter at 11:29."]
    for boat in ["Boat 1, 10 seats", "Boat 2, 8 seats"] {
      tab.click(boat)
      expect tab.value("Starts from") == "{site("Chapel")}"
    }

    tab.store(:local, "drill", none)
    tab.close()
  }
}

test "if the next crossing is somewhere else, the page says where each boat now starts" {
  tab = open_with_crossings_removed()
  draw(tab, "Crossing", "Isla Gamay", "Isla Puti")
  expect notices(tab) == [
    "Boat 1 has no route from Chapel any more, so it now starts from Isla Puti.",
    "Boat 2 has no route from Chapel any more, so it now starts from Isla Puti.",
  ]
}

test "a vehicle with no route says where it's kept, and a road doesn't make the boats forget that" {
  tab = open_with_crossings_removed()
  draw(tab, "Road", "Baybay", "Chapel")
  tab.click("Boat 1 from Isla Puti to Chapel at 10:15")
  expect tab.texts(css("#outcome")) == ["Not made. There's no route that it can use."]
  tab.click("Boat 1, 10 seats")
  expect tab.count(css("#inspector select")) == 0
  expect tab.texts(css("#inspector p"))
    == ["It can use only crossings. Draw one at Chapel, and it will still start from there."]
}

test "the page gives a vehicle's first base, but not one that Undo, Redo or another drill brings" {
  var sketch = drill.blank()
  for x in [200, 600] { _ = sketch.add_place(:shelter(9), Spot { x, y: 300 }) }
  tab = open_drill(sketch)
  draw(tab, "Road", "Shelter 2", "Shelter 1")
  expect notices(tab) == ["Truck now starts from Shelter 1."]

  wait(10s)
  for step in ["Undo", "Redo", css("#file-menu"), "Load the example", "Replace"] { tab.click(step) }
  expect tab.count(css(".place")) == 9 and notices(tab) == []
}

test "it says nothing of a base if another tab's change stops the edit" {
  tab = open_small()
  tab.press_in("Mill–School bridge", "enter")
  save_in_another_tab(tab, Drill { ..saved(tab), title: "Other" })
  tab.click("Remove this bridge")
  expect notices(tab) == ["Another tab has just changed the drill, so this change wasn't made."]
}

// Makes one of the edits that change the routes or the bases, once earlier toasts have gone.
fn edit_at_random(tab: BrowserTab, edit rng: Rng) {
  wait(10s)
  sketch = saved(tab).village
  place = rng.choice(sketch.places) else return
  kind = rng.choice(RouteKind.all) else panic("there are three")
  match rng.below(12) {
    0..=4 => if rng.choice(sketch.routes) is some(route) {
      tab.press_in(sketch.name_of(route), "enter")
      tab.press("delete")
    }
    5..=7 => if rng.choice(sketch.places) is some(other) {
      draw(tab, kind.label, place.name, other.name)
    }
    8 => {
      tab.press_in("{kind.label} tool", "enter")
      for target in [role(:button, place.name), "Add a bend", "Select tool"] {
        tab.press_in(target, "enter")
      }
    }
    9 => {
      tab.press_in(role(:button, place.name), "enter")
      tab.press_in("Remove {place.name}", "enter")
    }
    10 => if rng.choice(sketch.stops_for(:truck)) is some(stop) {
      tab.press_in("Truck, 10 seats", "enter")
      tab.type("Starts from", stop.name)
    }
    else => tab.reload()
  }
}

test "whatever is edited, each vehicle starts where the page last said, and moves only if it must" {
  set_time_limit(240s)
  var comebacks = 0, moves = 0
  for seed in 0..8 {
    var rng = random.new(seed)
    tab = open_small()
    var known = saved(tab).village.fleet.map(it => it.base)
    for _ in 0..30 {
      before = saved(tab).village
      edit_at_random(tab, edit rng)
      after = saved(tab).village
      for i, vehicle in Vehicle.all {
        if known[i] is some(id) and after.find_place(id) is none { known[i] = none }
        said = notices(tab).filter(it => it.starts_with(vehicle.label))
        (base, stops) = (after.setup(vehicle).base, after.stops_for(vehicle).map(it => it.id))
        if stops.is_empty() or base == known[i] {
          expect said == []
          if not stops.is_empty() and before.stops_for(vehicle).is_empty() { comebacks += 1 }
          continue
        }

        now = after.place(base else panic("a vehicle with a route has a base"))
        expect said.size == 1 and said[0].ends_with("now starts from {now.name}.")
        was_chosen = before.routes == after.routes
        expect stops.has(now.id) and (was_chosen or not stops.any(it => known[i] == it))
        known[i] = now.id
        moves += 1
      }
    }

    tab.close()
  }

  expect comebacks >= 10 and moves >= 30
}
