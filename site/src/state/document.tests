import random { Rng }
import test_tabs { BrowserTab, css, role, wait }
import ../helpers { draw, notices, open_small, open_stored, save_in_another_tab, saved }
import ../rules/village { RouteKind, Vehicle, shore }

with test_tabs

test "no edit, undo or redo erases work from another tab that this one hasn't heard of yet" {
  for button in ["Add a trip for Boat 1", "Undo", "Redo"] {
    tab = open_small()
    for step in ["Add a trip for Truck", "Add a trip for Truck", "Undo"] { tab.click(step) }

    var other = saved(tab)
    other.add_family(shore, "Faro", 2)
    save_in_another_tab(tab, other)
    tab.click(button)
    expect saved(tab) == other

    // The page catches up, and says that this change wasn't made.
    expect tab.texts(css("#trial-as_drawn")) == ["As drawn 18 stranded"] and tab.is_disabled("Undo")
    expect tab.is_visible("Another tab has just changed the drill, so this change wasn't made.")
    tab.close()
  }
}

test "changes that couldn't be saved aren't taken for another tab's, and are saved when there's room" {
  tab = open_small()
  tab.set_storage_full(true)
  for step in ["Add a trip for Truck", "Add a trip for Truck", "Undo"] { tab.click(step) }
  tab.set_storage_full(false)
  tab.click("Add a trip for Boat 1")
  expect saved(tab).trips.map(it => it.vehicle) == [:truck, :first_boat]
}

test "nor is a saved drill that's damaged, whose text is put aside at the first change" {
  tab = open_stored("damaged")
  tab.click("Add a trip for Truck")
  expect saved(tab).trips.size == 11 and tab.stored(:local, "drill.unread") == "damaged"
}

// Makes one of the edits that change the routes or the bases, once earlier toasts have gone.
fn edit_at_random(tab: BrowserTab, edit rng: Rng) {
  wait(10s)
  sketch = saved(tab).village
  place = rng.choice(sketch.places) else return
  kind = rng.choice(RouteKind.all) else panic("there are three")
  match rng.below(12) {
    0..=4 => if rng.choice(sketch.routes) is some(route) {
      tab.press_in(sketch.name_of(route), "enter")
      tab.press("delete")
    }
    5..=7 => if rng.choice(sketch.places) is some(other) {
      draw(tab, kind.label, place.name, other.name)
    }
    8 => {
      tab.press_in("{kind.label} tool", "enter")
      for target in [role(:button, place.name), "Add a bend", "Select tool"] {
        tab.press_in(target, "enter")
      }
    }
    9 => {
      tab.press_in(role(:button, place.name), "enter")
      tab.press_in("Remove {place.name}", "enter")
    }
    10 => if rng.choice(sketch.stops_for(:truck)) is some(stop) {
      tab.press_in("Truck, 10 seats", "enter")
      tab.type("Starts from", stop.name)
    }
    else => tab.reload()
  }
}

test "whatever is edited, each vehicle starts where the page last said, and moves only if it must" {
  set_time_limit(240s)
  var comebacks = 0, moves = 0
  for seed in 0..8 {
    var rng = random.new(seed)
    tab = open_small()
    var known = saved(tab).village.fleet.map(it => it.base)
    for _ in 0..30 {
      before = saved(tab).village
      edit_at_random(tab, edit rng)
      after = saved(tab).village
      for i, vehicle in Vehicle.all {
        if known[i] is some(id) and after.find_place(id) is none { known[i] = none }
        said = notices(tab).filter(it => it.starts_with(vehicle.label))
        (base, stops) = (after.setup(vehicle).base, after.stops_for(vehicle).map(it => it.id))
        if stops.is_empty() or base == known[i] {
          expect said == []
          if not stops.is_empty() and before.stops_for(vehicle).is_empty() { comebacks += 1 }
          continue
        }

        now = after.place(base else panic("a vehicle with a route has a base"))
        expect said.size == 1 and said[0].ends_with("now starts from {now.name}.")
        was_chosen = before.routes == after.routes
        expect stops.has(now.id) and (was_chosen or not stops.any(it => known[i] == it))
        known[i] = now.id
        moves += 1
      }
    }

    tab.close()
  }

  expect comebacks >= 10 and moves >= 30
}
