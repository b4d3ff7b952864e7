import test_tabs { BrowserTab, css, role }
import ../helpers { enter, open_drill, open_small, saved, scrub }
import ../rules/drill { small_drill }
import ../rules/geometry { Spot }
import ../rules/village { RouteKind, islet, school }

with test_tabs

fn click_map(tab: BrowserTab, x: F64, y: F64) {
  tab.point_at(css("#map"), x, y)
  tab.pointer_down()
  tab.pointer_up()
}

// Whatever is drawn on top there gets the click.
fn click_middle_of(tab: BrowserTab, selector: Str) {
  (sea, box) = (tab.bounding_box(css(".sea")), tab.bounding_box(css(selector)))
  tab.point_at(css(".sea"), box.x - sea.x + box.width / 2.0, box.y - sea.y + box.height / 2.0)
  tab.pointer_down()
  tab.pointer_up()
}

fn route_names(tab: BrowserTab) -> List<Text> {
  village = saved(tab).village
  village.routes.map(route => village.name_of(route))
}

test "a village can be sketched from nothing, and its first trip made" {
  tab = open_drill(drill.blank())
  tab.click("Neighborhood tool")
  click_map(tab, 100.0, 300.0)
  enter(tab, "Name", "Cove")
  enter(tab, "New family's name", "Luna")
  tab.click("Shelter tool")
  click_map(tab, 260.0, 180.0)
  enter(tab, "Name", "Hall")

  tab.click("Road tool")
  click_map(tab, 100.0, 300.0)
  click_map(tab, 100.0, 180.0)
  click_map(tab, 260.0, 180.0)
  expect route_names(tab) == ["Cove–Junction 1 road", "Junction 1–Hall road"]

  // The truck starts at the cove. Boarding takes 10 minutes, and 7 km of road take 21.
  tab.click("Suggest a plan")
  expect tab.attribute(css(".trip"), "data-tip")
    == "Truck from Cove to Hall. Brings 4 people to shelter at 10:31."
  expect tab.texts(css("#trial-as_drawn")) == ["As drawn Everyone sheltered"]
}

test "a route can be dragged from one place to another, or made with the keys" {
  tab = open_small()
  tab.click("Crossing tool")
  tab.point_at(css("#map"), 700.0, 400.0)
  tab.pointer_down()
  tab.point_at(css("#map"), 600.0, 200.0)
  tab.pointer_up()
  expect tab.is_visible("Click the place where the crossing starts.")

  tab.click("Road tool")
  tab.press_in(role(:button, "Chapel"), "enter")
  tab.press_in(role(:button, "School"), "enter")
  expect route_names(tab)[4..] == ["Islet–Shore crossing", "Chapel–School road"]
}

test "a route isn't drawn twice, or from a place to itself" {
  tab = open_small()
  tab.click("Road tool")
  click_map(tab, 600.0, 200.0)
  click_map(tab, 600.0, 200.0)
  click_map(tab, 400.0, 200.0)
  expect tab.is_visible("A road already joins those two.") and tab.is_disabled("Undo")
}

test "a place isn't put on top of another" {
  tab = open_small()
  tab.click("Shelter tool")
  click_map(tab, 605.0, 200.0)
  expect tab.is_visible("There's already a place there.") and tab.is_disabled("Undo")
}

test "undoing a bend leaves no route half drawn" {
  tab = open_small()
  tab.click("Road tool")
  click_map(tab, 600.0, 200.0)
  click_map(tab, 700.0, 150.0)
  expect tab.count(css(".pending")) == 1

  tab.click("Undo")
  expect tab.count(css(".pending")) == 0
    and tab.is_visible("Click the place where the road starts.")
}

test "a place lands under the pointer when the map is zoomed in" {
  tab = open_small()
  tab.click("Zoom in")
  tab.click("Shelter tool")

  // Panning isn't a click.
  tab.point_at(css("#map"), 520.0, 320.0)
  tab.pointer_down()
  tab.point_at(css("#map"), 480.0, 300.0)
  tab.pointer_up()
  expect tab.is_disabled("Undo")

  click_map(tab, 520.0, 320.0)
  added = saved(tab).village.places[5].spot
  expect (added.x - 520).abs() <= 1 and (added.y - 320).abs() <= 1
}

test "a click on a place or a route picks it, and one on the sea lets go" {
  tab = open_small()
  click_map(tab, 600.0, 200.0)
  expect tab.value("Name") == "Shore"
  click_map(tab, 250.0, 200.0)
  expect tab.is_visible("Remove this road")
  click_map(tab, 900.0, 100.0)
  expect tab.is_visible("Last moment to set out")
}

test "a neighborhood can be added and moved with the keys alone" {
  tab = open_drill(drill.blank())
  tab.press_in("Neighborhood tool", "enter")
  tab.press_in("Add it in a free spot", "enter")
  tab.press("left")
  expect saved(tab).village.places.map(it => (it.spot.x, it.spot.y)) == [(490, 300)]
}

test "the keys can do all that each tool does, and put no place on top of another" {
  tab = open_small()
  for tool in Tool.all.filter(it => it != :select) {
    before = saved(tab).village
    tab.press_in("{tool.label} tool", "enter")
    if tool.route is some(kind) {
      tab.press_in(role(:button, "Mill"), "enter")
      tab.press_in("Add a bend", "enter")
      tab.press_in(role(:button, "Islet"), "enter")
      expect saved(tab).village.routes[before.routes.size..].map(it => it.kind) == [kind, kind]
    } else {
      tab.press_in("Add it in a free spot", "enter")
      expect saved(tab).village.places.last()?.role.label() == tool.label
    }

    [added] = saved(tab).village.places[before.places.size..] else panic("one place is added")
    expect before.places.all(it => it.spot.point().distance_to(added.spot.point()) >= 80.0)
  }
}

test "a crossing can still be clicked after a road is drawn between the same places" {
  var sketch = small_drill()
  _ = sketch.connect(:road, islet, school)
  tab = open_drill(sketch)
  scrub(tab, 0)
  click_middle_of(tab, ".crossing .surface")
  expect tab.is_visible("Remove this crossing")
}

test "routes of every kind between two places each show their own line and sign, at any slope" {
  set_time_limit(120s)
  for (x, y) in [(700, 400), (400, 80), (620, 180), (180, 200)] {
    var sketch = small_drill()
    sketch.village.places.retain(place => place.id == school or place.id == islet)
    sketch.village.routes.clear()
    sketch.village.place(islet).spot = Spot { x, y }
    for (kind, from, to) in [
      (RouteKind.road, islet, school),
      (:bridge, school, islet),
      (:crossing, islet, school),
    ] {
      id = sketch.connect(kind, from, to) else panic("there's none of this kind yet")
      sketch.village.route(id).limit = 10
    }

    // The storm closes them all, and shows no handles that would be in the way.
    sketch.storm.change_at(440, keyframe => keyframe.radius = 800)
    tab = open_drill(sketch)
    scrub(tab, 480)
    tab.click(css("#trial-wider"))

    [one, two, three] = tab.bounding_boxes(css(".sign")) else panic("each has a sign")
    expect not (one.overlaps(two) or two.overlaps(three) or three.overlaps(one))
    for kind in RouteKind.all {
      expect tab.texts(css(".{kind.name} .sign"))[0].starts_with("{kind.label} closed ")
      click_middle_of(tab, ".{kind.name} .sign")
      expect tab.is_visible("Remove this {kind.name}")
    }

    scrub(tab, 0)
    for kind in RouteKind.all {
      click_middle_of(tab, ".{kind.name} .surface")
      expect tab.is_visible("Remove this {kind.name}")
    }

    tab.close()
  }
}
