import json
import test_tabs { BrowserTab, css, role }
import ../helpers { open_drill, open_small, saved, scrub }
import ../rules/drill { small_drill }
import ../rules/geometry { Spot }
import ../rules/journey { trip }
import ../rules/storm
import ../rules/village { chapel, islet, ring_village, school, shore }

with test_tabs

fn pull(tab: BrowserTab, from: (F64, F64), to: (F64, F64)) {
  tab.point_at(css("#map"), from.0, from.1)
  tab.pointer_down()
  tab.point_at(css("#map"), (from.0 + to.0) / 2.0, (from.1 + to.1) / 2.0)
  tab.point_at(css("#map"), to.0, to.1)
}

// Presses a track at one minute, and moves to another.
fn slide(tab: BrowserTab, track: Str, from: F64, to: F64) {
  lane = css("{track} .lane")
  scale = tab.bounding_box(lane).width / 480.0
  tab.point_at(lane, from * scale, 15.0)
  tab.pointer_down()
  tab.point_at(lane, (from + to) / 2.0 * scale, 15.0)
  tab.point_at(lane, to * scale, 15.0)
}

test "dragging a place moves it, and the results follow before it's dropped" {
  tab = open_small()
  pull(tab, (700.0, 400.0), (650.0, 400.0))
  expect tab.is_visible("Closed 12:29") and saved(tab).village.place(islet).spot.x == 700

  tab.pointer_up()
  expect saved(tab).village.place(islet).spot == Spot { x: 650, y: 400 }

  tab.click("Undo")
  expect tab.is_visible("Closed 11:39") and tab.is_disabled("Undo")
}

test "a drag that's interrupted changes nothing" {
  tab = open_small()
  pull(tab, (700.0, 400.0), (650.0, 400.0))
  tab.press("escape")
  tab.pointer_up()
  expect tab.is_visible("Closed 11:39") and tab.is_disabled("Undo")

  tab.finger_down(css("#map"), 700.0, 400.0)
  tab.finger_move(css("#map"), 650.0, 400.0)
  expect tab.is_visible("Closed 12:29")
  tab.cancel_touch()
  expect tab.is_visible("Closed 11:39") and tab.is_disabled("Undo")
}

test "a place that another tab removes in the middle of a drag stays removed" {
  tab = open_small()
  pull(tab, (700.0, 400.0), (650.0, 400.0))
  var other = saved(tab)
  other.remove_place(islet)
  tab.store(:local, "drill", json.encode(other))
  tab.point_at(css("#map"), 600.0, 500.0)
  tab.pointer_up()
  expect saved(tab) == other
}

test "dragging the eye and the edge sets a keyframe at the playhead" {
  tab = open_small()
  scrub(tab, 100)
  pull(tab, (800.0, 400.0), (850.0, 300.0))
  tab.pointer_up()
  pull(tab, (650.0, 300.0), (550.0, 300.0))
  tab.pointer_up()
  expect saved(tab).storm.keyframes[1] == storm.keyframe(100, 850, 300, radius: 300)
}

test "a trip can be dragged past another" {
  tab = open_small([trip(:truck, 0, shore, school), trip(:truck, 100, shore, chapel)])
  slide(tab, ".truck", 30.0, 270.0)
  tab.pointer_up()
  expect saved(tab).trips.map(it => Int(it.starts)) == [240, 100]
  expect tab.value("Starts at") == "14:00"
}

test "a keyframe can be dragged in time, and takes the playhead with it" {
  tab = open_small()
  slide(tab, ".storm", 440.0, 220.0)
  tab.pointer_up()
  expect tab.texts(css("#clock")) == ["13:40"] and tab.is_visible("Closed 10:49")
}

test "a double click on a track places a trip there" {
  tab = open_small()
  lane = css(".truck .lane")
  tab.point_at(lane, tab.bounding_box(lane).width / 4.0, 15.0)
  tab.double_click(lane)
  expect tab.value("Starts at") == "12:00"
}

test "the arrow keys move places and trips" {
  tab = open_small([trip(:truck, 30, shore, school)])
  tab.press_in(role(:button, "Shore"), "down")
  tab.press_in(css(".trip"), "left")
  tab.press("left")
  expect saved(tab).village.place(shore).spot.y == 210 and saved(tab).trips[0].starts == 20
}

test "a worse storm has no handles, and the map says which it is" {
  tab = open_small()
  tab.click(css("#trial-earlier"))
  expect tab.is_visible("What if: 45 min earlier") and not tab.is_visible("The storm's eye")
  tab.click("Show it as drawn")
  expect tab.is_visible("The storm's eye")
}

test "moving a trip that's waiting its turn doesn't send it behind the next one" {
  tab = open_small([
    trip(:truck, 0, shore, school),
    trip(:truck, 1, shore, chapel),
    trip(:truck, 2, shore, school),
  ])
  tab.press_in("Truck from Shore to Chapel at 10:01", "up")
  expect tab.is_disabled("Undo")

  // It was waiting until minute 70. The third trip is put off just enough to stay behind it.
  tab.press("right")
  expect saved(tab).trips.map(it => Int(it.starts)) == [0, 75, 76]
}

test "a delay in a worse storm isn't written into the plan when a trip is moved" {
  var sketch = small_drill([
    trip(:truck, 0, shore, school),
    trip(:truck, 235, shore, school),
    trip(:truck, 305, shore, chapel),
  ])
  sketch.village = ring_village()
  sketch.village.setup(:truck).seats = 6
  tab = open_drill(sketch)

  // In the earlier storm the second trip has to go round, and holds up the third until minute 350.
  tab.click(css("#trial-earlier"))
  tab.press_in("Truck from Shore to School at 10:00", "right")
  expect tab.texts(css("#trial-as_drawn")) == ["As drawn 11 stranded"]
  expect saved(tab).trips.map(it => Int(it.starts)) == [5, 235, 305]

  tab.press_in("Truck from Shore to Chapel at 15:05", "left")
  expect saved(tab).trips.map(it => Int(it.starts)) == [5, 235, 305]
}

test "a name that's being typed is kept when a finger drags another place" {
  tab = open_small()
  tab.click(role(:button, "Shore"))
  tab.type("Name", "Beach")
  tab.finger_down(css("#map"), 700.0, 400.0)
  tab.finger_move(css("#map"), 650.0, 400.0)
  tab.finger_up()
  expect saved(tab).village.place(shore).name == "Beach"
  expect saved(tab).village.place(islet).spot.x == 650
}

test "whatever a finger drags, an entry is kept as a step of its own" {
  set_time_limit(120s)
  for target in [
    "Islet",
    "The storm's eye",
    "The eye at 10:00",
    "Keyframe at 17:20",
    "Truck from Shore to School at 10:30",
  ] {
    tab = open_small([trip(:truck, 30, shore, school)])
    tab.click("Boat 1, 8 seats")
    tab.type("People it holds", "12")

    box = tab.bounding_box(role(:button, target))
    tab.finger_down(role(:button, target), box.width / 2.0, 12.0)
    tab.finger_move(role(:button, target), box.width / 2.0 + 30.0, 12.0)
    tab.finger_up()
    expect not tab.is_visible("People it holds")

    tab.click("Undo")
    var expected = small_drill([trip(:truck, 30, shore, school)])
    expected.village.setup(:first_boat).seats = 12
    expect saved(tab) == expected
    tab.close()
  }
}

test "so is one that's left for the playhead, or for the next route" {
  tab = open_small()
  tab.click("Keyframe at 10:00")
  tab.type("Keyframe at", "10:30")
  tab.tap("Time")
  expect saved(tab).storm.keyframes[0].minute == 30 and tab.texts(css("#clock")) == ["14:00"]

  tab.click("Road tool")
  for place in ["Chapel", "School"] { tab.tap(role(:button, place)) }
  tab.type("Wind limit in km/h", "44")
  tab.finger_down(css("#map"), 700.0, 400.0)
  tab.finger_move(css("#map"), 600.0, 200.0)
  tab.finger_up()
  tab.tap(role(:button, "Shore"))
  expect saved(tab).village.routes[4..].map(it => Int(it.limit)) == [44, 90]
}
