import test_tabs { css }
import ../helpers { enter, open_drill, open_small, scrub }
import ../rules/drill { Drill, small_drill }
import ../rules/example
import ../rules/example_drills { site }
import ../rules/journey { trip }
import ../rules/storm { keyframe, storm_of }
import ../rules/village { chapel, islet, mill, school, shore }

with test_tabs

test "a trip is added at the playhead, and can be changed" {
  tab = open_small()
  scrub(tab, 15)
  tab.click("Add a trip for Truck")
  expect tab.texts(css("#outcome")) == ["Brings 9 people to shelter at 11:25."]

  tab.type("Takes them to", "Chapel")
  tab.type("Starts at", "12:00")
  tab.press("enter")
  expect tab.texts(css("#outcome")) == ["Brings 9 people to shelter at 13:30."]
  expect tab.texts(css("#story li")) == [
    "Its way in is School → Mill → Shore.",
    "It boards for 10 minutes, and leaves Shore at 12:40.",
    "Its way out is Shore → Mill → Chapel.",
    "Aboard: Abad (6), Cruz (3).",
  ]

  tab.type("Vehicle", "Boat 2")
  expect tab.texts(css("#outcome")) == ["Not made. No crossings lead there."]
  expect tab.count(css(".second_boat .trip")) == 1 and tab.count(css(".truck .trip")) == 0
}

test "a time outside the drill is refused" {
  tab = open_small([trip(:truck, 30, shore, school)])
  tab.click(css(".trip"))
  tab.type("Starts at", "25:00")
  tab.press("enter")
  expect tab.is_visible("Give a time from 10:00 to 18:00.") and tab.value("Starts at") == "10:30"
  expect tab.is_disabled("Undo")
}

test "removing a trip can be undone and redone, and lasts after a reload" {
  tab = open_small([trip(:truck, 30, shore, school)])
  tab.click(css(".trip"))
  tab.click("Remove this trip")
  expect tab.count(css(".trip")) == 0 and tab.is_visible("Last moment to set out")

  tab.click("Undo")
  expect tab.count(css(".trip")) == 1
  tab.click("Redo")
  tab.reload()
  expect tab.count(css(".trip")) == 0
}

test "a truck that comes early and waits can take the last departure" {
  var early_bridge = small_drill([trip(:truck, 86, shore, chapel)])
  early_bridge.storm = storm_of([keyframe(0, 900, 400), keyframe(106, 460, 400)])
  tab = open_drill(early_bridge)
  expect tab.texts(css("#departures li")).last()
    == "Shore 17:10 Truck to Chapel via Mill, before dark. It has to leave its base by 11:25, and wait here. Chapel has room for only 10 people from here."

  tab.click(css(".trip"))
  expect tab.texts(css("#outcome"))
    == ["Stuck with nobody aboard. The Mill–School bridge closes at 11:45."]

  enter(tab, "Starts at", "11:25")
  enter(tab, "Wait before boarding, in minutes", "305")
  expect tab.texts(css("#story li"))[1] == "It boards for 10 minutes, and leaves Shore at 17:10."
  expect tab.texts(css("#outcome")) == ["Brings 9 people to shelter at 18:00."]
}

test "a trip's panel gives its way in, as far as the vehicle gets" {
  tab = open_drill(Drill {
    ..example.san_isidro(),
    trips: [trip(:truck, 0, site("Baybay"), site("Chapel"))],
  })

  tab.click(css(".trip"))
  whole = "Its way in is Chapel → Market → Riverside → Baybay"
  for (starts, words) in [
    ("14:30", "{whole}."),
    ("14:50", "{whole}."),
    ("15:00", "{whole}, and it's caught on the last stretch."),
    ("15:20", "Its way in is Chapel → Market → Riverside, and it gets no farther."),
    ("16:30", "It can't take its way in, and stays at Chapel."),
  ] {
    enter(tab, "Starts at", starts)
    expect tab.texts(css("#story li"))[0] == words
  }
}

test "it says when the vehicle is already there, and which of a road and a bridge it takes" {
  var sketch = small_drill([trip(:second_boat, 0, islet, school), trip(:truck, 0, shore, chapel)])
  road = sketch.connect(:road, mill, school) else panic("there's only a bridge")
  sketch.village.route(road).minutes = 19
  tab = open_drill(sketch)
  tab.click(css(".second_boat .trip"))
  expect tab.texts(css("#story li"))[0] == "It needs no way in, since it's already at Islet."

  tab.click(css(".truck .trip"))
  expect tab.texts(css("#story li"))[0]
    == "Its way in is School → Mill → Shore (by the Mill–School road)."
}
