import test_tabs { css }
import ../helpers { open_drill, open_small, roll_call }
import ../rules/example_drills { landing_example, truck_from_the_chapel, two_boats }
import ../rules/journey { trip }
import ../rules/village { chapel, islet, school, shore }

with test_tabs

test "a trip's block covers its minutes, and says who it brings" {
  tab = open_small([trip(:truck, 120, shore, chapel)])
  expect tab.texts(css(".truck .trip")) == ["Shore 9"]
  expect tab.attribute(css(".trip"), "data-tip")
    == "Truck from Shore to Chapel. Brings 9 people to shelter at 13:30."

  (lane, block) = (tab.bounding_box(css(".truck .lane")), tab.bounding_box(css(".trip")))
  expect (block.x - lane.x).is_near(lane.width * 120.0 / 480.0, 1.0)
  expect block.width.is_near(lane.width * 90.0 / 480.0, 1.0)
}

test "a trip that brings nobody is drawn as idle, and its panel calls it no success or failure" {
  // The first trip leaves one place in the chapel, and the third would end after dark.
  tab = open_small([0, 200, 470].map(minute => trip(:truck, minute, shore, chapel)))
  expect tab.texts(css(".trip.idle")) == ["Shore 0"]
  looks = ["10:00", "13:20", "17:50"].map(time => {
    tab.click("Truck from Shore to Chapel at {time}")
    (tab.count(css("#outcome.success")), tab.count(css("#outcome.danger")))
  })

  expect looks == [(1, 0), (0, 0), (0, 1)]
}

test "the map and the roll call follow people from home to the shelter" {
  tab = open_small([trip(:truck, 0, shore, school)])
  expect roll_call(tab, 39) == ["25 at home", "0 aboard", "0 in shelter"]

  expect roll_call(tab, 60) == ["16 at home", "9 aboard", "0 in shelter"]
  expect tab.name_of(css(".vehicle.truck")) == "Truck, 9 aboard"
  expect tab.attribute(css(".vehicle.truck"), "style") == "translate: 400px 300px;"

  expect roll_call(tab, 70) == ["16 at home", "0 aboard", "9 in shelter"]
  expect tab.texts(css(".place .count")) == ["5", "9/20", "11", "0/10"]
}

test "a boat that's caught keeps its passengers, and its later trips aren't made" {
  tab = open_small([trip(:first_boat, 30, islet, school), trip(:first_boat, 31, islet, school)])
  expect tab.name_of(css(".vehicle.first_boat")) == "Boat 1, 4 aboard, stuck"
  expect tab.attribute("Boat 1 from Islet to School at 10:30", "data-tip")
    == "Boat 1 from Islet to School. Stuck with 4 people aboard. The Islet–School crossing closes at 11:39."
  expect tab.attribute("Boat 1 from Islet to School at 10:31", "data-tip")
    == "Boat 1 from Islet to School. Not made. The vehicle is stuck on an earlier trip."
}

test "a trip that would end after dark doesn't succeed" {
  tab = open_small([
    trip(:truck, 0, shore, chapel),
    trip(:truck, 470, shore, chapel),
    trip(:truck, 480, shore, school),
  ])
  expect tab.attribute("Truck from Shore to Chapel at 17:50", "data-tip")
    == "Truck from Shore to Chapel. Stuck with nobody aboard. The drill ends at 18:00."
  expect tab.count(css(".trip.failed")) == 2
}

test "trips that aren't made don't hide each other, even at the drill's end" {
  tab = open_small([200, 201, 479, 480].map(minute => trip(:truck, minute, islet, school)))
  lefts = tab.bounding_boxes(css(".trip")).map(box => box.x)
  for i in 1..4 { expect lefts[i] - lefts[i - 1] > 25.0 }
}

test "a short trip's block shows its people, and three letters of its name or none" {
  tab = open_drill(landing_example(two_boats() + [truck_from_the_chapel("11:14")]))
  expect tab.texts(css(".truck .trip b")) == ["14"]

  var seen = Set<Bool>()
  for width in [900, 1200, 1440, 1520, 1600, 1680, 1920] {
    tab.resize(width, 900)
    [block, room, name, count] = ["", ".home", ".name", "b"].map(
      part => tab.bounding_box(css(".truck .trip {part}"))
    ) else panic("there are four")
    expect block.x <= count.x and count.x + count.width <= block.x + block.width

    // "Cha…" takes at least 30 pixels.
    is_shown = name.y < room.y + room.height - 0.5
    expect not is_shown or 30.0 <= name.width <= room.width
    seen.add(is_shown)
  }

  expect seen.size == 2
}
