// Families change vehicles at a shelter that's only for waiting.
import test_tabs { BrowserTab, css, open_tab, role }
import ../helpers { enter, open_drill, roll_call, saved, scrub }
import ../rules/drill { Drill }
import ../rules/example
import ../rules/example_drills { landing_example, site, truck_from_the_chapel, two_boats }
import ../rules/geometry { Spot }
import ../rules/journey { trip }

with test_tabs

fn story(tab: BrowserTab) -> List<Text> { tab.texts(css("#outcome, #story li")) }

fn left_waiting(tab: BrowserTab) -> List<Text> {
  tab.texts(css("#stranded li", showing: "left waiting"))
}

test "those whom the example leaves in the Chapel are stranded, if it's only for waiting" {
  tab = open_tab("/")
  expect roll_call(tab, 255) == ["25 at home", "25 aboard", "64 in shelter"]
  expect tab.count(css(".shelter.waiting")) == 0

  tab.click(role(:button, "Chapel"))
  tab.click("Only for waiting")
  expect tab.texts(css(".trial strong"))
    == ["60 stranded", "60 stranded", "60 stranded", "75 stranded"]
  expect roll_call(tab, 255) == ["25 at home", "25 aboard", "35 waiting", "29 in shelter"]
  expect tab.texts(css(".place:has(.shelter.waiting) .count")) == ["35/60"]
  expect tab.texts(css("#intake"))[0]
    .starts_with("The plan brings 60 people here, and leaves 60 waiting.")
  expect saved(tab) == landing_example(example.san_isidro().trips)

  tab.click("Done")
  expect left_waiting(tab)[0]
    == "15 From Riverside, left waiting at Chapel Mercado (5), Aquino (6), Tan (4)"
}

test "the truck takes families on in order of arrival, and those that come while it boards miss it" {
  tab = open_drill(landing_example(two_boats() + [truck_from_the_chapel("11:14")]))
  expect left_waiting(tab) == ["4 From Isla Puti, left waiting at Chapel Navarro (4)"]
  expect roll_call(tab, 83)[2] == "18 waiting" and roll_call(tab, 84)[2] == "4 waiting"

  tab.click(css(".second_boat .trip"))
  expect story(tab)[0] == "Brings 8 people to Chapel at 11:06, to wait."
  tab.click(css(".first_boat .trip"))
  expect story(tab)[0] == "Brings 10 people to Chapel at 11:14, to wait."
  tab.click(css(".truck .trip"))
  expect story(tab)[0] == "Brings 14 people to shelter at 11:50."
  expect story(tab).has("It boards for 10 minutes, and leaves Chapel at 11:24.")
  expect story(tab).last() == "Aboard: Abrenica (5), Gomez (3), Dagat (6)."

  enter(tab, "Starts at", "11:13")
  expect story(tab).has("Aboard: Abrenica (5), Gomez (3).")
  expect story(tab).last()
    == "These arrive during the boarding, and miss it: Dagat (6), Navarro (4)."

  enter(tab, "Wait before boarding, in minutes", "1")
  expect story(tab).last() == "Aboard: Abrenica (5), Gomez (3), Dagat (6)."
  enter(tab, "Starts at", "10:00")
  expect story(tab)[0]
    == "Arrives empty at 10:37. When boarding began, nobody was waiting who'd fit aboard and in the shelter."
}

test "unticking the box removes the pick-ups there, and one Undo brings back both" {
  before = landing_example(two_boats() + [truck_from_the_chapel("11:13")])
  tab = open_drill(before)
  tab.click(role(:button, "Chapel"))
  tab.click("Only for waiting")
  expect tab.is_visible("Removed 1 trip that picked up at Chapel. Undo puts everything back.")
  expect tab.count(css(".truck .trip")) == 0
  expect roll_call(tab, 480) == ["96 at home", "0 aboard", "18 in shelter"]

  tab.click("Undo")
  expect tab.is_checked("Only for waiting") and saved(tab) == before and tab.is_disabled("Undo")
}

test "ticking it removes the trips that come from another waiting shelter" {
  pick_ups = [truck_from_the_chapel("11:14"), truck_from_the_chapel("13:00")]
  tab = open_drill(landing_example(two_boats() + pick_ups))
  tab.click(role(:button, "Hill School"))
  tab.click("Only for waiting")
  expect tab.is_visible(
    "Removed 2 trips to Hill School from another waiting shelter. Undo puts everything back."
  )
  expect saved(tab).trips == two_boats()

  // With no ordinary shelter left, no trip can pick up at either.
  tab.click(css(".first_boat .trip"))
  expect tab.texts(css("#inspector select option")).count(it => it == "Chapel") == 1
}

test "a trip that's changed to pick up at a waiting shelter goes to the nearest ordinary one" {
  var sketch = landing_example([trip(:truck, 0, site("Baybay"), site("Chapel"))])
  hall = sketch.add_place(:shelter(9), Spot { x: 480, y: 180 })
  _ = sketch.connect(:road, site("Chapel"), hall)
  tab = open_drill(sketch)
  tab.click(css(".trip"))
  tab.type("Picks up in", "Riverside")
  expect tab.is_visible("Truck from Riverside to Chapel at 10:00")

  tab.type("Picks up in", "Chapel")
  expect tab.is_visible("Truck from Chapel to Shelter 1 at 10:00") and saved(tab).is_sound()
  expect tab.texts(css("#inspector select option")).count(it => it == "Chapel") == 1
}

test "places that a pick-up frees can be taken in the same minute, and no sooner" {
  second_load = trip(:second_boat, 66, site("Isla Gamay"), site("Chapel"))
  tab = open_drill(landing_example(two_boats() + [second_load, truck_from_the_chapel("11:34")]))
  tab.click(role(:button, "Chapel"))
  enter(tab, "People it holds", "12")
  expect tab.is_checked("Only for waiting")

  tab.click(css(".first_boat .trip"))
  expect story(tab).last() == "Aboard: Navarro (4)."
  boat = "Boat 2 from Isla Gamay to Chapel at 11:06"
  tab.click(boat)
  expect story(tab).has("It boards for 10 minutes, and leaves Isla Gamay at 11:44.")
  expect story(tab).last() == "Aboard: Santos (6)."
  tab.click(css(".truck .trip"))
  expect story(tab).has("It boards for 10 minutes, and leaves Chapel at 11:44.")
  expect story(tab).last() == "Aboard: Abrenica (5), Gomez (3), Navarro (4)."

  enter(tab, "Starts at", "11:35")
  tab.click(boat)
  expect story(tab)[0].starts_with("Arrives empty")
}

test "a late pick-up is caught with its passengers, and a later one leaves everyone waiting" {
  tab = open_drill(landing_example(two_boats() + [truck_from_the_chapel("15:42")]))
  tab.click(css(".truck .trip"))
  expect story(tab)[0] == "Brings 14 people to shelter at 16:18."

  enter(tab, "Starts at", "15:43")
  expect story(tab)[0] == "Stuck with 14 people aboard. The Market–Chapel road closes at 16:04."
  tab.click("Done")
  expect tab.texts(css("#stranded li", showing: "From ")) == [
    "6 From Isla Puti, stuck aboard Truck Dagat (6)",
    "4 From Isla Puti, left waiting at Chapel Navarro (4)",
    "8 From Isla Gamay, stuck aboard Truck Abrenica (5), Gomez (3)",
  ]

  tab.click(css(".truck .trip"))
  enter(tab, "Starts at", "15:54")
  expect story(tab)[0] == "Called off. The Market–Chapel road closes at 16:04."
  expect roll_call(tab, 480) == ["96 at home", "0 aboard", "18 waiting", "0 in shelter"]
}

test "a trip that's added picks up those who are left waiting, and the help explains changing" {
  tab = open_drill(landing_example(two_boats()))
  scrub(tab, 74)
  tab.click("Add a trip for Truck")
  expect tab.is_visible("Truck from Chapel to Hill School at 11:14")
  expect story(tab)[0] == "Brings 14 people to shelter at 11:50."

  tab.click("How it works")
  expect tab.has_text(css(".help"), "Change vehicles")
    and tab.has_text(css(".help"), "Only for waiting")
}

test "the fourth count and the shelter's flag fit, in a window of any width" {
  tab = open_drill(landing_example(example.san_isidro().trips))
  tab.click(role(:button, "Chapel"))
  for width in [1400, 900, 620, 390] {
    tab.resize(width, 900)
    expect not tab.overflows_horizontally(css("html"))
    boxes =
      tab.bounding_boxes(css(if width < 600 { ".roll-call li" } else { ".roll-call li, .flag" }))
    for box in boxes { expect boxes.count(other => other.overlaps(box)) == 1 }
  }
}
