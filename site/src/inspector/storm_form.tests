import test_tabs { css }
import ../helpers { enter, open_small, scrub }

with test_tabs

test "changing the storm between keyframes adds one, as one step" {
  tab = open_small()
  scrub(tab, 100)
  tab.click("Storm")
  expect tab.texts(css("#inspector .slider"))
    == ["Radius 5.0 km", "Wind at the eye 100 km/h", "East 20.0 km", "South 10.0 km"]

  // The radius now grows by 2 a minute, so the 50 km/h ring gains on the islet twice as fast.
  tab.type("Radius", "400")
  expect tab.count(css(".keyframe")) == 3 and tab.is_visible("Closed 10:49")

  tab.click("Undo")
  expect tab.count(css(".keyframe")) == 2 and tab.is_disabled("Undo")
}

test "a keyframe that's added leaves the storm as it was, and adding it twice makes one" {
  tab = open_small()
  tab.click("Add a keyframe")
  tab.click("Add a keyframe")
  expect tab.count(css(".keyframe")) == 3 and tab.is_visible("Closed 11:39")

  tab.click("Undo")
  expect tab.is_disabled("Undo")
}

test "a keyframe can be moved in time but not past another, and the last one stays" {
  tab = open_small()
  tab.click("Keyframe at 10:00")
  enter(tab, "Keyframe at", "17:45")
  expect tab.is_visible("A keyframe can't pass the one beside it.")
  expect tab.texts(css("#clock")) == ["17:19"] and tab.is_visible("Keyframe at 17:19")

  tab.click("Remove this keyframe")
  tab.click("Keyframe at 17:20")
  expect tab.count(css(".keyframe")) == 1 and not tab.is_visible("Remove this keyframe")
}

test "the worse storms can be made more or less so" {
  tab = open_small()
  tab.click("How much worse?")
  tab.type("Earlier by", "15")
  tab.type("Wider by", "5")
  tab.click(css("#trial-both"))
  expect tab.texts(css(".trial small"))
    == ["As drawn", "15 min earlier", "5% wider", "Earlier and wider"]
  expect tab.texts(css("#departures b"))[0] == "10:49"
  expect tab.attribute(css(".closure:last-of-type"), "data-tip")
    == "Islet–School crossing closes at 11:19"
}

test "Escape in the middle of a slide leaves no unsaved change on show" {
  tab = open_small()
  tab.click("Keyframe at 10:00")
  tab.hover("Radius")
  tab.pointer_down()
  expect not tab.is_visible("Islet 11:09")

  tab.press("escape")
  tab.pointer_up()
  expect tab.is_visible("Islet 11:09") and tab.is_disabled("Undo")
}
