import test_tabs { BrowserTab, css, open_tab }
import ../helpers { enter, open_small, scrub, stranded }

with test_tabs

test "changing the storm between keyframes adds one, as one step" {
  tab = open_small()
  scrub(tab, 100)
  tab.click("Storm")
  expect tab.texts(css("#inspector .slider"))
    == ["Radius 5.0 km", "Wind at the eye 100 km/h", "East 20.0 km", "South 10.0 km"]

  // The radius now grows by 2 a minute, so the 50 km/h ring gains on the islet twice as fast.
  tab.type("Radius", "400")
  expect tab.count(css(".keyframe")) == 3 and tab.is_visible("Closed 10:49")

  tab.click("Undo")
  expect tab.count(css(".keyframe")) == 2 and tab.is_disabled("Undo")
}

test "a keyframe that's added leaves the storm as it was, and adding it twice makes one" {
  tab = open_small()
  tab.click("Add a keyframe")
  tab.click("Add a keyframe")
  expect tab.count(css(".keyframe")) == 3 and tab.is_visible("Closed 11:39")

  tab.click("Undo")
  expect tab.is_disabled("Undo")
}

test "a keyframe can be moved in time but not past another, and the last one stays" {
  tab = open_small()
  tab.click("Keyframe at 10:00")
  enter(tab, "Keyframe at", "17:45")
  expect tab.is_visible("A keyframe can't pass the one beside it.")
  expect tab.texts(css("#clock")) == ["17:19"] and tab.is_visible("Keyframe at 17:19")

  tab.click("Remove this keyframe")
  tab.click("Keyframe at 17:20")
  expect tab.count(css(".keyframe")) == 1 and not tab.is_visible("Remove this keyframe")
}

test "the worse storms can be made more or less so" {
  tab = open_small()
  tab.click("How much worse?")
  tab.type("Earlier by", "15")
  tab.type("Wider by", "5")
  tab.click(css("#trial-both"))
  expect tab.texts(css(".trial small"))
    == ["As drawn", "15 min earlier", "5% wider", "Earlier and wider"]
  expect tab.texts(css("#departures b"))[0] == "10:49"
  expect tab.attribute(css(".closure:last-of-type"), "data-tip")
    == "Islet–School crossing closes at 11:19"
}

test "Escape in the middle of a slide leaves no unsaved change on show" {
  tab = open_small()
  tab.click("Keyframe at 10:00")
  tab.hover("Radius")
  tab.pointer_down()
  expect not tab.is_visible("Islet 11:09")

  tab.press("escape")
  tab.pointer_up()
  expect tab.is_visible("Islet 11:09") and tab.is_disabled("Undo")
}

// In its first minute, the example's storm grows to 20 km and drops to 40 km/h.
fn open_with_a_sudden_change() -> BrowserTab {
  tab = open_tab("/")
  scrub(tab, 1)
  tab.click("Storm")
  tab.type("Radius", "800")
  tab.type("Wind at the eye", "40")
  tab.click("Done")
  scrub(tab, 0)
  tab
}

test "a storm that widens as it weakens isn't taken to be at its widest and strongest at once" {
  tab = open_with_a_sudden_change()
  expect tab.texts(css("#departures li"))[0].starts_with("Isla Puti 13:06 ")
  expect stranded(tab) == [0, 19, 27, 60]
  for crossing in ["Isla Puti–Isla Gamay crossing", "Isla Puti–Chapel crossing"] {
    tab.press_in(crossing, "enter")
    expect tab.texts(css("#closing"))[0].starts_with("It closes at 13:27,")
  }

  expect [27, 28].any(
    wind => tab.texts(css("#wind")) == ["Its strongest wind at 10:00 is {wind} km/h."]
  )
}

test "a wind that reaches a route's limit only partway through a minute closes it" {
  // The wind there is 0 as the minute begins, and 25 as it ends.
  tab = open_with_a_sudden_change()
  tab.press_in("Isla Puti–Chapel crossing", "enter")
  enter(tab, "Wind limit in km/h", "27")
  expect tab.texts(css("#closing"))[0].starts_with("It closes at 10:00,")
}
