import test_tabs { BrowserTab, css, open_tab, role }
import ../helpers { inventory, open_small, saved }
import ../rules/drill { small_drill }
import ../rules/journey { trip }
import ../rules/village { islet, school, shore }

with test_tabs

test "the keys step through time, remove, undo and redo" {
  tab = open_small()
  for key in [".", ".", ","] { tab.press(key) }
  expect tab.texts(css("#clock")) == ["14:20"]

  tab.click(role(:button, "Mill"))
  tab.press("delete")
  expect tab.count(css(".route")) == 1
  tab.press("ctrl+z")
  expect tab.count(css(".route")) == 4
  tab.press("ctrl+shift+z")
  expect tab.count(css(".route")) == 1
}

test "a field keeps its own keys" {
  tab = open_small()
  tab.click(role(:button, "Mill"))
  tab.press_in("Name", "delete")
  expect tab.count(css(".place")) == 5
}

test "Escape puts the tool down first, and then lets go of the selection" {
  tab = open_small()
  tab.click(role(:button, "Mill"))
  tab.click("Road tool")
  tab.press("escape")
  expect tab.attribute("Select tool", "aria-pressed") == "true" and tab.is_visible("Remove Mill")
  tab.press("escape")
  expect not tab.is_visible("Remove Mill")
}

test "nothing is removed in the middle of a drag, or from behind the help" {
  tab = open_small()
  tab.point_at(css("#map"), 700.0, 400.0)
  tab.pointer_down()
  tab.point_at(css("#map"), 650.0, 400.0)
  tab.press("delete")
  tab.press("escape")
  tab.pointer_up()

  tab.click("How it works")
  expect tab.is_visible("Play or pause")
  tab.press("delete")
  expect saved(tab) == small_drill()
}

test "Delete and Backspace don't remove what's being edited in the side panel" {
  tab = open_tab("/")
  tab.click(role(:button, "Isla Puti"))
  tab.click("Remove the Alon family")
  tab.press("delete")
  expect tab.texts(css("h3")) == ["5 families, 20 people"] and tab.count(css(".trip")) == 10

  tab.click(role(:button, "Chapel"))
  tab.click("Only for waiting")
  tab.press("backspace")
  expect tab.is_visible(role(:button, "Chapel"))

  tab.click("Keyframe at 13:10")
  tab.press_in("Radius", "backspace")
  expect tab.count(css(".keyframe")) == 4
}

fn expect_keys_remove_nothing(tab: BrowserTab) {
  before = inventory(tab)
  for key in ["delete", "backspace"] { tab.press(key) }
  expect inventory(tab) == before
}

const removable: List<Text> = [
  "Islet",
  "School",
  "Mill–School bridge",
  "Truck from Shore to School at 10:00",
  "Keyframe at 10:00",
]

test "wherever Tab or a click lands in the side panel, the keys remove nothing until it's left" {
  set_time_limit(240s)
  for thing in removable {
    tab = open_small([trip(:truck, 0, shore, school)])
    whole = inventory(tab)
    tab.press_in(role(:button, thing), "enter")
    tab.focus(css("#trial-as_drawn"))
    var stops = 0
    while tab.count(css("aside :focus")) == 1 {
      expect_keys_remove_nothing(tab)
      tab.press("tab")
      stops += 1
    }

    expect stops >= 8
    for target in ["#inspector h2", "#trial-as_drawn", "aside summary"] {
      tab.press_in(role(:button, thing), "enter")
      tab.click(css(target))
      expect_keys_remove_nothing(tab)
    }

    // The header is neither the map nor the timeline.
    tab.click(css("h1"))
    expect_keys_remove_nothing(tab)

    tab.press_in(role(:button, thing), "enter")
    tab.press("backspace")
    expect inventory(tab) != whole
    tab.close()
  }
}

test "a click or a finger goes into the side panel and back, wherever the focus is" {
  tab = open_small([trip(:truck, 0, shore, school)])
  tab.click(css("#departures button", showing: "Islet"))
  expect_keys_remove_nothing(tab)
  tab.click(role(:button, "Islet"))
  tab.click(css(".families li:first-child button:not(.ghost)"))
  expect_keys_remove_nothing(tab)

  // A finger's drag picks the place, and leaves the focus in the side panel.
  tab.click(css("#trial-as_drawn"))
  tab.finger_down(css("#map"), 700.0, 400.0)
  tab.finger_move(css("#map"), 650.0, 400.0)
  tab.finger_up()
  tab.press("delete")
  expect saved(tab).village.find_place(islet) is none

  tab.click(css("#trial-as_drawn"))
  tab.click(css(".trip"))
  tab.press("delete")
  expect saved(tab).trips == []
}

test "the keys still edit text in the side panel" {
  tab = open_small()
  tab.click(role(:button, "Mill"))
  tab.type("Name", "Mills")
  tab.press("backspace")
  expect tab.value("Name") == "Mill"
}
