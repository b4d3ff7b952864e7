import test_tabs { css, open_tab, role }
import ../helpers { notices, open_drill, open_small, saved, stranded }
import ../rules/drill { small_drill }
import ../rules/example

with test_tabs

test "the keys step through time, remove, undo and redo" {
  tab = open_small()
  for key in [".", ".", ","] { tab.press(key) }
  expect tab.texts(css("#clock")) == ["14:20"]

  tab.click(role(:button, "Mill"))
  tab.press("delete")
  expect tab.count(css(".route")) == 1
  tab.press("ctrl+z")
  expect tab.count(css(".route")) == 4
  tab.press("ctrl+shift+z")
  expect tab.count(css(".route")) == 1
}

test "a field keeps its own keys" {
  tab = open_small()
  tab.click(role(:button, "Mill"))
  tab.press_in("Name", "delete")
  expect tab.count(css(".place")) == 5
}

test "Escape puts the tool down first, and then lets go of the selection" {
  tab = open_small()
  tab.click(role(:button, "Mill"))
  tab.click("Road tool")
  tab.press("escape")
  expect tab.attribute("Select tool", "aria-pressed") == "true" and tab.is_visible("Remove Mill")
  tab.press("escape")
  expect not tab.is_visible("Remove Mill")
}

test "nothing is removed in the middle of a drag, or from behind the help" {
  tab = open_small()
  tab.point_at(css("#map"), 700.0, 400.0)
  tab.pointer_down()
  tab.point_at(css("#map"), 650.0, 400.0)
  tab.press("delete")
  tab.press("escape")
  tab.pointer_up()

  tab.click("How it works")
  expect tab.is_visible("Play or pause")
  tab.press("delete")
  expect saved(tab) == small_drill()
}

test "Delete and Backspace don't remove what's being edited in the side panel" {
  tab = open_tab("/")
  tab.click(role(:button, "Isla Puti"))
  tab.click("Remove the Alon family")
  tab.press("delete")
  expect tab.texts(css("h3")) == ["5 families, 20 people"] and tab.count(css(".trip")) == 10

  tab.click(role(:button, "Chapel"))
  tab.click("Only for waiting")
  tab.press("backspace")
  expect tab.is_visible(role(:button, "Chapel"))

  tab.click("Keyframe at 13:10")
  tab.press_in("Radius", "backspace")
  expect tab.count(css(".keyframe")) == 4
}

test "the page says what went with a place, whether a key or its button removes it" {
  for is_by_key in [true, false] {
    tab = open_drill(example.san_isidro())
    tab.click(role(:button, "Isla Puti"))
    if is_by_key { tab.press("delete") } else { tab.click("Remove Isla Puti") }
    expect notices(tab)
      == ["Removed Isla Puti, with 6 families, 2 routes and 3 trips. Undo brings them back."]

    tab.click("Undo")
    expect saved(tab) == example.san_isidro() and stranded(tab) == [0, 19, 19, 34]
    tab.close()
  }
}
