import test_tabs { css, role }
import ../helpers { open_small, saved }
import ../rules/drill { small_drill }

with test_tabs

test "the keys step through time, remove, undo and redo" {
  tab = open_small()
  for key in [".", ".", ","] { tab.press(key) }
  expect tab.texts(css("#clock")) == ["14:20"]

  tab.click(role(:button, "Mill"))
  tab.press("delete")
  expect tab.count(css(".route")) == 1
  tab.press("ctrl+z")
  expect tab.count(css(".route")) == 4
  tab.press("ctrl+shift+z")
  expect tab.count(css(".route")) == 1
}

test "a field keeps its own keys" {
  tab = open_small()
  tab.click(role(:button, "Mill"))
  tab.press_in("Name", "delete")
  expect tab.count(css(".place")) == 5
}

test "Escape puts the tool down first, and then lets go of the selection" {
  tab = open_small()
  tab.click(role(:button, "Mill"))
  tab.click("Road tool")
  tab.press("escape")
  expect tab.attribute("Select tool", "aria-pressed") == "true" and tab.is_visible("Remove Mill")
  tab.press("escape")
  expect not tab.is_visible("Remove Mill")
}

test "nothing is removed in the middle of a drag, or from behind the help" {
  tab = open_small()
  tab.point_at(css("#map"), 700.0, 400.0)
  tab.pointer_down()
  tab.point_at(css("#map"), 650.0, 400.0)
  tab.press("delete")
  tab.press("escape")
  tab.pointer_up()

  tab.click("How it works")
  expect tab.is_visible("Play or pause")
  tab.press("delete")
  expect saved(tab) == small_drill()
}
