import test_tabs { BrowserTab, css, open_blank_tab }
import ../helpers { scrub }

with test_tabs

// The example on a phone, with the storm's panel open at 14:15.
fn open_phone(browser: Str = "phone") -> BrowserTab {
  tab = open_blank_tab(browser: browser)
  tab.add_touch_screen()
  tab.resize(390, 800)
  tab.visit("/")
  tab.tap("Storm")
  tab
}

// Puts a finger down some part of the way along a slider, and moves it by some pixels.
fn swipe(tab: BrowserTab, slider: Str, part: F64, across: F64, down: F64) {
  box = tab.bounding_box(slider)
  (x, y) = (box.width * part, box.height / 2.0)
  tab.finger_down(slider, x, y)
  tab.finger_move(slider, x + across, y + down)
  tab.finger_up()
}

fn page_top(tab: BrowserTab) -> F64 { tab.bounding_box(css(".editor")).y }

test "scrolling with a finger that lands on Radius leaves the storm alone" {
  tab = open_phone()
  top = page_top(tab)
  swipe(tab, "Radius", 0.9, 0.0, -120.0)
  expect page_top(tab) < top and tab.texts(css(".slider"))[0] == "Radius 8.3 km"
  expect tab.count(css(".keyframe")) == 4 and tab.is_disabled("Undo")

  swipe(tab, "Radius", 0.4, 100.0, 0.0)
  expect tab.texts(css(".slider"))[0] != "Radius 8.3 km" and tab.count(css(".keyframe")) == 5
  tab.click("Undo")
  expect tab.texts(css(".slider"))[0] == "Radius 8.3 km" and tab.is_disabled("Undo")
}

test "whichever slider a scroll starts on, it changes nothing, and a tap or a drag still sets it" {
  set_time_limit(240s)
  sliders = ["Radius", "Wind at the eye", "East", "South", "Earlier by", "Wider by", "Time"]
  for slider in sliders {
    tab = open_phone(browser: slider)
    tab.tap("How much worse?")
    expect tab.count(css("input[type=range]")) == sliders.size

    // These two are at the very end of the page, until the lists are shown below them.
    if slider.ends_with(" by") { tab.tap("Done") }
    (screen, amount) = (tab.screen(), tab.value(slider))

    // The scrolls go up and down in turn, which keeps the slider in sight.
    tab.hover(slider)
    for (part, across, down) in [(0.9, 0.0, -100.0), (0.1, 30.0, 60.0), (0.9, -59.0, -60.0)] {
      top = page_top(tab)
      swipe(tab, slider, part, across, down)
      expect page_top(tab) != top and tab.stored(:local, "drill") is none
      expect tab.value(slider) == amount and tab.screen() == screen
    }

    for across in [0.0, -30.0] {
      swipe(tab, slider, 0.95, across, 0.0)
      expect tab.value(slider) != amount
      if slider == "Time" { scrub(tab, 255) } else { tab.click("Undo") }
      expect tab.value(slider) == amount and tab.is_disabled("Undo")
    }

    tab.close()
  }
}

test "nor does a second finger that lands on a slider while the page is scrolling" {
  tab = open_phone()
  tab.hover("East")
  tab.finger_down("East", 20.0, 12.0)
  tab.finger_move("East", 20.0, -40.0)
  tab.finger_down("Radius", 320.0, 12.0, finger: 2)
  for finger in [2, 1] { tab.finger_up(finger: finger) }
  expect tab.value("Radius") == "332" and tab.is_disabled("Undo")
}
