import test_tabs { css, wait }
import ../helpers { open_small, scrub }
import ../rules/journey { trip }
import ../rules/village { chapel, shore }

with test_tabs

test "scrubbing shows a route closing as the wind reaches its limit" {
  tab = open_small()
  scrub(tab, 68)
  expect tab.count(css(".route.open")) == 4

  scrub(tab, 98)
  expect tab.texts(css(".route.crossing.closing")) == ["Closes 11:39"]

  scrub(tab, 99)
  expect tab.texts(css("#clock")) == ["11:39"]
  expect tab.texts(css(".route.closed")) == ["Closed 11:39"]

  scrub(tab, 480)
  expect tab.texts(css(".route.closed")) == ["Closed 17:19", "Closed 11:39"]
}

test "the storm and its rings are drawn where the wind is" {
  tab = open_small()
  scrub(tab, 100)
  expect tab.attribute(css("#typhoon"), "transform") == "translate(800 400) scale(2)"
  expect tab.attribute(css(".ring[data-wind='50'] circle"), "r") == "100"

  tab.click(css("#trial-both"))
  expect tab.attribute(css("#typhoon"), "transform") == "translate(755 400) scale(2.4)"
}

test "the marks on the timeline stand at their minutes" {
  tab = open_small([trip(:truck, 120, shore, chapel)])
  ruler = tab.bounding_box(css("#ruler"))

  // Each has a part, from its left edge to its right, that marks the minute.
  marks = [
    (css(".playhead"), 0.5, 255.0),
    ("Keyframe at 17:20", 0.5, 440.0),
    (css(".closure:last-of-type"), 0.5, 99.0),
    ("Islet 11:09", 1.0, 69.0),
    (css(".carrying"), 0.0, 160.0),
  ]
  for (target, part, minute) in marks {
    box = tab.bounding_box(target)
    expect (box.x + box.width * part).is_near(ruler.x + ruler.width * minute / 480.0, 1.5)
  }
}

test "playing runs to the end, and then starts again from the beginning" {
  tab = open_small()
  tab.set_frame_rate(5)
  scrub(tab, 440)
  tab.click("Play")
  wait(3s)
  expect tab.texts(css("#clock")) == ["18:00"]

  tab.click("Play")
  wait(1s)
  expect tab.texts(css("#clock"))[0].starts_with("10:")
}

test "scrubbing stops the playing" {
  tab = open_small()
  tab.click("Play")
  scrub(tab, 30)
  wait(1s)
  expect tab.texts(css("#clock")) == ["10:30"] and tab.is_visible("Play")
}
