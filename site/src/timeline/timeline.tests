import test_tabs { css, wait }
import ../helpers { open_small, scrub }

with test_tabs

test "scrubbing shows a route closing as the wind reaches its limit" {
  tab = open_small()
  scrub(tab, 68)
  expect tab.count(css(".route.open")) == 4

  scrub(tab, 98)
  expect tab.texts(css(".route.crossing.closing")) == ["Closes 11:39"]

  scrub(tab, 99)
  expect tab.texts(css("#clock")) == ["11:39"]
  expect tab.texts(css(".route.closed")) == ["Closed 11:39"]

  scrub(tab, 480)
  expect tab.texts(css(".route.closed")) == ["Closed 17:19", "Closed 11:39"]
}

test "the storm and its rings are drawn where the wind is" {
  tab = open_small()
  scrub(tab, 100)
  expect tab.attribute(css("#typhoon"), "transform") == "translate(800 400) scale(2)"
  expect tab.attribute(css(".ring[data-wind='50'] circle"), "r") == "100"
}

test "playing runs to the end, and then starts again from the beginning" {
  tab = open_small()
  tab.set_frame_rate(5)
  scrub(tab, 440)
  tab.click("Play")
  wait(3s)
  expect tab.texts(css("#clock")) == ["18:00"]

  tab.click("Play")
  wait(1s)
  expect tab.texts(css("#clock"))[0].starts_with("10:")
}

test "scrubbing stops the playing" {
  tab = open_small()
  tab.click("Play")
  scrub(tab, 30)
  wait(1s)
  expect tab.texts(css("#clock")) == ["10:30"] and tab.is_visible("Play")
}
