import test_tabs { BrowserTab, css, open_tab, role }
import ../helpers { scrub }
import ../rules/example

with test_tabs

// The names of the example's routes that match a selector.
fn routes_with(tab: BrowserTab, selector: Str) -> List<Text> {
  village = example.san_isidro().village
  village.routes
    .map(route => village.name_of(route))
    .filter(name => tab.count(css(".route[aria-label='{name}']{selector}")) == 1)
}

test "the map picks out both legs of a last departure, and a waiting shelter's own one leg" {
  tab = open_tab("/")
  tab.click(role(:button, "Chapel"))
  tab.click("Only for waiting")
  roads: List<Text> = ["Market–Hill School road", "Market–Chapel road"]

  tab.click(role(:button, "Isla Puti"))
  expect routes_with(tab, ".traced")
    == roads + ["Isla Gamay–Chapel crossing", "Isla Puti–Isla Gamay crossing"]
  tab.click(role(:button, "Chapel"))
  expect routes_with(tab, ".traced") == roads
}

test "a route gets its sign half an hour before it closes" {
  tab = open_tab("/")
  scrub(tab, 176)
  expect tab.count(css(".sign")) == 0

  scrub(tab, 177)
  expect tab.texts(css(".sign")) == ["Closes 13:27", "Closes 13:27"]
  expect routes_with(tab, ":has(.sign)")
    == ["Isla Puti–Chapel crossing", "Isla Puti–Isla Gamay crossing"]
}
