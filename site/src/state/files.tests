import test_tabs { BrowserTab, css, open_tab, wait }
import ../helpers { enter, notices, open_drill, open_small, open_stored, roll_call, saved, scrub }
import ../rules/drill { small_drill }
import ../rules/example_drills { islanders_only, site, unplanned_example }
import ../rules/village { chapel, start_in }

with test_tabs

fn choose_file(tab: BrowserTab, text: Str) {
  tab.add_file("drill.json", "application/json", text.bytes)
  tab.click(css("#file-menu"))
  tab.type(css("input[type=file]"), "drill.json")
}

test "a drill that's saved to a file opens in another browser" {
  tab = open_small()
  tab.click(css("#file-menu"))
  enter(tab, "Name of the drill", "June drill")
  tab.click("Save to a file")
  file = tab.downloads()[0]
  expect file.name == "June drill.json"

  other = open_tab("/", browser: "other")
  choose_file(other, file.text())
  expect saved(other) == Drill { ..small_drill(), title: "June drill" }
  expect other.texts(css("#departures b")) == ["11:09", "17:10"]
}

test "a waiting shelter and a plan that's suggested through it last after a reload, and in a file" {
  tab = open_drill(islanders_only())
  tab.click("Suggest a plan")
  planned = saved(tab)
  expect planned.trips.any(it => it.home == site("Chapel"))
  tab.reload()
  tab.click(css("#file-menu"))
  tab.click("Save to a file")

  other = open_tab("/", browser: "other")
  choose_file(other, tab.downloads()[0].text())
  expect saved(other) == planned
  for page in [tab, other] {
    scrub(page, 480)
    expect page.count(css(".trip")) == planned.trips.size
    expect page.texts(css(".place:has(.shelter.waiting) .name")) == ["Chapel"]
    expect page.texts(css("#place-{site("Hill School")} .count")) == ["45/70"]
  }
}

test "families that start in a shelter still do after a suggestion, a reload, and in a file" {
  var drill = unplanned_example("Hill School", 100)
  start_in(edit drill.village, site("Hill School"), ["Baybay", "Riverside", "Bukid"])
  tab = open_drill(drill)
  tab.click("Suggest a plan")
  planned = saved(tab)
  expect planned.village == drill.village
  expect planned.trips.all(it => [site("Isla Puti"), site("Isla Gamay")].has(it.home))
  expect tab.texts(css("#trial-as_drawn strong")) == ["Everyone sheltered"]
  tab.reload()
  tab.click(css("#file-menu"))
  tab.click("Save to a file")

  other = open_tab("/", browser: "other")
  choose_file(other, tab.downloads()[0].text())
  for page in [tab, other] {
    expect roll_call(page, 0) == ["45 at home", "0 aboard", "69 in shelter"]
  }
}

test "a file that isn't a drill changes nothing" {
  tab = open_small()
  choose_file(tab, `{"title":"Shopping list"}`)
  expect tab.is_visible("That file isn't a drill that this page can read.")
  expect saved(tab) == small_drill()
}

test "a file of 1,000,000 bytes opens, and a larger one doesn't" {
  padded = Drill { ..example.san_isidro(), title: "Padded drill" }
  text = json.encode(padded)
  tab = open_drill(example.san_isidro())
  choose_file(tab, text + " ".repeat(1_000_001 - text.size))
  expect notices(tab) == ["That file isn't a drill that this page can read."]
  expect saved(tab) == example.san_isidro()

  choose_file(tab, text + " ".repeat(1_000_000 - text.size))
  expect saved(tab) == padded
}

test "starting over asks first, and can be undone" {
  tab = open_small()
  tab.click(css("#file-menu"))
  tab.click("Start a blank map")
  tab.click("Cancel")
  expect tab.count(css(".place")) == 5

  tab.click(css("#file-menu"))
  tab.click("Start a blank map")
  tab.click("Replace")
  expect tab.count(css(".place")) == 0 and tab.is_visible("Click where the neighborhood is.")

  tab.click("Undo")
  expect saved(tab) == small_drill()

  // The places weren't removed one by one, so they aren't listed.
  tab.click("Redo")
  expect tab.count(css(".place")) == 0 and notices(tab) == []
}

test "Redo doesn't take a file for a removal, though it's the same drill but for one place" {
  var smaller = small_drill()
  smaller.remove_place(chapel)
  tab = open_small()
  choose_file(tab, json.encode(smaller))
  for step in ["Replace", "Undo", "Redo"] { tab.click(step) }
  expect saved(tab) == smaller and notices(tab) == []
}

test "a saved drill that's damaged gives way to the example, and the page says so" {
  tab = open_stored(json.encode(small_drill()).replace(`"to":2`, `"to":77`))
  expect tab.is_visible("The drill that was saved here couldn't be read, so this is the example.")
  expect tab.count(css(".place")) == 9
}

const rescue = "Save the damaged drill to a file"

test "a damaged drill can be saved to a file, from the warning and afterward from the menu" {
  whole = json.encode(example.san_isidro())
  cut = whole[..whole.size - 20]
  tab = open_stored(cut)
  tab.click(css("[role=alert] button", text: rescue))
  expect tab.downloads().map(it => it.text()) == [cut] and tab.stored(:local, "drill") == cut

  tab.click("Add a trip for Truck")
  tab.reload()
  tab.click(css("#file-menu"))
  tab.click(rescue)
  expect tab.downloads().map(it => it.text()) == [cut, cut] and tab.count(css(".trip")) == 11
}

test "a browser that never had a damaged drill offers none" {
  for tab in [open_tab("/", browser: "new"), open_small()] {
    tab.click(css("#file-menu"))
    expect tab.is_visible("Save to a file") and not tab.is_visible(rescue)
  }
}

test "of several damaged drills, the newest is given, even if it's one that was seen before" {
  tab = open_small()
  for text in List.filled_by(11, i => "damaged {i}") + ["damaged 3"] {
    tab.store(:local, "drill", text)
    tab.click("Add a trip for Truck")
    tab.click(css("#file-menu"))
    tab.click(rescue)
    wait(2s)
    expect tab.downloads().last().map(it => it.text()) == text
  }
}

type Mishap = damage(Text) | add_trip | reload | fill_storage | free_storage
type Mishaps = List<Mishap> where it.size <= 6

fn all_stored(tab: BrowserTab) -> List<(Text, Text?)> {
  tab.stored_keys(:local).map(key => (key, tab.stored(:local, key)))
}

test "whatever happens, the menu gives the newest damaged text exactly, and changes nothing" (
  mishaps: Mishaps,
) {
  set_time_limit(180s)
  tab = open_small()
  var newest: Text? = none
  for mishap in mishaps {
    match mishap {
      :damage(text) => {
        tab.store(:local, "drill", text)
        newest = text
      }
      :add_trip => tab.click("Add a trip for Truck")
      :reload => tab.reload()
      :fill_storage => tab.set_storage_full(true)
      :free_storage => tab.set_storage_full(false)
    }

    before = all_stored(tab)
    tab.click(css("#file-menu"))
    offer = css(".choices button", text: rescue)
    expect tab.is_visible(offer) == (newest is not none)
    if newest is some(text) {
      tab.click(offer)
      wait(2s)
      expect tab.downloads().last()?.body == text.bytes and all_stored(tab) == before
    } else {
      tab.press("escape")
    }
  }
}

test "editing goes on when the browser can't save, with a warning" {
  tab = open_small()
  tab.set_storage_full(true)
  tab.click("Add a trip for Truck")
  tab.click("Add a trip for Truck")
  expect tab.count(css(".trip")) == 2
  expect tab.is_visible("This browser couldn't save the drill. Save it to a file before you leave.")
}

test "a new name is kept when a click elsewhere closes the menu" {
  tab = open_small()
  tab.click(css("#file-menu"))
  tab.type("Name of the drill", "June drill")
  tab.click("Storm")
  expect saved(tab).title == "June drill"
}
