// A time that leaves people out is marked on the map and the timeline, as it is in the list.
import test_tabs { BrowserTab, css, open_tab, role, wait }
import ../helpers { departure_row, enter, open_drill, scrub }
import ../rules/drill { Drill }
import ../rules/example_drills { landing_example, site, unplanned_example }
import ../rules/geometry { Spot }
import ../rules/journey { trip }
import ../rules/outlook { Trial }
import ../rules/samples { first_with_starts, first_with_waiting, sample_drill }
import ../rules/village { RouteKind }

with test_tabs

const alons = "No vehicle here can take Alon (12)."

// Each mark on the map, as its neighborhood and its warning.
fn marked_tags(tab: BrowserTab) -> List<Text> {
  ["Isla Puti", "Isla Gamay", "Baybay", "Riverside", "Bukid"].filter_map(name => {
    mark = css("#place-{site(name)} .deadline .mark")
    if tab.count(mark) == 0 { return none }
    some("{name}: {tab.name_of(mark)}")
  })
}

fn marked_flags(tab: BrowserTab) -> List<Text> { tab.texts(css(".flag:has(.mark)")) }

fn open_with_twelve_alons() -> BrowserTab {
  tab = open_tab("/")
  scrub(tab, 0)
  expect tab.count(css(".deadline")) == 5 and tab.count(css(".mark")) == 0
  tab.click(role(:button, "Isla Puti"))
  enter(tab, "People in Alon", "12")
  tab
}

test "a time that a family can't use is marked, also during the countdown and after it" {
  tab = open_with_twelve_alons()
  for (minute, words) in [
    (0, "Leave by 13:06"), (170, "16 min left"), (186, "Leave now"), (187, "Too late"),
  ] {
    scrub(tab, minute)
    expect tab.texts(css(".deadline:has(.mark)")) == [words]
    expect marked_tags(tab) == ["Isla Puti: {alons}"] and marked_flags(tab) == ["Isla Puti 13:06"]
  }
}

test "a mark gives its warning to the pointer, the keyboard and a screen reader" {
  tab = open_with_twelve_alons()
  for mark in [css(".deadline .mark"), css(".flag .mark")] {
    tab.hover(css("h1"))
    wait(1s)
    expect not tab.is_visible(role(:tooltip))
    tab.hover(mark)
    wait(1s)
    expect tab.texts(role(:tooltip)) == [alons]
  }

  tab.hover(css("h1"))
  tab.press_in("Isla Gamay 14:45", "shift+tab")
  wait(1s)
  expect tab.is_focused("Isla Puti 13:06") and tab.texts(role(:tooltip)) == [alons]

  tab.press("tab")
  wait(1s)
  for button in [role(:button, "Isla Puti"), "Isla Puti 13:06"] {
    expect tab.name_of(css("#{tab.attribute(button, "aria-describedby") else "none"}")) == alons
  }
}

test "a time is marked if its shelter is too small for everyone, and not if it's just large enough" {
  tab = open_drill(unplanned_example("Chapel", 20))
  expect marked_tags(tab) == ["Isla Puti: Chapel has room for only 20 people from here."]
  expect marked_flags(tab) == ["Isla Puti 13:06"]

  tab.click(role(:button, "Chapel"))
  enter(tab, "People it holds", "27")
  expect tab.count(css(".mark")) == 0
}

test "a time that also works to a larger shelter isn't marked" {
  tab = open_drill(unplanned_example("Hill School", 20))
  expect marked_tags(tab) == ["Riverside: Hill School has room for only 20 people from here."]
  expect marked_flags(tab) == ["Riverside 16:59"]
}

test "a waiting shelter's warning is for those who come as drawn, though a worse storm brings fewer" {
  (puti, chapel) = (site("Isla Puti"), site("Chapel"))
  var drill =
    landing_example([trip(:first_boat, 0, puti, chapel), trip(:second_boat, 130, puti, chapel)])
  drill.village.place(site("Hill School")).set_capacity(12)
  tab = open_drill(drill)
  tab.click(role(:button, "Chapel"))
  expect tab.texts(css("#intake"))[0].starts_with("The plan brings 18 people here")
  tab.click(css("#trial-earlier"))
  expect tab.texts(css("#intake"))[0].starts_with("The plan brings 10 people here")

  scrub(tab, 120)
  warning = "Hill School has room for only 12 people from here."
  expect tab.texts(css("#place-{chapel} .deadline")) == ["Leave by 15:07"]
  expect tab.name_of(css("#place-{chapel} .deadline .mark")) == warning
  expect tab.has_text(css("#last-way"), warning)
}

test "in random villages under each storm, a tag and a flag are marked with just what the list warns of" {
  set_time_limit(240s)
  var kinds = Set<Int>()
  seeds = List.filled_by(30, it => it)
    + List.filled_by(12, it => first_with_waiting + it)
    + List.filled_by(12, it => first_with_starts + it)
  for seed in seeds {
    drill = sample_drill(seed)
    tab = open_drill(drill)
    scrub(tab, 0)
    for trial in Trial.all {
      tab.click(css("#trial-{trial.name}"))
      for home in drill.village.neighborhoods() {
        warnings = departure_row(tab, home.name)
          .trim_suffix(".")
          .split_text(". ")
          .filter(
            it => it.contains("has room for only")
              or it.starts_with("No vehicle here")
              or it.starts_with("No way from here")
          )
        kinds.add(warnings.size)
        for label in ["#place-{home.id} .deadline", ".flag[aria-label^='{home.name}']"] {
          mark = css("{label} .mark")
          expect tab.count(mark) == min(warnings.size, 1)
          if not warnings.is_empty() { expect tab.name_of(mark) == "{warnings.join(". ")}." }
        }
      }
    }

    tab.close()
  }

  expect kinds.size == 3
}

// Every time is marked. One is so early that its flag flies to the right, toward another, and
// the last three are too close together for all of them to have a flag.
fn crowded_drill() -> Drill {
  var made = unplanned_example("Chapel", 14)
  made.village.place(site("Hill School")).role = :shelter(14)
  for (kind, spot, shelter) in [
    (RouteKind.crossing, Spot { x: 890, y: 470 }, site("Chapel")),
    (RouteKind.road, Spot { x: 90, y: 60 }, site("Hill School")),
  ] {
    home = made.add_place(:neighborhood([]), spot)
    for _ in 0..3 { made.add_family(home, "Faro", 5) }
    route = made.connect(kind, home, shelter) else panic("the place is new")
    made.village.route(route).minutes = 20
  }

  made
}

test "a mark covers no other text, in a window of any width" {
  tab = open_drill(crowded_drill())
  scrub(tab, 0)
  expect tab.count(css(".flag.early .mark")) == 1 and tab.count(css(".flag.bare .mark")) == 1
  for width in [1400, 1024, 900, 620] {
    tab.resize(width, 900)
    for mark in tab.bounding_boxes(css(".mark")) {
      expect not tab.bounding_boxes(css("#map text, .flag .name, .flag .time"))
        .any(text => text.overlaps(mark))
    }

    flags = tab.bounding_boxes(css(".flag"))
    for flag in flags { expect flags.count(other => other.overlaps(flag)) == 1 }
  }
}
