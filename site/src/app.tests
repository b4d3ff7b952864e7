import test_tabs { css, open_tab, role }

test "a first visit shows the example village" with test_tabs {
  tab = open_tab("/")
  expect tab.count(css(".place")) == 9 and tab.count(css(".route")) == 11
}

test "the page fits a phone, with each kind of form open" with test_tabs {
  tab = open_tab("/")
  tab.resize(390, 800)
  for target in [
    "Storm",
    "Truck, 16 seats",
    "Truck from Bukid to Hill School at 15:48",
    role(:button, "Bukid"),
  ] {
    tab.click(target)
    expect not tab.overflows_horizontally(css("html"))
  }
}

test "nothing that's clicked or typed at random breaks the page" with test_tabs {
  set_time_limit(120s)
  tab = open_tab("/")
  tab.set_frame_rate(5)
  tab.run_random_steps(80)
}
