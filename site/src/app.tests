import test_tabs { css, open_tab }
import ./playing { look_back, play_busy_day, walk }

with test_tabs

test "the day opens with eight people in town, and one of them lucky" {
  tab = open_tab("/")
  expect tab.count(css(".resident")) == 8
  expect tab.texts(css(".resident.lucky .name")) == ["Odile"]
}

test "every screen fits a phone" {
  set_time_limit(120s)
  tab = open_tab("/")
  tab.resize(360, 740)
  expect not tab.overflows_horizontally(css("html"))
  play_busy_day(tab)
  expect not tab.overflows_horizontally(css("html"))
  look_back(tab)
  expect not tab.overflows_horizontally(css("html"))
}

test "on a phone, each new hour brings the map back into view" {
  tab = open_tab("/")
  tab.resize(360, 740)
  walk(tab, "Harbor")
  expect tab.bounding_box(css(".town")).y > 0.0
}

test "clicking at random breaks nothing" {
  set_time_limit(120s)
  tab = open_tab("/?day={each(1..=4)}")
  tab.run_random_steps(120)
}
