import test_tabs { BrowserTab, css, open_tab }
import ./playing { choose, leave_souffle_for, look_back, play_busy_day, shake, walk }

with test_tabs

test "the day opens with eight people in town, and one of them lucky" {
  tab = open_tab("/")
  expect tab.count(css(".resident")) == 8
  expect tab.texts(css(".resident.lucky .name")) == ["Odile"]
}

test "no tooltip is out of the keyboard's reach, unless the page says the same elsewhere" {
  // The map's tips repeat the buttons, a nerve's repeats How to play, and the chart's repeat the
  // epilogues or what's drawn.
  out_of_reach = css("[data-tip]:not(button, button *, .town *, .nerve, .weave *)")
  tab = open_tab("/")
  expect tab.count(out_of_reach) == 0
  play_busy_day(tab)
  expect tab.count(out_of_reach) == 0
  look_back(tab)
  expect tab.count(out_of_reach) == 0 and tab.count(css("[data-tip]")) > 0
}

fn gus_to_the_rescue() -> BrowserTab {
  tab = open_tab("/")
  leave_souffle_for(tab, "Barnaby")
  walk(tab, "Inn")
  choose(tab, "Deliver a letter lost in 1974")
  shake(tab, "Gus")
  walk(tab, "Bakery")
  tab
}

test "a screen reader hears that Odile needs the luck now" {
  expect gus_to_the_rescue().name_of(css(".hand", showing: "Odile"))
    == "Shake hands with Odile: needs it now!"
}

test "a busy person's card says where they are" {
  expect gus_to_the_rescue().has_text(css(".townsperson.barnaby"), "at the Inn")
}

test "every screen fits a phone" {
  set_time_limit(120s)
  tab = open_tab("/")
  tab.resize(360, 740)
  expect not tab.overflows_horizontally(css("html"))
  play_busy_day(tab)
  expect not tab.overflows_horizontally(css("html"))
  look_back(tab)
  expect not tab.overflows_horizontally(css("html"))
}

test "on a phone, each new hour brings the map back into view" {
  tab = open_tab("/")
  tab.resize(360, 740)
  walk(tab, "Harbor")
  expect tab.bounding_box(css(".town")).y > 0.0
}

test "clicking at random breaks nothing" {
  set_time_limit(120s)
  tab = open_tab("/?day={each(1..=4)}")
  tab.run_random_steps(120)
}
