import test_tabs { open_blank_tab, open_tab }
import ./playing { notices, stay, time_shown }

with test_tabs

test "a day offers its weekend, which offers the way back" {
  tab = open_tab("/?day=7")
  stay(tab, 1)
  tab.click("Play a weekend")
  expect time_shown(tab) == "8 am on Friday of weekend 7" and tab.address() == "/?weekend=7"
  stay(tab, 2)
  tab.click("Play single days")
  expect time_shown(tab) == "9 am of day 7"
  tab.back()
  expect time_shown(tab) == "10 am on Friday of weekend 7"
}

test "the last weekend opens with Marisol" {
  expect open_tab("/?weekend=999999").is_visible("You are Marisol, the skipper")
}

test "a weekend wins over a day" {
  tab = open_tab(each("/?day=5&weekend=1", "/?weekend=1&day=abc"))
  expect time_shown(tab) == "8 am on Friday of weekend 1" and notices(tab) == ""
}

test "a number that's no good is reported once, and opens what was last played" {
  set_time_limit(120s)
  (query, asked) = each(
    ("weekend=0", "weekend"),
    ("weekend=1000000", "weekend"),
    ("day=5&weekend=", "weekend"),
    ("day=abc", "day"),
  )
  (played, expected) = each(
    ("", "8 am of day 1"),
    ("day=3", "9 am of day 3"),
    ("weekend=4", "9 am on Friday of weekend 4"),
  )
  tab = open_tab("/?{played}")
  if played != "" { stay(tab, 1) }
  tab.visit("/?{query}")
  expect time_shown(tab) == expected and notices(tab).contains("There’s no such {asked},")
  tab.reload()
  expect time_shown(tab) == expected and notices(tab) == ""
}

test "a bare address opens whichever last had a move, and not one that was only looked at" {
  (days, weekends) = (open_tab("/?day=3"), open_tab("/?weekend=4"))
  stay(days, 1)
  stay(weekends, 1)
  days.reload()
  expect open_tab("/").address() == "/?weekend=4"
  stay(days, 1)
  weekends.reload()
  expect open_tab("/").address() == "/?day=3"
}

test "a link to another day leaves this one's progress alone" {
  tab = open_tab("/")
  stay(tab, 2)
  tab.visit("/?day=3")
  expect tab.is_visible("You are Kit, the usher") and time_shown(tab) == "8 am of day 3"
  stay(tab, 1)
  tab.visit("/")
  expect time_shown(tab) == "9 am of day 3"
  tab.visit("/?day=1")
  expect time_shown(tab) == "10 am of day 1"
}

test "a reload stays on its day, though another tab has played a different one" {
  (first, second) = (open_tab("/"), open_tab("/?day=3"))
  stay(first, 2)
  stay(second, 1)
  first.reload()
  expect time_shown(first) == "10 am of day 1"
}

type WayBack = reload | back | reload_and_back

test "however a page was opened and come back to, it shows the day that it did" {
  set_time_limit(120s)
  other = open_tab("/?day=4")
  stay(other, 1)
  tab = open_tab(each("/", "/?day=2", "/?day=soon", "/?from=mail"))
  shown = time_shown(tab)
  other.visit("/?day=5")
  stay(other, 1)

  way = each(WayBack.all)
  if way != :reload { tab.visit("/?day=6") }
  if way != :back { tab.reload() }
  if way != :reload { tab.back() }
  expect time_shown(tab) == shown
}

test "a day that doesn't exist, or a damaged save, opens on day 1" {
  tab = open_blank_tab()
  tab.store(:local, "diary", "not a diary")
  tab.visit("/?day={each("0", "-4", "soon", "99999999999999999999")}")
  expect time_shown(tab) == "8 am of day 1"
}
