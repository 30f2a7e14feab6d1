// What's saved, and that it opens again. The other save_*.tests have what can go wrong.
import test_tabs { css, open_blank_tab, open_tab }
import ./playing {
  choose, go_on_to, leave_souffle_for, notices, old_save, open_save, shake, stay, stored, time_at,
  time_shown, walk,
}

with test_tabs

test "a reload picks the day up where it was left" {
  tab = open_tab("/")
  choose(tab, "Bake an enormous soufflé")
  stay(tab, 1)
  shake(tab, "Kit")
  before = tab.texts(css(".daytime"))
  tab.reload()
  expect tab.texts(css(".daytime")) == before and tab.is_visible("You are Kit, the usher")
}

test "days and weekends are saved apart, in just this form" {
  tab = open_tab("/?weekend=1")
  leave_souffle_for(tab, "Barnaby")
  walk(tab, "Inn")
  first_hour = `{"latest":1,"entries":[[1,{"moves":`
    + `[{"start":"souffle"},{"shake":"barnaby"},{"go":"inn"}],"weekend":1}]]}`
  expect stored(tab, "weekends") == first_hour and stored(tab, "latest_mode") == `"weekend"`
  expect tab.stored(:local, "diary") is none
  tab.click("Play single days")
  walk(tab, "Green")
  expect stored(tab, "diary") == `{"latest":1,"entries":[[1,{"moves":[{"go":"green"}]}]]}`
  expect stored(tab, "weekends") == first_hour and stored(tab, "latest_mode") == `"day"`
}

test "a save from the first version plays on, with the same dice" {
  tab = open_blank_tab()
  moves = `[{"start":"wrestling"},{"shake":"barnaby"},{"go":"inn"}]`
  tab.store(:local, "diary", `{"latest":7,"entries":[[7,{"moves":` + moves + `}]]}`)
  tab.visit("/")
  expect time_shown(tab) == "9 am of day 7"
  stay(tab, 2)
  expect tab.texts(css(".reckoning"))
    == ["Left to the die: rolled 1, needed 5. Marisol −3, Winnie −2"]
}

test "an old save carries on beside weekends, and one that's damaged costs the others nothing" {
  tab = open_save(:day, old_save)
  tab.visit("/?weekend=1")
  choose(tab, "Bake an enormous soufflé")
  stay(tab, 14)
  go_on_to(tab, "Saturday")
  expect time_at(tab, "") == "8 am on Saturday of weekend 1" and notices(tab) == ""
  expect time_at(tab, "?day=2") == "9 am of day 2" and time_at(tab, "?day=1") == "8 am of day 1"
  expect time_at(tab, "?weekend=2") == "8 am on Friday of weekend 2"
  stay(tab, 1)

  damaged = stored(tab, "weekends").replace(`{"start":"souffle"}`, `{"go":"moon"}`)
  tab.store(:local, "weekends", damaged)
  expect time_at(tab, "?weekend=1") == "8 am on Friday of weekend 1"
  expect notices(tab).contains("Weekend 1 couldn’t be read, so it starts afresh.")
  stay(tab, 2)
  expect time_at(tab, "?weekend=2") == "9 am on Friday of weekend 2" and notices(tab) == ""
  expect time_at(tab, "?day=2") == "9 am of day 2"
  expect stored(tab, "weekends.unread") == damaged and stored(tab, "diary") == old_save
}
