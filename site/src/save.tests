// Weekends in the browser's storage, moves that can't be replayed, and play that had no room to be
// saved. game.tests has the other promises for single days.
import json
import random
import test_tabs { BrowserTab, css, open_blank_tab, open_tab, wait }
import ./playing {
  choose, go_on_to, key_of, look_back, notices, open_after, open_save, save_of, says_unsaved, shake,
  stay, time_shown,
}
import ./rules/chronicle { Chronicle }
import ./rules/clock { time_of }
import ./rules/helpers {
  damaged_save, hours_at, inn_friday, random_moves, random_weekend_moves, souffle_friday,
  through_boat_saturday,
}
import ./rules/occasion { DayNumber, single_day, weekend }
import ./rules/tally { Score }

with test_tabs

const old_save: Text = `{"latest":2,"entries":[[2,{"moves":[{"go":"playhouse"}]}]]}`

fn stored(tab: BrowserTab, key: Str) -> Text {
  tab.stored(:local, key) else panic("nothing was saved")
}

fn time_at(tab: BrowserTab, query: Str) -> Text {
  tab.visit("/{query}")
  time_shown(tab)
}

test "an old save carries on beside weekends, and one that's damaged costs the others nothing" {
  tab = open_save(:day, old_save)
  tab.visit("/?weekend=1")
  choose(tab, "Bake an enormous soufflé")
  stay(tab, 14)
  go_on_to(tab, "Saturday")
  expect time_at(tab, "") == "8 am on Saturday of weekend 1" and notices(tab) == ""
  expect time_at(tab, "?day=2") == "9 am of day 2" and time_at(tab, "?day=1") == "8 am of day 1"
  expect time_at(tab, "?weekend=2") == "8 am on Friday of weekend 2"
  stay(tab, 1)

  damaged = stored(tab, "weekends").replace(`{"start":"souffle"}`, `{"go":"moon"}`)
  tab.store(:local, "weekends", damaged)
  expect time_at(tab, "?weekend=1") == "8 am on Friday of weekend 1"
  expect notices(tab).contains("Weekend 1 couldn’t be read, so it starts afresh.")
  stay(tab, 2)
  expect time_at(tab, "?weekend=2") == "9 am on Friday of weekend 2" and notices(tab) == ""
  expect time_at(tab, "?day=2") == "9 am of day 2"
  expect stored(tab, "weekends.unread") == damaged and stored(tab, "diary") == old_save
}

test "losing one diary leaves the other, and a move in either ends the reports" {
  (key, kept_query, kept_time) = each(
    ("diary", "?weekend=1", "10 am on Friday of weekend 1"),
    ("weekends", "?day=2", "10 am of day 2"),
  )
  tab = open_after(weekend(1), [:go(:inn)])
  tab.store(:local, "diary", old_save)
  tab.store(:local, key, "not a diary")
  tab.visit("/{kept_query}")
  expect notices(tab).contains("couldn’t be read, but the rest of the game is safe.")
  stay(tab, 1)
  expect time_at(tab, "") == kept_time and notices(tab) == ""
  expect stored(tab, "{key}.unread") == "not a diary"
}

test "however one weekend is damaged, even while the tab sleeps, the others outlast the next save" {
  set_time_limit(120s)
  damaged = damaged_save(:weekend, each(0..8))
  tab = open_tab("/?weekend=1")
  tab.store(:local, "weekends", damaged.text, is_heard: each(true, false))
  shake(tab, "Barnaby")
  now = json.decode<Diary>(stored(tab, "weekends"))
  for number, was in damaged.undamaged { expect now.entries.get(number) == was }
  expect now.entry(1).moves == [:shake(:barnaby)]
}

test "tabs on a day, on its weekend and on another weekend keep each other's progress" {
  (day, first, second) = (open_tab("/?day=1"), open_tab("/?weekend=1"), open_tab("/?weekend=2"))
  for tab in [day, first, second, first, day, second] { stay(tab, 1) }
  first.click("Start over")
  first.click("Friday morning")
  stay(second, 1)
  for tab in [day, first, second] { tab.reload() }
  expect [day, first, second].map(time_shown)
    == ["10 am of day 1", "8 am on Friday of weekend 1", "11 am on Friday of weekend 2"]
}

test "two tabs on one weekend wake up together" {
  (first, second) = (open_after(weekend(1), souffle_friday()), open_tab("/?weekend=1"))
  look_back(second)
  go_on_to(first, "Saturday")
  expect time_shown(second) == "8 am on Saturday of weekend 1" and second.count(css(".chart")) == 0
}

test "a tab that slept through Saturday catches up, and doesn't skip its chart" {
  tab = open_after(weekend(1), souffle_friday())
  look_back(tab)
  newest = save_of(weekend(1), through_boat_saturday())
  tab.store(:local, "weekends", newest, is_heard: false)
  tab.click("On to Saturday")
  expect time_shown(tab) == "10 pm on Saturday of weekend 1" and stored(tab, "weekends") == newest
}

test "a weekend goes on when the browser won't save it" {
  tab = open_after(weekend(1), souffle_friday())
  tab.set_storage_full(true)
  go_on_to(tab, "Saturday")
  stay(tab, 2)
  expect time_shown(tab) == "10 am on Saturday of weekend 1"
}

test "a tab that slept on damaged days doesn't undo what was played in them meanwhile" {
  tab = open_save(:day, old_save.replace("playhouse", "moon"))
  tab.visit("/?weekend=1")
  tab.store(:local, "diary", old_save, is_heard: false)
  stay(tab, 1)
  expect stored(tab, "diary") == old_save
}

test "with no room for a copy, playing a day leaves damaged weekends as they are" {
  set_time_limit(120s)
  tab = open_blank_tab()
  damaged = "junk".repeat(500)

  // A screen's size takes the test to Chromium, which has room for 5 × 2^20 characters.
  tab.resize(1280, 1400)
  tab.store(:local, "weekends", damaged)
  tab.store(:local, "filler", "x".repeat(5 * 1024 * 1024 - damaged.size - 500))
  tab.visit("/")
  stay(tab, 1)
  expect time_at(tab, "") == "9 am of day 1" and stored(tab, "weekends") == damaged
}

// Odile can't leave her soufflé, so the rules refuse the walk that this makes of her first hour.
fn damage_the_first_hour(tab: BrowserTab, key: Str) -> Text {
  (before, after) = stored(tab, key).cut_text(`{"go":"bakery"}`)
  damaged = before + `{"go":"inn"}` + (after else panic("she stayed"))
  tab.store(:local, key, damaged, is_heard: false)
  tab.reload()
  damaged
}

test "a weekend whose Saturday can't be replayed is named, until the next move keeps a copy" {
  tab = open_after(weekend(1), souffle_friday() + [:sleep] + hours_at(:playhouse, 5))
  damaged = damage_the_first_hour(tab, "weekends")
  wait(1m)
  expect time_shown(tab) == "10 pm on Friday of weekend 1"
  expect notices(tab).contains("Weekend 1 was damaged, and some of its moves couldn’t be replayed.")
  go_on_to(tab, "Saturday")
  expect notices(tab).contains("Weekend 1")
  tab.reload()
  expect time_shown(tab) == "8 am on Saturday of weekend 1" and notices(tab) == ""
  expect stored(tab, "weekends.unread") == damaged
}

test "a day with a move that can't be replayed is named" {
  tab = open_after(single_day(1), souffle_friday()[..6])
  _ = damage_the_first_hour(tab, "diary")
  expect time_shown(tab) == "noon of day 1"
  expect notices(tab).contains("Day 1 was damaged, and some of its moves couldn’t be replayed.")
}

const refused_walk: Text =
  `{"latest":1,"entries":[[1,{"moves":[{"start":"souffle"},{"go":"inn"}]}]]}`

test "refused moves outlast a move elsewhere, and each opening has one notice until they're mended" {
  tab = open_blank_tab()
  tab.store(:local, "diary", refused_walk)
  tab.visit("/?day=2")
  stay(tab, 1)
  expect notices(tab) == "" and tab.stored(:local, "diary.unread") is none
  tab.visit("/?day=1")
  for is_dismissed in [false, true] {
    if is_dismissed { tab.click("Dismiss") }
    expect (notices(tab) == "") == is_dismissed
    tab.click("Play a weekend")
    tab.back()
    expect notices(tab).count("Day 1 was damaged") == 1
  }
}

test "a refused move doesn't keep the last kindness from being taken back" {
  tab = open_after(weekend(1), inn_friday() + [:leave_luck(:prudence), :go(:inn)])
  tab.click("Undo")
  expect tab.is_visible("Leave the luck with Prudence")
}

test "with no room for a copy, refused moves are left as they are until there is" {
  set_time_limit(120s)
  tab = open_blank_tab()

  // There's room for the moves, in Chromium's 5 × 2^20 characters, but not for the text twice.
  tab.resize(1280, 1400)
  tab.store(:local, "diary", refused_walk)
  tab.store(:local, "filler", "x".repeat(5 * 1024 * 1024 - refused_walk.size - 70))
  tab.visit("/")
  stay(tab, 1)
  expect says_unsaved(tab) and stored(tab, "diary") == refused_walk
  tab.store(:local, "filler", none)
  tab.click("Play a weekend")
  stay(tab, 1)
  expect not says_unsaved(tab) and stored(tab, "diary.unread") == refused_walk
  expect time_at(tab, "?day=1") == "9 am of day 1" and notices(tab) == ""
}

test "the notice of no room goes, though another tab has made the copy" {
  tab = open_save(:day, refused_walk)
  tab.set_storage_full(true)
  stay(tab, 1)
  expect says_unsaved(tab)
  tab.set_storage_full(false)
  stay(open_tab("/"), 2)
  stay(tab, 1)
  expect not says_unsaved(tab) and stored(tab, "diary.unread") == refused_walk
  expect time_at(tab, "") == "11 am of day 1"
}

type Opening = load | link | heard_while_open

test "whatever a saved move turns into, the page says just when some are left out, and only once" {
  set_time_limit(120s)
  (mode, seed) = (each(Mode.all), each(1..=12))
  occasion = Occasion { mode, number: DayNumber(seed) }
  var rng = random.new(seed)
  var moves = if mode == :day { random_moves(seed) } else { random_weekend_moves(seed) }
  moves.truncate(rng.between(1, moves.size))
  if seed % 4 != 0 {
    moves[rng.below(moves.size)] = rng.choice(random_weekend_moves(6)) else :sleep
  }

  var chronicle = Chronicle(occasion), is_damaged = false
  for move in moves {
    if not chronicle.make(move) { is_damaged = true }
  }

  best = Score { happy: 24, joy: 99 }
  text = save_of(occasion, moves, best: best)
  opening = Opening.all[seed % 3]
  other_mode = if mode == :day { "weekend" } else { "day" }
  tab = open_tab("/?{if opening == :link { other_mode } else { mode.name }}={seed}")
  tab.store(:local, key_of(occasion.mode), text)
  match opening {
    :load => tab.reload()
    :link => tab.click(if mode == :day { "Play single days" } else { "Play a weekend" })
    :heard_while_open => {}
  }

  expect notices(tab).count("{mode.title} {seed} was damaged") == if is_damaged { 1 } else { 0 }
  expect (notices(tab) != "") == is_damaged
  if chronicle.today().is_over() or (rng.below(3) == 0 and tab.is_enabled("Start over")) {
    tab.click("Start over")
    tab.click(if mode == :day { "Back to 8 am" } else { "This morning" })
  } else if tab.is_enabled("Undo") {
    tab.click("Undo")
  } else {
    stay(tab, 1)
  }

  shown = tab.texts(css(".clock, .daytime"))
  tab.reload()
  expect tab.texts(css(".clock, .daytime")) == shown and notices(tab) == ""
  expect tab.stored(:local, "{key_of(occasion.mode)}.unread")
    == if is_damaged { some(text) } else { none }
  expect json.decode<Diary>(stored(tab, key_of(occasion.mode))).entry(occasion.number).best == best
}

// Plays two hours that are saved and a third that isn't, and then makes room.
fn open_with_an_unsaved_hour(query: Str) -> BrowserTab {
  tab = open_tab("/{query}")
  stay(tab, 2)
  tab.set_storage_full(true)
  stay(tab, 1)
  expect says_unsaved(tab)
  tab.set_storage_full(false)
  tab
}

test "a day that had no room is saved by the next move, beside what another tab has saved" {
  tab = open_with_an_unsaved_hour("?day=1")
  stay(open_tab("/?day=9"), 1)
  stay(tab, 1)
  expect not says_unsaved(tab)
  stay(tab, 10)
  go_on_to(tab, "day 2")
  stay(tab, 3)
  expect [1, 2, 9].map(it => time_at(tab, "?day={it}"))
    == ["10 pm of day 1", "11 am of day 2", "9 am of day 9"]
}

test "a weekend that had no room is saved by the next move, beside what another tab has saved" {
  tab = open_with_an_unsaved_hour("?weekend=1")
  stay(open_tab("/?weekend=9"), 1)
  stay(tab, 11)
  go_on_to(tab, "Saturday")
  expect not says_unsaved(tab)
  expect [1, 9].map(it => time_at(tab, "?weekend={it}"))
    == ["8 am on Saturday of weekend 1", "9 am on Friday of weekend 9"]
}

test "an unsaved hour gives way to the hours that another tab has saved in the same day" {
  (query, name) = each(("?day=1", "of day 1"), ("?weekend=1", "on Friday of weekend 1"))
  (first, second) = (open_with_an_unsaved_hour(query), open_tab("/{query}"))
  expect time_shown(first) == "11 am {name}" and time_shown(second) == "10 am {name}"
  stay(second, 3)
  expect time_shown(first) == "1 pm {name}"
  stay(first, 1)
  expect not says_unsaved(first)
  for tab in [first, second] {
    expect time_shown(tab) == "2 pm {name}" and time_at(tab, query) == "2 pm {name}"
  }
}

test "a tab that slept with unsaved play catches up at its next choice, and saves its other days" {
  tab = open_after(single_day(1), hours_at(:bakery, 13))
  tab.set_storage_full(true)
  stay(tab, 1)
  go_on_to(tab, "day 2")
  stay(tab, 1)
  tab.set_storage_full(false)
  var newest = json.decode<Diary>(stored(tab, "diary"))
  newest.entries[2] = Entry { moves: hours_at(:inn, 3) }
  tab.store(:local, "diary", json.encode(newest), is_heard: false)
  stay(tab, 1)
  expect time_shown(tab) == "11 am of day 2" and not says_unsaved(tab)
  expect [1, 2].map(it => time_at(tab, "?day={it}")) == ["10 pm of day 1", "11 am of day 2"]
}

test "unsaved play outlasts a save that's cleared or damaged meanwhile" {
  tab = open_with_an_unsaved_hour("?day=1")
  text: Text? = each(none, some("not a diary"))
  tab.store(:local, "diary", text, is_heard: each(true, false))
  stay(tab, 1)
  expect not says_unsaved(tab) and tab.stored(:local, "diary.unread") == text
  expect time_at(tab, "?day=1") == "noon of day 1"
}

test "Undo saves what had no room too, and a bare address then opens the weekend" {
  tab = open_tab("/?weekend=1")
  tab.set_storage_full(true)
  stay(tab, 1)
  choose(tab, "Bake an enormous soufflé")
  tab.set_storage_full(false)
  tab.click("Undo")
  expect not says_unsaved(tab) and time_at(tab, "") == "9 am on Friday of weekend 1"
}

// The model of a tab. Its only move is to stay, so a count of hours says how a day stands.
data Player { tab: BrowserTab, occasion: Occasion, unsaved: Map<Occasion, Int> = Map() }

fn saved_hours(tab: BrowserTab, occasion: Occasion) -> Int {
  text = tab.stored(:local, key_of(occasion.mode)) else return 0
  (json.try_decode<Diary>(text) else panic("the save is sound")).entry(occasion.number).moves.size
}

test "as room comes and goes, tabs save all that they show, unless another has moved on there" {
  set_time_limit(120s)
  var rng = random.new(each(0..6)), saved = Map<Occasion, Int>(), has_room = true
  var players = [1, 1, 9].map(number => Player {
    tab: open_tab("/?day={number}"),
    occasion: Occasion { mode: :day, number: DayNumber(number) },
  })

  for _ in 0..40 {
    if rng.below(4) == 0 { has_room = not has_room }
    index = rng.below(players.size)
    tab = players[index].tab
    tab.set_storage_full(not has_room)
    if rng.below(3) == 0 {
      is_day = players[index].occasion.mode == :day
      tab.click(if is_day { "Play a weekend" } else { "Play single days" })
      players[index].occasion.mode = if is_day { :weekend } else { :day }
    }

    occasion = players[index].occasion
    hours = players[index].unsaved.get(occasion) else saved.get(occasion) else 0
    if hours > 0 and rng.below(14 - hours) == 0 {
      tab.click("Start over")
      tab.click(if occasion.mode == :day { "Back to 8 am" } else { "Friday morning" })
      players[index].unsaved[occasion] = 0
    } else {
      stay(tab, 1)
      players[index].unsaved[occasion] = hours + 1
    }

    players[index].unsaved.retain((played, count) => count != (saved.get(played) else 0))
    if has_room {
      for played, count in copy players[index].unsaved {
        saved[played] = count
        for edit player in players { _ = player.unsaved.swap_remove(played) }
      }
    }

    if has_room or not players[index].unsaved.is_empty() {
      expect says_unsaved(tab) == not has_room
    }

    for player in players {
      in_save = saved.get(player.occasion) else 0
      expect player.tab.texts(css(".clock b"))
        == [time_of(player.unsaved.get(player.occasion) else in_save)]
    }

    for played, count in saved { expect saved_hours(tab, played) == count }
  }
}
