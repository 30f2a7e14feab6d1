// Play that there's no room to save.
import json
import random
import test_tabs { BrowserTab, css, open_blank_tab, open_tab }
import ./playing {
  choose, damage_notice, go_on_to, key_of, notices, open_after, open_save, refused_walk,
  says_unsaved, shake, stay, stored, time_at, time_shown, walk_to_the_moon,
}
import ./rules/clock { time_of }
import ./rules/diary { Diary, Entry }
import ./rules/helpers { hours_at, souffle_friday }
import ./rules/occasion { DayNumber, Mode, Occasion, single_day, weekend }

with test_tabs

test "the game goes on when the browser won't save it, even through a night" {
  (occasion, name) = each((single_day(1), "of day 1"), (weekend(1), "on Saturday of weekend 1"))
  is_weekend = occasion.mode == :weekend
  tab = if is_weekend { open_after(occasion, souffle_friday()) } else { open_tab("/") }
  tab.set_storage_full(true)
  if is_weekend { go_on_to(tab, "Saturday") }
  shake(tab, "Barnaby")
  stay(tab, 2)
  expect tab.is_visible("You are Barnaby, the postman") and time_shown(tab) == "10 am {name}"
}

test "a dismissed notice of no room stays away, and a later move in a day saves the weekend" {
  tab = open_tab("/?weekend=4")
  tab.set_storage_full(true)
  stay(tab, 2)
  expect says_unsaved(tab)
  tab.click("Dismiss")
  stay(tab, 1)
  expect not says_unsaved(tab)
  tab.set_storage_full(false)
  tab.click("Play single days")
  stay(tab, 1)
  expect time_at(tab, "") == "9 am of day 4"
  expect time_at(tab, "?weekend=4") == "11 am on Friday of weekend 4"
}

test "a dismissed notice of no room returns when the other mode's save first fails" {
  tab = open_tab("/?weekend=4")
  tab.set_storage_full(true)
  stay(tab, 1)
  tab.click("Dismiss")
  tab.click("Play single days")
  expect not says_unsaved(tab)
  stay(tab, 1)
  expect says_unsaved(tab)
}

const room_in_chromium = 5 * 1024 * 1024

// Opens day 1 with `text` as this mode's save, and `spare` characters for keys and all else.
fn open_nearly_full(mode: Mode, text: Str, spare: Int) -> BrowserTab {
  tab = open_blank_tab()

  // A screen's size takes the test to Chromium.
  tab.resize(1280, 1400)
  tab.store(:local, key_of(mode), text)
  tab.store(:local, "filler", "x".repeat(room_in_chromium - text.size - spare))
  tab.visit("/")
  tab
}

test "with no room for a copy, a damaged save is left as it is, and the game goes on" {
  set_time_limit(120s)
  tab = open_nearly_full(:day, walk_to_the_moon, 80)
  stay(tab, 2)
  expect time_shown(tab) == "11 am of day 1" and tab.count(damage_notice()) == 1
  expect stored(tab, "diary") == walk_to_the_moon
}

test "with no room for a copy, playing a day leaves damaged weekends as they are" {
  set_time_limit(120s)
  damaged = "junk".repeat(500)
  tab = open_nearly_full(:weekend, damaged, 500)
  stay(tab, 1)
  expect not says_unsaved(tab)
  expect time_at(tab, "") == "9 am of day 1" and stored(tab, "weekends") == damaged
}

test "with no room for a copy, refused moves are left as they are until there is" {
  set_time_limit(120s)

  // There's room for the moves, but not for the text twice.
  tab = open_nearly_full(:day, refused_walk, 70)
  stay(tab, 1)
  expect says_unsaved(tab) and stored(tab, "diary") == refused_walk
  tab.store(:local, "filler", none)
  tab.click("Play a weekend")
  stay(tab, 1)
  expect not says_unsaved(tab) and stored(tab, "diary.unread") == refused_walk
  expect time_at(tab, "?day=1") == "9 am of day 1" and notices(tab) == ""
}

test "the notice of no room goes, though another tab has made the copy" {
  tab = open_save(:day, refused_walk)
  tab.set_storage_full(true)
  stay(tab, 1)
  expect says_unsaved(tab)
  tab.set_storage_full(false)
  stay(open_tab("/"), 2)
  stay(tab, 1)
  expect not says_unsaved(tab) and stored(tab, "diary.unread") == refused_walk
  expect time_at(tab, "") == "11 am of day 1"
}

// Plays two hours that are saved and a third that isn't, and then makes room.
fn open_with_an_unsaved_hour(query: Str) -> BrowserTab {
  tab = open_tab("/{query}")
  stay(tab, 2)
  tab.set_storage_full(true)
  stay(tab, 1)
  expect says_unsaved(tab)
  tab.set_storage_full(false)
  tab
}

test "an hour that had no room is saved by the next move, beside what another tab has saved" {
  (mode, next, times) = each(
    (
      Mode.day,
      "day 2",
      [(1, "10 pm of day 1"), (2, "11 am of day 2"), (9, "9 am of day 9")].list(),
    ),
    (
      Mode.weekend,
      "Saturday",
      [(1, "11 am on Saturday of weekend 1"), (9, "9 am on Friday of weekend 9")].list(),
    ),
  )
  tab = open_with_an_unsaved_hour("?{mode.name}=1")
  stay(open_tab("/?{mode.name}=9"), 1)
  stay(tab, 1)
  expect not says_unsaved(tab)
  stay(tab, 10)
  go_on_to(tab, next)
  expect not says_unsaved(tab)
  stay(tab, 3)
  for (number, time) in times { expect time_at(tab, "?{mode.name}={number}") == time }
}

test "an unsaved hour gives way to the hours that another tab has saved in the same day" {
  (query, name) = each(("?day=1", "of day 1"), ("?weekend=1", "on Friday of weekend 1"))
  (first, second) = (open_with_an_unsaved_hour(query), open_tab("/{query}"))
  expect time_shown(first) == "11 am {name}" and time_shown(second) == "10 am {name}"
  stay(second, 3)
  expect time_shown(first) == "1 pm {name}"
  stay(first, 1)
  expect not says_unsaved(first)
  for tab in [first, second] {
    expect time_shown(tab) == "2 pm {name}" and time_at(tab, query) == "2 pm {name}"
  }
}

test "a tab that slept with unsaved play catches up at its next choice, and saves its other days" {
  tab = open_after(single_day(1), hours_at(:bakery, 13))
  tab.set_storage_full(true)
  stay(tab, 1)
  go_on_to(tab, "day 2")
  stay(tab, 1)
  tab.set_storage_full(false)
  var newest = json.decode<Diary>(stored(tab, "diary"))
  newest.entries[2] = Entry { moves: hours_at(:inn, 3) }
  tab.store(:local, "diary", json.encode(newest), is_heard: false)
  stay(tab, 1)
  expect time_shown(tab) == "11 am of day 2" and not says_unsaved(tab)
  expect [1, 2].map(it => time_at(tab, "?day={it}")) == ["10 pm of day 1", "11 am of day 2"]
}

test "unsaved play outlasts a save that's cleared or damaged meanwhile" {
  tab = open_with_an_unsaved_hour("?day=1")
  text: Text? = each(none, some("not a diary"))
  tab.store(:local, "diary", text, is_heard: each(true, false))
  stay(tab, 1)
  expect not says_unsaved(tab) and tab.stored(:local, "diary.unread") == text
  expect time_at(tab, "?day=1") == "noon of day 1"
}

test "Undo saves what had no room too, and a bare address then opens the weekend" {
  tab = open_tab("/?weekend=1")
  tab.set_storage_full(true)
  stay(tab, 1)
  choose(tab, "Bake an enormous soufflé")
  tab.set_storage_full(false)
  tab.click("Undo")
  expect not says_unsaved(tab) and time_at(tab, "") == "9 am on Friday of weekend 1"
}

// The model of a tab. Its only move is to stay, so a count of hours says how a day stands.
data Player { tab: BrowserTab, occasion: Occasion, unsaved: Map<Occasion, Int> = Map() }

fn saved_hours(tab: BrowserTab, occasion: Occasion) -> Int {
  text = tab.stored(:local, key_of(occasion.mode)) else return 0
  (json.try_decode<Diary>(text) else panic("the save is sound")).entry(occasion.number).moves.size
}

test "as room comes and goes, tabs save all that they show, unless another has moved on there" {
  set_time_limit(120s)
  var rng = random.new(each(0..6)), saved = Map<Occasion, Int>(), has_room = true
  var players = [1, 1, 9].map(number => Player {
    tab: open_tab("/?day={number}"),
    occasion: Occasion { mode: :day, number: DayNumber(number) },
  })

  for _ in 0..40 {
    if rng.below(4) == 0 { has_room = not has_room }
    index = rng.below(players.size)
    tab = players[index].tab
    tab.set_storage_full(not has_room)
    if rng.below(3) == 0 {
      is_day = players[index].occasion.mode == :day
      tab.click(if is_day { "Play a weekend" } else { "Play single days" })
      players[index].occasion.mode = if is_day { :weekend } else { :day }
    }

    occasion = players[index].occasion
    hours = players[index].unsaved.get(occasion) else saved.get(occasion) else 0
    if hours > 0 and rng.below(14 - hours) == 0 {
      tab.click("Start over")
      tab.click(if occasion.mode == :day { "Back to 8 am" } else { "Friday morning" })
      players[index].unsaved[occasion] = 0
    } else {
      stay(tab, 1)
      players[index].unsaved[occasion] = hours + 1
    }

    players[index].unsaved.retain((played, count) => count != (saved.get(played) else 0))
    if has_room {
      for played, count in copy players[index].unsaved {
        saved[played] = count
        for edit player in players { _ = player.unsaved.swap_remove(played) }
      }
    }

    if has_room or not players[index].unsaved.is_empty() {
      expect says_unsaved(tab) == not has_room
    }

    for player in players {
      in_save = saved.get(player.occasion) else 0
      expect player.tab.texts(css(".clock b"))
        == [time_of(player.unsaved.get(player.occasion) else in_save)]
    }

    for played, count in saved { expect saved_hours(tab, played) == count }
  }
}
