// Saves that can't be read, and saved moves that the rules refuse.
import json
import random
import test_tabs { css, open_blank_tab, open_tab, wait }
import ./playing {
  Press, address_of, choose, damage_notice, go_on_to, key_of, look_back, notices, old_save,
  open_after, open_save, refused_walk, save_of, shake, stay, stored, time_at, time_shown,
  walk_to_the_moon,
}
import ./rules/chronicle { Chronicle }
import ./rules/diary { Diary }
import ./rules/helpers {
  damaged_save, hours_at, inn_friday, random_moves, random_weekend_moves, souffle_friday,
}
import ./rules/moves { Move }
import ./rules/occasion { DayNumber, Mode, Occasion, single_day, weekend }
import ./rules/tally { Score }

with test_tabs

test "a day that can't be read starts afresh, and the other keeps its moves and its best" {
  tab = open_save(:day, walk_to_the_moon)
  expect time_shown(tab) == "9 am of day 1" and tab.is_visible("Resolves at 11 am")
  expect tab.has_text(damage_notice(), "Day 2 couldn’t be read, so it starts afresh.")
  tab.visit("/?day=2")
  expect time_shown(tab) == "8 am of day 2"
  stay(tab, 1)
  tab.reload()
  expect time_shown(tab) == "9 am of day 2" and tab.count(damage_notice()) == 0
  expect tab.stored(:local, "diary.unread") == walk_to_the_moon

  tab.visit("/?day=1")
  expect time_shown(tab) == "9 am of day 1" and tab.is_visible("Resolves at 11 am")
  stay(tab, 13)
  look_back(tab)
  expect tab.texts(css(".best")) == ["Your best before this was 8 happy, with joy +30."]
}

test "a day whose best score can't be read keeps its moves, and isn't called safe" {
  tab = open_tab("/?day=2")
  stay(tab, 14)
  look_back(tab)
  tab.click("Live it again")
  tab.click("Back to 8 am")
  stay(tab, 2)
  tab.visit("/?day=1")
  stay(tab, 5)
  sound = stored(tab, "diary")
  tab.store(:local, "diary", sound.replace(`"best"`, `"bxst"`), is_heard: false)
  tab.visit("/?day=2")
  expect time_shown(tab) == "10 am of day 2"
  expect tab.texts(damage_notice())
    == ["Your save was damaged. Day 2 could be read only in part, so its best score may be lost. ×"]
  tab.visit("/?day=1")
  expect time_shown(tab) == "1 pm of day 1"
}

test "if nothing can be read, the page starts afresh, says so and keeps the text" {
  text = each("not a diary", "", "[]", `{"latest":1,"entr`)
  tab = open_save(:day, text)
  expect time_shown(tab) == "8 am of day 1"
  expect tab.has_text(damage_notice(), "Your save couldn’t be read, so the game starts afresh.")
  stay(tab, 1)
  expect tab.stored(:local, "diary.unread") == text
}

test "losing one diary leaves the other, and a move in either ends the reports" {
  (key, kept_query, kept_time) = each(
    ("diary", "?weekend=1", "10 am on Friday of weekend 1"),
    ("weekends", "?day=2", "10 am of day 2"),
  )
  tab = open_after(weekend(1), [:go(:inn)])
  tab.store(:local, "diary", old_save)
  tab.store(:local, key, "not a diary")
  tab.visit("/{kept_query}")
  expect notices(tab).contains("couldn’t be read, but the rest of the game is safe.")
  stay(tab, 1)
  expect time_at(tab, "") == kept_time and notices(tab) == ""
  expect stored(tab, "{key}.unread") == "not a diary"
}

test "when both saves are damaged, each has a notice, and one move copies and mends both" {
  days = `{"latest":2,"entries":[[2,{"moves":[{"go":"moon"}]}],[3,{"moves":[{"go":"inn"}]}]]}`
  tab = open_save(:day, days)
  tab.store(:local, "weekends", "junk", is_heard: false)
  expect time_at(tab, "?day=3") == "9 am of day 3"
  expect tab.texts(damage_notice()) == [
    "Your saved weekends couldn’t be read, but the rest of the game is safe. ×",
    "Your save was damaged, but the days that could be read are safe. "
      + "Day 2 couldn’t be read, so it starts afresh. ×",
  ]
  stay(tab, 1)
  tab.reload()
  expect time_shown(tab) == "10 am of day 3" and notices(tab) == ""
  expect stored(tab, "diary.unread") == days and stored(tab, "weekends.unread") == "junk"
  expect stored(tab, "weekends") == `{"latest":1,"entries":[]}`
}

type Arrival = before_loading | heard | while_asleep

test "however one entry is damaged, the others outlast the next save, and the player is told" {
  set_time_limit(120s)
  (mode, seed) = (each(Mode.all), each(0..24))
  arrival = if seed < 8 { each(Arrival.all) } else { Arrival.before_loading }
  (damaged, key) = (damaged_save(mode, seed), key_of(mode))
  tab = open_tab("/?{mode.name}=1")
  tab.store(:local, key, damaged.text, is_heard: arrival == :heard)
  if arrival == :before_loading { tab.reload() }
  shake(tab, "Barnaby")

  now = json.decode<Diary>(stored(tab, key))
  for number, was in damaged.undamaged { expect now.entries.get(number) == was }
  expect now.entry(1).moves == [:shake(:barnaby)]
  is_unreadable = json.try_decode<Diary>(damaged.text) is none
  expect tab.is_visible(damage_notice()) == is_unreadable
  if is_unreadable { expect stored(tab, "{key}.unread") == damaged.text }
}

test "damage that comes while the page is open is reported once, and kept through any press" {
  tab = open_tab("/")
  choose(tab, "Bake an enormous soufflé")
  text = `{"latest":1,"entries":[[1,{"moves":[{"start":"souffle"}]}],[2,{"moves":[7]}],`
    + `[3,{"moves":[{"go":"inn"}]}]]}`
  is_heard = each(true, false)
  tab.store(:local, "diary", text, is_heard: is_heard)
  expect tab.count(damage_notice(), showing: "Day 2 couldn’t be read")
    == if is_heard { 1 } else { 0 }
  match each(Press.all) {
    :next_move => stay(tab, 1)
    :undo => tab.click("Undo")
    :start_over => {
      tab.click("Start over")
      tab.click("Back to 8 am")
    }
  }

  expect tab.count(damage_notice(), showing: "Day 2 couldn’t be read") == 1
  expect tab.stored(:local, "diary") != text and tab.stored(:local, "diary.unread") == text
  tab.visit("/?day=3")
  expect time_shown(tab) == "9 am of day 3"
}

test "a tab that slept on damaged days doesn't undo what was played in them meanwhile" {
  mode = each(Mode.all)
  tab = open_save(:day, walk_to_the_moon, at: "/?{mode.name}=1")
  mended = walk_to_the_moon.replace("moon", "inn")
  newest = if each(true, false) { mended } else { mended.replace(`]]}`, `],[3,7]]}`) }
  tab.store(:local, "diary", newest, is_heard: false)
  stay(tab, 1)
  if mode == :weekend { expect stored(tab, "diary") == mended }
  expect time_at(tab, "?day=2") == "9 am of day 2"
}

test "two tabs that opened one damaged save keep each other's progress" {
  (first, second) = (open_save(:day, walk_to_the_moon), open_tab("/?day=2"))
  stay(second, 1)
  stay(first, 1)
  for tab in [first, second] { tab.reload() }
  expect time_shown(first) == "10 am of day 1"
  expect time_shown(second) == "9 am of day 2"
}

test "a move that can't be replayed is reported, until the next move keeps a copy" {
  (occasion, moves, damaged_time, next_time) = each(
    (single_day(1), souffle_friday()[..6].list(), "noon of day 1", "1 pm of day 1"),
    (
      weekend(1),
      souffle_friday() + [:sleep] + hours_at(:playhouse, 5),
      "10 pm on Friday of weekend 1",
      "8 am on Saturday of weekend 1",
    ),
  )

  // Odile can't leave her soufflé, so the rules refuse a walk in her first hour.
  damaged = save_of(occasion, [moves[0], Move.go(:inn)] + moves[2..].list())
  tab = open_save(occasion.mode, damaged, at: address_of(occasion))
  wait(1m)
  notice = "{occasion.mode.title} 1 was damaged, and some of its moves couldn’t be replayed."
  expect time_shown(tab) == damaged_time and notices(tab).contains(notice)
  if occasion.mode == :day { stay(tab, 1) } else { go_on_to(tab, "Saturday") }
  expect notices(tab).contains(notice)
  tab.reload()
  expect time_shown(tab) == next_time and notices(tab) == ""
  expect stored(tab, "{key_of(occasion.mode)}.unread") == damaged
}

test "a weekend with a refused move and a damaged score has a notice for each" {
  damaged = `{"latest":1,"entries":[[1,{"moves":[{"start":"souffle"},{"go":"inn"},{"go":"bakery"}],`
    + `"bxst":{"happy":7,"joy":6},"weekend":1}]]}`
  tab = open_save(:weekend, damaged, at: "/?weekend=1")
  (of_moves, of_score) = ("some of its moves couldn’t be replayed", "its best score may be lost")
  expect time_shown(tab) == "9 am on Friday of weekend 1" and tab.count(damage_notice()) == 2
  expect notices(tab).contains(of_moves) and notices(tab).contains(of_score)
  tab.click("OK")
  expect not notices(tab).contains(of_moves) and notices(tab).contains(of_score)
  stay(tab, 1)
  tab.reload()
  expect time_shown(tab) == "10 am on Friday of weekend 1" and notices(tab) == ""
  expect stored(tab, "weekends.unread") == damaged
  expect stored(tab, "weekends")
    == save_of(weekend(1), [:start(:souffle), :go(:bakery), :go(:bakery)])
}

test "refused moves outlast a move elsewhere, and each opening has one notice until they're mended" {
  tab = open_blank_tab()
  tab.store(:local, "diary", refused_walk)
  tab.visit("/?day=2")
  stay(tab, 1)
  expect notices(tab) == "" and tab.stored(:local, "diary.unread") is none
  tab.visit("/?day=1")
  for is_dismissed in [false, true] {
    if is_dismissed { tab.click("Dismiss") }
    expect (notices(tab) == "") == is_dismissed
    tab.click("Play a weekend")
    tab.back()
    expect notices(tab).count("Day 1 was damaged") == 1
  }
}

test "a refused move doesn't keep the last kindness from being taken back" {
  tab = open_after(weekend(1), inn_friday() + [:leave_luck(:prudence), :go(:inn)])
  tab.click("Undo")
  expect tab.is_visible("Leave the luck with Prudence")
}

type Opening = load | link | heard_while_open

test "whatever a saved move turns into, the page says just when some are left out, and only once" {
  set_time_limit(120s)
  (mode, seed) = (each(Mode.all), each(1..=12))
  occasion = Occasion { mode, number: DayNumber(seed) }
  var rng = random.new(seed)
  var moves = if mode == :day { random_moves(seed) } else { random_weekend_moves(seed) }
  moves.truncate(rng.between(1, moves.size))
  if seed % 4 != 0 {
    moves[rng.below(moves.size)] = rng.choice(random_weekend_moves(6)) else :sleep
  }

  var chronicle = Chronicle(occasion), is_damaged = false
  for move in moves {
    if not chronicle.make(move) { is_damaged = true }
  }

  best = Score { happy: 24, joy: 99 }
  text = save_of(occasion, moves, best: best)
  opening = Opening.all[seed % 3]
  other_mode = if mode == :day { "weekend" } else { "day" }
  tab = open_tab("/?{if opening == :link { other_mode } else { mode.name }}={seed}")
  tab.store(:local, key_of(occasion.mode), text)
  match opening {
    :load => tab.reload()
    :link => tab.click(if mode == :day { "Play single days" } else { "Play a weekend" })
    :heard_while_open => {}
  }

  expect notices(tab).count("{mode.title} {seed} was damaged") == if is_damaged { 1 } else { 0 }
  expect (notices(tab) != "") == is_damaged
  if chronicle.today().is_over() or (rng.below(3) == 0 and tab.is_enabled("Start over")) {
    tab.click("Start over")
    tab.click(if mode == :day { "Back to 8 am" } else { "This morning" })
  } else if tab.is_enabled("Undo") {
    tab.click("Undo")
  } else {
    stay(tab, 1)
  }

  shown = tab.texts(css(".clock, .daytime"))
  tab.reload()
  expect tab.texts(css(".clock, .daytime")) == shown and notices(tab) == ""
  expect tab.stored(:local, "{key_of(occasion.mode)}.unread")
    == if is_damaged { some(text) } else { none }
  expect json.decode<Diary>(stored(tab, key_of(occasion.mode))).entry(occasion.number).best == best
}
