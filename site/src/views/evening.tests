import json
import test_tabs { css, open_tab }
import ../playing {
  go_on_to, joys_shown, leave_souffle_for, look_back, open_after, open_save, play_busy_day, stay,
}
import ../rules/diary { Diary, Entry }
import ../rules/helpers { inn_friday, random_moves, through_boat_saturday }
import ../rules/moves { Move }
import ../rules/occasion { single_day, weekend }
import ../rules/tally { Score }
import ../rules/town { Place }

with test_tabs

test "the evening adds up a busy day" {
  tab = open_tab("/")
  play_busy_day(tab)
  expect tab.is_visible("Barnaby takes the luck to bed") and tab.count(css(".choice")) == 0
  look_back(tab)
  expect tab.is_focused(css("h2", text: "A fine day, for most"))
  expect tab.texts(css(".summary")) == [
    "6 of 8 went to bed happy, and the town’s joy is +39. "
      + "It took 11 handshakes and 13 ventures, with 8 left to the die.",
  ]
  expect joys_shown(tab) == "+15 +15 −2 +3 +1 0 +6 +1"
  expect tab.texts(css(".epilogue.kit b")) == ["noon, +2", "6 pm, −3", "7 pm, −1"]
  expect tab.texts(css(".epilogue small"))[..4]
    == ["lucky for 4 hours", "lucky for 3 hours", "lucky for 1 hour", "never had an hour of luck"]
}

test "a friend's epilogue says that they were sheltered, and the owner's that they paid" {
  tab = open_tab("/")
  leave_souffle_for(tab, "Prudence")
  stay(tab, 14)
  look_back(tab)
  expect tab.has_text(css(".summary"), "1 of 8 went to bed happy, and the town’s joy is 0.")
  expect tab.texts(css(".epilogue.prudence p")) == [
    "11 am, sheltered Odile’s soufflé sinks with a long sigh. "
      + "Prudence had already called the press. But Prudence is sheltered by the luck.",
  ]
  expect tab.texts(css(".epilogue .flopped")) == ["11 am, −3"]
}

test "a day that was saved before there was shelter replays with it, and keeps its best score" {
  moves = [Move.start(:souffle), Move.shake(:prudence)] + List.filled(14, Move.go(:bakery))
  tab = open_after(single_day(1), moves, best: Score { happy: 1, joy: -2 })
  look_back(tab)
  expect tab.has_text(css(".summary"), "the town’s joy is 0.")
  expect tab.texts(css(".best")) == ["Your best before this was 1 happy, with joy −2."]
}

test "a day on which nothing was tried still has a chart" {
  tab = open_tab("/")
  stay(tab, 14)
  look_back(tab)
  expect tab.is_visible("The town has agreed never to mention today")
  expect tab.is_visible("It was a day like any other for the mayor.")
  expect tab.count(css(".life")) == 8 and tab.count(css(".span")) == 0
}

test "a damaged best score doesn't keep the chart from showing" {
  best = Score { happy: 0, joy: Int.min_value() }
  tab = open_after(single_day(1), random_moves(1), best: best)
  look_back(tab)
  expect tab.count(css(".life")) == 8
}

test "any save that can be read has a chart at 10 pm" (entry: Entry) {
  set_time_limit(120s)

  // The holder can always go to one of the five places, so these are sure to finish the day.
  walks = List.filled_by(14 * 5, index => Move.go(Place.all[index % 5]))
  var diary = Diary {}
  diary.entries[1] = Entry { ..entry, moves: entry.moves + walks }
  tab = open_save(:day, json.encode(diary))
  look_back(tab)
  expect tab.count(css(".life")) == 8 and tab.is_visible(css(".best")) == (entry.best is not none)
}

test "an epilogue gives the joy that its person woke with, so that its numbers add up" {
  tab = open_after(weekend(1), through_boat_saturday())
  look_back(tab)
  expect tab.texts(css(".waking")) == ["Odile woke with +2.", "Prudence woke with +1."]
  expect tab.texts(css(".epilogue b")) == ["1 pm, +8", "1 pm, +3"]
  expect joys_shown(tab) == "+10 0 0 +1 0 0 0 +3"
}

test "Saturday's epilogues tell Friday's holders from those who never had the luck" {
  tab = open_after(weekend(1), inn_friday())
  tab.click("Leave the luck with Prudence")
  go_on_to(tab, "Saturday")
  stay(tab, 14)
  expect joys_shown(tab) == "−1 −1 +2 −1 +1 0 −3 0"
    and tab.is_visible("Leave the luck with Marisol")
  look_back(tab)
  (not_today, not_ever) = ("no hour of luck today", "never had an hour of luck")
  expect tab.texts(css(".epilogue small")) == [
    not_today,
    not_today,
    not_ever,
    "lucky for 14 hours",
    not_ever,
    not_ever,
    not_ever,
    not_ever,
  ]
}
