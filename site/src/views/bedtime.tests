import json
import test_tabs { BrowserTab, css, open_tab }
import ../playing {
  address_of, go_on_to, joys_shown, look_back, open_after, open_save, save_of, shake, stay,
  time_shown, walk,
}
import ../rules/diary { Diary, Entry }
import ../rules/helpers {
  hours_at, idle_day, idle_to_the_end, inn_friday, late_souffle_friday, random_moves,
  random_weekend_moves, souffle_friday,
}
import ../rules/moves { Move }
import ../rules/occasion { DayNumber, Mode, Occasion, days_after, single_day, weekend }
import ../rules/replays { replay }

with test_tabs

const offer: Text = "Leave the luck with Prudence"
const look_back_button: Text = "See how the lives crossed"

fn bedtime_buttons(tab: BrowserTab) -> List<Text> { tab.texts(css(".bedtime button")) }

fn expect_luck_in_bed_with(tab: BrowserTab, name: Str) {
  expect tab.is_visible("{name} takes the luck to bed")
  expect tab.texts(css(".townsperson.holder strong")) == [name]
  expect tab.count(css(".resident.lucky")) == 1
  expect tab.is_visible(css(".resident.lucky.{name.lower_ascii()} .held"))
}

test "Barnaby leaves the luck with Prudence, who takes it to bed and wakes with it" {
  tab = open_tab("/?weekend=1")
  shake(tab, "Barnaby")
  walk(tab, "Inn")
  stay(tab, 13)
  expect joys_shown(tab) == "−1 +1 0 −2 0 0 0 0"
  expect bedtime_buttons(tab) == [look_back_button, offer]
  tab.click(offer)
  expect_luck_in_bed_with(tab, "Prudence")
  expect bedtime_buttons(tab) == [look_back_button, "Undo"]
  before = tab.screen()
  tab.reload()
  expect tab.screen() == before

  look_back(tab)
  expect tab.texts(css(".summary"))[0]
    .starts_with("1 of 8 went to bed happy, and the town’s joy is −2. It took 2 handshakes and")
  expect tab.texts(css(".epilogue.barnaby small, .epilogue.prudence small"))
    == ["lucky for 14 hours", "never had an hour of luck"]

  tab.click("On to Saturday")
  expect tab.is_visible("You are Prudence, the mayor") and tab.is_visible("Stay at the Green")
  expect tab.texts(css(".prudence .joy")) == ["joy −1"] and tab.is_disabled("Undo")
  expect tab.texts(css(".gossip")) == [
    "Odile is off to the Bakery for the new bun. Barnaby is off to the Inn for the late delivery.",
  ]
  stay(tab, 1)
  tab.click("Start over")
  tab.click("This morning")
  expect time_shown(tab) == "8 am on Saturday of weekend 1"
  expect tab.is_visible("You are Prudence, the mayor")
}

test "Undo takes the luck back, even after a look at the chart, and the offer can then be ignored" {
  tab = open_after(weekend(1), inn_friday())
  tab.click(offer)
  if each(false, true) {
    look_back(tab)
    tab.click("Back to bedtime")
  }

  tab.click("Undo")
  expect_luck_in_bed_with(tab, "Barnaby")
  expect bedtime_buttons(tab) == [look_back_button, offer]
  look_back(tab)
  expect tab.has_text(css(".summary"), "It took 1 handshake and")
  tab.click("On to Saturday")
  expect tab.is_visible("You are Barnaby, the postman") and tab.is_visible("Stay at the Playhouse")
  expect tab.texts(css(".gossip")) == ["Odile is off to the Bakery for the new bun."]
}

test "the offer can still be taken after a look at the chart" {
  tab = open_after(weekend(1), inn_friday())
  look_back(tab)
  tab.click("Back to bedtime")
  tab.click(offer)
  go_on_to(tab, "Saturday")
  expect tab.is_visible("You are Prudence, the mayor") and tab.is_visible("Stay at the Green")
  expect tab.texts(css(".prudence .joy")) == ["joy −1"]
}

test "a link from another weekend's closing chart leads to the bedtime screen, and its offer" {
  var diary = Diary {}
  diary.entries[1] = Entry { moves: inn_friday(), weekend: 1 }
  diary.entries[999_997] = Entry { moves: idle_day() + idle_to_the_end(), weekend: 999_997 }
  tab = open_save(:weekend, json.encode(diary), at: "/?weekend=999997")
  look_back(tab)
  tab.click("On to weekend 1")
  expect bedtime_buttons(tab) == [look_back_button, offer]
}

// Returns each way that the occasion stands at 10 pm, as it's played at random to its end.
fn random_bedtimes(occasion: Occasion) -> List<Entry> {
  number = occasion.number
  if occasion.mode == :day { return [Entry { moves: random_moves(number) }] }
  moves = random_weekend_moves(number)
  List
    .filled_by(moves.size + 1, size => Entry { moves: moves[..size].list(), weekend: number })
    .filter(entry => replay(occasion, entry.moves).today().is_over())
}

// It ends on the chart.
fn expect_bedtime_and_a_way_back_to_any_choice(tab: BrowserTab) {
  buttons = bedtime_buttons(tab)
  expect buttons.first() == look_back_button
  look_back(tab)
  expect tab.is_visible("Back to bedtime") == (buttons.size > 1)
  if buttons.size == 1 { return }
  tab.click("Back to bedtime")
  expect bedtime_buttons(tab) == buttons
  look_back(tab)
}

test "every way to a day at 10 pm shows its bedtime, and its chart leads back to any choice there" {
  set_time_limit(120s)
  first = Occasion { mode: each(Mode.all), number: DayNumber(each(1..=4)) }
  next = Occasion { ..first, number: days_after(first.number, first.mode.days) }
  var diary = Diary {}
  diary.entries[first.number] = random_bedtimes(first).last() else panic("it has an end")
  diary.entries[next.number] = each(random_bedtimes(next))
  tab = open_save(first.mode, json.encode(diary), at: address_of(first))
  expect_bedtime_and_a_way_back_to_any_choice(tab)
  tab.click("On to {next.mode.name} {next.number}")
  expect_bedtime_and_a_way_back_to_any_choice(tab)
  tab.back()
  expect_bedtime_and_a_way_back_to_any_choice(tab)
  tab.forward()
  expect_bedtime_and_a_way_back_to_any_choice(tab)
}

test "a soufflé that flopped at 10 pm has still flopped once Odile has the luck" {
  tab = open_after(weekend(1), late_souffle_friday())
  news = tab.texts(css(".news"))
  tab.click("Leave the luck with Odile")
  expect tab.texts(css(".news")) == news and tab.count(css(".outcome.flopped")) == 1
  expect joys_shown(tab) == "−3 0 0 −2 0 0 0 0"
  go_on_to(tab, "Saturday")
  expect tab.is_visible("You are Odile, the baker")
  expect tab.texts(css(".odile .joy, .odile .nerve")) == ["joy −1", "nerve 0"]
}

test "a friend who's left the luck after a flop at 10 pm wasn't sheltered from it" {
  tab = open_after(weekend(1), hours_at(:inn, 8) + [:shake(:gus)] + hours_at(:inn, 6))
  tab.click(offer)
  expect joys_shown(tab) == "−1 +1 0 −2 0 0 0 0"
  expect tab.has_text(css(".news"), "Odile −3, Prudence −2")
  expect not tab.has_text(css(".news"), "sheltered")
  look_back(tab)
  expect tab.count(css(".shelter, .sheltered")) == 0
  expect tab.texts(css(".ripple.flopped text")) == ["−2"]
}

test "of two who are as glum as each other, the first card is named, and only once" {
  tab = open_after(
    weekend(3),
    [Move.shake(:odile), Move.go(:inn), Move.shake(:gus)] + hours_at(:inn, 13),
  )
  expect joys_shown(tab) == "−2 +1 −1 −2 0 0 0 0"
  tab.click("Leave the luck with Odile")
  expect bedtime_buttons(tab) == [look_back_button, "Undo"]
  go_on_to(tab, "Saturday")
  expect tab.is_visible("You are Odile, the baker") and tab.is_visible("Stay at the Bakery")
  expect tab.texts(css(".odile .joy")) == ["joy −1"]
}

test "there's no offer if nobody is glum, the holder is the glummest, or the glum are elsewhere" {
  as_barnaby = [Move.shake(:barnaby)] + hours_at(:bakery, 12)
  (moves, joys) = each(
    (souffle_friday(), "+4 0 0 +2 0 0 0 0"),
    (as_barnaby + [:shake(:prudence)] + hours_at(:bakery, 2), "−1 +1 0 −2 0 0 0 0"),
    (as_barnaby + hours_at(:bakery, 2), "−1 +1 0 −2 0 0 0 0"),
  )
  tab = open_after(weekend(1), moves)
  expect joys_shown(tab) == joys and bedtime_buttons(tab) == [look_back_button]
  look_back(tab)
  expect not tab.is_visible("Back to bedtime")
}

test "a single day has no offer" {
  tab = open_after(single_day(1), inn_friday())
  expect joys_shown(tab) == "−1 +1 0 −2 0 0 0 0" and bedtime_buttons(tab) == [look_back_button]
}

test "neither a click on the map nor a handshake in an old save leaves the luck" {
  tab = open_after(weekend(1), inn_friday() + [:shake(:prudence)])
  tab.click(css(".resident.prudence"))
  expect_luck_in_bed_with(tab, "Barnaby")
  expect bedtime_buttons(tab) == [look_back_button, offer]
}

test "two tabs share the offer, and one that slept into Saturday can't take it or undo it" {
  (first, second) = (open_after(weekend(1), inn_friday()), open_tab("/?weekend=1"))
  second.click(offer)
  expect_luck_in_bed_with(first, "Prudence")
  press = each(offer, "Undo")
  if press == offer { first.click("Undo") }
  second.close()

  saturday = save_of(weekend(1), inn_friday() + [:sleep, :shake(:kit)])
  first.store(:local, "weekends", saturday, is_heard: false)
  first.click(press)
  expect first.stored(:local, "weekends") == saturday
  expect time_shown(first) == "8 am on Saturday of weekend 1"
}

test "the offer can be taken and undone by keyboard" {
  tab = open_after(weekend(1), inn_friday())
  expect tab.is_focused(look_back_button)
  for key in ["tab", "enter"] { tab.press(key) }
  expect tab.is_focused(css("h2", text: "Prudence takes the luck to bed"))
  for key in ["tab", "tab", "enter"] { tab.press(key) }
  expect tab.is_focused(css("h2", text: "Barnaby takes the luck to bed"))
}

test "the offer fits a phone, and a double click takes it just once" {
  set_time_limit(120s)
  tab = open_after(weekend(1), inn_friday())
  tab.resize(320, 740)
  expect not tab.overflows_horizontally(css("html"))
  expect not tab.overflows_horizontally(css(".bedtime"))
  tab.double_click(offer)
  expect_luck_in_bed_with(tab, "Prudence")
  expect not tab.overflows_horizontally(css("html"))
}
