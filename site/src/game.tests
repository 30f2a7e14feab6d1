import json
import test_tabs { css, open_blank_tab, open_tab }
import ./playing {
  choose, hand_of, look_back, open_after, open_save, save_of, shake, stay, time_shown,
}
import ./rules/clock { time_of }
import ./rules/diary { Diary }
import ./rules/helpers { damaged_save, day_after, random_moves }
import ./rules/occasion { DayNumber, single_day }

with test_tabs

test "a reload picks the day up where it was left" {
  tab = open_tab("/")
  choose(tab, "Bake an enormous soufflé")
  stay(tab, 1)
  shake(tab, "Kit")
  before = tab.texts(css(".daytime"))
  tab.reload()
  expect tab.texts(css(".daytime")) == before and tab.is_visible("You are Kit, the usher")
}

test "a link to another day leaves this one's progress alone" {
  tab = open_tab("/")
  stay(tab, 2)
  tab.visit("/?day=3")
  expect tab.is_visible("You are Kit, the usher") and time_shown(tab) == "8 am of day 3"
  stay(tab, 1)
  tab.visit("/")
  expect time_shown(tab) == "9 am of day 3"
  tab.visit("/?day=1")
  expect time_shown(tab) == "10 am of day 1"
}

test "a reload stays on its day, though another tab has played a different one" {
  (first, second) = (open_tab("/"), open_tab("/?day=3"))
  stay(first, 2)
  stay(second, 1)
  first.reload()
  expect time_shown(first) == "10 am of day 1"
}

type WayBack = reload | back | reload_and_back

test "however a page was opened and come back to, it shows the day that it did" {
  set_time_limit(120s)
  other = open_tab("/?day=4")
  stay(other, 1)
  tab = open_tab(each("/", "/?day=2", "/?day=soon", "/?from=mail"))
  shown = time_shown(tab)
  other.visit("/?day=5")
  stay(other, 1)

  way = each(WayBack.all)
  if way != :reload { tab.visit("/?day=6") }
  if way != :back { tab.reload() }
  if way != :reload { tab.back() }
  expect time_shown(tab) == shown
}

test "a day that doesn't exist, or a damaged save, opens on day 1" {
  tab = open_blank_tab()
  tab.store(:local, "diary", "not a diary")
  tab.visit("/?day={each("0", "-4", "soon", "99999999999999999999")}")
  expect time_shown(tab) == "8 am of day 1"
}

fn damage_notice() -> Text { css("[aria-live] [data-kind=error]") }

const walk_to_the_moon: Text = `{"latest":1,"entries":[`
  + `[1,{"moves":[{"start":"souffle"},{"go":"bakery"}],"best":{"happy":8,"joy":30}}],`
  + `[2,{"moves":[{"go":"moon"}]}]]}`

test "a day that can't be read starts afresh, and the other keeps its moves and its best" {
  tab = open_save(:day, walk_to_the_moon)
  expect time_shown(tab) == "9 am of day 1" and tab.is_visible("Resolves at 11 am")
  expect tab.has_text(damage_notice(), "Day 2 couldn’t be read, so it starts afresh.")
  tab.visit("/?day=2")
  expect time_shown(tab) == "8 am of day 2"
  stay(tab, 1)
  tab.reload()
  expect time_shown(tab) == "9 am of day 2" and tab.count(damage_notice()) == 0
  expect tab.stored(:local, "diary.unread") == walk_to_the_moon

  tab.visit("/?day=1")
  expect time_shown(tab) == "9 am of day 1" and tab.is_visible("Resolves at 11 am")
  stay(tab, 13)
  look_back(tab)
  expect tab.texts(css(".best")) == ["Your best before this was 8 happy, with joy +30."]
}

test "a day whose best score can't be read keeps its moves, and isn't called safe" {
  tab = open_tab("/?day=2")
  stay(tab, 14)
  look_back(tab)
  tab.click("Live it again")
  tab.click("Back to 8 am")
  stay(tab, 2)
  tab.visit("/?day=1")
  stay(tab, 5)
  sound = tab.stored(:local, "diary") else panic("nothing was saved")
  tab.store(:local, "diary", sound.replace(`"best"`, `"bxst"`), is_heard: false)
  tab.visit("/?day=2")
  expect time_shown(tab) == "10 am of day 2"
  expect tab.texts(damage_notice())
    == ["Your save was damaged. Day 2 could be read only in part, so its best score may be lost. ×"]
  tab.visit("/?day=1")
  expect time_shown(tab) == "1 pm of day 1"
}

test "if nothing can be read, the page starts afresh, says so and keeps the text" {
  text = each("not a diary", "", "[]", `{"latest":1,"entr`)
  tab = open_save(:day, text)
  expect time_shown(tab) == "8 am of day 1"
  expect tab.has_text(damage_notice(), "Your save couldn’t be read, so the game starts afresh.")
  stay(tab, 1)
  expect tab.stored(:local, "diary.unread") == text
}

test "however one day is damaged, the others outlast the next save, and the player is told" {
  damaged = damaged_save(:day, each(0..24))
  tab = open_save(:day, damaged.text)
  is_unreadable = json.try_decode<Diary>(damaged.text) is none
  shake(tab, "Barnaby")
  now = json.decode<Diary>(tab.stored(:local, "diary") else panic("nothing was saved"))
  for number, was in damaged.undamaged { expect now.entries.get(number) == was }
  expect tab.is_visible(damage_notice()) == is_unreadable
  if is_unreadable { expect tab.stored(:local, "diary.unread") == damaged.text }
}

test "damage that comes while the page is open is reported once, and kept through any press" {
  tab = open_tab("/")
  choose(tab, "Bake an enormous soufflé")
  text = `{"latest":1,"entries":[[1,{"moves":[{"start":"souffle"}]}],[2,{"moves":[7]}],`
    + `[3,{"moves":[{"go":"inn"}]}]]}`
  is_heard = each(true, false)
  tab.store(:local, "diary", text, is_heard: is_heard)
  expect tab.count(damage_notice(), showing: "Day 2 couldn’t be read")
    == if is_heard { 1 } else { 0 }
  match each(Press.all) {
    :next_move => stay(tab, 1)
    :undo => tab.click("Undo")
    :start_over => {
      tab.click("Start over")
      tab.click("Back to 8 am")
    }
  }

  expect tab.count(damage_notice(), showing: "Day 2 couldn’t be read") == 1
  expect tab.stored(:local, "diary") != text and tab.stored(:local, "diary.unread") == text
  tab.visit("/?day=3")
  expect time_shown(tab) == "9 am of day 3"
}

test "a tab that slept on a damaged save doesn't undo what was played meanwhile" {
  tab = open_save(:day, walk_to_the_moon)
  mended = walk_to_the_moon.replace("moon", "inn")
  newest = if each(true, false) { mended } else { mended.replace(`]]}`, `],[3,7]]}`) }
  tab.store(:local, "diary", newest, is_heard: false)
  stay(tab, 1)
  tab.visit("/?day=2")
  expect time_shown(tab) == "9 am of day 2"
}

test "with no room for a copy, a damaged save is left as it is, and the game goes on" {
  set_time_limit(120s)
  tab = open_blank_tab()

  // A screen's size takes the test to Chromium, which has room for 5 × 2^20 characters.
  tab.resize(1280, 1400)
  tab.store(:local, "diary", walk_to_the_moon)
  tab.store(:local, "filler", "x".repeat(5 * 1024 * 1024 - walk_to_the_moon.size - 80))
  tab.visit("/")
  stay(tab, 2)
  expect time_shown(tab) == "11 am of day 1" and tab.count(damage_notice()) == 1
  expect tab.stored(:local, "diary") == walk_to_the_moon
}

test "two tabs that opened one damaged save keep each other's progress" {
  (first, second) = (open_save(:day, walk_to_the_moon), open_tab("/?day=2"))
  stay(second, 1)
  stay(first, 1)
  for tab in [first, second] { tab.reload() }
  expect time_shown(first) == "10 am of day 1"
  expect time_shown(second) == "9 am of day 2"
}

test "two tabs share one day, and so one lucky streak" {
  (first, second) = (open_tab("/"), open_tab("/"))
  choose(first, "Bake an enormous soufflé")
  shake(second, "Prudence")
  stay(first, 1)
  for tab in [first, second] {
    expect tab.texts(css(".lucky .name")) == ["Prudence"]
    expect tab.texts(css(".bubble text")) == ["11 am", "2 in 6"]
  }
}

test "two tabs on different days keep each other's progress" {
  (first, second) = (open_tab("/"), open_tab("/?day=3"))
  choose(first, "Bake an enormous soufflé")
  stay(second, 2)
  stay(first, 1)
  choose(second, "Audition for Hamlet")
  shake(first, "Kit")
  second.click("Undo")
  expect time_shown(first) == "9 am of day 1"
  expect first.texts(css(".bubble text")) == ["11 am", "2 in 6"]
  expect time_shown(second) == "10 am of day 3" and second.count(css(".bubble")) == 0
}

test "a tab that slept through two hours catches up, and doesn't spend a third" {
  tab = open_tab("/")
  diary = `{"latest":1,"entries":[[1,{"moves":[{"go":"inn"},{"go":"inn"}]}]]}`
  tab.store(:local, "diary", diary, is_heard: false)
  choose(tab, "Stay at the Bakery")
  expect time_shown(tab) == "10 am of day 1" and tab.is_visible("Stay at the Inn")
}

fn button_for(move: Move) -> Text {
  match move {
    :start(venture) => css(".venture.{venture.name}")
    :shake(person) => hand_of(person.title)
    :go(place) => css(".destination.{place.name}")
    :sleep => css("button.onward")
    :leave_luck(person) => "Leave the luck with {person.title}"
  }
}

type Press = next_move | undo | start_over

test "a press changes the save only if the screen was up to date" (
  seed: u8,
  shown_turn: u8,
  saved_turn: u8,
  press: Press,
) {
  set_time_limit(120s)
  number = DayNumber(Int(seed) + 1)
  moves = random_moves(number)
  shown = moves[..Int(shown_turn) % moves.size]
  newest = moves[..Int(saved_turn) % moves.size]
  tab = open_after(single_day(number), shown)
  tab.store(:local, "diary", save_of(single_day(number), newest), is_heard: false)

  match press {
    :undo if tab.is_enabled("Undo") => tab.click("Undo")
    :start_over if tab.is_enabled("Start over") => {
      tab.click("Start over")
      tab.click("Back to 8 am")
    }
    else => tab.click(button_for(moves[shown.size]))
  }

  is_changed = tab.stored(:local, "diary") != save_of(single_day(number), newest)
  expect is_changed == (shown == newest)
  if not is_changed {
    expect time_shown(tab) == "{time_of(day_after(number, newest).hour())} of day {number}"
  }
}

test "a save from the first version plays on, with the same dice" {
  tab = open_blank_tab()
  moves = `[{"start":"wrestling"},{"shake":"barnaby"},{"go":"inn"}]`
  tab.store(:local, "diary", `{"latest":7,"entries":[[7,{"moves":` + moves + `}]]}`)
  tab.visit("/")
  expect time_shown(tab) == "9 am of day 7"
  stay(tab, 2)
  expect tab.texts(css(".reckoning"))
    == ["Left to the die: rolled 1, needed 5. Marisol −3, Winnie −2"]
}

test "the game goes on when the browser won't save it" {
  tab = open_tab("/")
  tab.set_storage_full(true)
  shake(tab, "Barnaby")
  stay(tab, 2)
  expect tab.is_visible("You are Barnaby, the postman") and time_shown(tab) == "10 am of day 1"
}

test "starting over in the middle of a day asks first" {
  tab = open_tab("/")
  expect tab.is_disabled("Start over")
  stay(tab, 2)
  tab.click("Start over")
  tab.click("Keep playing")
  expect time_shown(tab) == "10 am of day 1"
  tab.click("Start over")
  tab.click("Back to 8 am")
  expect time_shown(tab) == "8 am of day 1"
}

test "starting over at bedtime asks first too, since the chart would be lost" {
  tab = open_tab("/")
  stay(tab, 14)
  tab.click("Start over")
  tab.press("escape")
  expect time_shown(tab) == "10 pm of day 1"
}

test "a day can be lived again, sent to a friend, and followed by the next" {
  tab = open_tab("/")
  choose(tab, "Bake an enormous soufflé")
  stay(tab, 14)
  look_back(tab)
  expect tab.count(css(".best")) == 0
  tab.click("Live it again")
  tab.click("Back to 8 am")
  stay(tab, 14)
  look_back(tab)
  expect tab.texts(css(".best")) == ["Your best before this was 2 happy, with joy +6."]
  tab.click("Challenge a friend")
  copied = tab.copied() else ""
  expect copied.contains("0 of 8") and copied.ends_with("/?day=1")
  tab.click("On to day 2")
  expect time_shown(tab) == "8 am of day 2"
  expect tab.is_visible("You are Barnaby, the postman")
}
