// Several tabs that share a save, and tabs that have slept through another's moves.
import test_tabs { css, open_tab }
import ./playing {
  Press, choose, go_on_to, hand_of, look_back, open_after, save_of, shake, stay, stored, time_shown,
}
import ./rules/clock { time_of }
import ./rules/helpers { day_after, random_moves, souffle_friday, through_boat_saturday }
import ./rules/moves { Move }
import ./rules/occasion { DayNumber, single_day, weekend }

with test_tabs

test "two tabs share one day, and so one lucky streak" {
  (first, second) = (open_tab("/"), open_tab("/"))
  choose(first, "Bake an enormous soufflé")
  shake(second, "Prudence")
  stay(first, 1)
  for tab in [first, second] {
    expect tab.texts(css(".lucky .name")) == ["Prudence"]
    expect tab.texts(css(".bubble text")) == ["11 am", "2 in 6"]
  }
}

test "two tabs on one weekend wake up together" {
  (first, second) = (open_after(weekend(1), souffle_friday()), open_tab("/?weekend=1"))
  look_back(second)
  go_on_to(first, "Saturday")
  expect time_shown(second) == "8 am on Saturday of weekend 1" and second.count(css(".chart")) == 0
}

test "two tabs on different days keep each other's progress" {
  (first, second) = (open_tab("/"), open_tab("/?day=3"))
  choose(first, "Bake an enormous soufflé")
  stay(second, 2)
  stay(first, 1)
  choose(second, "Audition for Hamlet")
  shake(first, "Kit")
  second.click("Undo")
  expect time_shown(first) == "9 am of day 1"
  expect first.texts(css(".bubble text")) == ["11 am", "2 in 6"]
  expect time_shown(second) == "10 am of day 3" and second.count(css(".bubble")) == 0
}

test "tabs on a day, on its weekend and on another weekend keep each other's progress" {
  (day, first, second) = (open_tab("/?day=1"), open_tab("/?weekend=1"), open_tab("/?weekend=2"))
  for tab in [day, first, second, first, day, second] { stay(tab, 1) }
  first.click("Start over")
  first.click("Friday morning")
  stay(second, 1)
  for tab in [day, first, second] { tab.reload() }
  expect [day, first, second].map(time_shown)
    == ["10 am of day 1", "8 am on Friday of weekend 1", "11 am on Friday of weekend 2"]
}

test "a tab that slept through two hours catches up, and doesn't spend a third" {
  tab = open_tab("/")
  diary = `{"latest":1,"entries":[[1,{"moves":[{"go":"inn"},{"go":"inn"}]}]]}`
  tab.store(:local, "diary", diary, is_heard: false)
  choose(tab, "Stay at the Bakery")
  expect time_shown(tab) == "10 am of day 1" and tab.is_visible("Stay at the Inn")
}

test "a tab that slept through Saturday catches up, and doesn't skip its chart" {
  tab = open_after(weekend(1), souffle_friday())
  look_back(tab)
  newest = save_of(weekend(1), through_boat_saturday())
  tab.store(:local, "weekends", newest, is_heard: false)
  tab.click("On to Saturday")
  expect time_shown(tab) == "10 pm on Saturday of weekend 1" and stored(tab, "weekends") == newest
}

fn button_for(move: Move) -> Text {
  match move {
    :start(venture) => css(".venture.{venture.name}")
    :shake(person) => hand_of(person.title)
    :go(place) => css(".destination.{place.name}")
    :sleep => css("button.onward")
    :leave_luck(person) => "Leave the luck with {person.title}"
  }
}

test "a press changes the save only if the screen was up to date" (
  seed: u8,
  shown_turn: u8,
  saved_turn: u8,
  press: Press,
) {
  set_time_limit(120s)
  number = DayNumber(Int(seed) + 1)
  moves = random_moves(number)
  shown = moves[..Int(shown_turn) % moves.size]
  newest = moves[..Int(saved_turn) % moves.size]
  tab = open_after(single_day(number), shown)
  tab.store(:local, "diary", save_of(single_day(number), newest), is_heard: false)

  match press {
    :undo if tab.is_enabled("Undo") => tab.click("Undo")
    :start_over if tab.is_enabled("Start over") => {
      tab.click("Start over")
      tab.click("Back to 8 am")
    }
    else => tab.click(button_for(moves[shown.size]))
  }

  is_changed = tab.stored(:local, "diary") != save_of(single_day(number), newest)
  expect is_changed == (shown == newest)
  if not is_changed {
    expect time_shown(tab) == "{time_of(day_after(number, newest).hour())} of day {number}"
  }
}
