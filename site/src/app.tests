import test_tabs { BrowserTab, css, open_tab }
import ./playing {
  choose, go_on_to, joys_shown, leave_souffle_for, look_back, open_after, play_busy_day, shake,
  stay, time_shown, walk,
}
import ./rules/occasion { DayNumber, single_day, weekend }
import ./rules/helpers { day_after, inn_friday, random_moves, souffle_friday, through_idle_sunday }
import ./rules/town { Person }
import ./rules/day { Day }

with test_tabs

test "the day opens with eight people in town, and one of them lucky" {
  tab = open_tab("/")
  expect tab.count(css(".resident")) == 8
  expect tab.texts(css(".resident.lucky .name")) == ["Odile"]
}

test "the day that README.md walks through plays as it's told" {
  tab = open_tab("/?day=1")
  leave_souffle_for(tab, "Barnaby")
  walk(tab, "Inn")
  expect tab.has_text(css(".destination.bakery"), "Last chance for Odile’s soufflé")
  walk(tab, "Bakery")
  shake(tab, "Odile")
  stay(tab, 1)
  expect time_shown(tab) == "11 am of day 1"
  expect tab.texts(css(".reckoning")) == ["Saved by the luck. Odile +4, Prudence +2"]
  stay(tab, 11)
  look_back(tab)
  expect tab.texts(css(".verdict h2")) == ["It depends whom you ask"]
  expect tab.texts(css(".summary")) == [
    "4 of 8 went to bed happy, and the town’s joy is +6. "
      + "It took 2 handshakes and 4 ventures, with 3 left to the die.",
  ]
  expect tab.texts(css(".epilogue small"))[..2] == ["lucky for 12 hours", "lucky for 2 hours"]
}

test "no tooltip is out of the keyboard's reach, unless the page says the same elsewhere" {
  // The map's tips repeat the buttons, a nerve's repeats How to play, and the chart's repeat the
  // epilogues or what's drawn.
  out_of_reach = css("[data-tip]:not(button, button *, .town *, .nerve, .weave *)")
  tab = open_tab("/")
  expect tab.count(out_of_reach) == 0
  play_busy_day(tab)
  expect tab.count(out_of_reach) == 0
  look_back(tab)
  expect tab.count(out_of_reach) == 0 and tab.count(css("[data-tip]")) > 0
}

fn gus_to_the_rescue() -> BrowserTab {
  tab = open_tab("/")
  leave_souffle_for(tab, "Barnaby")
  walk(tab, "Inn")
  choose(tab, "Deliver a letter lost in 1974")
  shake(tab, "Gus")
  walk(tab, "Bakery")
  tab
}

test "a screen reader hears that Odile needs the luck now" {
  expect gus_to_the_rescue().name_of(css(".hand", showing: "Odile"))
    == "Shake hands with Odile: needs it now!"
}

test "a busy person's card says where they are" {
  expect gus_to_the_rescue().has_text(css(".townsperson.barnaby"), "at the Inn")
}

// Returns a day that was played at random for some turns, and a tab that shows it.
fn open_turn(number: DayNumber, turns: Int) -> (Day, BrowserTab) {
  var moves = random_moves(number)
  moves.truncate(turns)
  (day_after(number, moves), open_after(single_day(number), moves))
}

test "a screen reader hears every line that's written on a choice" {
  (_, tab) = open_turn(each(1, 8, 107), each(0, 4, 8, 12))
  for kind in ["venture", "hand", "destination"] {
    var heard = 0
    for nth in 1..=8 {
      button = ".{kind}:nth-of-type({nth})"
      for line in tab.texts(css("{button} .lines > *")) {
        expect tab.name_of(css(button)).contains(line)
        heard += 1
      }
    }

    expect heard == tab.count(css(".{kind} .lines > *"))
  }
}

test "every card says where its person is now, from dawn until bedtime" {
  (day, tab) = open_turn(each(1, 8, 107), each(0, 4, 8, 12, 99))
  for person in Person.all {
    expect tab.has_text(
      css(".townsperson.{person.name}"),
      "Now at the {day.place_of(person).title}",
    )
  }
}

test "Friday's chart leads to a Saturday that remembers it" {
  tab = open_tab("/?weekend=1")
  choose(tab, "Bake an enormous soufflé")
  stay(tab, 13)
  expect tab.texts(css(".weekend-scores li"))
    == ["Friday today", "Saturday to come", "Sunday to come", "0 of 24 in all"]
  stay(tab, 1)
  go_on_to(tab, "Saturday")
  expect time_shown(tab) == "8 am on Saturday of weekend 1" and tab.is_disabled("Undo")
  expect tab.texts(css(".weekend-scores li"))
    == ["Friday 2 happy", "Saturday today", "Sunday to come", "2 of 24 in all"]
  expect tab.is_visible("You are Odile, the baker")
  expect tab.is_visible("At the Playhouse · nerve 1, plus 1 from the luck")
  expect tab.texts(css(".joy"))[..4] == ["joy +2", "joy 0", "joy 0", "joy +1"]
  expect tab.texts(css(".souffle .standing")) == ["Walk to the Bakery to start it"]
}

test "on Sunday, both of the boat's cards say that it was done on Saturday" {
  tab = open_after(weekend(1), souffle_friday() + [:sleep])
  walk(tab, "Harbor")
  choose(tab, "Launch a gingerbread boat")
  stay(tab, 13)
  go_on_to(tab, "Sunday")
  expect tab.texts(css(".weekend-scores li"))
    == ["Friday 2 happy", "Saturday 3 happy", "Sunday today", "5 of 24 in all"]
  expect joys_shown(tab) == "+5 0 0 0 0 0 0 +1"
  expect tab.texts(css(".odile .nerve")) == ["nerve 2"]
  walk(tab, "Harbor")
  done = "Done on Saturday, and once a weekend is enough"
  expect tab.texts(css(".gingerbread .standing")) == [done]
    and tab.is_disabled(css(".venture.gingerbread"))
  expect tab.name_of(css(".odile .token:last-child")).ends_with("{done}.")
  expect tab.count(css(".token.done")) == 1
}

test "every screen fits a phone" {
  set_time_limit(120s)
  tab = open_tab("/")
  tab.resize(360, 740)
  expect not tab.overflows_horizontally(css("html"))
  play_busy_day(tab)
  expect not tab.overflows_horizontally(css("html"))
  look_back(tab)
  expect not tab.overflows_horizontally(css("html"))
}

test "on a phone, each new hour brings the map back into view" {
  tab = open_tab("/")
  tab.resize(360, 740)
  walk(tab, "Harbor")
  expect tab.bounding_box(css(".town")).y > 0.0
}

test "clicking at random breaks nothing" {
  set_time_limit(120s)
  tab = open_tab("/?day={each(1..=4)}")
  tab.run_random_steps(120)
}

test "clicking at random breaks nothing on a Friday night, or at the end of a weekend" {
  set_time_limit(120s)
  tab = open_after(weekend(1), each(souffle_friday(), through_idle_sunday()))
  look_back(tab)
  tab.run_random_steps(60)
}

test "clicking at random breaks nothing once the luck has been left" {
  set_time_limit(120s)
  tab = open_after(weekend(1), inn_friday() + [:leave_luck(:prudence)])
  tab.run_random_steps(40)
}
