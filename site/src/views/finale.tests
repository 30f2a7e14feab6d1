import test_tabs { BrowserTab, css }
import ../playing { go_on_to, joys_shown, look_back, open_after, stay, time_shown }
import ../rules/helpers {
  idle_to_the_end, kind_saturday_weekend, random_weekend_moves, republic_friday,
  through_idle_sunday,
}
import ../rules/moves { Move }
import ../rules/occasion { weekend }
import ../rules/town { Place }

with test_tabs

fn odiles_weekend() -> BrowserTab {
  tab = open_after(weekend(1), through_idle_sunday())
  look_back(tab)
  tab
}

test "Sunday ends with the weekend's score, and a challenge that links to it" {
  tab = odiles_weekend()
  expect tab.is_focused(css("h2", text: "A long weekend, and for most a very long one"))
  expect tab.texts(css(".summary")) == [
    "7 of 24 bedtimes were happy (2, 3 and 2), and the town’s joy on Sunday night is +6. "
      + "It took 0 handshakes and 2 ventures, with 0 left to the die.",
  ]
  expect tab.count(css(".best")) == 0
  tab.click("Challenge a friend")
  copied = tab.copied() else ""
  expect copied.contains(" 7 of 24") and copied.ends_with("/?weekend=1")
  tab.click("On to weekend 4")
  expect time_shown(tab) == "8 am on Friday of weekend 4"
}

test "each day's own chart can be opened from the verdict" {
  tab = odiles_weekend()
  tab.click(css("[role=tab]", text: "Friday"))
  expect tab.texts(css(".caption")) == ["soufflé"] and tab.count(css(".waking")) == 0
  tab.click(css("[role=tab]", text: "Saturday"))
  expect tab.texts(css(".caption")) == ["gingerbread boat"]
    and tab.is_visible("Prudence woke with +1.")
  expect tab.has_text(css(".headline"), "3 of 8 went to bed happy, and the town’s joy is +14.")
  tab.click(css("[role=tab]", text: "Sunday"))
  expect tab.count(css(".life")) == 8 and tab.count(css(".caption")) == 0
}

test "the luck's travels and everyone's joy are told in words" {
  tab = open_after(weekend(1), republic_friday() + idle_to_the_end())
  look_back(tab)
  expect tab.texts(css(".travels p")) == [
    "Friday. Odile woke with it. It passed to Prudence at 8 am and to Kit at 10 am. Kit took it to bed.",
    "Saturday. Kit woke with it, and kept it all day.",
    "Sunday. Kit woke with it, and kept it all day.",
  ]
  expect tab.texts(css(".epilogue.prudence p"))[..2]
    == ["Friday: woke with 0, ended on +12.", "Saturday: woke with +6, ended on +12."]
  expect tab.texts(css(".epilogue.kit small")) == ["lucky for 40 hours"]
}

test "a weekend that's lived again shows the best before it, once it's over" {
  set_time_limit(120s)
  tab = odiles_weekend()
  tab.click("Live it again")
  tab.click("This morning")
  tab.click("Start over")
  tab.click("Friday morning")
  for weekday in ["Saturday", "Sunday"] {
    stay(tab, 14)
    go_on_to(tab, weekday)
  }

  stay(tab, 14)
  look_back(tab)
  expect tab.texts(css(".summary"))[0].starts_with("0 of 24 bedtimes")
  expect tab.texts(css(".best")) == ["Your best before this was 7 happy, with joy +6."]
}

test "a weekend that was saved with moves that the rules refuse still reaches its verdict" {
  // The holder can always go to one of the five places, so these are sure to finish a day.
  day = List.filled_by(14 * 5, index => Move.go(Place.all[index % 5])) + [Move.sleep]
  tab = open_after(weekend(1), random_weekend_moves(each(2..=5)) + day + day + day)
  look_back(tab)
  expect tab.count(css(".fortune")) == 8
}

test "luck that's left on Saturday night is a handshake in the verdict, and no hour of luck" {
  tab = open_after(weekend(1), kind_saturday_weekend())
  expect joys_shown(tab) == "0 −1 −2 0 +1 0 0 0"
  expect tab.texts(css(".bedtime button")) == ["See how the lives crossed"]
  look_back(tab)
  expect tab.texts(css(".summary"))[0].starts_with(
    "1 of 24 bedtimes were happy (0, 0 and 1), and the town’s joy on Sunday night is −2. "
      + "It took 2 handshakes and"
  )
  expect tab.texts(css(".travels p")) == [
    "Friday. Odile woke with it, and kept it all day.",
    "Saturday. Odile woke with it. It passed to Barnaby at 8 am and to Odile at 10 pm. Odile took it to bed.",
    "Sunday. Odile woke with it, and kept it all day.",
  ]
  expect tab.texts(css(".epilogue small"))[..2] == ["lucky for 28 hours", "lucky for 14 hours"]
  tab.click(css("[role=tab]", text: "Saturday"))
  expect tab.has_text(css(".headline"), "It took 2 handshakes")
    and tab.count(css(".handshake")) == 2
}
