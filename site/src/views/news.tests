import test_tabs { css, open_tab }
import ../playing { choose, leave_souffle_for, open_after, shake, stay }
import ../rules/helpers { hours_at, republic_friday, souffle_friday }
import ../rules/moves { Move }
import ../rules/occasion { weekend }

with test_tabs

test "staying with the soufflé is reported as the luck's doing" {
  tab = open_tab("/")
  choose(tab, "Bake an enormous soufflé")
  stay(tab, 2)
  expect tab.is_visible(
    "The clock strikes 10 am. The town is waiting on Odile’s soufflé, at 11 am."
  )
  stay(tab, 1)
  expect tab.has_text(css(".ending"), "rises through the skylight")
  expect tab.texts(css(".reckoning")) == ["Saved by the luck. Odile +4, Prudence +2"]
  stay(tab, 1)
  expect tab.count(css(".outcome")) == 0
}

test "luck that wasn't needed says so" {
  tab = open_tab("/")
  choose(tab, "Invent a new bun")
  stay(tab, 2)
  expect tab.texts(css(".reckoning"))
    == ["Lucky, but it would have worked anyway. Odile +2, Barnaby +1"]
}

test "an abandoned soufflé shows the die that sank it" {
  tab = open_tab("/")
  choose(tab, "Bake an enormous soufflé")
  shake(tab, "Barnaby")
  stay(tab, 3)
  expect tab.has_text(css(".ending"), "sinks with a long sigh")
  expect tab.texts(css(".reckoning"))
    == ["Left to the die: rolled 4, needed 5. Odile −3, Prudence −2"]
  expect (tab.attribute(css(".pips"), "d") else "").bytes.count(it => it == 'M') == 4
}

test "a friend who's lucky is reported as sheltered, even once they've passed the luck on" {
  tab = open_tab("/")
  leave_souffle_for(tab, "Prudence")
  stay(tab, 3)
  if each(false, true) { shake(tab, "Barnaby") }
  expect tab.has_text(css(".ending"), "the press. But Prudence is sheltered by the luck.")
  expect tab.texts(css(".reckoning"))
    == ["Left to the die: rolled 4, needed 5. Odile −3, Prudence sheltered"]
  expect tab.texts(css(".fresh-joy")) == ["−3"]
  expect tab.texts(css(".joy"))[..4] == ["joy −3", "joy 0", "joy 0", "joy 0"]
}

test "a former holder's own idea is traced to the success behind it" {
  tab = open_tab("/")
  choose(tab, "Invent a new bun")
  stay(tab, 2)
  shake(tab, "Kit")
  stay(tab, 1)
  expect tab.texts(css(".gossip")) == ["Remembering the new bun, Odile has started on the soufflé."]
}

test "the morning's news says who has the luck, and who is setting out for what" {
  tab = open_after(weekend(1), republic_friday() + [:sleep])
  expect tab.texts(css(".lull b")) == ["It’s Saturday, and Kit woke up with the luck."]
  expect tab.texts(css(".gossip")) == [
    "Odile is off to the Bakery for the new bun. Prudence is off to the Harbor for the harbor swim.",
  ]
  stay(tab, 2)
  expect tab.texts(css(".gossip")) == [
    "Still tingling, Odile has started on the new bun. "
      + "Remembering past glories, Prudence has started on the harbor swim.",
  ]
}

test "a morning with no former holders says that nobody is setting out" {
  tab = open_after(weekend(1), souffle_friday() + [:sleep])
  expect tab.texts(css(".gossip")) == ["Nobody else is setting out for a venture."]
}

test "the morning's news follows a handshake at 8 am" {
  friday =
    [Move.start(:souffle)] + hours_at(:bakery, 3) + [:shake(:barnaby)] + hours_at(:bakery, 11)
  tab = open_after(weekend(1), friday + [:sleep])
  expect tab.texts(css(".gossip")) == ["Odile is off to the Bakery for the soufflé."]
  choose(tab, "Learn the tango in one go")
  shake(tab, "Odile")
  expect tab.has_text(css(".lull"), "Barnaby woke up with the luck. Now Odile has it.")
  expect tab.texts(css(".gossip")) == ["Barnaby is starting the tango at the Playhouse."]
}
