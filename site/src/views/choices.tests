import test_tabs { css, open_tab }
import ../playing { choose, leave_souffle_for, play_busy_morning, shake, stay, time_shown, walk }

with test_tabs

test "each venture's card gives its stakes, and says what stands in its way" {
  tab = open_tab("/")
  expect tab.texts(css(".stakes")) == [
    "2 hours · joy +2 or −1 · Barnaby ±1",
    "3 hours · joy +4 or −3 · Prudence ±2",
    "4 hours · joy +8 or −6 · Idris ±3",
  ]
  expect tab.texts(css(".standing")) == [
    "Start now, and it resolves at 10 am",
    "Start now, and it resolves at 11 am",
    "At the Harbor, once you’ve had a success",
  ]
  choose(tab, "Bake an enormous soufflé")
  expect tab.texts(css(".standing"))[..2]
    == ["At the Bakery, once you’re free", "Resolves at 11 am"]
  expect tab.is_disabled(css(".venture.bun")) and tab.is_disabled(css(".destination.green"))
  stay(tab, 3)
  expect tab.texts(css(".standing"))[1..]
    == ["Succeeded at 11 am", "Walk to the Harbor to start it"]
  expect tab.texts(css(".gauge")) == ["11 am of day 1", "2 of 8 happy"]
  expect tab.is_visible("At the Bakery · nerve 2, plus 1 from the luck")
}

test "a card doesn't say to wait for an hour that won't come" {
  tab = open_tab("/")
  stay(tab, 11)
  choose(tab, "Bake an enormous soufflé")
  expect tab.texts(css(".standing"))
    == ["There isn’t time today", "Resolves at 10 pm", "There isn’t time today"]
}

test "a handshake passes on the luck and the point of view, once an hour" {
  tab = open_tab("/")
  expect tab.texts(css(".hand strong")) == ["Barnaby", "Prudence"]
  shake(tab, "Barnaby")
  expect tab.is_visible("You are Barnaby, the postman") and tab.is_visible("Propose to Marisol")
  expect tab.texts(css(".resident.lucky .name")) == ["Barnaby"]
  expect tab.count(css(".hand")) == 0
}

test "the page says what leaving would cost" {
  tab = open_tab("/")
  expect tab.is_visible("If you do, Odile will try the new bun alone, with a 4 in 6 chance.")
  choose(tab, "Bake an enormous soufflé")
  expect tab.is_visible(
    "If you do, Odile’s soufflé will have a 2 in 6 chance, unless you shake the luck back by 10 am."
  )
  stay(tab, 2)
  expect tab.is_visible("If you do, Odile’s soufflé will have a 2 in 6 chance.")
  expect tab.texts(css(".hand small")) == ["can start here"]
  stay(tab, 1)
  expect tab.is_visible(
    "If you do, Odile will try the gingerbread boat alone, with a 1 in 6 chance."
  )
}

test "taking the last chance saves the venture" {
  tab = open_tab("/")
  choose(tab, "Bake an enormous soufflé")
  shake(tab, "Barnaby")
  expect tab.count(css(".urgent")) == 0
  walk(tab, "Inn")
  expect tab.texts(css(".bakery .urgent")) == ["Last chance for Odile’s soufflé"]
  walk(tab, "Bakery")
  expect tab.texts(css(".hand small"))[0] == "needs it now!"
  shake(tab, "Odile")
  stay(tab, 1)
  expect tab.is_visible("Succeeded at 11 am")
}

test "a last chance is shown for a venture that its owner is only now starting" {
  tab = open_tab("/")
  shake(tab, "Barnaby")
  expect tab.texts(css(".urgent")) == ["Last chance for Odile’s new bun"]
  expect tab.count(css(".bakery .urgent")) == 1
  stay(tab, 1)
  shake(tab, "Odile")
  stay(tab, 1)
  expect tab.count(css(".outcome.guaranteed")) == 1
}

test "while the holder is busy, a last chance moves to the hand that could take it" {
  tab = open_tab("/")
  leave_souffle_for(tab, "Barnaby")
  walk(tab, "Inn")
  expect tab.texts(css(".hand strong")) == ["Gus"]
  expect tab.texts(css(".hand small")) == ["must walk first"]
  choose(tab, "Deliver a letter lost in 1974")
  expect tab.texts(css(".hand small")) == ["Last chance for Odile’s soufflé at the Bakery"]
  expect tab.count(css(".hand .urgent")) == 1 and tab.count(css(".destination .urgent")) == 0
  stay(tab, 1)
  expect not tab.has_text(css(".choices"), "Last chance")
}

test "each hand says what its owner could do with the luck" {
  tab = open_tab("/")
  expect tab.texts(css(".hand small")) == ["must walk first", "must walk first"]
  play_busy_morning(tab)
  expect tab.texts(css(".hand small"))
    == ["due at 6 pm", "needs it now!", "can start here", "can start here"]
}

test "the people who were forecast are there when you arrive" {
  tab = open_tab("/")
  expect tab.attribute(css(".green .company"), "aria-label") == "with Prudence, Winnie"
  walk(tab, "Green")
  expect tab.texts(css(".hand strong")) == ["Prudence", "Winnie"]
}

test "Undo takes back this hour's choices, and never the hour" {
  tab = open_tab("/")
  choose(tab, "Invent a new bun")
  shake(tab, "Prudence")
  tab.click("Undo")
  expect tab.is_visible("You are Odile, the baker") and tab.is_disabled(css(".venture.bun"))
  tab.click("Undo")
  expect tab.is_disabled("Undo") and not tab.is_disabled(css(".venture.bun"))
  choose(tab, "Invent a new bun")
  stay(tab, 1)
  expect tab.is_disabled("Undo")
}

test "a double click spends one hour" {
  tab = open_tab("/")
  tab.double_click(css(".destination.inn"))
  expect time_shown(tab) == "9 am of day 1"
}
