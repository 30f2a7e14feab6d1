import test_tabs { css, open_blank_tab, open_tab }
import ../playing { choose, shake, stay }

with test_tabs

test "the cards say where people are going" {
  tab = open_tab("/")
  expect tab.texts(css(".doing"))[..5] == [
    "Has the luck, and is waiting for you to use it.",
    "Leaving for the Inn.",
    "Leaving for the Bakery.",
    "Leaving for the Green.",
    "Staying at the Green.",
  ]
}

test "the cards follow Odile from her soufflé to the boat that it inspires" {
  tab = open_tab("/")
  choose(tab, "Bake an enormous soufflé")
  expect tab.texts(css(".odile .doing")) == ["The soufflé is due at 11 am, and is lucky for now."]
  stay(tab, 3)
  expect tab.texts(css(".joy"))[..4] == ["joy +4", "joy 0", "joy 0", "joy +2"]
  expect tab.texts(css(".nerve"))[..4] == ["nerve 2", "nerve 0", "nerve 0", "nerve 0"]
  expect tab.attribute(css("[data-fate=guaranteed]"), "aria-label")
    == "Bake an enormous soufflé: bold, at the Bakery, and it matters to Prudence. Succeeded at 11 am."

  shake(tab, "Barnaby")
  expect tab.texts(css(".holder strong")) == ["Barnaby"]
  expect tab.texts(css(".odile .doing")) == ["Off to the Harbor for the gingerbread boat."]
  stay(tab, 1)
  expect tab.texts(css(".odile .doing")) == ["Starting the gingerbread boat at the Harbor."]
  stay(tab, 1)
  expect tab.texts(css(".odile .doing"))
    == ["The gingerbread boat is due at 4 pm, with a 1 in 6 chance."]
}

test "the keyboard can find out where someone else's ventures are" {
  tab = open_tab("/")
  tab.focus(css(".destination.harbor"))
  for _ in 0..2 { tab.press("tab") }
  tab.press("enter")
  expect tab.has_text(css("body"), "Propose to Marisol: wild, at the Harbor")
}

test "all that a mouse learns from a venture's icon, a key or a finger can too" {
  set_time_limit(120s)
  tab = open_blank_tab()
  has_keyboard = each(true, false)
  if not has_keyboard { tab.add_touch_screen() }
  tab.visit("/")
  choose(tab, "Bake an enormous soufflé")
  for person in Person.all {
    card = ".townsperson.{person.name}"
    if has_keyboard {
      tab.press_in(css("{card} button"), "enter")
    } else {
      tab.tap(css("{card} button"))
    }

    for nth in 1..=3 {
      tip = tab.attribute(css("{card} .token:nth-child({nth})"), "data-tip")
      expect tip is some(text) and tab.has_text(css("body"), text)
    }

    if has_keyboard { tab.press("escape") } else { tab.tap(css("h1")) }
  }
}
