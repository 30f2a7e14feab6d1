import test_tabs { css, open_tab }
import ./playing { choose, look_back, stay, time_shown }

with test_tabs

test "starting over in the middle of a day asks first" {
  tab = open_tab("/")
  expect tab.is_disabled("Start over")
  stay(tab, 2)
  tab.click("Start over")
  tab.click("Keep playing")
  expect time_shown(tab) == "10 am of day 1"
  tab.click("Start over")
  tab.click("Back to 8 am")
  expect time_shown(tab) == "8 am of day 1"
}

test "starting over at bedtime asks first too, since the chart would be lost" {
  tab = open_tab("/")
  stay(tab, 14)
  tab.click("Start over")
  tab.press("escape")
  expect time_shown(tab) == "10 pm of day 1"
}

test "a day can be lived again, sent to a friend, and followed by the next" {
  tab = open_tab("/")
  choose(tab, "Bake an enormous soufflé")
  stay(tab, 14)
  look_back(tab)
  expect tab.count(css(".best")) == 0
  tab.click("Live it again")
  tab.click("Back to 8 am")
  stay(tab, 14)
  look_back(tab)
  expect tab.texts(css(".best")) == ["Your best before this was 2 happy, with joy +6."]
  tab.click("Challenge a friend")
  copied = tab.copied() else ""
  expect copied.contains("0 of 8") and copied.ends_with("/?day=1")
  tab.click("On to day 2")
  expect time_shown(tab) == "8 am of day 2"
  expect tab.is_visible("You are Barnaby, the postman")
}

test "the last day can be sent to a friend, keeps its chart if asked to, and leads on to day 1" {
  tab = open_tab("/?day=999999")
  stay(tab, 14)
  look_back(tab)
  tab.click("Challenge a friend")
  copied = tab.copied() else ""
  expect copied.starts_with("I sent 0 of 8 to bed happy in Pass the Luck Along. Your turn: ")
  expect copied.ends_with("?day=999999")
  tab.click("Live it again")
  expect tab.is_visible("Start this day over?")
  expect tab.is_visible("Its chart will be forgotten, but your best score is kept.")
  tab.click("Keep the chart")
  expect tab.is_visible(css(".chart"))
  tab.click("On to day 1")
  expect time_shown(tab) == "8 am of day 1"
}
