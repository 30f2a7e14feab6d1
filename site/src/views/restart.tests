import test_tabs { css, open_tab }
import ../playing { open_after, save_of, stay, time_shown }
import ../rules/helpers { souffle_friday, through_boat_saturday, through_idle_sunday }
import ../rules/occasion { weekend }

with test_tabs

test "starting over from this morning brings back Sunday at 8 am, just as it was" {
  tab = open_after(weekend(1), through_boat_saturday() + [:sleep])
  sunday_morning = tab.screen()
  tab.store(:local, "weekends", save_of(weekend(1), through_idle_sunday()))
  expect time_shown(tab) == "10 pm on Sunday of weekend 1"
  tab.click("Start over")
  tab.click("This morning")
  expect tab.screen() == sunday_morning and tab.is_disabled("Undo")
  tab.reload()
  expect tab.screen() == sunday_morning

  tab.click("Start over")
  tab.click("Friday morning")
  expect time_shown(tab) == "8 am on Friday of weekend 1"
  expect tab.texts(css(".joy")) == List.filled(8, "joy 0")
}

test "a weekend is left alone if the player declines, even after an earlier yes" {
  tab = open_after(weekend(1), through_boat_saturday())
  tab.click("Start over")
  tab.click("This morning")
  stay(tab, 1)
  tab.click("Start over")
  if each(true, false) { tab.click("Keep playing") } else { tab.press("escape") }
  expect time_shown(tab) == "9 am on Saturday of weekend 1" and tab.count(css("dialog")) == 0
}

test "Back takes the question away, and erases nothing" {
  tab = open_tab("/")
  stay(tab, 1)
  tab.click("Play a weekend")
  stay(tab, 1)
  tab.click("Start over")
  expect tab.count(css("dialog")) == 1
  tab.back()
  expect tab.count(css("dialog")) == 0 and time_shown(tab) == "9 am of day 1"
  tab.forward()
  expect time_shown(tab) == "9 am on Friday of weekend 1"
}

test "an answer doesn't erase what another tab played while the question was open" {
  (tab, other) = (open_after(weekend(1), souffle_friday() + [:sleep]), open_tab("/?weekend=1"))
  tab.click("Start over")
  stay(other, 1)
  tab.click(each("This morning", "Friday morning"))
  expect time_shown(tab) == "9 am on Saturday of weekend 1"
}
