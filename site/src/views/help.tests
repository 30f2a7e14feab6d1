import test_tabs { css, open_tab }

test "the rules give the numbers that the game uses" with test_tabs {
  tab = open_tab("/")
  tab.click("How to play")
  expect tab.texts(css(".risks li:nth-child(1) span"))
    == ["2 hours", "4 in 6 on the die", "joy +2 or −1", "takes 0 nerve", "teaches 1 nerve"]
  expect tab.texts(css(".risks li:nth-child(2) span"))
    == ["3 hours", "2 in 6 on the die", "joy +4 or −3", "takes 1 nerve", "teaches 2 nerve"]
  expect tab.texts(css(".risks li:nth-child(3) span"))
    == ["4 hours", "1 in 6 on the die", "joy +8 or −6", "takes 2 nerve", "teaches 3 nerve"]
  tab.click("Wish me luck")
  expect tab.count(css(".risks")) == 0
}

test "the rules explain shelter" with test_tabs {
  tab = open_tab("/")
  tab.click("How to play")
  expect tab.has_text(css(".help"), "a friend who holds the luck as the clock strikes is sheltered")
}

test "the rules explain the weekend" with test_tabs {
  tab = open_tab("/")
  tab.click("How to play")
  for rule in ["half their bedtime joy", "done for the weekend", "happy bedtimes out of 24"] {
    expect tab.has_text(css(".help"), rule)
  }
}

test "the rules explain leaving the luck" with test_tabs {
  tab = open_tab("/")
  tab.click("How to play")
  expect tab.has_text(css(".help"), "leave the luck with the glummest person who’s where you are")
}
