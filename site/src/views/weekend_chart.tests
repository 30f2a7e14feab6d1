import test_tabs { BrowserTab, css }
import ../playing { expect_a_readable_chart, look_back, open_after }
import ../rules/helpers {
  idle_day, idle_to_the_end, inn_friday, kind_saturday_weekend, random_weekend_moves,
  republic_friday, through_idle_sunday,
}
import ../rules/moves { Move }
import ../rules/occasion { DayNumber, weekend }

with test_tabs

fn chart_of(number: DayNumber, moves: [Move]) -> BrowserTab {
  tab = open_after(weekend(number), moves)
  look_back(tab)
  tab
}

fn stint_of(tab: BrowserTab, person: Person) -> Text {
  ["x", "y", "width"].filter_map(it => tab.attribute(css(".stint.{person.name}"), it)).join(" ")
}

test "Odile is lucky throughout, and her joy climbs by day and halves by night" {
  tab = chart_of(1, through_idle_sunday())
  expect tab.texts(css(".weekday")) == ["Friday: 2 happy", "Saturday: 3 happy", "Sunday: 2 happy"]
  expect tab.count(css(".weave .stint")) == 1 and stint_of(tab, :odile) == "104 50 1140"
  expect tab.texts(css(".odile .amount")) == ["0", "+4", "+2", "+10", "+5", "+5"]
  expect tab.texts(css(".prudence .amount")) == ["0", "+2", "+1", "+1", "0", "0"]

  // Her row has +10 at 58 and −4 at 108. The soufflé rises at 11 am, and the boat sails at 1 pm.
  expect tab.attribute(css(".odile .joy-line"), "d")
    == "M140 93 H206 V79 H448 M520 86 H630 V58 H828 M900 75 H1208"
}

test "the luck changes rows at each handshake, and stays in one through the nights" {
  tab = chart_of(1, republic_friday() + idle_to_the_end())
  expect [Person.odile, Person.prudence, Person.kit].map(it => stint_of(tab, it))
    == ["104 50 36", "140 260 44", "184 190 1060"]
  expect tab.count(css(".weave .stint")) == 3 and tab.count(css(".weave .pass")) == 2
  expect tab.count(css(`.pass[d="M140 83V293"], .pass[d="M184 293V223"]`)) == 2
}

test "on a phone, every chart of a weekend can be read, and nothing covers the words" {
  set_time_limit(120s)
  number = DayNumber(each(3, 8))
  tab = chart_of(number, random_weekend_moves(number))
  tab.resize(390, 800)
  expect_a_readable_chart(tab)
  marks = tab.bounding_boxes(css(".weave :is(.head, .pass, .daylight)"))
  for words in tab.bounding_boxes(css(".weave text")) {
    expect not marks.any(it => it.overlaps(words))
  }

  for weekday in Weekday.all {
    tab.click(css("[role=tab]", text: weekday.title))
    expect_a_readable_chart(tab)
  }
}

test "luck that's left at bedtime changes rows at 10 pm" {
  tab = chart_of(1, kind_saturday_weekend())
  expect stint_of(tab, :barnaby) == "520 120 308" and tab.count(css(".weave .stint.odile")) == 2
  expect tab.count(css(".weave .pass")) == 2
  expect tab.count(css(`.pass[d="M520 83V153"], .pass[d="M828 153V83"]`)) == 2
}

test "someone who's left the luck and passes it on at 8 am has it for just the night" {
  saturday = [Move.leave_luck(:prudence), Move.sleep, Move.shake(:winnie)] + idle_day()
  tab = chart_of(1, inn_friday() + saturday + [:sleep] + idle_day())
  expect stint_of(tab, :prudence) == "448 260 72"
}
