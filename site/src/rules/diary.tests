import ./helpers { inn_friday, souffle_friday, through_boat_saturday, through_idle_sunday }
import ./occasion { single_day, weekend }

fn wait_in_the_bakery(edit diary: Diary, hours: Int) {
  for _ in 0..hours { expect diary.record(single_day(1), :go(:bakery)) }
}

test "the score to beat is the best that was played to the end" {
  var diary = Diary {}
  expect diary.record(single_day(1), :start(:bun))
  wait_in_the_bakery(edit diary, 14)
  diary.start_over(single_day(1), :first_morning)

  // Neither a worse day nor a better one that's unfinished replaces it.
  wait_in_the_bakery(edit diary, 14)
  diary.start_over(single_day(1), :first_morning)
  expect diary.record(single_day(1), :start(:souffle))
  wait_in_the_bakery(edit diary, 3)
  diary.start_over(single_day(1), :first_morning)
  expect diary.entry(1) == Entry { best: Score { happy: 2, joy: 3 } }
}

test "a move that's refused isn't written down" {
  var diary = Diary {}
  expect not diary.record(single_day(1), :shake(:gus)) and diary == Diary {}
}

fn weekend_1_diary(moves: [Move]) -> Diary {
  var diary = Diary {}
  for move in moves { expect diary.record(weekend(1), move) }
  diary
}

test "undo stops at the night" {
  var diary = weekend_1_diary(souffle_friday() + [:sleep, :shake(:barnaby)])
  for _ in 0..3 { diary.undo(weekend(1)) }
  expect diary.entry(1).moves == souffle_friday() + [:sleep]
}

test "a weekend starts over from this morning or from Friday, and keeps its best either way" {
  var diary = weekend_1_diary(through_idle_sunday())
  from = each(Restart.all)
  for _ in 0..2 {
    diary.start_over(weekend(1), from)
    expect diary.entry(1).best == Score { happy: 7, joy: 6 }
    expect diary.entry(1).moves
      == if from == :this_morning { through_boat_saturday() + [:sleep] } else { [] }
  }
}

test "a weekend that stopped at Saturday's bedtime has no finished score" {
  var diary = weekend_1_diary(through_boat_saturday())
  diary.start_over(weekend(1), :this_morning)
  expect diary.entry(1) == Entry { moves: souffle_friday() + [:sleep], weekend: 1 }
}

test "a night that the rules refuse isn't taken for this morning" {
  var diary = Diary {}
  diary.entries[1] = Entry { moves: souffle_friday() + [:sleep, :go(:inn), :sleep, :go(:inn)] }
  diary.start_over(weekend(1), :this_morning)
  expect diary.entry(1).moves == souffle_friday() + [:sleep]
}

test "leaving the luck can be undone until the morning, and then outlasts starting that day over" {
  var diary = weekend_1_diary(inn_friday() + [:leave_luck(:prudence)])
  for _ in 0..2 { diary.undo(weekend(1)) }
  expect diary.entry(1).moves == inn_friday()

  night = inn_friday() + [:leave_luck(:prudence), :sleep]
  diary = weekend_1_diary(night + [:go(:green)])
  diary.start_over(weekend(1), :this_morning)
  diary.undo(weekend(1))
  expect diary.entry(1).moves == night
}

test "a single day has no luck to leave" {
  var diary = Diary {}
  for move in inn_friday() { expect diary.record(single_day(1), move) }
  expect not diary.record(single_day(1), :leave_luck(:prudence))
}

test "a best score that had no room is kept, even where another tab's moves win" {
  var shown = Diary {}, now = Diary {}
  wait_in_the_bakery(edit shown, 14)
  shown.start_over(single_day(1), :first_morning)
  wait_in_the_bakery(edit shown, 2)
  expect now.record(single_day(1), :go(:inn))
  expect shown.caught_up(Diary {}, now).entry(1)
    == Entry { moves: [:go(:inn)], best: Score { happy: 0, joy: 0 } }
}
