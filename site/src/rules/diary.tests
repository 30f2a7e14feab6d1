fn wait_in_the_bakery(edit diary: Diary, hours: Int) {
  for _ in 0..hours { expect diary.record(1, :go(:bakery)) }
}

test "the score to beat is the best that was played to the end" {
  var diary = Diary {}
  expect diary.record(1, :start(:bun))
  wait_in_the_bakery(edit diary, 14)
  diary.start_over(1)

  // Neither a worse day nor a better one that's unfinished replaces it.
  wait_in_the_bakery(edit diary, 14)
  diary.start_over(1)
  expect diary.record(1, :start(:souffle))
  wait_in_the_bakery(edit diary, 3)
  diary.start_over(1)
  expect diary.entry(1) == Entry { best: Score { happy: 2, joy: 3 } }
}

test "a move that's refused isn't written down" {
  var diary = Diary {}
  expect not diary.record(1, :shake(:gus)) and diary == Diary {}
}
