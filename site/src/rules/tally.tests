import ./helpers { linger, quiet_day }

test "a venture's owner and its friend share how it turns out" {
  var day = quiet_day(1)
  expect day.start(:souffle)
  linger(edit day, 2)
  expect score_of(day) == Score { happy: 0, joy: 0 }
  linger(edit day, 1)
  expect Person.all.map(person => joy_of(day, person)) == [4, 0, 0, 2, 0, 0, 0, 0]

  // Left to herself, Odile sinks the gingerbread boat and then burns the buns.
  expect day.shake(:barnaby)
  linger(edit day, 11)
  expect Person.all.map(person => joy_of(day, person)) == [-3, -1, 0, 2, 0, 0, 0, -3]
  expect score_of(day) == Score { happy: 1, joy: -5 }
}

expect Score { happy: 8, joy: 10 } > Score { happy: 7, joy: 60 }
