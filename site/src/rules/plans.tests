import ./helpers { linger, quiet_day }

test "people whom the luck hasn't touched take no risks" {
  var day = quiet_day(6)
  linger(edit day, last_hour)
  expect day.attempts.is_empty()
}

test "a former holder with no success to remember tries something modest" {
  var day = quiet_day(1)
  expect day.shake(:barnaby) and plan_of(day, :odile) == :start(:bun)
}

test "a modest success teaches boldness" {
  var day = quiet_day(1)
  expect day.start(:bun)
  linger(edit day, 2)
  expect day.shake(:barnaby) and plan_of(day, :odile) == :start(:souffle)
}

test "a bold success sends its owner off to something wild, at ordinary odds" {
  var day = quiet_day(5)
  expect day.start(:souffle)
  linger(edit day, 3)
  expect day.shake(:barnaby) and plan_of(day, :odile) == :head_for(:gingerbread)
  linger(edit day, 5)
  expect day.place_of(:odile) == :harbor
  expect day.attempts.map(it => (it.venture, Int(it.started), it.is_own_idea, it.fate))
    == [(:souffle, 0, false, :guaranteed), (:gingerbread, 4, true, :flopped)]
}

test "a flop teaches nothing" {
  var day = quiet_day(1)
  expect day.start(:souffle) and day.shake(:barnaby)
  linger(edit day, last_hour)
  expect day.nerve(:odile) == 0 and day.attempts.map(it => it.venture) == [:souffle, :bun]
}

test "successes won on the die are remembered too" {
  var day = quiet_day(6)
  expect day.shake(:barnaby)
  linger(edit day, last_hour)
  expect day.attempts.map(it => it.venture) == [:bun, :souffle, :gingerbread]
  expect day.nerve(:odile) == 6 and day.nerve(:barnaby) == 0
}

test "nobody starts what they can't finish by bedtime" {
  var day = quiet_day(1)
  expect day.start(:souffle)
  linger(edit day, 10)
  expect day.shake(:barnaby) and plan_of(day, :odile) == :start(:bun)
}
