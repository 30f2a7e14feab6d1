import ./clock { last_hour }
import ./helpers { joys, linger, quiet_day }
import ./plans { plan_of }

// Idles until bedtime, and returns the next morning, which has the same dice and errands.
fn sleep_on(take day: Day, weekday: Weekday) -> Day {
  linger(edit day, last_hour - day.hour())
  Day(day.almanac, morning_after(day, weekday))
}

test "the luck stays with whoever took it to bed, and they wake where their errands put them" {
  var friday = quiet_day(1)
  expect friday.shake(:barnaby) and friday.go(:harbor)
  saturday = sleep_on(friday, :friday)
  expect saturday.holder() == :barnaby and saturday.here() == :bakery
}

test "joy and nerve are halved toward zero, and the day adds to them" {
  var friday = quiet_day(1)
  expect friday.start(:souffle)
  linger(edit friday, 3)
  expect friday.shake(:barnaby)
  linger(edit friday, 11)
  expect joys(friday) == [-3, 0, 0, 2, 0, 0, 0, -3] and friday.nerve(:odile) == 2

  var saturday = sleep_on(friday, :friday)
  expect joys(saturday) == [-1, 0, 0, 1, 0, 0, 0, -1] and saturday.nerve(:odile) == 1
  expect saturday.shake(:odile) and saturday.start(:souffle)
  linger(edit saturday, 3)
  expect joy_of(saturday, :odile) == 3 and saturday.nerve(:odile) == 3
}

test "a former holder acts on their nerve from 8 am, and is still one two nights later" {
  var friday = quiet_day(1)
  expect friday.start(:souffle)
  linger(edit friday, 13)
  expect friday.shake(:barnaby)
  saturday = sleep_on(friday, :friday)
  expect plan_of(saturday, :odile) == :start(:souffle)
  expect plan_of(saturday, :kit) == :stroll(:playhouse)
  expect plan_of(sleep_on(saturday, :saturday), :odile) == :start(:bun)
}

test "a wild success is done for the weekend, for a former holder and for the player" {
  var friday = quiet_day(6)
  expect friday.shake(:barnaby)
  saturday = sleep_on(friday, :friday)
  expect saturday.nerve(:odile) == 3 and plan_of(saturday, :odile) == :start(:souffle)

  var sunday = sleep_on(saturday, :saturday)
  expect sunday.morning.feats == [Feat { venture: :gingerbread, weekday: :friday }]
  expect sunday.shake(:odile) and sunday.go(:harbor)
  expect sunday.obstacle_to(:gingerbread) == :done and not sunday.start(:gingerbread)
}
