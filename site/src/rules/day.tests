import ./attempts { Fate }
import ./helpers { linger, quiet_day }
import ./ventures { Roll }

test "the luck passes to someone in the same place, and to nobody else" {
  var day = quiet_day(1)
  expect not day.shake(:kit) and not day.shake(:odile)
  expect day.shake(:barnaby) and day.holder() == :barnaby
}

test "the luck can't be handed back until the next hour" {
  var day = quiet_day(1)
  expect day.shake(:barnaby) and not day.shake(:odile)
  linger(edit day, 1)
  expect day.shake(:odile)
}

test "walking takes an hour, and brings other hands within reach" {
  var day = quiet_day(1)
  expect day.go(:playhouse) and day.hour() == 1
  expect not day.shake(:barnaby) and day.shake(:kit)
}

test "nothing happens once the day is over" {
  var day = quiet_day(1)
  linger(edit day, last_hour)
  expect day.is_over() and not day.go(:green) and not day.shake(:barnaby)
}

fn fate(day: Day, venture: Venture) -> Fate? {
  day.attempts.first_where(attempt => attempt.venture == venture)?.fate
}

test "a soufflé rises on the worst of dice if its baker keeps the luck" {
  var day = quiet_day(1)
  expect day.start(:souffle)
  linger(edit day, 2)
  expect fate(day, :souffle) == :underway
  linger(edit day, 1)
  expect fate(day, :souffle) == :guaranteed
}

test "leaving an hour early puts the soufflé on the die" (roll: Roll) {
  var day = quiet_day(roll)
  expect day.start(:souffle)
  linger(edit day, 2)
  expect day.shake(:barnaby)
  linger(edit day, 1)
  expect fate(day, :souffle) == if roll >= 5 { Fate.won_on_the_die } else { Fate.flopped }
}

test "luck that comes back in the last hour still guarantees it" {
  var day = quiet_day(1)
  expect day.start(:souffle) and day.shake(:barnaby)
  linger(edit day, 2)
  expect day.shake(:odile)
  linger(edit day, 1)
  expect fate(day, :souffle) == :guaranteed
}

test "luck that comes back just after the clock strikes is too late" {
  var day = quiet_day(1)
  expect day.start(:souffle) and day.shake(:barnaby)
  linger(edit day, 3)
  expect day.shake(:odile) and fate(day, :souffle) == :flopped
}

test "a venture keeps its owner in place" {
  var day = quiet_day(1)
  expect day.start(:bun) and not day.go(:green)
  linger(edit day, 2)
  expect day.go(:green)
}

test "each obstacle to a venture is named" {
  var day = quiet_day(1)
  expect day.obstacle_to(:busking) == :not_yours
  expect day.obstacle_to(:gingerbread) == :too_timid
  expect day.start(:bun)
  expect day.obstacle_to(:bun) == :tried and day.obstacle_to(:souffle) == :busy
  linger(edit day, 9)
  expect day.obstacle_to(:gingerbread) == :elsewhere
  linger(edit day, 1)
  expect day.obstacle_to(:gingerbread) == :too_late
  linger(edit day, 1)
  expect day.obstacle_to(:souffle) is none
  linger(edit day, 1)
  expect day.obstacle_to(:souffle) == :too_late and not day.start(:souffle)
}
