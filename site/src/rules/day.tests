import ./helpers { linger, quiet_day }

test "the luck passes to someone in the same place, and to nobody else" {
  var day = quiet_day(1)
  expect not day.shake(:kit) and not day.shake(:odile)
  expect day.shake(:barnaby) and day.holder() == :barnaby
}

test "the luck can't be handed back until the next hour" {
  var day = quiet_day(1)
  expect day.shake(:barnaby) and not day.shake(:odile)
  linger(edit day, 1)
  expect day.shake(:odile)
}

test "walking takes an hour, and brings other hands within reach" {
  var day = quiet_day(1)
  expect day.go(:playhouse) and day.hour() == 1
  expect not day.shake(:barnaby) and day.shake(:kit)
}

test "nothing happens once the day is over" {
  var day = quiet_day(1)
  linger(edit day, last_hour)
  expect day.is_over() and not day.go(:green) and not day.shake(:barnaby)
}
