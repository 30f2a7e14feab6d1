import ./rules/helpers { quiet_day, random_day }

test "each thread runs in the band of its place, in a lane of its own" (seed: u16) {
  day = random_day(seed)
  weave = Weave(day.scenes)
  for hour, scene in day.scenes {
    expect Set.of(Person.all.map(person => weave.y_of(person, hour))).size == 8
    for person in Person.all {
      y = weave.y_of(person, hour)
      band = weave.bands.first_where(it => it.top < y < it.top + it.height)
      expect band?.place == scene.place_of(person)
    }
  }
}

test "a thread is level for the whole of a venture" (seed: u16) {
  day = random_day(seed)
  weave = Weave(day.scenes)
  for attempt in day.attempts {
    for hour in attempt.started..attempt.due() {
      expect weave.y_of(attempt.owner(), hour) == weave.y_of(attempt.owner(), hour + 1)
    }
  }
}

test "the luck steps over to Barnaby's thread, and follows it to the playhouse" {
  var day = quiet_day(1)
  expect day.shake(:barnaby) and day.go(:playhouse)
  weave = Weave(day.scenes)
  expect weave.thread(:odile, 0, 1) == "M132 50 H149 C174 50 174 50 200 50 H208"
  expect weave.thread(:barnaby, 0, 1) == "M132 77 H149 C174 77 174 199 200 199 H208"
  expect weave.luck() == "M132 50 H149 V77 C174 77 174 199 200 199 H208"
}
