import ./rules/helpers { quiet_day, random_day, random_weekend }

test "each thread runs in the band of its place, in a lane of its own" (seed: u16) {
  day = random_day(seed)
  weave = Weave(day)
  for hour, scene in day.scenes {
    expect Set.of(Person.all.map(person => weave.y_of(person, hour))).size == 8
    for person in Person.all {
      y = weave.y_of(person, hour)
      band = weave.bands.first_where(it => it.top < y < it.top + it.height)
      expect band?.place == scene.place_of(person)
    }
  }
}

test "a thread is level for the whole of a venture" (seed: u16) {
  day = random_day(seed)
  weave = Weave(day)
  for attempt in day.attempts {
    for hour in attempt.started..attempt.due() {
      expect weave.y_of(attempt.owner(), hour) == weave.y_of(attempt.owner(), hour + 1)
    }
  }
}

test "the luck steps over to Barnaby's thread, and follows it to the playhouse" {
  var day = quiet_day(1)
  expect day.shake(:barnaby) and day.go(:playhouse)
  weave = Weave(day)
  expect weave.thread(:odile, 0, 1) == "M132 65 H149 C174 65 174 65 200 65 H208"
  expect weave.thread(:barnaby, 0, 1) == "M132 105 H149 C174 105 174 279 200 279 H208"
  expect weave.luck() == "M132 65 H149 V105 C174 105 174 279 200 279 H208"
}

test "a name lies along its venture, clear of other names and of every row of marks" (seed: u16) {
  for day in random_weekend(seed) {
    weave = Weave(day)
    plates = day.attempts.map(attempt => weave.plate_for(day, attempt))
    for index, plate in plates {
      (attempt, right) = (day.attempts[index], plate.left + plate.width)
      expect x_at(attempt.started) < plate.left and right < x_at(attempt.due())
      expect plate.top + 16 == weave.y_of(attempt.owner(), attempt.due()) - 12
      for other in plates[..index].filter(it => (it.top - plate.top).abs() < 16) {
        expect other.left > right or other.left + other.width < plate.left
      }

      // The largest mark is a seal, which reaches just under 12 from its thread.
      for hour in 0..=last_hour {
        for y in Person.all.map(person => weave.y_of(person, hour)) {
          expect y + 12 <= plate.top or plate.top + 16 <= y - 12
        }
      }
    }
  }
}
