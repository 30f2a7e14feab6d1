// Each piece of advice is compared with what happens when real moves are tried.
import ./rules/clock { last_hour }
import ./rules/helpers { linger, quiet_day, random_turns }
import ./rules/moves { Move, play }

fn after(day: Day, move: Move) -> Day? {
  var next = day
  if play(edit next, move) { next } else { none }
}

fn can_start_after_walking(day: Day, venture: Venture) -> Bool {
  after(day, :go(venture.place)) is some(there) and after(there, :start(venture)) is not none
}

// Searches for a way to start the venture without giving up the luck.
fn can_ever_start(day: Day, venture: Venture) -> Bool {
  if after(day, :start(venture)) is not none { return true }
  if day.is_busy(day.holder()) {
    return after(day, :go(day.here())) is some(later) and can_ever_start(later, venture)
  }

  // Idling never helps, so the only walks to try are those that end in starting something.
  ventures_of(day.holder()).any(first => {
    there = if day.here() == first.place { some(day) } else { after(day, :go(first.place)) }
    there is some(arrived)
      and after(arrived, :start(first)) is some(started)
      and (first == venture or can_ever_start(started, venture))
  })
}

test "a card holds out hope just when its venture can still be started" (seed: u16) {
  for day in random_turns(seed) {
    for venture in ventures_of(day.holder()).filter(it => not day.was_tried(it)) {
      status = venture_status(day, venture)
      is_hopeful = ["Start now", "Walk to the", "At the"].any(it => status.starts_with(it))
      expect is_hopeful == can_ever_start(day, venture)
      expect status.starts_with("Start now") == (after(day, :start(venture)) is not none)
      if status.starts_with("Walk to the") { expect can_start_after_walking(day, venture) }
    }
  }
}

// Returns a day of bad dice, on which Odile has idled until `hour`, and then started `venture`.
fn started_at(hour: Int, venture: Venture) -> Day {
  var day = quiet_day(1)
  linger(edit day, hour)
  expect day.start(venture)
  day
}

test "a card counts the hours until you're free" {
  expect venture_status(started_at(9, :souffle), :bun) == "At the Bakery, once you’re free"
  expect venture_status(started_at(10, :souffle), :bun) == "There isn’t time today"
}

test "a card counts the hours that a first success takes, and the walk after it" {
  hopeful = "At the Harbor, once you’ve had a success"
  expect venture_status(started_at(6, :souffle), :gingerbread) == hopeful
  expect venture_status(started_at(7, :souffle), :gingerbread) == "There isn’t time today"

  var day = quiet_day(1)
  linger(edit day, 7)
  expect venture_status(day, :gingerbread) == hopeful
  linger(edit day, 1)
  expect venture_status(day, :gingerbread) == "There isn’t time today"
}

test "a card doesn't ask for a success when there's nothing left to succeed at" {
  var day = started_at(0, :souffle)
  expect day.shake(:barnaby)
  linger(edit day, 5)
  expect day.shake(:odile)
  expect ventures_of(:odile).map(it => venture_status(day, it))
    == ["Flopped at 1 pm", "Flopped at 11 am", "Nothing is left to give you the nerve"]
}

// Searches for a way to have the luck guarantee a venture that has been started.
fn can_save(day: Day, venture: Venture) -> Bool {
  attempt = day.attempts.first_where(it => it.venture == venture) else panic("it wasn't started")
  if attempt.fate != :underway { return attempt.fate == :guaranteed }

  // Any hand may help, since a holder who's busy has to pass the luck to someone who can walk.
  var moves: List<Move> = [:shake(venture.owner), :go(venture.place)]
  if day.here() != venture.place {
    moves += Person.all.map(it => Move.shake(it)) + [Move.go(day.here())]
  }

  moves.any(move => after(day, move) is some(next) and can_save(next, venture))
}

// Returns the ventures that can be saved after going to `place`, and after going nowhere else.
fn only_saved_at(day: Day, place: Place) -> List<Venture> {
  there = after(day, :go(place)) else return []
  arrivals = Place.all.filter_map(it => after(day, :go(it)))
  there.attempts
    .filter(it => it.fate == :underway and can_save(there, it.venture))
    .map(it => it.venture)
    .filter(venture => arrivals.count(it => can_save(it, venture)) == 1)
}

test "a last chance is flagged just when no other destination would save it" (seed: u16) {
  for day in random_turns(seed).filter(it => not it.is_busy(it.holder())) {
    for place in Place.all { expect last_chances(day, place) == only_saved_at(day, place) }
  }
}

test "any last chance can be taken, and is lost by passing up the next handshake" (seed: u16) {
  for day in random_turns(seed) {
    for place in Place.all {
      for venture in last_chances(day, place) {
        there = after(day, :go(place)) else panic("the holder can't go there")
        expect can_save(there, venture) and needs_luck_now(there, venture.owner)
        expect after(there, :go(place)) is some(later) and not can_save(later, venture)
      }
    }
  }
}

test "whatever is due within two hours, and would be lost by staying, has a warning" (seed: u16) {
  for day in random_turns(seed) {
    later = after(day, :go(day.here())) else panic("the holder can always stay")
    notes = Person.all.filter(it => day.can_shake(it)).map(it => use_for_luck(day, it))
    for venture in day.attempts.filter(it => it.due() <= day.hour() + 2).map(it => it.venture) {
      if not can_save(day, venture) or can_save(later, venture) { continue }
      expect last_chances(day, venture.place).has(venture)
        or notes.any(it => it.contains(name_of(venture)))
        or (day.can_shake(venture.owner) and use_for_luck(day, venture.owner) == "needs it now!")
    }
  }
}

test "a hand doesn't warn of a venture that's three hours off, even if it's about to leave" {
  day = random_turns(12894).first_where(it => it.hour() == 11 and it.is_busy(it.holder()))
    else panic("Barnaby starts his tango at 7 pm")
  expect can_save(day, :galleon)
  expect after(day, :go(:playhouse)) is some(alone) and not can_save(alone, :galleon)
  expect use_for_luck(day, :winnie) == "must walk first"
}

test "a busy holder hears of a last chance beside them, and not of their own venture" {
  var day = quiet_day(1)
  expect day.go(:playhouse) and day.shake(:kit) and day.go(:bakery)
  expect day.start(:busking)
  expect last_chances(day, :bakery) == [:bun]
}

test "each hand is labeled with what the luck could really do there" (seed: u16) {
  for day in random_turns(seed) {
    for person in Person.all {
      shaken = after(day, :shake(person)) else continue
      ventures = ventures_of(person)
      rescues = Place.all
        .filter(it => not day.can_go(it))
        .flat_map(
          place => only_saved_at(shaken, place).map(it => "{name_of(it)} at the {place.title}")
        )
      expected = if not rescues.is_empty() {
        "Last chance for {rescues.join(" or ")}"
      } else if day.underway_for(person) is some(attempt) {
        is_urgent =
          after(day, :go(day.here())) is some(later) and not can_save(later, attempt.venture)
        if is_urgent { "needs it now!" } else { "due at {time_of(attempt.due())}" }
      } else if ventures.any(it => after(shaken, :start(it)) is not none) {
        "can start here"
      } else if ventures.any(it => can_start_after_walking(shaken, it)) {
        "must walk first"
      } else {
        "can only carry it"
      }

      expect use_for_luck(day, person) == expected
    }
  }
}

// Returns the last hour at which shaking the owner's hand would save a venture that's here.
fn last_hour_to_save(day: Day, venture: Venture) -> Int? {
  if not can_save(day, venture) { return none }
  last_hour_to_save(try after(day, :go(day.here())), venture) else day.hour()
}

// Returns the next venture that someone starts, if the luck never comes back to them.
fn next_own_idea(day: Day, person: Person) -> Venture? {
  var rest = copy day
  linger(edit rest, last_hour - day.hour())
  rest.attempts[day.attempts.size..].first_where(it => it.owner() == person)?.venture
}

test "what's said of someone who's left behind comes true" (seed: u16) {
  for day in random_turns(seed) {
    giver = day.holder()
    for left in Person.all.filter_map(person => after(day, :shake(person))) {
      said = prospects(day, giver)
      expect prospects(left, giver) == said
      if day.underway_for(giver) is some(attempt) {
        expect said.ends_with(match last_hour_to_save(left, attempt.venture) {
          some(hour) => "unless you shake the luck back by {time_of(hour)}."
          none => "in 6 chance."
        })
      } else {
        expect said.contains(match next_own_idea(left, giver) {
          some(venture) => "will try the {story_of(venture).noun} alone"
          none => "will take no more risks"
        })
      }
    }
  }
}
