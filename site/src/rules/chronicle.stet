// An occasion as far as it has been played: one day, or up to three with a night between each.
import ./almanac { almanac_for }
import ./clock { Weekday, last_hour }
import ./day { Day, first_day, keeps_the_past }
import ./kindness { glummest_here }
import ./morning { first_morning }
import ./moves { Move, is_allowed, play }
import ./night { a_wild_success_stays_done, follows, has_won, morning_after }
import ./occasion { Occasion, days_after }
import ./tally { Score, joy_of, score_of }
import ./town { Person }
import ./ventures { Venture }

pub type Chronicle { pub readonly occasion: Occasion, pub readonly days: List<Day> }
  where 1 <= days.size <= occasion.mode.days
  // However they're played, the days have the dice and the errands that their numbers drew.
  claim every index, day in @days {
    day.almanac == almanac_for(days_after(@occasion.number, index))
  }
  // The first day has nothing behind it, and the luck starts with whoever it drew.
  claim @days[0].morning == first_morning(@days[0].almanac.first_holder)
  // Every other morning follows from a day that was played to its end.
  claim every index in 1..@days.size {
    @days[index - 1].is_over()
      and follows(@days[index - 1], Weekday.all[index - 1], @days[index].morning)
  }
  // The luck changes hands at 10 pm only if there's a morning to come.
  claim every index, day in @days {
    if day.is_over() and day.now().has_handshake() { index + 1 < @occasion.mode.days }
  }
  // Playing on never changes an earlier day, and only adds to this one.
  claim every method {
    today = old @days.size - 1
    @occasion == old @occasion
      and @days.size > today
      and keeps_the_past((old @days)[today], @days[today])
      and every index in 0..@days.size - 1 { @days[index] == (old @days)[index] }
  }

pub proof fn no_night_moves_the_luck(chronicle: Chronicle) {
  claim every index in 1..chronicle.days.size {
    chronicle.days[index].scenes[0].lucky_on_the_hour == chronicle.days[index - 1].scenes[14].holder
  }
}

pub proof fn no_wild_venture_succeeds_twice(chronicle: Chronicle, venture: Venture) {
  require venture.risk == :wild

  claim every later, day in chronicle.days {
    every earlier in 0..later {
      not (has_won(chronicle.days[earlier], venture) and has_won(day, venture))
    }
  }

  prove every index in 1..chronicle.days.size {
    yesterday = chronicle.days[index - 1]
    if has_won(yesterday, venture) or yesterday.morning.is_done(venture) {
      chronicle.days[index].morning.is_done(venture)
    }
  } by {
    a_wild_success_stays_done(
      chronicle.days[index - 1],
      Weekday.all[index - 1],
      chronicle.days[index].morning,
      venture,
    )
  }
}

pub fn Chronicle.new(occasion: Occasion) -> Chronicle {
  claim result.occasion == occasion and result.days.size == 1 and result.today().is_at_dawn()

  Chronicle { occasion, days: [first_day(almanac_for(occasion.number))] }
}

pub fn Chronicle.today(self) -> read Day { @days[@days.size - 1] }

// A single day isn't any day of the week.
pub fn Chronicle.weekday(self) -> Weekday? {
  if @occasion.mode == :weekend { Weekday.all[@days.size - 1] } else { none }
}

pub fn Chronicle.tomorrow(self) -> Weekday? {
  if @days.size < @occasion.mode.days { Weekday.all[@days.size] } else { none }
}

pub fn Chronicle.is_over(self) -> Bool {
  claim result
    == (@today().is_over() and @days.size == if @occasion.mode == :weekend { 3 } else { 1 })

  @today().is_over() and @days.size == @occasion.mode.days
}

// Holds at a bedtime that has a morning to come.
fn Chronicle.is_between_days(self) -> Bool { @today().is_over() and not @is_over() }

// Returns the one person that the luck may now be left with, if there is one.
pub fn Chronicle.offer(self) -> Person? {
  // It's made at bedtime on Friday and Saturday, until the luck has changed hands.
  spec is_open = @occasion.mode == :weekend
    and @days.size <= 2
    and @today().scenes.size == last_hour + 1
    and @today().holder() == @today().scenes[last_hour - 1].holder
  claim result == if is_open { glummest_here(@today()) } else { none }

  if not @is_between_days() or @today().has_last_kindness() { return none }
  glummest_here(@today())
}

pub spec fn Chronicle.allows(self, move: Move) -> Bool {
  match move {
    :sleep => @today().is_over() and not @is_over()
    :leave_luck(person) => @offer() == person
    else => is_allowed(@today(), move)
  }
}

// Returns false, and changes nothing, if the rules don't allow the move.
pub fn Chronicle.make(edit self, move: Move) -> Bool {
  claim result == old @allows(move)
  claim result or identical(self, old self)
  claim if result and move == :sleep {
    @days.size == old @days.size + 1 and @today().is_at_dawn()
  } else if result and move is :leave_luck(person) {
    @today().holder() == person and @offer() is none and is_same_story(old self, self)
  } else {
    // Any other move does to today just what it would do to a single day.
    @days.size == old @days.size and @today() == played(old @today(), move)
  }

  // Once the day is over, the luck is never taken from someone for the sake of anyone who's better
  // off, and never sent across town.
  spec was = old @today()
  claim if was.is_over() and @today().holder() != was.holder() {
    joy_of(was, @today().holder()) < joy_of(was, was.holder())
      and was.place_of(@today().holder()) == was.here()
  }

  today = @days.size - 1
  match move {
    :start(_) | :shake(_) | :go(_) => return play(edit @days[today], move)
    :leave_luck(person) => {
      if @offer() != person { return false }
      @days[today].leave_luck_with(person)
    }
    :sleep => {
      if not @is_between_days() { return false }
      morning = morning_after(@today(), Weekday.all[today])
      @days.push(Day(almanac_for(days_after(@occasion.number, today + 1)), morning))
    }
  }

  true
}

// Holds if the two differ in nothing but who takes the luck to bed today.
spec fn is_same_story(before: Chronicle, after: Chronicle) -> Bool {
  (was, now) = (before.today(), after.today())
  after.days.size == before.days.size
    and now.attempts == was.attempts
    and now.scenes.size == was.scenes.size
    and every hour in 0..last_hour { now.scenes[hour] == was.scenes[hour] }
    and every person: Person {
      joy_of(now, person) == joy_of(was, person)
        and now.nerve(person) == was.nerve(person)
        and now.place_of(person) == was.place_of(person)
    }
    and score_of(now) == score_of(was)
}

fn played(take day: Day, move: Move) -> Day {
  _ = play(edit day, move)
  day
}

// Every happy bedtime counts, but only the last day's joy does.
pub fn Chronicle.score(self) -> Score {
  claim result.happy == @days.sum(day => if day.is_over() { score_of(day).happy } else { 0 })
  claim result.joy == score_of(@days[@days.size - 1]).joy

  Score {
    happy: @days.filter(day => day.is_over()).sum(day => score_of(day).happy),
    joy: score_of(@today()).joy,
  }
}
