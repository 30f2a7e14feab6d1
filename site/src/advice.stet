// Sentences that tell the player what a choice would lead to.
import ./rules/attempts { Attempt }
import ./rules/clock { last_hour, time_of }
import ./rules/day { Day }
import ./rules/plans { ambition_of }
import ./rules/town { Person, Place }
import ./rules/ventures { Venture, ventures_of }
import ./stories { name_of, story_of }
import ./wording { odds_of }

// Says how one of the holder's ventures stands.
pub fn venture_status(day: Day, venture: Venture) -> Text {
  if history_of(day, venture) is some(history) { return history }
  match day.obstacle_to(venture) {
    none => "Start now, and it resolves at {time_of(day.hour() + venture.risk.hours)}"
    some(:too_timid) if next_successes(day).is_empty() => "Nothing is left to give you the nerve"
    some(:too_timid) if can_come_second(day, venture) =>
      "At the {venture.place.title}, once you’ve had a success"
    some(:busy) if can_come_second(day, venture) => "At the {venture.place.title}, once you’re free"
    some(:too_late | :too_timid | :busy) => "There isn’t time today"
    some(:elsewhere) => "Walk to the {venture.place.title} to start it"
    some(:done | :tried | :not_yours) => panic("this isn't an untried venture of the holder's")
  }
}

// Returns each venture that could be the holder's next success, with the soonest hour of that.
fn next_successes(day: Day) -> List<(Venture, Int)> {
  if day.underway_for(day.holder()) is some(attempt) { return [(attempt.venture, attempt.due())] }
  ventures_of(day.holder())
    .filter(venture => day.obstacle_to(venture) is none | some(:elsewhere))
    .map(venture => (venture, venture.soonest_end(day.here(), day.hour())))
}

// Returns whether there could still be time for this venture after the holder's next success.
fn can_come_second(day: Day, venture: Venture) -> Bool {
  next_successes(day).any(((first, hour)) => venture.soonest_end(first.place, hour) <= last_hour)
}

// Says what has become of a venture, or returns none if it's still there to be tried.
pub fn history_of(day: Day, venture: Venture) -> Text? {
  if day.morning.feats.first_where(it => it.venture == venture) is some(feat) {
    return "Done on {feat.weekday.title}, and once a weekend is enough"
  }

  day.attempts.first_where(it => it.venture == venture).map(attempt_status)
}

fn attempt_status(attempt: Attempt) -> Text {
  verb = match attempt.fate {
    :underway => "Resolves"
    :guaranteed | :won_on_the_die => "Succeeded"
    :flopped => "Flopped"
  }

  "{verb} at {time_of(attempt.due())}"
}

// Says what will become of someone who is without the luck from this hour on.
pub fn prospects(day: Day, person: Person) -> Text {
  if day.underway_for(person) is some(attempt) {
    gamble = "{name_of(attempt.venture)} will have a {odds_of(attempt.venture)} chance"
    if not can_be_rescued(day, attempt) { return "{gamble}." }
    return "{gamble}, unless you shake the luck back by {time_of(attempt.due() - 1)}."
  }

  venture = ambition_of(day, person) else return "{person.title} will take no more risks."
  "{person.title} will try the {story_of(venture).noun} alone, with a {odds_of(venture)} chance."
}

// It takes an hour to get there, and the handshake has to come before the last hour is spent.
fn can_be_rescued(day: Day, attempt: Attempt) -> Bool { attempt.due() >= day.hour() + 2 }

// Returns other people's ventures that can only be saved by being at `place` in an hour. It plays
// that hour, since someone may be about to start one by themselves.
pub fn last_chances(day: Day, place: Place) -> List<Venture> {
  var there = copy day
  if not there.go(place) { return [] }
  there.due_at(there.hour() + 1).filter(it => there.can_shake(it.owner())).map(it => it.venture)
}

// A busy holder can't walk, so this returns the last chances that `person` could walk to instead.
pub fn last_chances_through(day: Day, person: Person) -> List<Venture> {
  if not day.is_busy(day.holder()) { return [] }
  var after = copy day
  if not after.shake(person) { return [] }
  Place.all.filter(place => place != day.here()).flat_map(place => last_chances(after, place))
}

pub fn needs_luck_now(day: Day, person: Person) -> Bool {
  day.due_at(day.hour() + 1).any(attempt => attempt.owner() == person)
}

// Says what the luck would be good for, if it were passed to this person.
pub fn use_for_luck(day: Day, person: Person) -> Text {
  rescues = last_chances_through(day, person).map(it => "{name_of(it)} at the {it.place.title}")
  if not rescues.is_empty() { return "Last chance for {rescues.join(" or ")}" }
  if needs_luck_now(day, person) { return "needs it now!" }
  if day.underway_for(person) is some(attempt) { return "due at {time_of(attempt.due())}" }
  var after = copy day
  _ = after.shake(person)
  obstacles = ventures_of(person).map(venture => after.obstacle_to(venture))
  if obstacles.any(it => it is none) { return "can start here" }
  if obstacles.any(it => it == :elsewhere) { "must walk first" } else { "can only carry it" }
}
