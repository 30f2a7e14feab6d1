// What people do when the player isn't choosing for them. Plans don't depend on the dice that are
// still to be rolled, so the page can show them an hour ahead.
import ./clock { last_hour }
import ./day { Day, remembered }
import ./town { Person, Place }
import ./ventures { Venture }

pub type Plan = tend(Venture) | start(Venture) | head_for(Venture) | stroll(Place)

// Returns where the plan leaves its owner in an hour.
pub fn Plan.place(self) -> Place {
  match self {
    :tend(venture) | :start(venture) | :head_for(venture) => venture.place
    :stroll(place) => place
  }
}

// A former holder goes for the biggest risk that their remembered successes give them the nerve
// for.
pub fn ambition_of(day: Day, person: Person) -> Venture? {
  claim if result is some(chosen) {
    would_dare(day, person, chosen) and every other: Venture {
      if would_dare(day, person, other) { chosen.risk.chances <= other.risk.chances }
    }
  } else {
    every other: Venture { not would_dare(day, person, other) }
  }

  // Nobody runs more than a modest risk without a success of their own to remember.
  claim if result is some(chosen) and chosen.risk != :modest {
    day.morning.memory_of(person).nerve > 0
      or any attempt in day.attempts { attempt.venture.owner == person and attempt.fate.is_success }
  }

  if not day.has_held(person) { return none }
  nerve = day.nerve(person)
  within_reach = Venture.all.filter(
    venture => venture.owner == person
      and venture.risk.nerve_needed <= nerve
      and not day.morning.is_done(venture)
      and not day.was_tried(venture)
      and day.has_time_for(venture)
  )
  within_reach.min_by(venture => venture.risk.chances)
}

spec fn would_dare(day: Day, person: Person, venture: Venture) -> Bool {
  day.has_held(person)
    and venture.owner == person
    and remembered(day, person) >= venture.risk.nerve_needed
    and not day.morning.is_done(venture)
    and not day.was_tried(venture)
    and day.has_time_for(venture)
}

// For the holder, this is what they'd do if the player left them now.
pub fn plan_of(day: Day, person: Person) -> Plan {
  claim match result {
    :tend(venture) => day.is_busy(person) and day.place_of(person) == venture.place
    :start(venture) => not day.is_busy(person)
      and ambition_of(day, person) == venture
      and day.place_of(person) == venture.place
    :head_for(venture) => not day.is_busy(person)
      and ambition_of(day, person) == venture
      and day.place_of(person) != venture.place
    :stroll(place) => not day.is_busy(person)
      and ambition_of(day, person) is none
      and (day.is_over() or place == day.almanac.routine[day.hour() + 1][Int(person)])
  }

  if day.underway_for(person) is some(attempt) { return :tend(attempt.venture) }
  match ambition_of(day, person) {
    some(venture) if venture.place == day.place_of(person) => :start(venture)
    some(venture) => :head_for(venture)
    none => :stroll(day.almanac.usual_place(person, min(day.hour() + 1, last_hour)))
  }
}

// The page shows plans an hour ahead, so they mustn't give away a die that hasn't been seen.
pub proof fn plans_ignore_the_dice(day: Day, other: Day, person: Person) {
  require day.scenes == other.scenes and day.attempts == other.attempts
  require day.almanac.routine == other.almanac.routine and day.morning == other.morning

  claim plan_of(day, person) == plan_of(other, person)
}
