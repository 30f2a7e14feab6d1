// What a night does to the town.
import ./clock { Weekday }
import ./day { Day }
import ./morning { Feat, Memory, Morning }
import ./tally { joy_of }
import ./town { Person, population }
import ./ventures { Venture }

// `weekday` is the day that has just ended.
pub fn morning_after(day: Day, weekday: Weekday) -> Morning {
  claim follows(day, weekday, result)

  // Nobody's mood is turned around in their sleep, and no night makes a mood stronger.
  claim every person: Person {
    (bedtime, waking) = (joy_of(day, person), result.memory_of(person).joy)
    0 <= waking <= bedtime or bedtime <= waking <= 0
  }

  memories = List.filled_by(population, index => {
    person = Person.all[index]
    Memory {
      joy: joy_of(day, person) / 2,
      nerve: day.nerve(person) / 2,
      has_held: day.has_held(person),
    }
  })

  feats = day.attempts
    .filter(attempt => attempt.venture.risk == :wild and attempt.fate.is_success)
    .map(attempt => Feat { venture: attempt.venture, weekday })
  Morning { holder: day.holder(), memories, feats: day.morning.feats + feats }
}

// Holds if `morning` is what the rules of the night make of `day`.
pub spec fn follows(day: Day, weekday: Weekday, morning: Morning) -> Bool {
  morning.holder == day.holder()
    and every person: Person {
      memory = morning.memory_of(person)
      is_half(memory.joy, joy_of(day, person))
        and is_half(memory.nerve, day.nerve(person))
        and memory.has_held == day.has_held(person)
    }
    and every feat: Feat {
      is_new = feat.weekday == weekday and feat.venture.risk == :wild and has_won(day, feat.venture)
      morning.feats.has(feat) == (day.morning.feats.has(feat) or is_new)
    }
}

// An odd number is rounded toward zero.
spec fn is_half(half: Int, whole: Int) -> Bool {
  whole == 2 * half or whole == 2 * half + if whole > 0 { 1 } else { -1 }
}

pub spec fn has_won(day: Day, venture: Venture) -> Bool {
  any attempt in day.attempts {
    attempt.venture == venture and attempt.fate is :guaranteed | :won_on_the_die
  }
}

pub proof fn a_wild_success_stays_done(
  day: Day,
  weekday: Weekday,
  morning: Morning,
  venture: Venture,
) {
  require follows(day, weekday, morning) and venture.risk == :wild

  claim morning.is_done(venture) == (has_won(day, venture) or day.morning.is_done(venture))

  prove if has_won(day, venture) { morning.feats.has(Feat { venture, weekday }) }
  prove every feat in day.morning.feats { morning.feats.has(feat) }
}
