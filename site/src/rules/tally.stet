// The score. The day adds to the joy that someone woke with, and they're happy if that's above
// zero.
import json { Json }
import ./attempts { Attempt, Fate }
import ./day { Day, keeps_the_past }
import ./town { Person }

pub fn joy_from(attempt: Attempt, person: Person) -> Int {
  // No success hurts anyone, no flop cheers anyone, and bystanders feel neither.
  claim if attempt.fate.is_success { result >= 0 } else { result <= 0 }
  claim if person != attempt.owner() and person != attempt.venture.friend { result == 0 }

  // The owner and the friend get the stakes that were on the card, and nothing until it resolves.
  spec stakes = attempt.venture.risk
  claim if person == attempt.venture.owner {
    result == paid(attempt.fate, stakes.prize, stakes.cost)
  }

  // Shelter only spares the friend their loss.
  claim if person == attempt.venture.friend {
    loss = if attempt.is_friend_sheltered { 0 } else { stakes.share }
    result == paid(attempt.fate, stakes.share, loss)
  }

  if attempt.fate == :underway { return 0 }
  risk = attempt.venture.risk
  if person == attempt.owner() {
    if attempt.fate.is_success { risk.prize } else { -risk.cost }
  } else if person == attempt.venture.friend {
    if attempt.fate.is_success { return risk.share }
    if attempt.is_friend_sheltered { 0 } else { -risk.share }
  } else {
    0
  }
}

spec fn paid(fate: Fate, gain: Int, loss: Int) -> Int {
  match fate {
    :underway => 0
    :guaranteed | :won_on_the_die => gain
    :flopped => -loss
  }
}

pub fn joy_of(day: Day, person: Person) -> Int {
  // Every venture that touches them counts, once.
  claim result
    == day.morning.memory_of(person).joy
      + day.attempts.sum(it => if person == it.venture.owner or person == it.venture.friend {
        joy_from(it, person)
      } else {
        0
      })

  // Nobody loses joy on a day when nothing has flopped.
  claim if every attempt in day.attempts { attempt.fate != :flopped } {
    result >= day.morning.memory_of(person).joy
  }

  day.morning.memory_of(person).joy + day.attempts.sum(attempt => joy_from(attempt, person))
}

// Returns someone's joy as it stood once the clock had struck `hour`.
pub fn joy_at(day: Day, person: Person, hour: Int) -> Int {
  day.morning.memory_of(person).joy
    + day.attempts.filter(it => it.due() <= hour).sum(it => joy_from(it, person))
}

// Someone's joy hasn't fallen if no venture, old or new, has taken any from them.
proof fn no_loss_adds_up(before: [Attempt], after: [Attempt], person: Person) {
  require before.size <= after.size
  require every index, attempt in after {
    joy_from(attempt, person)
      >= if index < before.size { joy_from(before[index], person) } else { 0 }
  }

  claim after.sum(it => joy_from(it, person)) >= before.sum(it => joy_from(it, person))

  if after.size > 0 {
    rest = after.size - 1
    no_loss_adds_up(before[..min(before.size, rest)], after[..rest], person)
  }
}

pub proof fn the_lucky_lose_nothing(earlier: Day, later: Day, person: Person) {
  require keeps_the_past(earlier, later)
  require every hour in earlier.scenes.size..later.scenes.size {
    later.scenes[hour].lucky_on_the_hour == person
  }

  claim joy_of(later, person) >= joy_of(earlier, person)

  no_loss_adds_up(earlier.attempts, later.attempts, person)
}

// A score with more happy people is the better one, however much joy the other has.
pub data Score { happy: Int, joy: Int }
pub Score is Ordered
pub Score is Json

pub fn score_of(day: Day) -> Score {
  claim result.happy == Person.all.count(person => joy_of(day, person) >= 1)
  claim result.joy == Person.all.sum(person => joy_of(day, person))

  joys = Person.all.map(person => joy_of(day, person))
  Score { happy: joys.count(joy => joy > 0), joy: joys.sum() }
}
