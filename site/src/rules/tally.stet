// The score. Everyone wakes with no joy, and is happy if they have more than that.
import json { Json }
import ./attempts { Attempt, Fate }
import ./day { Day }
import ./town { Person }

pub fn joy_from(attempt: Attempt, person: Person) -> Int {
  // No success hurts anyone, no flop cheers anyone, and bystanders feel neither.
  claim if attempt.fate.is_success { result >= 0 } else { result <= 0 }
  claim if person != attempt.owner() and person != attempt.venture.friend { result == 0 }

  // The owner and the friend get the stakes that were on the card, and nothing until it resolves.
  spec stakes = attempt.venture.risk
  claim if person == attempt.venture.owner {
    result == paid(attempt.fate, stakes.prize, stakes.cost)
  }

  claim if person == attempt.venture.friend {
    result == paid(attempt.fate, stakes.share, stakes.share)
  }

  if attempt.fate == :underway { return 0 }
  risk = attempt.venture.risk
  if person == attempt.owner() {
    if attempt.fate.is_success { risk.prize } else { -risk.cost }
  } else if person == attempt.venture.friend {
    if attempt.fate.is_success { risk.share } else { -risk.share }
  } else {
    0
  }
}

spec fn paid(fate: Fate, gain: Int, loss: Int) -> Int {
  match fate {
    :underway => 0
    :guaranteed | :won_on_the_die => gain
    :flopped => -loss
  }
}

pub fn joy_of(day: Day, person: Person) -> Int {
  // Every venture that touches them counts, once.
  claim result
    == day.attempts.sum(it => if person == it.venture.owner or person == it.venture.friend {
      joy_from(it, person)
    } else {
      0
    })

  // Nobody is glum on a day when nothing has flopped.
  claim if every attempt in day.attempts { attempt.fate != :flopped } { result >= 0 }

  day.attempts.sum(attempt => joy_from(attempt, person))
}

// A score with more happy people is the better one, however much joy the other has.
pub data Score { happy: Int, joy: Int }
pub Score is Ordered
pub Score is Json

pub fn score_of(day: Day) -> Score {
  claim result.happy == Person.all.count(person => joy_of(day, person) >= 1)
  claim result.joy == Person.all.sum(person => joy_of(day, person))

  joys = Person.all.map(person => joy_of(day, person))
  Score { happy: joys.count(joy => joy > 0), joy: joys.sum() }
}
