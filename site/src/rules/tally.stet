// The score. Everyone wakes with no joy, and is happy if they have more than that.
import json { Json }
import ./attempts { Attempt }
import ./day { Day }
import ./town { Person }

pub fn joy_from(attempt: Attempt, person: Person) -> Int {
  // No success hurts anyone, no flop cheers anyone, and bystanders feel neither.
  claim if attempt.fate.is_success { result >= 0 } else { result <= 0 }
  claim if person != attempt.owner() and person != attempt.venture.friend { result == 0 }

  if attempt.fate == :underway { return 0 }
  risk = attempt.venture.risk
  if person == attempt.owner() {
    if attempt.fate.is_success { risk.prize } else { -risk.cost }
  } else if person == attempt.venture.friend {
    if attempt.fate.is_success { risk.share } else { -risk.share }
  } else {
    0
  }
}

pub fn joy_of(day: Day, person: Person) -> Int {
  day.attempts.sum(attempt => joy_from(attempt, person))
}

// A score with more happy people is the better one, however much joy the other has.
pub data Score { happy: Int, joy: Int }
pub Score is Ordered
pub Score is Json

pub fn score_of(day: Day) -> Score {
  joys = Person.all.map(person => joy_of(day, person))
  Score { happy: joys.count(joy => joy > 0), joy: joys.sum() }
}
