// Joy, odds and scores in words, for any view.
import ./rules/attempts { Attempt }
import ./rules/day { Day }
import ./rules/tally { joy_from, score_of }
import ./rules/town { Person, population }
import ./rules/ventures { Venture }

pub fn odds_of(venture: Venture) -> Text { "{venture.risk.chances} in 6" }

pub fn signed(number: Int) -> Text {
  // It shows saved scores, which may have been edited to be any number.
  claim never panics

  if number > 0 { "+{number}" } else { "{number}".replace("-", "−") }
}

pub fn effect_on(attempt: Attempt, person: Person) -> Text {
  if attempt.shelters(person) { "sheltered" } else { signed(joy_from(attempt, person)) }
}

pub fn headline(day: Day) -> Text {
  score = score_of(day)
  "{score.happy} of {population} went to bed happy, and the town’s joy is {signed(score.joy)}."
}

pub fn summary(days: [Day]) -> Text {
  attempts = days.flat_map(day => day.attempts)
  handshakes = days
    .sum(day => day.scenes.count(scene => scene.has_handshake()))
    .with_noun("handshake", "handshakes")
  ventures = attempts.size.with_noun("venture", "ventures")
  abandoned = attempts.count(attempt => attempt.fate != :guaranteed)
  "It took {handshakes} and {ventures}, with {abandoned} left to the die."
}
