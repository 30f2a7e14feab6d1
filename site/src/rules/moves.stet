// The player's moves, as values that can be saved and played again.
import json { Json }
import ./attempts { Attempt }
import ./day { Day, keeps_the_past }
import ./tally { joy_of, the_lucky_lose_nothing }
import ./town { Person, Place }
import ./ventures { Venture }

// `leave_luck` is made at a weekend's bedtime, and `sleep` goes on to its next morning, so neither
// is ever a move within a day.
pub type Move = start(Venture) | shake(Person) | go(Place) | sleep | leave_luck(Person)
pub Move is Json

pub spec fn is_allowed(day: Day, move: Move) -> Bool {
  match move {
    :start(venture) => day.obstacle_to(venture) is none
    :shake(person) => day.can_shake(person)
    :go(place) => day.can_go(place)
    :sleep | :leave_luck(_) => false
  }
}

// Returns false, and changes nothing, if the rules don't allow the move.
pub fn play(edit day: Day, move: Move) -> Bool {
  claim result or identical(day, old day)
  claim keeps_the_past(old day, day)

  // Only a handshake passes the luck, and only staying or walking passes the time.
  claim day.holder() == if result and move is :shake(person) { person } else { old day.holder() }
  claim day.hour() == old day.hour() + if result and move is :go(_) { 1 } else { 0 }

  // Nobody's joy falls in an hour through which they hold the luck.
  claim joy_of(day, old day.holder()) >= joy_of(old day, old day.holder()) by {
    the_lucky_lose_nothing(old day, day, old day.holder())
  }

  // No move is refused that the rules allow.
  claim result == is_allowed(old day, move)

  // A move that's made does what the player chose, and a venture or a handshake does nothing else.
  claim if result {
    match move {
      :start(venture) => day.attempts
          == old day.attempts + [Attempt { venture, started: day.hour() }]
        and day.scenes == old day.scenes
      :shake(_) => day.attempts == old day.attempts
      :go(place) => day.here() == place
        and every attempt in day.attempts[old day.attempts.size..] { attempt.is_own_idea }
      :sleep | :leave_luck(_) => false
    }
  }

  match move {
    :start(venture) => day.start(venture)
    :shake(person) => day.shake(person)
    :go(place) => day.go(place)
    :sleep | :leave_luck(_) => false
  }
}
