// The player's moves, as values that can be saved and played again.
import json { Json }
import ./almanac { almanac_for }
import ./attempts { Attempt }
import ./day { Day, first_day, keeps_the_past }
import ./tally { joy_of, the_lucky_lose_nothing }
import ./town { Person, Place }
import ./ventures { Venture }

// `sleep` goes on to a weekend's next morning, so it's never a move within a day.
pub type Move = start(Venture) | shake(Person) | go(Place) | sleep
pub Move is Json

pub spec fn is_allowed(day: Day, move: Move) -> Bool {
  match move {
    :start(venture) => day.obstacle_to(venture) is none
    :shake(person) => day.can_shake(person)
    :go(place) => day.can_go(place)
    :sleep => false
  }
}

// Returns false, and changes nothing, if the rules don't allow the move.
pub fn play(edit day: Day, move: Move) -> Bool {
  claim result or identical(day, old day)
  claim keeps_the_past(old day, day)

  // Only a handshake passes the luck, and only staying or walking passes the time.
  claim day.holder() == if result and move is :shake(person) { person } else { old day.holder() }
  claim day.hour() == old day.hour() + if result and move is :go(_) { 1 } else { 0 }

  // Nobody's joy falls in an hour through which they hold the luck.
  claim joy_of(day, old day.holder()) >= joy_of(old day, old day.holder()) by {
    the_lucky_lose_nothing(old day, day, old day.holder())
  }

  // No move is refused that the rules allow.
  claim result == is_allowed(old day, move)

  // A move that's made does what the player chose, and a venture or a handshake does nothing else.
  claim if result {
    match move {
      :start(venture) => day.attempts
          == old day.attempts + [Attempt { venture, started: day.hour() }]
        and day.scenes == old day.scenes
      :shake(_) => day.attempts == old day.attempts
      :go(place) => day.here() == place
        and every attempt in day.attempts[old day.attempts.size..] { attempt.is_own_idea }
      :sleep => false
    }
  }

  match move {
    :start(venture) => day.start(venture)
    :shake(person) => day.shake(person)
    :go(place) => day.go(place)
    :sleep => false
  }
}

// Saved moves may have been edited by hand, so each one goes through the rules again.
pub fn replay(day_number: Int, moves: [Move]) -> Day {
  // However it's played, a day has the dice and the errands that its number drew.
  claim result.almanac == almanac_for(day_number)
  claim result == after_moves(first_day(result.almanac), moves)

  var day = first_day(almanac_for(day_number))
  spec dawn = day
  for index, move in moves {
    invariant day == after_moves(dawn, moves[..index])

    _ = play(edit day, move)
  }

  day
}

// Each move is made in turn, apart from any that's refused.
pub spec fn after_moves(dawn: Day, moves: [Move]) -> Day {
  // Leaving out a last move that isn't a walk or a stay leaves the clock as it is.
  claim if moves.last() is some(:start(_) | :shake(_)) {
    result.scenes.size == after_moves(dawn, moves[..moves.size - 1]).scenes.size
  }

  latest = moves.last() else return dawn
  before = after_moves(dawn, moves[..moves.size - 1])
  after_move(before, latest) else before
}

fn after_move(day: Day, move: Move) -> Day? {
  var next = day
  if play(edit next, move) { next } else { none }
}
