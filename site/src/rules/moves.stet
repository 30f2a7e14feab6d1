// The player's moves, as values that can be saved and played again.
import json { Json }
import ./almanac { almanac_for }
import ./day { Day, keeps_the_past }
import ./town { Person, Place }
import ./ventures { Venture }

pub type Move = start(Venture) | shake(Person) | go(Place)
pub Move is Json

// Returns false, and changes nothing, if the rules don't allow the move.
pub fn play(edit day: Day, move: Move) -> Bool {
  claim result or identical(day, old day)
  claim keeps_the_past(old day, day)

  // Only a handshake passes the luck, and only staying or walking passes the time.
  claim day.holder() == if result and move is :shake(person) { person } else { old day.holder() }
  claim day.hour() == old day.hour() + if result and move is :go(_) { 1 } else { 0 }

  // No move is refused that the rules allow.
  claim result == match move {
    :start(venture) => (old day).obstacle_to(venture) is none
    :shake(person) => (old day).can_shake(person)
    :go(place) => (old day).can_go(place)
  }

  match move {
    :start(venture) => day.start(venture)
    :shake(person) => day.shake(person)
    :go(place) => day.go(place)
  }
}

// Saved moves may have been edited by hand, so each one goes through the rules again.
pub fn replay(day_number: Int, moves: [Move]) -> Day {
  // However it's played, a day has the dice and the errands that its number drew.
  claim result.almanac == almanac_for(day_number)

  var day = Day(almanac_for(day_number))
  for move in moves { _ = play(edit day, move) }
  day
}
