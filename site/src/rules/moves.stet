// The player's moves, as values that can be saved and played again.
import json { Json }
import ./almanac { almanac_for }
import ./day { Day }
import ./town { Person, Place }
import ./ventures { Venture }

pub type Move = start(Venture) | shake(Person) | go(Place)
pub Move is Json

// Returns false, and changes nothing, if the rules don't allow the move.
pub fn play(edit day: Day, move: Move) -> Bool {
  claim result or identical(day, old day)

  match move {
    :start(venture) => day.start(venture)
    :shake(person) => day.shake(person)
    :go(place) => day.go(place)
  }
}

// Saved moves may have been edited by hand, so each one goes through the rules again.
pub fn replay(day_number: Int, moves: [Move]) -> Day {
  var day = Day(almanac_for(day_number))
  for move in moves { _ = play(edit day, move) }
  day
}
