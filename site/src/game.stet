// The game that's being played. Only the moves are kept, and the day is worked out from them.
import ./rules/moves { Move, play, replay }
import ./rules/town { Person, Place }
import ./rules/ventures { Venture }

const walking_time = 500ms

var played: List<Move> = []

pub live today = replay(1, @played)

// Once the clock has struck, the dice have been seen, so only this hour's moves can be taken back.
pub live can_undo = @played.last() is some(:start(_) | :shake(_))

fn make(move: Move) -> Bool {
  var trial = copy @today
  if not play(edit trial, move) { return false }
  @played.push(move)
  true
}

pub fn start(venture: Venture) { _ = make(:start(venture)) }

pub fn shake(person: Person) { _ = make(:shake(person)) }

// The pause keeps a double click from spending two hours.
pub action go(destination: Place) {
  skip if running

  if make(:go(destination)) { await sleep(walking_time) }
}

pub fn undo() {
  if @can_undo { _ = @played.pop() }
}
