// Working out an occasion from its saved moves.
import ./chronicle { Chronicle }
import ./moves { Move }
import ./occasion { Occasion }

// Saved moves may have been edited by hand, so each one goes through the rules again.
pub fn replay(occasion: Occasion, moves: [Move]) -> Chronicle {
  claim result.occasion == occasion and result == after_moves(Chronicle(occasion), moves)

  var chronicle = Chronicle(occasion)
  spec start = chronicle
  for index, move in moves {
    invariant chronicle == after_moves(start, moves[..index])

    _ = chronicle.make(move)
  }

  chronicle
}

// Each move is made in turn, apart from any that's refused.
pub spec fn after_moves(start: Chronicle, moves: [Move]) -> Chronicle {
  claim result.occasion == start.occasion

  // Leaving out a last move that's a venture or a handshake leaves the clock as it is.
  claim if moves.last() is some(:start(_) | :shake(_) | :leave_luck(_)) {
    is_same_time(result, after_moves(start, moves[..moves.size - 1]))
  }

  latest = moves.last() else return start
  before = after_moves(start, moves[..moves.size - 1])
  after_move(before, latest) else before
}

fn after_move(chronicle: Chronicle, move: Move) -> Chronicle? {
  var next = chronicle
  if next.make(move) { next } else { none }
}

// Holds if the rules allow every move in its turn.
pub spec fn is_sound(occasion: Occasion, moves: [Move]) -> Bool {
  opaque

  every index, move in moves {
    after_moves(Chronicle(occasion), moves[..index]).allows(move)
  }
}

// Returns the moves that a replay makes.
pub fn without_refused(occasion: Occasion, moves: [Move]) -> List<Move> {
  claim replay(occasion, result) == replay(occasion, moves)
  claim is_sound(occasion, result)
  claim (result == moves) == is_sound(occasion, moves)

  var chronicle = Chronicle(occasion), made = List<Move>()
  spec start = chronicle
  for index, move in moves {
    invariant chronicle == after_moves(start, moves[..index])
    invariant chronicle == after_moves(start, made) and is_sound(occasion, made)
    invariant if is_sound(occasion, moves[..index]) { made == moves[..index] }

    if chronicle.make(move) { made.push(move) }
  }

  made
}

pub spec fn is_same_time(one: Chronicle, other: Chronicle) -> Bool {
  one.days.size == other.days.size
    and one.days[one.days.size - 1].scenes.size == other.days[other.days.size - 1].scenes.size
}

pub proof fn a_choice_takes_no_time(occasion: Occasion, moves: [Move], earlier: [Move]) {
  require moves.last() is some(:start(_) | :shake(_) | :leave_luck(_))
    and earlier == moves[..moves.size - 1]

  claim is_same_time(replay(occasion, earlier), replay(occasion, moves))

  spec start = Chronicle(occasion)
  prove is_same_time(after_moves(start, moves[..moves.size - 1]), after_moves(start, moves))
}

// Returns how many of the moves had been made when the latest day dawned.
pub fn moves_before_today(occasion: Occasion, moves: [Move]) -> Int {
  claim 0 <= result <= moves.size
  claim is_morning_of(replay(occasion, moves[..result]), replay(occasion, moves))

  var chronicle = Chronicle(occasion), count = 0
  spec start = chronicle
  for index, move in moves {
    invariant chronicle == after_moves(start, moves[..index])
    invariant 0 <= count <= index and is_morning_of(after_moves(start, moves[..count]), chronicle)

    is_made = chronicle.make(move)
    if is_made and move == :sleep { count = index + 1 }
  }

  count
}

// Holds if `morning` is `later` with all of its latest day's moves taken back, and no others.
pub spec fn is_morning_of(morning: Chronicle, later: Chronicle) -> Bool {
  morning.days.size == later.days.size
    and morning.today().is_at_dawn()
    and morning.today().morning == later.today().morning
    and every index in 0..later.days.size - 1 { morning.days[index] == later.days[index] }
}
