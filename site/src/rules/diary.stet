// What's kept between visits: the moves of each day that has been opened, and the score to beat.
import json { Json }
import ./moves { Move, is_allowed, play, replay }
import ./occasion { DayNumber }
import ./tally { Score, score_of }

// `best` is the best of the earlier tries that were played to the end.
pub data Entry { moves: List<Move> = [], best: Score? = none }
pub Entry is Json

pub data Diary { latest: DayNumber = 1, entries: Map<Int, Entry> = Map() }
pub Diary is Json

pub fn Diary.entry(self, number: DayNumber) -> Entry {
  claim if @entries.has(number) {
    result == @entries[number]
  } else {
    result.moves.is_empty() and result.best is none
  }

  @entries.get(number) else Entry {}
}

spec fn keeps_other_days(was: Diary, now: Diary, number: DayNumber) -> Bool {
  every other: Int {
    other == number or now.entries.get(other) == was.entries.get(other)
  }
}

// Returns false, and changes nothing, if the rules don't allow the move.
pub fn Diary.record(edit self, number: DayNumber, move: Move) -> Bool {
  spec was = old @entry(number)
  claim result == is_allowed(replay(number, was.moves), move)
  claim if result { @entry(number).moves == was.moves + [move] } else { identical(self, old self) }
  claim @entry(number).best == was.best and keeps_other_days(old self, self, number)

  // The day to resume is the one that last had a move.
  claim if result { @latest == number }

  var day = replay(number, @entry(number).moves)
  if not play(edit day, move) { return false }
  @entries.get_or_insert(number, Entry {}).moves.push(move)
  @latest = number
  true
}

// Once the clock has struck, the dice have been seen, so only this hour's moves can be taken back.
pub fn Entry.can_undo(self) -> Bool { @moves.last() is some(:start(_) | :shake(_)) }

pub fn Diary.undo(edit self, number: DayNumber) {
  spec was = old @entry(number)
  claim @entry(number).moves == match was.moves.last() {
    none | some(:go(_)) => was.moves
    else => was.moves[..was.moves.size - 1]
  }

  claim @entry(number).best == was.best and keeps_other_days(old self, self, number)

  // It never turns back the clock.
  claim replay(number, @entry(number).moves).hour() == replay(number, was.moves).hour()

  if edit @entries.get(number) is some(entry) and entry.can_undo() { _ = entry.moves.pop() }
}

pub fn Diary.start_over(edit self, number: DayNumber) {
  spec was = old @entry(number)
  spec played = replay(number, was.moves)
  claim @entry(number).moves.is_empty() and keeps_other_days(old self, self, number)
  claim if played.is_over() {
    @entry(number).best is some(best)
      and best >= score_of(played)
      and (best == score_of(played) or was.best == best)
  } else {
    @entry(number).best == was.best
  }

  // A best score is never lost to a worse one.
  claim if was.best is some(earlier) { @entry(number).best is some(best) and best >= earlier }

  edit entry = @entries.get_or_insert(number, Entry {})
  day = replay(number, entry.moves)
  if day.is_over() {
    score = score_of(day)
    entry.best = max(score, entry.best else score)
  }

  entry.moves.clear()
}
