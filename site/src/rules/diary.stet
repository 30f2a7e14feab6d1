// What's kept between visits: the moves of each day that has been opened, and the score to beat.
import json { Json }
import ./moves { Move, play, replay }
import ./tally { Score, score_of }

pub type DayNumber = Int where 1 <= it <= 999_999

// `best` is the best of the earlier tries that were played to the end.
pub data Entry { moves: List<Move> = [], best: Score? = none }
pub Entry is Json

pub data Diary { latest: DayNumber = 1, entries: Map<Int, Entry> = Map() }
pub Diary is Json

pub fn Diary.entry(self, number: DayNumber) -> Entry { @entries.get(number) else Entry {} }

// Returns false, and changes nothing, if the rules don't allow the move.
pub fn Diary.record(edit self, number: DayNumber, move: Move) -> Bool {
  var day = replay(number, @entry(number).moves)
  if not play(edit day, move) { return false }
  @entries.get_or_insert(number, Entry {}).moves.push(move)
  @latest = number
  true
}

// Once the clock has struck, the dice have been seen, so only this hour's moves can be taken back.
pub fn Entry.can_undo(self) -> Bool { @moves.last() is some(:start(_) | :shake(_)) }

pub fn Diary.undo(edit self, number: DayNumber) {
  if edit @entries.get(number) is some(entry) and entry.can_undo() { _ = entry.moves.pop() }
}

pub fn Diary.start_over(edit self, number: DayNumber) {
  edit entry = @entries.get_or_insert(number, Entry {})
  day = replay(number, entry.moves)
  if day.is_over() {
    score = score_of(day)
    entry.best = max(score, entry.best else score)
  }

  entry.moves.clear()
}
