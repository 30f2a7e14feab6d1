// What's kept between visits: the moves of each occasion that has been played, and the score to
// beat. Single days have one diary, and weekends have another.
import json { Json }
import ./moves { Move }
import ./occasion { DayNumber, Mode, Occasion }
import ./replays {
  a_choice_takes_no_time, is_morning_of, is_same_time, is_sound, moves_before_today, replay,
  without_refused,
}
import ./tally { Score }

// One saved day or weekend. `best` is the best of the earlier tries that were played to the end.
pub data Entry { moves: List<Move> = [], best: Score? = none, weekend: DayNumber? = none }
pub Entry is Json

// A weekend's entry repeats its number, so that damage to a number can't pass it off as another's.
pub fn Entry.numbered_for(take self, occasion: Occasion) -> Entry {
  if occasion.mode == :weekend { @weekend = occasion.number }
  self
}

fn blank_entry(occasion: Occasion) -> Entry { Entry {}.numbered_for(occasion) }

pub data Diary { latest: DayNumber = 1, entries: Map<Int, Entry> = Map() }
pub Diary is Json

pub fn Diary.entry(self, number: DayNumber) -> Entry {
  claim if @entries.has(number) {
    result == @entries[number]
  } else {
    result.moves.is_empty() and result.best is none
  }

  @entries.get(number) else Entry {}
}

spec fn keeps_the_others(was: Diary, now: Diary, number: DayNumber) -> Bool {
  every other: Int {
    other == number or now.entries.get(other) == was.entries.get(other)
  }
}

// The page only saves moves that the rules allow, so one that they refuse is damage.
pub fn Entry.has_refused_moves(self, occasion: Occasion) -> Bool {
  claim result == not is_sound(occasion, @moves)

  without_refused(occasion, @moves) != @moves
}

// Holds if saving this diary would change an entry of `saved` that has moves which are refused.
pub fn Diary.replaces_refused_moves(self, saved: Diary, mode: Mode) -> Bool {
  saved.entries.any((key, entry) => {
    number = DayNumber.of(key) else return false
    @entries.get(number) != entry and entry.has_refused_moves(Occasion { mode, number })
  })
}

pub type Choice = move(Move) | undo | start_over(Restart)

// A tab that has slept may have missed another's moves, so a choice counts only if the entry is
// still the one that the player has `seen`. Returns false if it isn't, or if a move is refused.
pub fn Diary.choose(edit self, occasion: Occasion, seen: Entry, choice: Choice) -> Bool {
  spec number = occasion.number
  spec was = old @entry(number)
  claim if was != seen { not result and identical(self, old self) }
  claim if was == seen and choice is not :move(_) { result }

  // A choice that counts leaves no refused moves, and only the rules can turn its own move down.
  claim if was == seen and replay(occasion, was.moves) returns played {
    is_sound(occasion, @entry(number).moves)
      and if choice is :move(move) { result == played.allows(move) }
  }

  claim keeps_the_others(old self, self, number)

  if @entry(occasion.number) != seen { return false }
  @drop_refused_moves(occasion)
  match choice {
    :move(move) => return @record(occasion, move)
    :undo => @undo(occasion)
    :start_over(from) => @start_over(occasion, from)
  }

  true
}

fn Diary.drop_refused_moves(edit self, occasion: Occasion) {
  spec number = occasion.number
  spec was = old @entry(number)
  claim is_sound(occasion, @entry(number).moves)
  claim replay(occasion, @entry(number).moves) == replay(occasion, was.moves)
  claim if is_sound(occasion, was.moves) { @entry(number) == was }
  claim @entry(number).best == was.best and keeps_the_others(old self, self, number)

  entry = @entry(occasion.number)
  moves = without_refused(occasion, entry.moves)
  if moves != entry.moves { @entries[occasion.number] = Entry { ..entry, moves } }
}

// Returns false, and changes nothing, if the rules don't allow the move.
pub fn Diary.record(edit self, occasion: Occasion, move: Move) -> Bool {
  spec number = occasion.number
  spec was = old @entry(number)
  claim result == replay(occasion, was.moves).allows(move)
  claim if result { @entry(number).moves == was.moves + [move] } else { identical(self, old self) }
  claim @entry(number).best == was.best and keeps_the_others(old self, self, number)
  claim if is_sound(occasion, was.moves) { is_sound(occasion, @entry(number).moves) }

  // The one to resume is the one that last had a move.
  claim if result { @latest == number }

  var chronicle = replay(occasion, @entry(occasion.number).moves)
  if not chronicle.make(move) { return false }
  @entries.get_or_insert(occasion.number, blank_entry(occasion)).moves.push(move)
  @latest = occasion.number
  true
}

// Once the clock has struck, the dice have been seen, so only this hour's moves can be taken back.
pub fn Entry.can_undo(self) -> Bool {
  @moves.last() is some(:start(_) | :shake(_) | :leave_luck(_))
}

pub fn Diary.undo(edit self, occasion: Occasion) {
  spec number = occasion.number
  spec was = old @entry(number)
  claim @entry(number).moves == match was.moves.last() {
    none | some(:go(_) | :sleep) => was.moves
    else => was.moves[..was.moves.size - 1]
  }

  claim @entry(number).best == was.best and keeps_the_others(old self, self, number)
  claim if is_sound(occasion, was.moves) { is_sound(occasion, @entry(number).moves) }

  // It never turns back the clock, or crosses a night.
  claim is_same_time(replay(occasion, @entry(number).moves), replay(occasion, was.moves)) by {
    if was.can_undo() {
      a_choice_takes_no_time(occasion, was.moves, @entry(number).moves)
    }
  }

  if edit @entries.get(occasion.number) is some(entry) and entry.can_undo() {
    _ = entry.moves.pop()
  }
}

pub type Restart = this_morning | first_morning

pub fn Diary.start_over(edit self, occasion: Occasion, from: Restart) {
  spec number = occasion.number
  spec was = old @entry(number)
  spec played = replay(occasion, was.moves)
  claim keeps_the_others(old self, self, number)
  claim if is_sound(occasion, was.moves) { is_sound(occasion, @entry(number).moves) }
  claim match from {
    :this_morning => is_morning_of(replay(occasion, @entry(number).moves), played)
    :first_morning => @entry(number).moves.is_empty()
  }

  claim if played.is_over() {
    @entry(number).best is some(best)
      and best >= played.score()
      and (best == played.score() or was.best == best)
  } else {
    @entry(number).best == was.best
  }

  // A best score is never lost to a worse one.
  claim if was.best is some(earlier) { @entry(number).best is some(best) and best >= earlier }

  edit entry = @entries.get_or_insert(occasion.number, blank_entry(occasion))
  chronicle = replay(occasion, entry.moves)
  if chronicle.is_over() {
    score = chronicle.score()
    entry.best = max(score, entry.best else score)
  }

  match from {
    :this_morning => entry.moves.truncate(moves_before_today(occasion, entry.moves))
    :first_morning => entry.moves.clear()
  }
}

// This diary may have play that there was no room to save. Meanwhile the save has gone from `was`
// to `now`, and this returns `now` with that play added.
pub fn Diary.caught_up(self, was: Diary, now: Diary) -> Diary {
  // Wherever this tab has nothing to save, the save is taken as it is.
  claim every number: Int {
    if not @entries.has(number) or @entries.get(number) == was.entries.get(number) {
      result.entries.get(number) == now.entries.get(number)
    }
  }

  // Moves that another tab has saved are never lost.
  claim every number, saved in now.entries {
    if saved.moves != was.moves_in(number) { result.moves_in(number) == saved.moves }
  }

  // Unsaved moves are lost only to those, and not to a save that has been cleared.
  claim every number, shown in @entries {
    if shown.moves != was.moves_in(number)
        and (not now.entries.has(number) or now.moves_in(number) == was.moves_in(number)) {
      result.moves_in(number) == shown.moves
    }
  }

  // Whichever moves win, neither the save's best score nor an unsaved one is lost to a worse one.
  claim every number, saved in now.entries { keeps_the_best(result, number, saved) }
  claim every number, shown in @entries {
    was.entries.get(number) == shown or keeps_the_best(result, number, shown)
  }

  var merged = now
  for number, shown in @entries {
    if was.entries.get(number) == shown { continue }
    merged.entries[number] = match now.entries.get(number) {
      some(saved) => shown.joined_with(saved, was.moves_in(number))
      none => shown
    }
  }

  merged
}

spec fn keeps_the_best(diary: Diary, number: Int, entry: Entry) -> Bool {
  if entry.best is some(earlier) {
    diary.entries.get(number)?.best is some(best) and best >= earlier
  } else {
    true
  }
}

fn Diary.moves_in(self, number: Int) -> List<Move> { @entries.get(number)?.moves else [] }

// `shared` has the moves that both of them went on from.
fn Entry.joined_with(self, saved: Entry, shared: [Move]) -> Entry {
  claim result.best == @best or result.best == saved.best

  Entry {
    ..saved,
    moves: if saved.moves == shared { @moves } else { saved.moves },
    best: if @best is some(own) { max(own, saved.best else own) } else { saved.best },
  }
}
