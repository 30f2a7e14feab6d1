// The game that's being played. Only the moves are kept, and the days are worked out from them.
import widgets/dialog
import ./address
import ./damage_notices
import ./rules/diary { Entry, Restart }
import ./rules/moves { Move }
import ./rules/replays { replay, without_refused }
import ./rules/town { Person, Place }
import ./rules/ventures { Venture }
import ./save
import ./views/restart { ask_which_morning }

const walking_time = 500ms

live saved_entry = save.entry(address.occasion)

pub live entry = Entry {
  ..@saved_entry,
  moves: without_refused(address.occasion, @saved_entry.moves),
}

pub live chronicle = replay(address.occasion, @entry.moves)

// It would be slow to replay the whole diary, so each entry is checked only when it's opened.
task look_for_refused_moves {
  restart on address.occasion, @saved_entry

  if @saved_entry.has_refused_moves(address.occasion) { damage_notices.report_refused_moves(address.occasion) }
}

// A tab that has slept may have missed another's moves. So here and below, a choice counts only if
// the save is still what the player saw. Otherwise it just brings the screen up to date.
fn make(move: Move) -> Bool {
  (occasion, seen) = (address.occasion, @saved_entry)
  is_made =
    save.change(occasion.mode, it => it.pick_up(occasion, seen) and it.record(occasion, move))
  if is_made { save.note_a_move_in(occasion.mode) }
  is_made
}

pub fn start(venture: Venture) { _ = make(:start(venture)) }

pub fn shake_hands(person: Person) { _ = make(:shake(person)) }

// The pause keeps a double click from spending two hours.
pub action go(destination: Place) {
  skip if running

  if make(:go(destination)) { await sleep(walking_time) }
}

pub fn leave_luck_with(person: Person) { _ = make(:leave_luck(person)) }

pub fn sleep_until_morning() { _ = make(:sleep) }

pub fn undo() {
  (occasion, seen) = (address.occasion, @saved_entry)
  save.change(occasion.mode, it => if it.pick_up(occasion, seen) { it.undo(occasion) })
}

pub action start_over() {
  skip if running

  (occasion, seen) = (address.occasion, @saved_entry)
  answer: Restart? = match occasion.mode {
    :day => if await confirm_new_day() { :first_morning } else { none }
    :weekend => await ask_which_morning()
  }

  from = answer else return
  save.change(occasion.mode, it => if it.pick_up(occasion, seen) { it.start_over(occasion, from) })
}

fn confirm_new_day() -> Bool {
  await dialog.confirm(
    "Start this day over?",
    detail: if @chronicle.is_over() {
      "Its chart will be forgotten, but your best score is kept."
    } else {
      "Everything since 8 am will be forgotten."
    },
    accept: "Back to 8 am",
    decline: if @chronicle.is_over() { "Keep the chart" } else { "Keep playing" },
  )
}
