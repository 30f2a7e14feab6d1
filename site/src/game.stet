// The game that's being played. Only the moves are kept, and the days are worked out from them.
import widgets/dialog
import ./address
import ./damage_notices
import ./rules/diary { Choice, Entry, Restart }
import ./rules/moves { Move }
import ./rules/occasion { Occasion }
import ./rules/replays { replay, without_refused }
import ./rules/town { Person, Place }
import ./rules/ventures { Venture }
import ./save
import ./views/restart { ask_which_morning }

const walking_time = 500ms

// What's on the screen, with its entry just as it's saved, refused moves and all. It's only for
// noticing those, and for telling whether the save has changed since the player looked.
data Seen { occasion: Occasion, as_saved: Entry }

live seen = Seen { occasion: address.occasion, as_saved: save.entry(address.occasion) }

// The entry without its refused moves. Whatever is shown or offered goes by this one.
pub live entry = Entry {
  ..@seen.as_saved,
  moves: without_refused(@seen.occasion, @seen.as_saved.moves),
}

pub live chronicle = replay(address.occasion, @entry.moves)

// It would be slow to replay the whole diary, so each entry is checked only when it's opened.
task look_for_refused_moves {
  restart on @seen

  if @seen.as_saved.has_refused_moves(@seen.occasion) {
    damage_notices.report_refused_moves(@seen.occasion)
  }
}

// If the save has changed since the player looked, this only brings the screen up to date.
fn submit(looked_at: Seen, choice: Choice) -> Bool {
  save.make_choice(looked_at.occasion, looked_at.as_saved, choice)
}

fn make(move: Move) -> Bool { submit(@seen, :move(move)) }

pub fn start(venture: Venture) { _ = make(:start(venture)) }

pub fn shake_hands(person: Person) { _ = make(:shake(person)) }

// The pause keeps a double click from spending two hours.
pub action go(destination: Place) {
  skip if running

  if make(:go(destination)) { await sleep(walking_time) }
}

pub fn leave_luck_with(person: Person) { _ = make(:leave_luck(person)) }

pub fn sleep_until_morning() { _ = make(:sleep) }

pub fn undo() { _ = submit(@seen, :undo) }

pub action start_over() {
  skip if running

  // Another tab may play on while the question is open.
  asked_about = @seen
  answer: Restart? = match asked_about.occasion.mode {
    :day => if await confirm_new_day() { :first_morning } else { none }
    :weekend => await ask_which_morning()
  }

  from = answer else return
  _ = submit(asked_about, :start_over(from))
}

fn confirm_new_day() -> Bool {
  await dialog.confirm(
    "Start this day over?",
    detail: if @chronicle.is_over() {
      "Its chart will be forgotten, but your best score is kept."
    } else {
      "Everything since 8 am will be forgotten."
    },
    accept: "Back to 8 am",
    decline: if @chronicle.is_over() { "Keep the chart" } else { "Keep playing" },
  )
}
