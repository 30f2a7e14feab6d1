// The game that's being played. Only the moves are kept, and the day is worked out from them.
import router
import storage
import widgets/dialog
import widgets/toasts
import ./rules/diary { DayNumber, Diary }
import ./rules/moves { Move, replay }
import ./rules/salvage { read_save }
import ./rules/town { Person, Place }
import ./rules/ventures { Venture }

const walking_time = 500ms
const save_key = "diary"

live saved = storage.slot(save_key, Diary {}, from_text: readable_part)
live other_tabs = storage.watch(save_key, on.outside_change: note_any_damage())
var reported_text: Text? = none

fn readable_part(text: Str) -> Diary? { read_save(text).diary }

// The next save leaves out whatever couldn't be read, so this keeps the text and tells the player.
fn note_any_damage() {
  text = Storage.get(:local, save_key) else return
  damage = read_save(text).damage else return
  _ = Storage.set(:local, "{save_key}.unread", text)
  if @reported_text != text { toasts.show(damage.report(), kind: :error, duration: 0s) }
  @reported_text = text
}

task check_the_save { note_any_damage() }

// A tab that has slept may not have heard of the damage that it's about to write over.
fn change_save<R: Owned>(change: pure fn(edit Diary) -> R) -> R {
  note_any_damage()
  @saved.change(change)
}

// This is read once, so that playing another day in another tab doesn't change this tab's day.
var resumed_day = @saved.value.latest

pub live day_number: DayNumber = day_in_address() else @resumed_day
pub live entry = @saved.value.entry(@day_number)
pub live today = replay(@day_number, @entry.moves)

fn day_in_address() -> DayNumber? { DayNumber.of(try (try router.query("day")).to_int()) }

// A reload or Back has only the address to go by, so that has to name the day.
task name_the_day {
  if day_in_address() is none {
    router.replace(router.with_current_query("?day={@day_number}"))
  }
}

// A tab that has slept may have missed another's moves. So here and below, a choice counts only if
// the save is still what the player saw. Otherwise it just brings the screen up to date.
fn make(move: Move) -> Bool {
  (number, seen) = (@day_number, @entry)
  change_save(it => it.entry(number) == seen and it.record(number, move))
}

pub fn start(venture: Venture) { _ = make(:start(venture)) }

pub fn shake_hands(person: Person) { _ = make(:shake(person)) }

// The pause keeps a double click from spending two hours.
pub action go(destination: Place) {
  skip if running

  if make(:go(destination)) { await sleep(walking_time) }
}

pub fn undo() {
  (number, seen) = (@day_number, @entry)
  change_save(it => if it.entry(number) == seen { it.undo(number) })
}

pub action start_over() {
  skip if running

  (number, seen) = (@day_number, @entry)
  is_sure = await dialog.confirm(
    "Start this day over?",
    detail: if @today.is_over() {
      "Its chart will be forgotten, but your best score is kept."
    } else {
      "Everything since 8 am will be forgotten."
    },
    accept: "Back to 8 am",
    decline: if @today.is_over() { "Keep the chart" } else { "Keep playing" },
  )
  if is_sure {
    change_save(it => if it.entry(number) == seen { it.start_over(number) })
  }
}
