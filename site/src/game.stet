// The game that's being played. Only the moves are kept, and the day is worked out from them.
import router
import widgets/dialog
import ./rules/occasion { DayNumber, single_day }
import ./rules/replays { replay }
import ./rules/moves { Move }
import ./rules/town { Person, Place }
import ./rules/ventures { Venture }
import ./save

const walking_time = 500ms

// This is read once, so that playing another day in another tab doesn't change this tab's day.
var resumed_day = save.contents.latest

pub live day_number: DayNumber = day_in_address() else @resumed_day
pub live entry = save.contents.entry(@day_number)
pub live today = replay(single_day(@day_number), @entry.moves).today()

fn day_in_address() -> DayNumber? { DayNumber.of(try (try router.query("day")).to_int()) }

// A reload or Back has only the address to go by, so that has to name the day.
task name_the_day {
  if day_in_address() is none {
    router.replace(router.with_current_query("?day={@day_number}"))
  }
}

// A tab that has slept may have missed another's moves. So here and below, a choice counts only if
// the save is still what the player saw. Otherwise it just brings the screen up to date.
fn make(move: Move) -> Bool {
  (number, seen) = (@day_number, @entry)
  save.change(it => it.entry(number) == seen and it.record(single_day(number), move))
}

pub fn start(venture: Venture) { _ = make(:start(venture)) }

pub fn shake_hands(person: Person) { _ = make(:shake(person)) }

// The pause keeps a double click from spending two hours.
pub action go(destination: Place) {
  skip if running

  if make(:go(destination)) { await sleep(walking_time) }
}

pub fn undo() {
  (number, seen) = (@day_number, @entry)
  save.change(it => if it.entry(number) == seen { it.undo(single_day(number)) })
}

pub action start_over() {
  skip if running

  (number, seen) = (@day_number, @entry)
  is_sure = await dialog.confirm(
    "Start this day over?",
    detail: if @today.is_over() {
      "Its chart will be forgotten, but your best score is kept."
    } else {
      "Everything since 8 am will be forgotten."
    },
    accept: "Back to 8 am",
    decline: if @today.is_over() { "Keep the chart" } else { "Keep playing" },
  )
  if is_sure {
    save.change(it => if it.entry(number) == seen {
      it.start_over(single_day(number), :first_morning)
    })
  }
}
