// The diary, as the browser keeps it. The slot takes only a sound save, so it won't write over a
// damaged one without keeping a copy.
import storage
import widgets/toasts
import ./rules/diary { Diary }
import ./rules/salvage { read_save, read_sound_save }

const save_key = "diary"

live slot = storage.slot(save_key, Diary {}, from_text: read_sound_save(:day, _))
live other_tabs = storage.watch(save_key, on.outside_change: look_for_damage())

var damaged_text = unreadable_text()

// What could be read of a damaged save stands in for the slot's value until the next change.
var salvaged = @damaged_text.map(text => read_save(:day, text))

pub live contents: Diary = @salvaged?.diary else @slot.value

fn unreadable_text() -> Text? {
  if @slot.is_unreadable { Storage.get(:local, save_key) } else { none }
}

fn report_any_damage() {
  if @salvaged?.damage is some(damage) {
    toasts.show(damage.report(:day, true), kind: :error, duration: 0s)
  }
}

task report_on_opening { report_any_damage() }

fn look_for_damage() {
  @slot.read_again()
  text = unreadable_text()
  if text == @damaged_text { return }
  @salvaged = text.map(it => read_save(:day, it))
  @damaged_text = text
  report_any_damage()
}

pub fn change<R: Owned>(make_change: pure fn(edit Diary) -> R) -> R {
  // A tab that has slept may not have heard of the damage that it's about to write over.
  look_for_damage()
  stand_in = @salvaged.take()
  @slot.change(it => {
    if stand_in is some(reading) { it = reading.diary }
    make_change(edit it)
  })
}
