// The diaries, as the browser keeps them. Single days and weekends each have a slot, so nothing
// that happens to one can reach the other.
import json
import storage
import widgets/toasts
import ./rules/diary { Diary, Entry }
import ./rules/occasion { Mode, Occasion }
import ./rules/salvage { Damage, read_save, read_sound_save }

const days_key = "diary"
const weekends_key = "weekends"

live day_slot = storage.slot(days_key, Diary {}, from_text: read_sound_save(:day, _))
live weekend_slot = storage.slot(weekends_key, Diary {}, from_text: read_sound_save(:weekend, _))
live latest_mode = storage.slot("latest_mode", Mode.day)

live days = kept_diary(@day_slot, days_key, :day, on.damage: report(:day, value))

live weekends =
  kept_diary(@weekend_slot, weekends_key, :weekend, on.damage: report(:weekend, value))

pub fn entry(occasion: Occasion) -> Entry {
  match occasion.mode {
    :day => @days.contents.entry(occasion.number)
    :weekend => @weekends.contents.entry(occasion.number)
  }
}

pub fn last_played() -> Occasion {
  mode = @latest_mode.value
  Occasion {
    mode,
    number: if mode == :day { @days.contents.latest } else { @weekends.contents.latest },
  }
}

pub fn note_a_move_in(mode: Mode) {
  @latest_mode.read_again()
  if @latest_mode.value != mode { @latest_mode.set(mode) }
}

// Any change mends the other diary too, or its damage would be reported at every visit.
pub fn change<R: Owned>(mode: Mode, make_change: pure fn(edit Diary) -> R) -> R {
  match mode {
    :day => {
      @weekends.mend()
      @days.change(make_change)
    }
    :weekend => {
      @days.mend()
      @weekends.change(make_change)
    }
  }
}

fn report(mode: Mode, damage: Damage) {
  is_only_save = @days.contents.entries.is_empty() and @weekends.contents.entries.is_empty()
  toasts.show(damage.report(mode, is_only_save), kind: :error, duration: 0s)
}

// The slot takes only a sound save, so it won't write over a damaged one without keeping a copy.
helper kept_diary(slot: storage.slot<Diary>, save_key: Str, mode: Mode, on.damage: Damage) {
  live other_tabs = storage.watch(save_key, on.outside_change: look_for_damage())

  var damaged_text = unreadable_text()

  // What could be read of a damaged save stands in for the slot's value until the next change.
  var salvaged = @damaged_text.map(text => read_save(mode, text))

  pub live contents: Diary = @salvaged?.diary else slot.value

  fn unreadable_text() -> Text? {
    if slot.is_unreadable { Storage.get(:local, save_key) } else { none }
  }

  fn report_any_damage() {
    if @salvaged?.damage is some(damage) { on.damage(damage) }
  }

  task report_on_opening { report_any_damage() }

  fn look_for_damage() {
    slot.read_again()
    text = unreadable_text()
    if text == @damaged_text { return }
    @salvaged = text.map(it => read_save(mode, it))
    @damaged_text = text
    report_any_damage()
  }

  pub fn change<R: Owned>(make_change: pure fn(edit Diary) -> R) -> R {
    // A tab that has slept may not have heard of the damage that it's about to write over.
    look_for_damage()
    stand_in = @salvaged.take()
    slot.change(it => {
      if stand_in is some(reading) { it = reading.diary }
      make_change(edit it)
    })
  }

  pub fn mend() {
    if @salvaged is none { return }

    // Another tab may have mended it already, and played on.
    look_for_damage()
    text = json.encode(@salvaged?.diary else return)

    // This goes around the slot, which sees no need to save a diary that has come out blank.
    is_copied = Storage.set(:local, "{save_key}.unread", @damaged_text)
    if is_copied and Storage.set(:local, save_key, text) { look_for_damage() }
  }
}
