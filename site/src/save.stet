// The diaries, as the browser keeps them. Single days and weekends each have a slot, so nothing
// that happens to one can reach the other.
import json
import storage
import ./damage_notices
import ./rules/diary { Diary, Entry }
import ./rules/occasion { Mode, Occasion }
import ./rules/salvage { Damage, Reading, read_save, read_sound_save }

const days_key = "diary"
const weekends_key = "weekends"

live day_slot = storage.slot(days_key, Diary {}, from_text: read_sound_save(:day, _))
live weekend_slot = storage.slot(weekends_key, Diary {}, from_text: read_sound_save(:weekend, _))
live latest_mode = storage.slot("latest_mode", Mode.day)

live days = kept_diary(@day_slot, days_key, :day, on.damage: report(:day, value))

live weekends =
  kept_diary(@weekend_slot, weekends_key, :weekend, on.damage: report(:weekend, value))

pub fn entry(occasion: Occasion) -> Entry {
  match occasion.mode {
    :day => @days.contents.entry(occasion.number)
    :weekend => @weekends.contents.entry(occasion.number)
  }
}

pub fn last_played() -> Occasion {
  mode = @latest_mode.value
  Occasion {
    mode,
    number: if mode == :day { @days.contents.latest } else { @weekends.contents.latest },
  }
}

pub fn note_a_move_in(mode: Mode) {
  @latest_mode.read_again()
  if @latest_mode.value != mode { @latest_mode.set(mode) }
}

// Any change saves all that there was no room for before. It mends the other diary too, or its
// damage would be reported at every visit.
pub fn change<R: Owned>(mode: Mode, make_change: pure fn(edit Diary) -> R) -> R {
  outcome = match mode {
    :day => @days.change(make_change)
    :weekend => @weekends.change(make_change)
  }

  if mode == :day { @weekends.settle() } else { @days.settle() }
  if @latest_mode.has_failed { @latest_mode.set(@latest_mode.value) }
  outcome
}

fn report(mode: Mode, damage: Damage) {
  is_only_save = @days.contents.entries.is_empty() and @weekends.contents.entries.is_empty()
  damage_notices.report_damage(damage, mode, is_only_save)
}

fn read_verbatim(text: Str) -> Text? { text }

fn write_verbatim(text: Text) -> Text { text }

// The slot won't write over a save that it can't read without keeping a copy.
helper kept_diary(slot: storage.slot<Diary>, save_key: Str, mode: Mode, on.damage: Damage) {
  live other_tabs = storage.watch(save_key, on.outside_change: catch_up())
  live copy_key = "{save_key}.unread"

  // The slot can read moves that the rules refuse, so their copy is made here. This is a slot too,
  // so that the player is told if there's no room for it.
  live damaged_copy =
    storage.slot<Text>(@copy_key, "", from_text: read_verbatim, to_text: write_verbatim)

  // The save as this tab last saw it, and what could be read of that.
  var text = Storage.get(:local, save_key)
  var saved = reading_of(@text)

  // That, with any play that there has been no room to save.
  pub var contents = @saved.diary
  live has_failed = slot.has_failed or @damaged_copy.has_failed

  fn reading_of(newest: Text?) -> Reading {
    // Once a save has failed, the slot stops following what other tabs write.
    is_followed = not slot.has_failed and not slot.is_unreadable
    if is_followed { return Reading { diary: slot.value, damage: none } }
    read_save(mode, newest else return Reading { diary: Diary {}, damage: none })
  }

  fn report_any_damage() {
    if @saved.damage is some(damage) { on.damage(damage) }
  }

  task report_on_opening { report_any_damage() }

  // A tab that has slept may not have heard of what it's about to write over, so this also comes
  // before every save.
  fn catch_up() {
    newest = Storage.get(:local, save_key)
    if newest == @text { return }
    slot.read_again()
    reading = reading_of(newest)
    @contents = @contents.caught_up(@saved.diary, reading.diary)
    @saved = reading
    @text = newest
    report_any_damage()
  }

  fn save() {
    if @text is some(damaged) and @contents.replaces_refused_moves(@saved.diary, mode) {
      @damaged_copy.set(damaged)
      if @damaged_copy.has_failed { return }
    } else if @damaged_copy.has_failed {
      // Another tab has dealt with the damage, and only a save that works ends the notice.
      @damaged_copy.set(Storage.get(:local, @copy_key) else "")
    }

    slot.set(@contents)
    if slot.has_failed { return }
    @text = Storage.get(:local, save_key)
    @saved = Reading { diary: @contents, damage: none }
  }

  pub fn change<R: Owned>(make_change: pure fn(edit Diary) -> R) -> R {
    catch_up()
    outcome = make_change(edit @contents)
    if @has_failed or @contents != @saved.diary { save() } else { mend() }
    outcome
  }

  // Saves or mends this diary, if it needs that, with no change of its own.
  pub fn settle() {
    if @has_failed or @saved.damage is not none {
      change(_ => {})
    }
  }

  // This goes around the slot, which sees no need to save a diary that has come out blank.
  fn mend() {
    if @saved.damage is none { return }
    is_copied = Storage.set(:local, @copy_key, @text)
    if is_copied and Storage.set(:local, save_key, json.encode(@contents)) { catch_up() }
  }
}
