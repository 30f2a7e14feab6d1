// All that the browser keeps: a diary of single days, one of weekends, and which last had a move.
// Each has its own key, so nothing that happens to one can reach another.
import storage
import ./damage_notices
import ./kept_diary { kept_diary }
import ./rules/diary { Choice, Diary, Entry }
import ./rules/occasion { Mode, Occasion }
import ./rules/salvage { Damage, read_sound_save }

const days_key = "diary"
const weekends_key = "weekends"

live day_slot = storage.slot(days_key, Diary {}, from_text: read_sound_save(:day, _))
live weekend_slot = storage.slot(weekends_key, Diary {}, from_text: read_sound_save(:weekend, _))
live latest_mode = storage.slot("latest_mode", Mode.day)

// A slot holds on to a value that it had no room for.
live unsaved_mode: Mode? = if @latest_mode.has_failed { @latest_mode.value } else { none }

live days = kept_diary(@day_slot, days_key, :day, on.damage: report(:day, value))

live weekends =
  kept_diary(@weekend_slot, weekends_key, :weekend, on.damage: report(:weekend, value))

fn diary_of(mode: Mode) -> Diary {
  match mode {
    :day => @days.shown
    :weekend => @weekends.shown
  }
}

pub fn entry(occasion: Occasion) -> Entry { diary_of(occasion.mode).entry(occasion.number) }

pub fn last_played() -> Occasion {
  mode = @latest_mode.value
  Occasion { mode, number: diary_of(mode).latest }
}

// Makes the choice as `Diary.choose` does, and saves it. Any choice also saves all that had no room
// before, and mends the other diary, or its damage would be reported at every visit.
pub fn make_choice(occasion: Occasion, seen: Entry, choice: Choice) -> Bool {
  var is_made = false
  match occasion.mode {
    :day => {
      is_made = @days.choose(occasion, seen, choice)
      @weekends.write_leftovers()
    }
    :weekend => {
      is_made = @weekends.choose(occasion, seen, choice)
      @days.write_leftovers()
    }
  }

  if @unsaved_mode is some(mode) { @latest_mode.set(mode) }
  if is_made and choice is :move(_) { note_a_move_in(occasion.mode) }
  is_made
}

fn note_a_move_in(mode: Mode) {
  @latest_mode.read_again()
  if @latest_mode.value != mode { @latest_mode.set(mode) }
}

fn report(mode: Mode, damage: Damage) {
  is_only_save = Mode.all.all(it => diary_of(it).entries.is_empty())
  damage_notices.report_damage(damage, mode, is_only_save)
}
