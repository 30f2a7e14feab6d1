// One mode's diary, kept in step with its save in the browser. The save is written only after a
// choice. `next_write` says whether one is due, and `write` says what's copied first.
import json
import storage
import ./rules/diary { Choice, Diary, Entry }
import ./rules/occasion { Mode, Occasion }
import ./rules/salvage { Damage, Reading, read_save }

// The save as a tab last read or wrote it. `text` is none if there was no save.
data Snapshot { text: Text?, diary: Diary, damage: Damage? }

// `mending` puts what could be read of a damaged save in its place, with no play to add.
type Write = nothing | mending | play | play_over_refused_moves(old_text: Text)

// Returns what it takes for the save to have all that's `shown`. If there was no room last time, it
// takes a write even so, since only one that works ends the notice.
fn Snapshot.next_write(self, shown: Diary, mode: Mode, had_no_room: Bool) -> Write {
  if not had_no_room and shown == @diary {
    return if @damage is none { :nothing } else { :mending }
  }

  if @text is some(old_text) and shown.replaces_refused_moves(@diary, mode) {
    return :play_over_refused_moves(old_text)
  }

  :play
}

fn read_verbatim(text: Str) -> Text? { text }

fn write_verbatim(text: Text) -> Text { text }

// Play is written through slots, since only a slot can show Stet's notice that there's no room.
pub helper kept_diary(slot: storage.slot<Diary>, save_key: Str, mode: Mode, on.damage: Damage) {
  live other_tabs = storage.watch(save_key, on.outside_change: catch_up())
  live copy_key = "{save_key}.unread"

  live copy_slot =
    storage.slot<Text>(@copy_key, "", from_text: read_verbatim, to_text: write_verbatim)

  live had_no_room = slot.has_failed or @copy_slot.has_failed

  var saved = snapshot_of(Storage.get(:local, save_key))

  // What's saved, with any play that there has been no room for.
  pub var shown = @saved.diary

  task report_on_opening { report_any_damage() }

  pub fn choose(occasion: Occasion, seen: Entry, choice: Choice) -> Bool {
    catch_up()
    is_made = @shown.choose(occasion, seen, choice)
    write()
    is_made
  }

  // Saves any play that had no room, or else mends any damage that has been reported.
  pub fn write_leftovers() {
    if not @had_no_room and @saved.damage is none { return }
    catch_up()
    write()
  }

  // A tab that has slept may not have heard of what it's about to write over, so this also comes
  // before every write.
  fn catch_up() {
    text = Storage.get(:local, save_key)
    if text == @saved.text { return }
    slot.read_again()
    newest = snapshot_of(text)
    @shown = @shown.caught_up(@saved.diary, newest.diary)
    @saved = newest
    report_any_damage()
  }

  fn snapshot_of(take text: Text?) -> Snapshot {
    // The slot has already read a sound save, unless a failed write has stopped it following.
    if not slot.has_failed and not slot.is_unreadable {
      return Snapshot { text, diary: slot.value, damage: none }
    }

    Reading { diary, damage } = match text {
      some(found) => read_save(mode, found)
      none => Reading { diary: Diary {}, damage: none }
    }

    Snapshot { text, diary, damage }
  }

  fn report_any_damage() {
    if @saved.damage is some(damage) { on.damage(damage) }
  }

  // Damaged text is copied to `copy_key` before it's written over, or else it's left alone.
  fn write() {
    is_written = match @saved.next_write(@shown, mode, @had_no_room) {
      :nothing => false

      // No play is at stake, so having no room isn't worth a notice. That rules out the slots.
      :mending => Storage.set(:local, @copy_key, @saved.text)
        and Storage.set(:local, save_key, json.encode(@shown))

      // If the slot can't read the old text, it makes the copy itself.
      :play => {
        end_any_notice_of_the_copy()
        write_play()
      }

      // The slot can read refused moves, and so wouldn't copy them.
      :play_over_refused_moves(old_text) => write_copy(old_text) and write_play()
    }

    if is_written {
      @saved = Snapshot { text: Storage.get(:local, save_key), diary: @shown, damage: none }
    }
  }

  fn write_play() -> Bool {
    slot.set(@shown)
    not slot.has_failed
  }

  fn write_copy(text: Str) -> Bool {
    @copy_slot.set(text)
    not @copy_slot.has_failed
  }

  // A copy that had no room may no longer be needed, as when another tab has made it. Only a write
  // that works ends a slot's notice, so this writes back what's there.
  fn end_any_notice_of_the_copy() {
    if @copy_slot.has_failed { _ = write_copy(Storage.get(:local, @copy_key) else "") }
  }
}
