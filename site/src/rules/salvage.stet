// Reading a save that may be damaged. It looks like {"latest":1,"entries":[[1,{…}],[2,{…}]]}, and
// one lost quote would stop a JSON reader, so each day is found by its own brackets and read alone.
// The weekends' save has the same shape, so here a "day" may be a weekend.
import json { Json }
import ./chronicle { Chronicle }
import ./diary { Diary, Entry }
import ./occasion { DayNumber, Mode, Occasion }
import ./tally { Score }

// `has_unnumbered_day` marks the loss of a day that can't be named, since its number was damaged.
pub data Damage {
  lost_days: List<DayNumber>,
  partly_read_days: List<DayNumber> = [],
  has_unnumbered_day: Bool,
  is_total: Bool,
}

pub data Reading { diary: Diary, damage: Damage? }

pub fn read_save(mode: Mode, text: Str) -> Reading {
  if read_sound_save(mode, text) is some(diary) { return Reading { diary, damage: none } }
  (diary, damage) = salvage(mode, text)
  Reading { diary, damage }
}

pub fn read_sound_save(mode: Mode, text: Str) -> Diary? {
  diary = try read_exactly<Diary>(text)
  if diary.entries.any((number, entry) => is_misfiled(mode, number, entry)) { none } else { diary }
}

fn is_misfiled(mode: Mode, number: Int, entry: Entry) -> Bool {
  mode == :weekend and entry.weekend is some(own) and own != number
}

// The usual reader skips a field whose name is damaged, and so would lose it without a word.
fn read_exactly<T: Json + Owned>(text: Str) -> T? {
  json.decode_strict<T>(text) catch _ { return none }
}

fn salvage(mode: Mode, text: Str) -> (Diary, Damage) {
  var diary = Diary {}, numbers = Set<DayNumber>(), open_brackets = List<Int>()
  var is_whole = Map<DayNumber, Bool>()
  if latest_in(text) is some(number) { diary.latest = number }
  for rest in text.split_text(`"weekend":`).list()[1..] {
    if leading_number(rest, `}`) is some(number) { numbers.add(number) }
  }

  for at, byte in text.bytes {
    if byte == '[' {
      open_brackets.push(at)
      if day_opened_at(text, at) is some(number) { numbers.add(number) }
    } else if byte == ']' {
      start = open_brackets.pop() else continue
      if day_opened_at(text, start) is none { continue }
      own_text = text[start..at + 1]
      exact = read_exactly<(DayNumber, Entry)>(own_text)
      (number, entry) = exact else read_in_part(own_text) else continue
      if is_misfiled(mode, number, entry) { continue }

      // If one day's number has turned into another's, only what they hold can tell them apart.
      occasion = Occasion { mode, number }
      is_taken =
        diary.entries.get(number) is some(first) and fit(occasion, first) >= fit(occasion, entry)
      if is_taken { continue }
      diary.entries[number] = if mode == :weekend {
        Entry { ..entry, weekend: number }
      } else {
        entry
      }

      is_whole[number] = exact is not none and not begins_with_leftovers(text[at + 1..])
    }
  }

  damage = Damage {
    lost_days: numbers.keys().filter(it => not diary.entries.has(it)).sorted(),
    partly_read_days: is_whole.keys().filter(it => not is_whole[it]).sorted(),
    has_unnumbered_day: text.count(`"moves"`) > numbers.size,
    is_total: diary.entries.is_empty(),
  }

  (diary, damage)
}

// An unknown or garbled field is no reason to give up on a day, so long as its moves are there.
// They come first, so this tries the whole text, and then leaves off more and more of its end.
fn read_in_part(text: Str) -> (DayNumber, Entry)? {
  without_number = text.cut_text(`,"weekend"`).0 + `}]`
  moves_alone = text.cut_text(`],"`).0 + `]}]`
  for part in [text.text(), without_number, moves_alone] {
    if not part.contains(`"moves"`) { continue }
    if json.try_decode<(DayNumber, Entry)>(part) is some(day) { return day }
  }

  none
}

// Stray brackets can close a day too soon, and leave the rest of it lying before the next one.
fn begins_with_leftovers(rest: Str) -> Bool {
  between = rest.cut('[').0

  // The next day may have lost its own bracket.
  is_next_day = between.starts_with(",") and between.contains(`"moves"`)
  between.has('"') and not is_next_day
}

fn latest_in(text: Str) -> DayNumber? { leading_number(try text.cut_text(`"latest":`).1, ",") }

// A bracket that follows a colon opens a field's value, such as a list of moves, and not a day.
fn day_opened_at(text: Str, bracket: Int) -> DayNumber? {
  if text[..bracket].trim_end().ends_with(":") { return none }
  leading_number(text[bracket + 1..], ",")
}

const digits_and_spaces = ascii_set("0123456789 \t\r\n")

// Without the mark that ends it, a number may be only the beginning of one.
fn leading_number(text: Str, ending: Str) -> DayNumber? {
  end = text.bytes.skip(0, digits_and_spaces)
  if not text[end..].starts_with(ending) { return none }
  DayNumber.of(try text[..end].trim().to_int())
}

// Rates how likely it is that the entry is this day's. The page only saves moves that a day allows,
// so one that's refused counts against it more than having none. A tie keeps the better score.
fn fit(occasion: Occasion, entry: Entry) -> (Int, List<Score>) {
  var chronicle = Chronicle(occasion)
  for move in entry.moves {
    if not chronicle.make(move) { return (-1, []) }
  }

  (entry.moves.size, if entry.best is some(best) { [best] } else { [] })
}

// `is_only_save` says that the other mode has nothing saved, so that this was the whole game.
pub fn Damage.report(self, mode: Mode, is_only_save: Bool) -> Text {
  var report: Text = if not @partly_read_days.is_empty() {
    "Your save was damaged."
  } else if not @is_total {
    "Your save was damaged, but the {mode.name}s that could be read are safe."
  } else if is_only_save {
    "Your save couldn’t be read, so the game starts afresh."
  } else {
    "Your saved {mode.name}s couldn’t be read, but the rest of the game is safe."
  }

  if names_of(mode, @partly_read_days) is some(names) {
    scores = if @partly_read_days.size == 1 { "its best score" } else { "their best scores" }
    report += " {names} could be read only in part, so {scores} may be lost."
  }

  if names_of(mode, @lost_days) is some(names) {
    they_start = if @lost_days.size == 1 { "it starts" } else { "they start" }
    report += " {names} couldn’t be read, so {they_start} afresh."
  }

  if @has_unnumbered_day {
    report += " Any {mode.name} whose number was damaged starts afresh."
  }

  report
}

fn names_of(mode: Mode, numbers: [DayNumber]) -> Text? {
  last = try numbers.last()
  others = numbers[..numbers.size - 1].map(it => "{it}").join(", ")
  if others.is_empty() { "{mode.title} {last}" } else { "{mode.title}s {others} and {last}" }
}
