// Reading a save that may be damaged. It looks like {"latest":1,"entries":[[1,{…}],[2,{…}]]}, and
// one lost quote would stop a JSON reader, so each day is found by its own brackets and read alone.
import json { Json }
import ./chronicle { Chronicle }
import ./diary { Diary, Entry }
import ./occasion { DayNumber, single_day }
import ./tally { Score }

// `has_unnumbered_day` marks the loss of a day that can't be named, since its number was damaged.
pub data Damage { lost_days: List<DayNumber>, has_unnumbered_day: Bool, is_total: Bool }

pub data Reading { diary: Diary, damage: Damage? }

pub fn read_save(text: Str) -> Reading {
  if read_exactly<Diary>(text) is some(diary) { return Reading { diary, damage: none } }
  (diary, damage) = salvage(text)
  Reading { diary, damage }
}

// The usual reader skips a field whose name is damaged, and so would lose it without a word.
pub fn read_exactly<T: Json + Owned>(text: Str) -> T? {
  json.decode_strict<T>(text) catch _ { return none }
}

fn salvage(text: Str) -> (Diary, Damage) {
  var diary = Diary {}, numbers = Set<DayNumber>(), open_brackets = List<Int>()
  if latest_in(text) is some(number) { diary.latest = number }
  for at, byte in text.bytes {
    if byte == '[' {
      open_brackets.push(at)
      if day_opened_at(text, at) is some(number) { numbers.add(number) }
    } else if byte == ']' {
      start = open_brackets.pop() else continue
      if day_opened_at(text, start) is none { continue }
      (number, entry) = read_day(text[start..at + 1]) else continue

      // If one day's number has turned into another's, only what they hold can tell them apart.
      is_taken =
        diary.entries.get(number) is some(first) and fit(number, first) >= fit(number, entry)
      if not is_taken { diary.entries[number] = entry }
    }
  }

  damage = Damage {
    lost_days: numbers.keys().filter(it => not diary.entries.has(it)).sorted(),
    has_unnumbered_day: text.count(`"moves"`) > numbers.size,
    is_total: diary.entries.is_empty(),
  }

  (diary, damage)
}

// An unknown field is no reason to give up on a day, so long as its moves are there.
fn read_day(text: Str) -> (DayNumber, Entry)? {
  if text.contains(`"moves"`) { return json.try_decode<(DayNumber, Entry)>(text) }
  read_exactly<(DayNumber, Entry)>(text)
}

fn latest_in(text: Str) -> DayNumber? { leading_number(try text.cut_text(`"latest":`).1) }

// A bracket that follows a colon opens a field's value, such as a list of moves, and not a day.
fn day_opened_at(text: Str, bracket: Int) -> DayNumber? {
  if text[..bracket].trim_end().ends_with(":") { return none }
  leading_number(text[bracket + 1..])
}

const digits_and_spaces = ascii_set("0123456789 \t\r\n")

// Without its comma, a number may be only the beginning of one.
fn leading_number(text: Str) -> DayNumber? {
  end = text.bytes.skip(0, digits_and_spaces)
  if not text[end..].starts_with(",") { return none }
  DayNumber.of(try text[..end].trim().to_int())
}

// Rates how likely it is that the entry is this day's. The page only saves moves that a day allows,
// so one that's refused counts against it more than having none. A tie keeps the better score.
fn fit(number: DayNumber, entry: Entry) -> (Int, List<Score>) {
  var chronicle = Chronicle(single_day(number))
  for move in entry.moves {
    if not chronicle.make(move) { return (-1, []) }
  }

  (entry.moves.size, if entry.best is some(best) { [best] } else { [] })
}

pub fn Damage.report(self) -> Text {
  var report: Text = if @is_total {
    "Your save couldn’t be read, so the game starts afresh."
  } else {
    "Your save was damaged, but the days that could be read are safe."
  }

  if @lost_days.last() is some(last) {
    others = @lost_days[..@lost_days.size - 1].map(it => "{it}").join(", ")
    report += if others.is_empty() {
      " Day {last} couldn’t be read, so it starts afresh."
    } else {
      " Days {others} and {last} couldn’t be read, so they start afresh."
    }
  }

  if @has_unnumbered_day { report += " Any day whose number was damaged starts afresh." }
  report
}
