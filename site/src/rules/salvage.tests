import ../damage_notices { account_of }
import ./helpers { damaged_save, random_moves }
import ./occasion { weekend }

test "however one day is damaged, the others are read as they were" (seed: u32) {
  mode = each(Mode.all)
  damaged = damaged_save(mode, seed)
  reading = read_save(mode, damaged.text)
  for number, was in damaged.undamaged {
    expect reading.diary.entries.get(number) == was
    expect not (reading.damage is some(damage) and damage.lost.has(DayNumber(number)))
  }
}

const good_day: Text = `[1,{"moves":[{"start":"souffle"}],"best":{"happy":8,"joy":30}}]`
const good_entry = Entry { moves: [:start(:souffle)], best: Score { happy: 8, joy: 30 } }

fn save_with(days: [Text]) -> Text { `{"latest":2,"entries":[` + days.join(",") + `]}` }

fn report_on(text: Str, mode: Mode = :day, is_only_save: Bool = true) -> Text? {
  account_of(try read_save(mode, text).damage, mode, is_only_save)
}

test "a damaged day is named, and neither it nor its neighbor is taken for the other" {
  bad_day: Text = each(
    `[2,{"moves":[{"go":"moon"}]}]`,
    `[2,{"moves":[{"go":"inn}]}]`,
    `[2,{"moves":[1,{"go":"inn"}]}]`,
    `[2,{"moves":[5,6]}]`,
    `[2,{"moves":]]]}]`,
    `[2,{"mvoes":[{"go":"inn"}]}]`,
    `[2,null]`,
    `[2,`,
  )
  reading = read_save(
    :day,
    save_with(if each(true, false) { [good_day, bad_day] } else { [bad_day, good_day] }),
  )
  expect reading.diary.latest == 2
  expect reading.diary.entries.keys() == [1] and reading.diary.entry(1) == good_entry
  expect reading.damage == Damage { lost: [2], has_unnumbered_entry: false, is_total: false }
}

test "a day whose score is garbled keeps its moves, and is named" {
  best: Text = each(
    `"best":{"happy":"all"}`,
    `"best":{"hxppy":8,"joy":30}`,
    `"best":{"happy":8,"joy":3x}`,
    `"best":`,
    `"best:{"happy":8,"joy":30}`,
  )
  bad_day = `[2,{"moves":[{"go":"inn"}],` + best + `}]`
  text = save_with(if each(true, false) { [good_day, bad_day] } else { [bad_day, good_day] })
  diary = read_save(:day, text).diary
  expect diary.entry(1) == good_entry and diary.entry(2) == Entry { moves: [:go(:inn)] }
  expect report_on(text)
    == "Your save was damaged. Day 2 could be read only in part, so its best score may be lost."
}

test "days that were read in part are named apart from one that was lost" {
  in_part = [5, 3].map(it => good_day.replace("[1,", "[{it},").replace("best", "bxst"))
  expect report_on(save_with(in_part + [good_day, `[4,7]`]))
    == "Your save was damaged. "
      + "Days 3 and 5 could be read only in part, so their best scores may be lost. "
      + "Day 4 couldn’t be read, so it starts afresh."
}

test "a day whose number is damaged is reported, and doesn't replace the day that has that number" {
  entry = Entry { moves: if each(true, false) { random_moves(12) } else { [] } }
  bad_day = "[{each("1", `"twelve"`, "", "1x")},{json.encode(entry)}]"
  text = save_with(if each(true, false) { [good_day, bad_day] } else { [bad_day, good_day] })
  expect read_save(:day, text).diary.entries.values() == [good_entry]
  expect report_on(text)
    == "Your save was damaged, but the days that could be read are safe. "
      + "Any day whose number was damaged starts afresh."
}

test "of two entries that suit a day equally, the one with a best score is kept" {
  twin: Text = `[1,{"moves":[{"start":"souffle"}],"":{"":0}}]`
  expect read_save(:day, save_with([twin, good_day, twin])).diary.entry(1) == good_entry
}

test "an entry with a refused move loses to one with none, and of two such the first is kept" {
  refused: Text = `[1,{"moves":[{"start":"souffle"},{"go":"inn"}]}]`
  longer = refused.replace(`]}]`, `,{"go":"bakery"}]}]`)
  (twins, moves_kept) = each(
    ([refused, `[1,{"moves":[]}]`], 0),
    ([`[1,{"moves":[]}]`, refused], 0),
    ([refused, longer], 2),
  )
  expect read_save(:day, save_with(twins.list() + [`[2,7]`])).diary.entry(1).moves.size
    == moves_kept
}

test "a save that's cut short keeps each day that came before the cut" {
  whole = save_with([good_day, `[2,{"moves":[{"go":"inn"}]}]`])
  for size in 0..whole.size {
    reading = read_save(:day, whole[..size])
    has_day_1 = whole[..size].contains(good_day)
    expect (reading.diary.entry(1) == good_entry) == has_day_1
    expect reading.damage?.is_total == not has_day_1
  }
}

test "damage outside the days costs none of them" {
  text = save_with([good_day]).replace(`"latest":2`, `"latest":` + each("0", "soon", `"`))
  expect read_save(:day, text).diary.latest == 1
    and read_save(:day, text).diary.entry(1) == good_entry
  expect report_on(text) == "Your save was damaged, but the days that could be read are safe."
}

test "a misspelled field is reported, and costs nothing else" {
  whole = save_with([good_day, `[2,{"moves":[{"go":"inn"}],"best":{"happy":1,"joy":1}}]`])
  field = each("entries", `best":{"happy":1,`)
  reading = read_save(:day, whole.replace(field, "x{field}"))
  expect reading.diary.entries.keys() == [1, 2] and reading.damage?.lost == []
  expect reading.diary.entry(1) == good_entry and reading.diary.entry(2).moves == [:go(:inn)]
}

test "wherever an entry is damaged, it's read as it was, or named with what it may have lost" {
  mode = each(Mode.all)
  var diary = Diary {}
  for number in [135, 482, 906] {
    diary.entries[number] = Entry {
      moves: [:start(:souffle), :go(:bakery)],
      best: Score { happy: 8, joy: 30 },
      weekend: if mode == :weekend { DayNumber.of(number) } else { none },
    }
  }

  // None of these is a digit or nothing, which could leave a sound save that no reader could doubt.
  scrap = each("x", "é", ",", ":", "[", "]", `{`, `}`, `"`, `}]`, `]}]`)
  (whole, was) = (json.encode(diary), diary.entry(482))
  victim = json.encode((482, was))
  for at in `[482,`.size..victim.size {
    for end in [at, at + 1] {
      text = whole.replace(victim, "{victim[..at]}{scrap}{victim[end..]}")
      reading = read_save(mode, text)
      report = reading.damage.map(it => account_of(it, mode, true)) else ""
      expect not report.contains("135") and not report.contains("906")
      match reading.diary.entries.get(482) {
        none => expect report.contains(" 482 couldn’t be read, so") and report.contains("afresh")
        some(now) => if now != was {
          expect report.contains("{mode.title} 482") and report.contains("best score may be lost")
          expect not report.contains("safe")
        }
      }
    }
  }
}

test "every lost day is named in order, even in a save that has been laid out for editing" {
  text = json.pretty(save_with([`[30,7]`, good_day, `[4,7]`, `[5,7]`]))
  expect read_save(:day, text).diary.latest == 2
    and read_save(:day, text).diary.entry(1) == good_entry
  expect report_on(text)
    == "Your save was damaged, but the days that could be read are safe. "
      + "Days 4, 5 and 30 couldn’t be read, so they start afresh."
}

test "a lost day is still named when it was the only one" {
  expect report_on(save_with([`[2,7]`]))
    == "Your save couldn’t be read, so the game starts afresh. "
      + "Day 2 couldn’t be read, so it starts afresh."
}

test "any save that the page has written is read whole, with no report" (diary: Diary) {
  expect read_save(:day, json.encode(diary)) == Reading { diary, damage: none }
}

test "any text at all can stand in a day's place" (junk: Text) {
  // Two entries for one day can't always be told apart, so this day's number isn't in the junk.
  var number = 1
  while junk.contains("{number}") { number += 1 }
  text = save_with([junk, json.encode((number, good_entry)), junk])
  expect read_save(:day, text).diary.entries.get(number) == good_entry
}

// Either weekend would allow the other's moves, and weekend 1 has more of them.
fn two_weekends() -> Diary {
  var diary = Diary {}
  for number in [1, 1, 2] { expect diary.record(weekend(DayNumber(number)), :go(:inn)) }
  diary
}

test "a weekend whose number is damaged is still named, and never takes another's place" {
  whole = json.encode(two_weekends())
  expect read_save(:weekend, whole) == Reading { diary: two_weekends(), damage: none }
  text = whole.replace("[1,", each("[2,", "[x,", "[0,", ""))
  reading = read_save(:weekend, text)
  expect reading.diary.entries.keys() == [2] and reading.diary.entry(2) == two_weekends().entry(2)
  expect report_on(text, mode: :weekend)
    == "Your save was damaged, but the weekends that could be read are safe. "
      + "Weekend 1 couldn’t be read, so it starts afresh."
}

test "a weekend that's read in part keeps all that can be read, and has its number twice again" {
  var diary = two_weekends()
  diary.entries[1].best = Score { happy: 8, joy: 30 }
  (sound, garbled, is_best_kept) =
    each((`"joy":30`, `"joy":3x`, false), (`"weekend":1`, `"weekend":x`, true))
  reading = read_save(:weekend, json.encode(diary).replace(sound, garbled))
  if not is_best_kept { diary.entries[1].best = none }
  expect reading.diary == diary and reading.damage?.partly_read == [1]
}

test "a weekend that was never played doesn't gain the moves of one whose number is damaged" {
  reading = read_save(:weekend, json.encode(two_weekends()).replace("[1,", "[7,"))
  expect reading.diary.entries.keys() == [2] and reading.damage?.lost == [1, 7]
}

test "losing every single day isn't called losing the game, while there are weekends" {
  expect report_on("[]", is_only_save: false)
    == "Your saved days couldn’t be read, but the rest of the game is safe."
}
