// Reading a save that may be damaged. It looks like {"latest":1,"entries":[[1,{…}],[2,{…}]]}, and
// one lost quote would stop a JSON reader, so each entry is found by its brackets and read alone.
import json { Json }
import ./diary { Diary, Entry }
import ./occasion { DayNumber, Mode, Occasion }
import ./tally { Score }

// `has_unnumbered_entry` marks the loss of one that can't be named, since its number was damaged.
pub data Damage {
  lost: List<DayNumber>,
  partly_read: List<DayNumber> = [],
  has_unnumbered_entry: Bool,
  is_total: Bool,
}

pub data Reading { diary: Diary, damage: Damage? }

pub fn read_save(mode: Mode, text: Str) -> Reading {
  if read_sound_save(mode, text) is some(diary) { return Reading { diary, damage: none } }
  salvage(mode, text)
}

pub fn read_sound_save(mode: Mode, text: Str) -> Diary? {
  diary = try read_exactly<Diary>(text)
  if diary.entries.any((number, entry) => is_misfiled(mode, number, entry)) { none } else { diary }
}

fn is_misfiled(mode: Mode, number: Int, entry: Entry) -> Bool {
  mode == :weekend and entry.weekend is some(own) and own != number
}

// The usual reader skips a field whose name is damaged, and so would lose it without a word.
fn read_exactly<T: Json + Owned>(text: Str) -> T? {
  json.decode_strict<T>(text) catch _ { return none }
}

// An entry that has been read out of a damaged save.
data Found { number: DayNumber, entry: Entry, is_whole: Bool }

fn salvage(mode: Mode, text: Str) -> Reading {
  outline = outline_of(text)
  kept = one_for_each_number(mode, outline.spans.filter_map(span => read_entry(mode, text, span)))
  var diary = Diary {}
  if latest_in(text) is some(number) { diary.latest = number }
  for number, found in kept {
    diary.entries[number] = found.entry.numbered_for(Occasion { mode, number })
  }

  Reading { diary, damage: damage_to(text, outline.numbers, kept) }
}

// An entry's text runs from its opening bracket to just after its closing one.
data Span { start: Int, end: Int }

// `numbers` has every entry that's named, even one whose brackets are broken.
data Outline { spans: List<Span>, numbers: Set<DayNumber> }

fn outline_of(text: Str) -> Outline {
  var spans = List<Span>(), numbers = second_numbers_in(text), open_brackets = List<Int>()
  for at, byte in text.bytes {
    if byte == '[' {
      open_brackets.push(at)
      if entry_opened_at(text, at) is some(number) { numbers.add(number) }
    } else if byte == ']' {
      start = open_brackets.pop() else continue
      if entry_opened_at(text, start) is not none { spans.push(Span { start, end: at + 1 }) }
    }
  }

  Outline { spans, numbers }
}

// A weekend's number is saved twice, so it can be named even if the first is damaged.
fn second_numbers_in(text: Str) -> Set<DayNumber> {
  Set.of(text.split_text(`"weekend":`).list()[1..].filter_map(rest => leading_number(rest, `}`)))
}

fn latest_in(text: Str) -> DayNumber? { leading_number(try text.cut_text(`"latest":`).1, ",") }

// A bracket that follows a colon opens a field's value, such as a list of moves, and not an entry.
fn entry_opened_at(text: Str, bracket: Int) -> DayNumber? {
  if text[..bracket].trim_end().ends_with(":") { return none }
  leading_number(text[bracket + 1..], ",")
}

const digits_and_spaces = ascii_set("0123456789 \t\r\n")

// Without the mark that ends it, a number may be only the beginning of one.
fn leading_number(text: Str, ending: Str) -> DayNumber? {
  end = text.bytes.skip(0, digits_and_spaces)
  if not text[end..].starts_with(ending) { return none }
  DayNumber.of(try text[..end].trim().to_int())
}

fn read_entry(mode: Mode, text: Str, span: Span) -> Found? {
  own_text = text[span.start..span.end]
  exact = read_exactly<(DayNumber, Entry)>(own_text)
  (number, entry) = exact else try read_in_part(own_text)
  if is_misfiled(mode, number, entry) { return none }
  is_whole = exact is not none and not begins_with_leftovers(text[span.end..])
  Found { number, entry, is_whole }
}

// An unknown or garbled field is no reason to give up on an entry, so long as its moves are there.
// They come first, so this tries the whole text, and then leaves off more and more of its end.
fn read_in_part(text: Str) -> (DayNumber, Entry)? {
  without_number = text.cut_text(`,"weekend"`).0 + `}]`
  moves_alone = text.cut_text(`],"`).0 + `]}]`
  for part in [text.text(), without_number, moves_alone] {
    if not part.contains(`"moves"`) { continue }
    if json.try_decode<(DayNumber, Entry)>(part) is some(numbered) { return numbered }
  }

  none
}

// Stray brackets can close an entry too soon, and leave the rest of it lying before the next one.
fn begins_with_leftovers(rest: Str) -> Bool {
  between = rest.cut('[').0

  // The next entry may have lost its own bracket.
  is_next_entry = between.starts_with(",") and between.contains(`"moves"`)
  between.has('"') and not is_next_entry
}

// If one entry's number has turned into another's, only what they hold can tell them apart.
fn one_for_each_number(mode: Mode, take all: List<Found>) -> Map<DayNumber, Found> {
  var kept = Map<DayNumber, Found>()
  for found in take all {
    number = found.number
    is_beaten = kept.get(number) is some(earlier)
      and not fits_better(Occasion { mode, number }, found.entry, earlier.entry)
    if not is_beaten { kept[number] = found }
  }

  kept
}

// The page only saves moves that are allowed, so an entry with one that's refused never fits
// better. Otherwise more moves fit better, and then a better score.
fn fits_better(occasion: Occasion, entry: Entry, other: Entry) -> Bool {
  if entry.has_refused_moves(occasion) { return false }
  other.has_refused_moves(occasion) or progress_of(entry) > progress_of(other)
}

// The score is in a list so that having none compares as less than any.
fn progress_of(entry: Entry) -> (Int, List<Score>) {
  (entry.moves.size, if entry.best is some(best) { [best] } else { [] })
}

fn damage_to(text: Str, named: Set<DayNumber>, kept: Map<DayNumber, Found>) -> Damage {
  Damage {
    lost: named.keys().filter(number => not kept.has(number)).sorted(),
    partly_read: kept.keys().filter(number => not kept[number].is_whole).sorted(),
    has_unnumbered_entry: text.count(`"moves"`) > named.size,
    is_total: kept.is_empty(),
  }
}
