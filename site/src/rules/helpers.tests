import json
import random
import ./almanac { Almanac, almanac_for }
import ./chronicle { Chronicle }
import ./clock { last_hour }
import ./day { Day, first_day }
import ./diary { Diary, Entry }
import ./moves { Move, play }
import ./occasion { DayNumber, Mode, weekend }
import ./tally { Score, joy_of }
import ./town { Person, Place }
import ./ventures { Roll, Venture }

// On a quiet day, people keep to their haunts and every die shows `roll`. Odile has the luck, and
// Barnaby is in the bakery with her.
pub fn quiet_day(roll: Roll) -> Day {
  first_day(Almanac {
    first_holder: :odile,
    routine: List.filled(last_hour + 1, Person.all.map(person => person.haunt)),
    rolls: List.filled(Venture.all.size, roll),
  })
}

pub fn linger(edit day: Day, hours: Int) {
  for _ in 0..hours { expect day.go(day.here()) }
}

// These go Odile, Barnaby, Kit, Prudence, Winnie, Gus, Marisol and Idris.
pub fn joys(day: Day) -> List<Int> { Person.all.map(person => joy_of(day, person)) }

pub fn allowed_moves(day: Day) -> List<Move> {
  Venture.all.filter(it => day.obstacle_to(it) is none).map(it => Move.start(it))
    + Person.all.filter(it => day.can_shake(it)).map(it => Move.shake(it))
    + Place.all.filter(it => day.can_go(it)).map(it => Move.go(it))
}

// Returns how a single day stands after these moves.
pub fn day_after(day_number: Int, moves: [Move]) -> Day {
  var day = first_day(almanac_for(day_number))
  for move in moves { expect play(edit day, move) }
  day
}

// Returns a whole day that was played at random.
pub fn random_day(seed: Int) -> Day { day_after(seed, random_moves(seed)) }

// Seed 0 stands for the weekend that runs past the last day.
pub fn weekend_for(seed: Int) -> Chronicle { Chronicle(weekend(DayNumber.of(seed) else 999_999)) }

// Returns the moves of a whole weekend that's played at random. It takes about half of the offers
// to leave the luck.
pub fn random_weekend_moves(seed: Int) -> List<Move> {
  var chronicle = weekend_for(seed), rng = random.stream(seed, 1), moves = List<Move>()
  while not chronicle.is_over() {
    move = match chronicle.offer() {
      some(person) if rng.below(2) == 0 => Move.leave_luck(person)
      else => rng.choice(allowed_moves(chronicle.today())) else Move.sleep
    }

    expect chronicle.make(move)
    moves.push(move)
  }

  moves
}

pub fn random_weekend(seed: Int) -> List<Day> {
  var chronicle = weekend_for(seed)
  for move in random_weekend_moves(seed) { expect chronicle.make(move) }
  chronicle.days
}

// Returns how each day of a weekend that was played at random stood before each of its moves.
pub fn random_turns(seed: Int) -> List<Day> {
  var chronicle = weekend_for(seed), turns = List<Day>()
  for move in random_weekend_moves(seed) {
    if not chronicle.today().is_over() { turns.push(chronicle.today()) }
    expect chronicle.make(move)
  }

  turns
}

pub fn hours_at(place: Place, hours: Int) -> List<Move> { List.filled(hours, Move.go(place)) }

// A whole day in which the holder does nothing but sit at the Inn.
pub fn idle_day() -> List<Move> { hours_at(:inn, 14) }

// These follow a Friday with an idle Saturday and an idle Sunday.
pub fn idle_to_the_end() -> List<Move> { [Move.sleep] + idle_day() + [:sleep] + idle_day() }

// In these three days of weekend 1, Odile never lets go of the luck.
pub fn souffle_friday() -> List<Move> { [Move.start(:souffle)] + hours_at(:bakery, 14) }

pub fn through_boat_saturday() -> List<Move> {
  souffle_friday() + [:sleep, :go(:harbor), :start(:gingerbread)] + hours_at(:harbor, 13)
}

pub fn through_idle_sunday() -> List<Move> {
  through_boat_saturday() + [:sleep] + hours_at(:harbor, 14)
}

// On this Friday of weekend 1, Prudence's republic wins on the die, and Kit takes the luck to bed.
pub fn republic_friday() -> List<Move> {
  [Move.start(:souffle), Move.shake(:prudence)]
    + hours_at(:bakery, 2)
    + [:shake(:kit)]
    + hours_at(:bakery, 12)
}

// On this Friday of weekend 1, Barnaby ends at the Inn with Prudence on −2 and Odile on −1.
pub fn inn_friday() -> List<Move> { [Move.shake(:barnaby)] + hours_at(:inn, 14) }

// On this one, the soufflé flops at 10 pm, with Barnaby beside Odile and Prudence at the Inn.
pub fn late_souffle_friday() -> List<Move> {
  hours_at(:bakery, 11) + [:start(:souffle), :shake(:barnaby)] + hours_at(:bakery, 3)
}

// Odile has the luck all weekend, apart from Saturday, at whose end Barnaby leaves it with her.
pub fn kind_saturday_weekend() -> List<Move> {
  hours_at(:bakery, 14)
    + [:sleep, :shake(:barnaby)]
    + hours_at(:inn, 14)
    + [:leave_luck(:odile), :sleep]
    + hours_at(:playhouse, 14)
}

// Returns the moves of a whole day that's played at random.
pub fn random_moves(day_number: Int) -> List<Move> {
  var day = first_day(almanac_for(day_number))
  var rng = random.stream(day_number, 1)
  var moves = List<Move>()
  while rng.choice(allowed_moves(day)) is some(move) {
    expect play(edit day, move)
    moves.push(move)
  }

  moves
}

pub data DamagedSave { text: Text, undamaged: Map<Int, Entry> }

const scraps: List<Text> = ["", "moon", "é", "7", "null", ",", ":", "[", "]", `{`, `}`, `"`, `\`]

// Returns a save of three days or weekends, with some stretch of one replaced by scraps of JSON.
pub fn damaged_save(mode: Mode, seed: Int) -> DamagedSave {
  var rng = random.new(seed), diary = Diary {}
  for number in [482, 135, 906] {
    moves = if mode == :day { random_moves(number) } else { random_weekend_moves(number) }
    diary.entries[number] = Entry {
      moves: moves[..rng.below(moves.size + 1)].list(),
      best: if rng.below(3) == 0 {
        none
      } else {
        Score { happy: rng.below(9), joy: rng.below(60) }
      },
      weekend: if mode == :day { none } else { DayNumber.of(number) },
    }
  }

  whole = json.encode(diary)
  victim = diary.entries.keys()[rng.below(3)]
  before = json.encode((victim, diary.entries[victim]))
  from = rng.below(before.size)
  to = rng.between(from, if rng.below(2) == 0 { from + 1 } else { before.size })
  junk = rng.sample(scraps, rng.between(1, 3)).join("")
  diary.entries.retain((number, _) => number != victim)
  DamagedSave {
    text: whole.replace(before, "{before[..from]}{junk}{before[to..]}"),
    undamaged: diary.entries,
  }
}
