import json
import random
import ./almanac { Almanac, almanac_for }
import ./clock { last_hour }
import ./day { Day, first_day }
import ./diary { Diary, Entry }
import ./moves { Move, play, replay }
import ./tally { Score }
import ./town { Person, Place }
import ./ventures { Roll, Venture }

// On a quiet day, people keep to their haunts and every die shows `roll`. Odile has the luck, and
// Barnaby is in the bakery with her.
pub fn quiet_day(roll: Roll) -> Day {
  first_day(Almanac {
    first_holder: :odile,
    routine: List.filled(last_hour + 1, Person.all.map(person => person.haunt)),
    rolls: List.filled(Venture.all.size, roll),
  })
}

pub fn linger(edit day: Day, hours: Int) {
  for _ in 0..hours { expect day.go(day.here()) }
}

pub fn allowed_moves(day: Day) -> List<Move> {
  Venture.all.filter(it => day.obstacle_to(it) is none).map(it => Move.start(it))
    + Person.all.filter(it => day.can_shake(it)).map(it => Move.shake(it))
    + Place.all.filter(it => day.can_go(it)).map(it => Move.go(it))
}

// Returns a whole day that was played at random.
pub fn random_day(seed: Int) -> Day { replay(seed, random_moves(seed)) }

// Returns how a day that was played at random stood before each of its moves.
pub fn random_turns(seed: Int) -> List<Day> {
  var day = first_day(almanac_for(seed)), rng = random.stream(seed, 1), turns = List<Day>()
  while rng.choice(allowed_moves(day)) is some(move) {
    turns.push(day)
    expect play(edit day, move)
  }

  turns
}

// Returns the moves of a whole day that's played at random.
pub fn random_moves(day_number: Int) -> List<Move> {
  var day = first_day(almanac_for(day_number))
  var rng = random.stream(day_number, 1)
  var moves = List<Move>()
  while rng.choice(allowed_moves(day)) is some(move) {
    expect play(edit day, move)
    moves.push(move)
  }

  moves
}

pub data DamagedSave { text: Text, undamaged: Map<Int, Entry> }

const scraps: List<Text> = ["", "moon", "é", "7", "null", ",", ":", "[", "]", `{`, `}`, `"`, `\`]

// Returns a save of three days, in which some stretch of one has been replaced by scraps of JSON.
pub fn damaged_save(seed: Int) -> DamagedSave {
  var rng = random.new(seed), diary = Diary {}
  for number in [482, 135, 906] {
    moves = random_moves(number)
    diary.entries[number] = Entry {
      moves: moves[..rng.below(moves.size + 1)].list(),
      best: if rng.below(3) == 0 {
        none
      } else {
        Score { happy: rng.below(9), joy: rng.below(60) }
      },
    }
  }

  whole = json.encode(diary)
  victim = diary.entries.keys()[rng.below(3)]
  before = json.encode((victim, diary.entries[victim]))
  from = rng.below(before.size)
  to = rng.between(from, if rng.below(2) == 0 { from + 1 } else { before.size })
  junk = rng.sample(scraps, rng.between(1, 3)).join("")
  diary.entries.retain((number, _) => number != victim)
  DamagedSave {
    text: whole.replace(before, "{before[..from]}{junk}{before[to..]}"),
    undamaged: diary.entries,
  }
}
