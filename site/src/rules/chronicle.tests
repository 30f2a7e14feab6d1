import ./helpers {
  hours_at, idle_day, inn_friday, joys, late_souffle_friday, random_day, random_moves,
  random_weekend_moves, republic_friday, souffle_friday, through_boat_saturday, weekend_for,
}
import ./occasion { single_day }
import ./town { Person }

fn make_all(edit chronicle: Chronicle, moves: [Move]) {
  for move in moves { expect chronicle.make(move) }
}

fn weekend_1_after(moves: [Move]) -> Chronicle {
  var chronicle = weekend_for(1)
  make_all(edit chronicle, moves)
  chronicle
}

fn nerves(day: Day) -> List<Int> { Person.all.map(person => day.nerve(person)) }

test "Saturday opens with Friday's holder, who can try the soufflé again" {
  var chronicle = weekend_1_after(souffle_friday() + [:sleep])
  expect chronicle.score().happy == 2 and almanac_for(2).first_holder == :barnaby
  expect chronicle.today().holder() == :odile and chronicle.today().here() == :playhouse
  expect joys(chronicle.today()) == [2, 0, 0, 1, 0, 0, 0, 0] and nerves(chronicle.today())[0] == 1
  make_all(edit chronicle, [:go(:bakery), :start(:souffle)])
}

test "a boat that sailed on Saturday can't be launched on Sunday" {
  var chronicle = weekend_1_after(through_boat_saturday())
  expect joys(chronicle.today()) == [10, 0, 0, 1, 0, 0, 0, 3]
  make_all(edit chronicle, [:sleep, :go(:harbor)])
  expect joys(chronicle.today()) == [5, 0, 0, 0, 0, 0, 0, 1] and nerves(chronicle.today())[0] == 2
  expect not chronicle.make(:start(:gingerbread))
  make_all(edit chronicle, hours_at(:harbor, 13))
  expect chronicle.is_over() and chronicle.score() == Score { happy: 7, joy: 6 }
  expect not chronicle.make(:sleep)
}

test "Friday's former holders set out by themselves on Saturday" {
  var chronicle = weekend_1_after(republic_friday())
  expect joys(chronicle.today()) == [-1, 4, 1, 12, 0, 0, 2, 0]
    and nerves(chronicle.today())[..4] == [1, 0, 0, 6]
  expect chronicle.make(:sleep) and chronicle.today().holder() == :kit
  expect joys(chronicle.today()) == [0, 2, 0, 6, 0, 0, 1, 0]
    and nerves(chronicle.today())[..4] == [0, 0, 0, 3]
  stays = hours_at(chronicle.today().here(), 14)
  make_all(edit chronicle, stays)
  expect chronicle.today().attempts[..2].map(it => (it.venture, Int(it.started)))
    == [(:bun, 1), (:swim, 1)]
  expect joys(chronicle.today()) == [-1, 1, 1, 12, 0, 0, 3, 0]
}

test "a wild venture that flopped can be tried again" {
  var chronicle = weekend_1_after(
    [Move.start(:souffle)] + hours_at(:bakery, 3) + [:shake(:barnaby)] + hours_at(:bakery, 11)
  )
  expect joys(chronicle.today()) == [0, 1, 0, 2, 0, 0, 0, -3] and nerves(chronicle.today())[0] == 3
  expect chronicle.make(:sleep)
  expect joys(chronicle.today()) == [0, 0, 0, 1, 0, 0, 0, -1] and nerves(chronicle.today())[0] == 1
  make_all(edit chronicle, [:shake(:odile), :go(:harbor), :start(:gingerbread)])
  make_all(edit chronicle, hours_at(:harbor, 4))
  expect joys(chronicle.today()) == [8, 2, 0, 1, 1, 0, 0, 2]
}

test "day 1 follows the last day" {
  var chronicle = weekend_for(999_999)
  expect chronicle.today().holder() == :marisol
  make_all(edit chronicle, random_weekend_moves(999_999))
  expect chronicle.days.map(it => it.almanac) == [999_999, 1, 2].map(almanac_for)
}

test "nobody sleeps before bedtime, and a single day has no morning after" {
  var early = weekend_1_after(hours_at(:inn, 13)), single = Chronicle(single_day(1))
  make_all(edit single, idle_day())
  expect not early.make(:sleep) and single.is_over() and not single.make(:sleep)
}

test "Friday plays just like the day with its number" (seed: u16) {
  number = Int(seed) + 1
  var chronicle = weekend_for(number)
  make_all(edit chronicle, random_moves(number))
  expect chronicle.today() == random_day(number)
}

test "joy, nerve, the luck and who dares what match a plain model all weekend" (seed: u16) {
  var chronicle = weekend_for(seed), joy = List.filled(8, 0), nerve = List.filled(8, 0)
  var holders: List<Person> = [chronicle.today().holder()], done = List<Venture>()
  for move in random_weekend_moves(seed) {
    started_before = chronicle.today().attempts.size
    expect chronicle.make(move)
    day = chronicle.today()
    match move {
      :shake(person) | :leave_luck(person) => holders.push(person)
      :start(venture) => expect not done.has(venture)
      :sleep => {
        joy = joy.map(it => if it < 0 { -(-it).floor_div(2) } else { it.floor_div(2) })
        nerve = nerve.map(it => it.floor_div(2))
      }
      :go(_) => {
        for venture in day.attempts[started_before..].map(it => it.venture) {
          expect holders.has(venture.owner) and not done.has(venture)
          expect nerve[Int(venture.owner)] >= venture.risk.nerve_needed
        }

        for attempt in day.due_at(day.hour()) {
          (owner, friend, risk) = (attempt.owner(), attempt.venture.friend, attempt.venture.risk)
          if owner == holders.last() or day.almanac.roll(attempt.venture) > 6 - risk.chances {
            joy[Int(owner)] += risk.prize
            joy[Int(friend)] += risk.share
            nerve[Int(owner)] += risk.lesson
            if risk == :wild { done.push(attempt.venture) }
          } else {
            joy[Int(owner)] -= risk.cost
            if friend != holders.last() { joy[Int(friend)] -= risk.share }
          }
        }
      }
    }

    expect joys(chronicle.today()) == joy
      and nerves(chronicle.today()) == nerve
      and day.holder() == holders.last()
    expect Person.all.all(it => day.has_held(it) == holders.has(it))
  }
}

test "the luck can be left with the glummest person and nobody else, and they wake with it" {
  var chronicle = weekend_1_after(inn_friday())
  expect joys(chronicle.today()) == [-1, 1, 0, -2, 0, 0, 0, 0] and chronicle.offer() == :prudence
  expect not chronicle.make(:leave_luck(:odile)) and not chronicle.make(:shake(:prudence))
  make_all(edit chronicle, [:leave_luck(:prudence), :sleep])
  expect chronicle.today().holder() == :prudence and chronicle.today().here() == :green
  expect joys(chronicle.today()) == [0, 0, 0, -1, 0, 0, 0, 0]
    and chronicle.today().has_held(:barnaby)
}

test "a venture that flopped at 10 pm isn't saved by leaving the luck with its owner" {
  var chronicle = weekend_1_after(late_souffle_friday() + [:leave_luck(:odile)])
  expect chronicle.today().attempts.map(it => it.fate) == [:flopped]
  expect joys(chronicle.today()) == [-3, 0, 0, -2, 0, 0, 0, 0]
  expect chronicle.make(:sleep) and chronicle.today().holder() == :odile
  expect joys(chronicle.today())[0] == -1 and nerves(chronicle.today())[0] == 0
}

test "a tie goes to the first card, and there's no second offer" {
  var chronicle = weekend_for(3)
  make_all(
    edit chronicle,
    [Move.shake(:odile), Move.go(:inn), Move.shake(:gus)] + hours_at(:inn, 13),
  )
  expect joys(chronicle.today()) == [-2, 1, -1, -2, 0, 0, 0, 0] and chronicle.offer() == :odile
  expect chronicle.make(:leave_luck(:odile)) and chronicle.offer() is none
  expect not chronicle.make(:leave_luck(:prudence)) and not chronicle.make(:leave_luck(:odile))
  expect chronicle.make(:sleep) and chronicle.today().holder() == :odile
  expect chronicle.today().here() == :bakery and joys(chronicle.today())[0] == -1
}

test "the luck can't be left with someone who's elsewhere, however glum they are" {
  var chronicle = weekend_1_after([Move.shake(:barnaby)] + hours_at(:bakery, 14))
  expect joys(chronicle.today())[3] == -2 and chronicle.today().place_of(:prudence) == :inn
  expect chronicle.offer() is none and not chronicle.make(:leave_luck(:prudence))

  // Odile's soufflé keeps her at the Bakery, so she's the glummest of those who are there.
  chronicle = weekend_1_after(hours_at(:inn, 8) + [:shake(:gus)] + hours_at(:bakery, 6))
  expect joys(chronicle.today()) == [-1, 1, 0, -2, 0, 0, 0, 0] and chronicle.offer() == :odile
}

test "the offer matches a plain model at every turn, and taking it moves only the luck" (
  seed: u16,
) {
  var chronicle = weekend_for(seed)
  for move in random_weekend_moves(seed) {
    before = copy chronicle
    expect chronicle.make(move)
    (day, joy) = (chronicle.today(), joys(chronicle.today()))
    is_taken = move is :leave_luck(_)
    if is_taken {
      expect joy == joys(before.today()) and nerves(chronicle.today()) == nerves(before.today())
      expect day.attempts == before.today().attempts and chronicle.score() == before.score()
    }

    var glummest: Person? = none, lowest = 0
    for index, person in Person.all {
      is_glummer = joy[index] < lowest and joy[index] < joy[Int(day.holder())]
      if is_glummer and day.place_of(person) == day.here() {
        (glummest, lowest) = (person, joy[index])
      }
    }

    is_open = day.hour() == 14 and chronicle.weekday() != :sunday and not is_taken
    expect chronicle.offer() == if is_open { glummest } else { none }
  }
}
