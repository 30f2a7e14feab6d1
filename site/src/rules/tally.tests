import ./helpers { day_after, joys, linger, quiet_day, random_moves }
import ./moves { play }
import ./town { Place }

test "a venture's owner and its friend share how it turns out" {
  var day = quiet_day(1)
  expect day.start(:souffle)
  linger(edit day, 2)
  expect score_of(day) == Score { happy: 0, joy: 0 }
  linger(edit day, 1)
  expect joys(day) == [4, 0, 0, 2, 0, 0, 0, 0]

  // Left to herself, Odile sinks the gingerbread boat and then burns the buns. Idris shares in the
  // first, but the luck shelters Barnaby from the second.
  expect day.shake(:barnaby)
  linger(edit day, 11)
  expect joys(day) == [-3, 0, 0, 2, 0, 0, 0, -3]
  expect score_of(day) == Score { happy: 1, joy: -4 }
}

expect Score { happy: 8, joy: 10 } > Score { happy: 7, joy: 60 }

// Returns day 1 at 8 am, just after Odile has left her soufflé to a die that will sink it.
fn souffle_left_for(holder: Person) -> Day {
  var day = day_after(1, [])
  expect day.start(:souffle) and day.shake(holder)
  day
}

test "a friend who holds the luck loses nothing by a flop, wherever they are" {
  var day = souffle_left_for(:prudence)
  linger(edit day, 2)
  expect day.go(each(Place.bakery, Place.green))
  expect day.attempts[0].fate == :flopped and joys(day) == [-3, 0, 0, 0, 0, 0, 0, 0]
}

test "a handshake after the clock strikes doesn't take shelter away" {
  var day = souffle_left_for(:prudence)
  linger(edit day, 3)
  expect day.shake(:barnaby) and joys(day) == [-3, 0, 0, 0, 0, 0, 0, 0]
}

test "a sheltered flop is still left out of the score at bedtime" {
  var day = souffle_left_for(:prudence)
  linger(edit day, 14)
  expect joys(day) == [-1, 1, 0, 0, 0, 0, 0, 0] and score_of(day) == Score { happy: 1, joy: 0 }
}

test "a friend who passes the luck on an hour early isn't sheltered" {
  var day = souffle_left_for(:prudence)
  linger(edit day, 2)
  expect day.shake(:kit)
  linger(edit day, 1)
  expect joy_of(day, :odile) == -3 and joy_of(day, :prudence) == -2
}

test "a handshake after the clock strikes gives no shelter" {
  var day = souffle_left_for(:barnaby)
  expect day.go(:green)
  linger(edit day, 2)
  expect day.shake(:prudence) and joy_of(day, :prudence) == -2
}

test "a friend who holds the luck still shares in a success" {
  var day = day_after(1, [])
  expect day.start(:bun) and day.shake(:barnaby)
  linger(edit day, 2)
  expect joys(day) == [2, 1, 0, 0, 0, 0, 0, 0]
}

test "each hour pays everyone their stakes, but for the holder's share of any flop" (seed: u16) {
  var day = day_after(seed, []), expected = Person.all.map(_ => 0)
  for move in random_moves(seed) {
    lucky = day.holder()
    expect play(edit day, move)
    for attempt in day.due_at(day.hour()).filter(_ => move is :go(_)) {
      venture = attempt.venture
      if attempt.fate.is_success {
        expected[Int(venture.owner)] += venture.risk.prize
        expected[Int(venture.friend)] += venture.risk.share
      } else {
        expected[Int(venture.owner)] -= venture.risk.cost
        if venture.friend != lucky { expected[Int(venture.friend)] -= venture.risk.share }
      }
    }

    expect joys(day) == expected
  }
}
