import ./helpers { allowed_moves, day_after, random_day }
import ./occasion { single_day }
import ./replays { replay }
import ./tally { score_of }

test "moves that break the rules are left out of a replay" {
  moves: List<Move> = [:start(:proposal), :start(:souffle), :go(:harbor), :sleep, :go(:bakery)]
  day = replay(single_day(1), moves).today()
  expect day.hour() == 1 and day.here() == :bakery
  expect day.attempts.map(attempt => attempt.venture) == [:souffle]
}

test "however a day is played, it ends, and people do one thing at a time" (seed: u16) {
  day = random_day(seed)
  expect day.is_over()
  for index, attempt in day.attempts {
    for hour in attempt.started..=attempt.due() {
      expect day.scenes[hour].place_of(attempt.owner()) == attempt.venture.place
    }

    for earlier in day.attempts[..index] {
      expect earlier.venture != attempt.venture
      expect earlier.owner() != attempt.owner() or earlier.due() <= attempt.started
    }
  }
}

// Returns every way that the day could stand an hour from now.
fn next_hours(day: Day) -> List<Day> {
  allowed_moves(day).flat_map(move => {
    var next = day
    _ = play(edit next, move)
    if move is :go(_) { [next] } else { next_hours(next) }
  })
}

// Follows the most promising few lines of play to the end of the day.
fn well_played(day_number: Int, width: Int) -> Day {
  var lines: List<Day> = [day_after(day_number, [])]
  while not lines[0].is_over() {
    lines = lines.flat_map(next_hours)
    lines.sort_by_int(day => -promise(day))
    lines.truncate(width)
  }

  lines[0]
}

// Rates a day by how it would end if the player did nothing more.
fn promise(day: Day) -> Int {
  var rest = copy day
  while rest.go(rest.here()) {}
  score = score_of(rest)
  score.happy * 10 + score.joy
}

test "each of the first eight days can end with everyone happy" {
  set_time_limit(120s)
  expect score_of(well_played(each(1..=8), 60)).happy == 8
}
