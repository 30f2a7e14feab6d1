import ./almanac { Almanac }
import ./clock { last_hour }
import ./day { Day }
import ./town { Person }
import ./ventures { Roll, Venture }

// On a quiet day, people keep to their haunts and every die shows `roll`. Odile has the luck, and
// Barnaby is in the bakery with her.
pub fn quiet_day(roll: Roll) -> Day {
  Day(Almanac {
    first_holder: :odile,
    routine: List.filled(last_hour + 1, Person.all.map(person => person.haunt)),
    rolls: List.filled(Venture.all.size, roll),
  })
}

pub fn linger(edit day: Day, hours: Int) {
  for _ in 0..hours { expect day.go(day.here()) }
}
