// The last kindness of a day, which is to leave the luck with whoever needs it most.
import ./day { Day }
import ./tally { joy_of }
import ./town { Person }

// The luck passes only between people in the same place, so anyone who's elsewhere is left out.
pub fn glummest_here(day: Day) -> Person? {
  claim if result is some(chosen) {
    is_in_need(day, chosen) and every other: Person {
      // A tie goes to whoever's card comes first.
      if is_in_need(day, other) {
        joy_of(day, chosen) < joy_of(day, other)
          or (joy_of(day, chosen) == joy_of(day, other) and Int(chosen) <= Int(other))
      }
    }
  } else {
    every other: Person { not is_in_need(day, other) }
  }

  limit = min(0, joy_of(day, day.holder()))
  Person.all
    .filter(person => day.place_of(person) == day.here() and joy_of(day, person) < limit)
    .min_by(person => joy_of(day, person))
}

spec fn is_in_need(day: Day, person: Person) -> Bool {
  day.place_of(person) == day.place_of(day.holder())
    and joy_of(day, person) < 0
    and joy_of(day, person) < joy_of(day, day.holder())
}
