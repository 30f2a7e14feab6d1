// All that chance decides about a day is drawn from the day's number before it begins. So a day can
// be saved as a list of moves, played again, or sent to a friend.
import random
import ./clock { Hour, last_hour }
import ./town { Person, Place, population }
import ./ventures { Roll, Venture }

const lunch_hour = 5
const evening_hour = 12

// Where each person is, in the order of `Person.all`.
pub type Whereabouts = List<Place> where it.size == population

// `routine` has where people would be at each hour if the luck never touched them.
pub data Almanac { first_holder: Person, routine: List<Whereabouts>, rolls: List<Roll> }
  where routine.size == last_hour + 1 and rolls.size == Venture.all.size

pub fn Almanac.usual_place(self, person: Person, hour: Hour) -> Place {
  @routine[hour][Int(person)]
}

pub fn Almanac.roll(self, venture: Venture) -> Roll {
  // Each venture has a die of its own.
  claim every index, roll in @rolls {
    if Venture.all[index] == venture { result == roll }
  }

  @rolls[Int(venture)]
}

pub fn almanac_for(day_number: Int) -> Almanac {
  var rng = random.new(day_number)
  rolls = List.filled_by(Venture.all.size, _ => Roll(rng.between(1, 6)))

  // The days take turns through the bold ventures, so that each opens on something worth starting.
  openers = Venture.all.filter(venture => venture.risk == :bold)
  opener = openers[(day_number - 1).floor_mod(openers.size)]

  var routine: List<Whereabouts> = [opening_places(opener, edit rng)]
  for hour in 1..=last_hour {
    before = routine[hour - 1]
    places = Person.all.map(person => next_place(person, before[Int(person)], hour, edit rng))
    routine.push(places)
  }

  Almanac { first_holder: opener.owner, routine, rolls }
}

// The first holder wakes beside their venture, with at least two hands to shake.
fn opening_places(opener: Venture, edit rng: random.Rng) -> Whereabouts {
  company = rng.sample(Person.all.filter(person => person != opener.owner), 2)
  Person.all.map(person => if person == opener.owner or company.has(person) {
    opener.place
  } else {
    person.haunt
  })
}

// People mostly linger. Otherwise they go where they're expected, or run an errand.
fn next_place(person: Person, here: Place, hour: Hour, edit rng: random.Rng) -> Place {
  match rng.below(10) {
    0..=4 => here
    5..=7 => expected_place(person, hour)
    else => Place.all[rng.below(Place.all.size)]
  }
}

fn expected_place(person: Person, hour: Hour) -> Place {
  if hour == lunch_hour { :green } else if hour >= evening_hour { :inn } else { person.haunt }
}
