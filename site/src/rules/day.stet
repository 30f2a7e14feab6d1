// A day in the town, and the moves that change it. A Day keeps its whole history, so the claims on
// the type hold for every hour that has passed, and not only for the present one.
import ./almanac { Almanac, Whereabouts }
import ./clock { Hour, last_hour }
import ./town { Person, Place, population }

// One hour of the day. `lucky_on_the_hour` had the luck as the clock struck, and `holder` has it
// for the rest of the hour. They differ if the two have shaken hands.
pub data Scene { places: Whereabouts, lucky_on_the_hour: Person, holder: Person }

pub fn Scene.place_of(self, person: Person) -> Place { @places[Int(person)] }

pub fn Scene.has_handshake(self) -> Bool { @holder != @lucky_on_the_hour }

pub type Day { pub readonly almanac: Almanac, pub readonly scenes: List<Scene> }
  where 1 <= scenes.size <= last_hour + 1
  // The luck passes only between people in the same place.
  claim every scene in @scenes {
    scene.place_of(scene.holder) == scene.place_of(scene.lucky_on_the_hour)
  }
  // It never moves by itself between one hour and the next.
  claim every hour in 1..@scenes.size {
    @scenes[hour].lucky_on_the_hour == @scenes[hour - 1].holder
  }

pub fn Day.new(take almanac: Almanac) -> Day {
  first = almanac.first_holder
  dawn = Scene { places: almanac.routine[0], lucky_on_the_hour: first, holder: first }
  Day { almanac, scenes: [dawn] }
}

pub fn Day.hour(self) -> Hour { @scenes.size - 1 }

pub fn Day.is_over(self) -> Bool { @hour() == last_hour }

pub fn Day.now(self) -> read Scene { @scenes[@hour()] }

pub fn Day.holder(self) -> Person { @now().holder }

pub fn Day.place_of(self, person: Person) -> Place { @now().place_of(person) }

// This is where the holder is, and so where the player is.
pub fn Day.here(self) -> Place { @place_of(@holder()) }

// There's one handshake an hour, or the luck could be handed straight back and nobody would ever be
// abandoned.
pub fn Day.can_shake(self, other: Person) -> Bool {
  not @is_over()
    and not @now().has_handshake()
    and other != @holder()
    and @place_of(other) == @here()
}

pub fn Day.shake(edit self, other: Person) -> Bool {
  claim result == old @can_shake(other)
  claim if result {
    @holder() == other and @hour() == old @hour()
  } else {
    identical(self, old self)
  }

  if not @can_shake(other) { return false }
  hour = @hour()
  @scenes[hour].holder = other
  true
}

pub fn Day.can_go(self, destination: Place) -> Bool { not @is_over() }

// Returns where everyone will be in an hour, if the holder goes to `destination`.
pub fn Day.forecast(self, destination: Place) -> Whereabouts {
  require not @is_over()

  List.filled_by(population, index => {
    person = Person.all[index]
    if person == @holder() { destination } else { @almanac.usual_place(person, @hour() + 1) }
  })
}

// Passes an hour. To stay put, the holder goes to where they already are.
pub fn Day.go(edit self, destination: Place) -> Bool {
  claim result == old @can_go(destination)
  claim if not result { identical(self, old self) }
  claim if result {
    @hour() == old @hour() + 1 and @holder() == old @holder() and @here() == destination
  }

  if not @can_go(destination) { return false }
  next = Scene { places: @forecast(destination), lucky_on_the_hour: @holder(), holder: @holder() }
  @scenes.push(next)
  true
}
