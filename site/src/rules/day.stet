// A day in the town, and the moves that change it. A Day keeps its whole history, so the claims on
// the type hold for every hour that has passed, and not only for the present one.
import ./almanac { Almanac, Whereabouts }
import ./attempts { Attempt, fate_of }
import ./clock { Hour, last_hour }
import ./morning { Morning, first_morning }
import ./plans { ambition_of, plan_of }
import ./town { Person, Place, population }
import ./ventures { Venture }

// Whoever holds the luck feels this much braver than their memories justify.
pub const borrowed_nerve = 1

// One hour of the day. `lucky_on_the_hour` had the luck as the clock struck, and `holder` has it
// for the rest of the hour. They differ if the two have shaken hands.
pub data Scene { places: Whereabouts, lucky_on_the_hour: Person, holder: Person }

pub fn Scene.place_of(self, person: Person) -> Place {
  claim every index, place in @places {
    if Person.all[index] == person { result == place }
  }

  @places[Int(person)]
}

pub fn Scene.has_handshake(self) -> Bool { @holder != @lucky_on_the_hour }

pub type Day {
  pub readonly almanac: Almanac,
  pub readonly morning: Morning,
  pub readonly scenes: List<Scene>,
  pub readonly attempts: List<Attempt> = [],
} where 1 <= scenes.size <= last_hour + 1
  // The day dawns with the luck where the morning has it, and everyone where the almanac says.
  claim @scenes[0].lucky_on_the_hour == @morning.holder and @scenes[0].places == @almanac.routine[0]
  // The luck passes only between people in the same place.
  claim every scene in @scenes {
    scene.place_of(scene.holder) == scene.place_of(scene.lucky_on_the_hour)
  }
  // It never moves by itself between one hour and the next.
  claim every hour in 1..@scenes.size {
    @scenes[hour].lucky_on_the_hour == @scenes[hour - 1].holder
  }
  // A venture resolves at its hour, and that's always before the day is out.
  claim every attempt in @attempts {
    attempt.started < @scenes.size
      and attempt.due() <= last_hour
      and (attempt.fate == :underway) == (attempt.due() >= @scenes.size)
  }
  // It's guaranteed if its owner is lucky at that moment, and only then. Otherwise the die decides.
  claim every attempt in @attempts {
    if attempt.due() < @scenes.size {
      is_lucky = @scenes[attempt.due()].lucky_on_the_hour == attempt.venture.owner
      is_good_roll = @almanac.roll(attempt.venture) > 6 - attempt.venture.risk.chances
      (attempt.fate == :guaranteed) == is_lucky
        and attempt.fate.is_success == (is_lucky or is_good_roll)
    }
  }
  // Its friend is sheltered if it flops and they're lucky at that same moment, and only then.
  claim every attempt in @attempts {
    attempt.is_friend_sheltered
      == (attempt.fate == :flopped
        and @scenes[attempt.due()].lucky_on_the_hour == attempt.venture.friend)
  }
  // Whoever the player spends the hour as has no flop of their own.
  claim every attempt in @attempts {
    if attempt.fate == :flopped { @scenes[attempt.due() - 1].holder != attempt.venture.owner }
  }
  // Nobody is put at risk before the luck has reached them.
  claim every attempt in @attempts {
    @morning.memory_of(attempt.venture.owner).has_held or any scene in @scenes {
      scene.lucky_on_the_hour == attempt.venture.owner or scene.holder == attempt.venture.owner
    }
  }
  // Nobody tries what's done for the weekend.
  claim every attempt in @attempts { not @morning.is_done(attempt.venture) }
  // Each venture is tried once a day, and people finish one before they start another.
  claim every later, second in @attempts {
    every earlier in 0..later {
      first = @attempts[earlier]
      first.venture != second.venture
        and (first.venture.owner != second.venture.owner or first.due() <= second.started)
    }
  }
  // Its owner stays with a venture, from when it starts until it resolves.
  claim every attempt in @attempts {
    every hour, scene in @scenes {
      if attempt.started <= hour <= attempt.due() {
        scene.place_of(attempt.venture.owner) == attempt.venture.place
      }
    }
  }
  // The claims above are about the record, so no move may meet them by rewriting it.
  claim every method { keeps_the_past(old self, self) }

// Holds if `later` only adds to what had happened by `earlier`.
pub spec fn keeps_the_past(earlier: Day, later: Day) -> Bool {
  later.almanac == earlier.almanac
    and later.morning == earlier.morning
    and later.scenes.size >= earlier.scenes.size
    and later.attempts.size >= earlier.attempts.size
    and every hour, was in earlier.scenes {
      now = later.scenes[hour]

      // Only the present hour can gain a handshake, and only if it has had none.
      is_open = hour == earlier.scenes.size - 1 and was.holder == was.lucky_on_the_hour
      now.places == was.places
        and now.lucky_on_the_hour == was.lucky_on_the_hour
        and (is_open or now.holder == was.holder)
    }
    and every index, was in earlier.attempts {
      now = later.attempts[index]
      now == Attempt { ..was, fate: now.fate, is_friend_sheltered: now.is_friend_sheltered }
        and (was.fate == :underway or now == was)
    }
    and every added in later.attempts[earlier.attempts.size..] {
      added.started >= earlier.scenes.size - 1
    }
}

pub fn Day.new(take almanac: Almanac, take morning: Morning) -> Day {
  claim result.almanac == almanac and result.morning == morning and result.is_at_dawn()

  first = morning.holder
  dawn = Scene { places: almanac.routine[0], lucky_on_the_hour: first, holder: first }
  Day { almanac, morning, scenes: [dawn] }
}

// Returns a day that has nothing behind it.
pub fn first_day(take almanac: Almanac) -> Day {
  morning = first_morning(almanac.first_holder)
  Day(almanac, morning)
}

// Holds until the day's first move.
pub spec fn Day.is_at_dawn(self) -> Bool {
  @scenes.size == 1 and @scenes[0].holder == @morning.holder and @attempts.is_empty()
}

pub fn Day.hour(self) -> Hour { @scenes.size - 1 }

pub fn Day.is_over(self) -> Bool { @hour() == last_hour }

pub fn Day.now(self) -> read Scene { @scenes[@hour()] }

pub fn Day.holder(self) -> Person { @now().holder }

pub fn Day.place_of(self, person: Person) -> Place { @now().place_of(person) }

// This is where the holder is, and so where the player is.
pub fn Day.here(self) -> Place { @place_of(@holder()) }

// The claims lean on these six, so here they're tied to the record itself.
pub proof fn the_present_is_the_last_scene(day: Day, person: Person) {
  claim day.hour() + 1 == day.scenes.size and day.is_over() == (day.scenes.size > last_hour)
  claim day.scenes.last() is some(scene)
    and day.now() == scene
    and day.holder() == scene.holder
    and day.place_of(person) == scene.places[Int(person)]
    and day.here() == scene.places[Int(scene.holder)]
}

pub fn Day.has_held(self, person: Person) -> Bool {
  // They had the luck on an earlier day, woke up with it, or have been handed it since.
  claim result
    == (@morning.memory_of(person).has_held
      or person == @morning.holder
      or any scene in @scenes { scene.holder == person })

  @morning.memory_of(person).has_held
    or @scenes.any(scene => scene.lucky_on_the_hour == person or scene.holder == person)
}

pub fn Day.underway_for(self, person: Person) -> Attempt? {
  claim (result is none) == not @is_busy(person)
  claim if result is some(attempt) {
    @attempts.has(attempt) and attempt.venture.owner == person and attempt.due() > @hour()
  }

  @attempts.first_where(attempt => attempt.owner() == person and attempt.fate == :underway)
}

pub fn Day.due_at(self, hour: Int) -> List<Attempt> {
  // The news and the advice go by this, so it has every venture whose hours are up then, once.
  claim result == @attempts.filter(it => hour - it.started == it.venture.risk.hours)

  @attempts.filter(attempt => attempt.due() == hour)
}

pub fn Day.is_busy(self, person: Person) -> Bool {
  // They're busy from the hour that they start a venture until its hours are up.
  claim result == any attempt in @attempts {
    attempt.venture.owner == person
      and attempt.started <= @hour() < attempt.started + attempt.venture.risk.hours
  }

  @attempts.any(attempt => attempt.owner() == person and attempt.fate == :underway)
}

pub fn Day.was_tried(self, venture: Venture) -> Bool {
  // It counts whoever's idea it was, and however it went.
  claim result == any attempt in @attempts { attempt.venture == venture }

  @attempts.any(attempt => attempt.venture == venture)
}

pub fn Day.has_time_for(self, venture: Venture) -> Bool {
  // With no hour to spare for a walk, its owner has to be there already.
  spec hours_to_spare = last_hour - @hour() - venture.risk.hours
  claim result
    == (hours_to_spare > 0 or (hours_to_spare == 0 and @place_of(venture.owner) == venture.place))

  venture.soonest_end(@place_of(venture.owner), @hour()) <= last_hour
}

// Someone's nerve is what they woke with, and the sum of their successes since.
pub fn Day.nerve(self, person: Person) -> Int {
  claim result == remembered(self, person)

  @morning.memory_of(person).nerve + @attempts.sum(attempt => attempt.lesson_for(person))
}

pub spec fn remembered(day: Day, person: Person) -> Int {
  day.morning.memory_of(person).nerve
    + day.attempts.sum(
      attempt => if attempt.venture.owner == person
          and attempt.fate is :guaranteed | :won_on_the_die {
        attempt.venture.risk.lesson
      } else {
        0
      }
    )
}

pub type Obstacle = not_yours | done | tried | too_late | too_timid | busy | elsewhere

// Returns why the holder can't start this venture now, or none if they can.
pub fn Day.obstacle_to(self, venture: Venture) -> Obstacle? {
  spec has_nerve = remembered(self, venture.owner) + 1 >= venture.risk.nerve_needed
  claim match result {
    none => venture.owner == @holder()
      and not @morning.is_done(venture)
      and not @was_tried(venture)
      and @hour() + venture.risk.hours <= last_hour
      and has_nerve
      and not @is_busy(venture.owner)
      and @place_of(venture.owner) == venture.place
    some(:not_yours) => venture.owner != @holder()
    some(:done) => @morning.is_done(venture)
    some(:tried) => @was_tried(venture)
    some(:too_late) => not @has_time_for(venture)
    some(:too_timid) => not has_nerve
    some(:busy) => @is_busy(venture.owner)
    some(:elsewhere) => @place_of(venture.owner) != venture.place
  }

  if venture.owner != @holder() { return :not_yours }
  if @morning.is_done(venture) { return :done }
  if @was_tried(venture) { return :tried }
  if not @has_time_for(venture) { return :too_late }
  if @nerve(@holder()) + borrowed_nerve < venture.risk.nerve_needed { return :too_timid }
  if @is_busy(@holder()) { return :busy }
  if @here() != venture.place { return :elsewhere }
  none
}

pub fn Day.start(edit self, venture: Venture) -> Bool {
  claim result == (old @obstacle_to(venture) is none)
  claim if not result { identical(self, old self) }
  claim if result {
    @attempts == old @attempts + [Attempt { venture, started: @hour() }]
  }

  // The player chooses for the holder, and for nobody else.
  claim if result { venture.owner == @holder() }
  claim @scenes == old @scenes

  if @obstacle_to(venture) is not none { return false }
  @attempts.push(Attempt { venture, started: @hour() })
  true
}

// There's one handshake an hour, or the luck could be handed straight back and nobody would ever be
// abandoned.
pub fn Day.can_shake(self, other: Person) -> Bool {
  spec scene = @scenes[@scenes.size - 1]
  claim result
    == (@scenes.size <= last_hour
      and scene.holder == scene.lucky_on_the_hour
      and other != scene.holder
      and scene.places[Int(other)] == scene.places[Int(scene.holder)])

  not @is_over()
    and not @now().has_handshake()
    and other != @holder()
    and @place_of(other) == @here()
}

pub fn Day.shake(edit self, other: Person) -> Bool {
  claim result == old @can_shake(other)

  // Whoever has the luck afterward was standing with whoever had it before.
  claim (old self).place_of(@holder()) == old @here()

  // A handshake moves nobody, and can't rewrite an earlier hour or an outcome.
  claim @now().places == old @now().places and @attempts == old @attempts
  claim every earlier in 0..old @hour() { @scenes[earlier] == (old @scenes)[earlier] }
  claim if result {
    @holder() == other and @hour() == old @hour()
  } else {
    identical(self, old self)
  }

  if not @can_shake(other) { return false }
  hour = @hour()
  @scenes[hour].holder = other
  true
}

// Holds if the luck was left with someone at bedtime.
pub fn Day.has_last_kindness(self) -> Bool {
  claim result == (@is_over() and @holder() != @scenes[last_hour - 1].holder)

  @is_over() and @now().has_handshake()
}

// The last kindness, which is a handshake after 10 pm has struck. A weekend says when it's offered,
// and to whom.
pub fn Day.leave_luck_with(edit self, other: Person) {
  proved require @is_over() and not @now().has_handshake() and @place_of(other) == @here()

  claim @attempts == old @attempts and @scenes.size == old @scenes.size
  claim @now() == Scene { ..old @now(), holder: other }

  @scenes[last_hour].holder = other
}

// A venture keeps its owner where it is until it resolves.
pub fn Day.can_go(self, destination: Place) -> Bool {
  // The player is never stuck: they can always stay, and can walk anywhere when they're free.
  claim if @is_over() {
    not result
  } else if @is_busy(@holder()) {
    result == (destination == @here())
  } else {
    result
  }

  not @is_over() and (destination == @here() or not @is_busy(@holder()))
}

// Returns where everyone will be in an hour, if the holder goes to `destination`.
pub fn Day.forecast(self, destination: Place) -> Whereabouts {
  require not @is_over()
  claim every person: Person {
    result[Int(person)]
      == if person == @holder() { destination } else { plan_of(self, person).place() }
  }

  List.filled_by(population, index => {
    person = Person.all[index]
    if person == @holder() { destination } else { plan_of(self, person).place() }
  })
}

// Passes an hour. To stay put, the holder goes to where they already are.
pub fn Day.go(edit self, destination: Place) -> Bool {
  claim result == old @can_go(destination)
  claim if not result { identical(self, old self) }
  claim if result {
    @hour() == old @hour() + 1 and @holder() == old @holder() and @here() == destination
  }

  claim every hour, scene in old @scenes { @scenes[hour] == scene }

  // Everyone else does just what they planned.
  claim if result { @now().places == old @forecast(destination) }
  claim if result {
    every venture: Venture {
      @was_tried(venture) == (old @was_tried(venture) or old @is_own_idea(venture))
    }
  }

  // Whoever is free heads for their ambition and starts it once they're there, or else goes about
  // their errands. Nothing else is started, and it's never put down to the player.
  claim every person: Person {
    if result and person != @holder() and not old @is_busy(person) {
      match ambition_of(old self, person) {
        some(venture) => @place_of(person) == venture.place
          and @was_tried(venture) == (old @place_of(person) == venture.place)
        none => @place_of(person) == @almanac.routine[@hour()][Int(person)]
      }
    }
  }

  claim every attempt in @attempts[old @attempts.size..] {
    attempt.is_own_idea
      and attempt.started == old @hour()
      and attempt.venture.owner != @holder()
      and ambition_of(old self, attempt.venture.owner) == attempt.venture
  }

  if not @can_go(destination) { return false }
  places = @forecast(destination)
  @start_own_ideas()
  @strike_the_hour(places)
  true
}

// Returns whether a former holder is about to start this venture.
fn Day.is_own_idea(self, venture: Venture) -> Bool {
  // A former holder is bound by all that would stop the player.
  claim if result {
    @has_held(venture.owner)
      and not @morning.is_done(venture)
      and not @was_tried(venture)
      and not @is_busy(venture.owner)
      and @place_of(venture.owner) == venture.place
      and @hour() + venture.risk.hours <= last_hour
  }

  venture.owner != @holder() and plan_of(self, venture.owner) == :start(venture)
}

fn Day.own_ideas(self) -> List<Venture> {
  claim every venture: Venture { result.has(venture) == @is_own_idea(venture) }
  claim every venture in result { @is_own_idea(venture) and @has_held(venture.owner) }
  claim every later, second in result {
    every earlier in 0..later { result[earlier].owner != second.owner }
  }

  var ideas = List<Venture>()
  for index, venture in Venture.all {
    invariant every it in Venture.all[..index] {
      if @is_own_idea(it) { ideas.has(it) }
    }

    invariant every it in ideas { Int(it) < index and @is_own_idea(it) }
    invariant every later, second in ideas {
      every earlier in 0..later { ideas[earlier].owner != second.owner }
    }

    if @is_own_idea(venture) { ideas.push(venture) }
  }

  ideas
}

fn Day.start_own_ideas(edit self) {
  claim @scenes == old @scenes
  claim every venture: Venture {
    @was_tried(venture) == (old @was_tried(venture) or old @is_own_idea(venture))
  }

  claim every attempt in @attempts[old @attempts.size..] {
    attempt.is_own_idea and attempt.started == @hour() and (old self).is_own_idea(attempt.venture)
  }

  ideas = @own_ideas()
  hour = @hour()
  @attempts += ideas.map(venture => Attempt { venture, started: hour, is_own_idea: true })
  prove every venture in ideas {
    any attempt in @attempts { attempt.venture == venture }
  }
}

fn Day.strike_the_hour(edit self, take places: Whereabouts) {
  require not @is_over()
  proved require every attempt in @attempts {
    if attempt.fate == :underway { places[Int(attempt.venture.owner)] == attempt.venture.place }
  }

  claim @attempts.size == old @attempts.size
  claim @scenes
    == old @scenes + [Scene { places, lucky_on_the_hour: old @holder(), holder: old @holder() }]
  claim every venture: Venture { @was_tried(venture) == old @was_tried(venture) }

  (hour, lucky) = (@hour() + 1, @holder())
  @attempts = @attempts.map(attempt => settled(attempt, hour, lucky, @almanac))
  @scenes.push(Scene { places, lucky_on_the_hour: lucky, holder: lucky })
}

// Returns the attempt as it stands once the clock has struck `hour`.
fn settled(attempt: Attempt, hour: Int, lucky: Person, almanac: Almanac) -> Attempt {
  if attempt.due() != hour { return attempt }
  venture = attempt.venture
  fate = fate_of(venture.risk, almanac.roll(venture), venture.owner == lucky)
  Attempt { ..attempt, fate, is_friend_sheltered: fate == :flopped and venture.friend == lucky }
}
