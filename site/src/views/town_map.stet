// The town, with everyone where they are now. Clicking a sign or a person is a shortcut for one of
// the buttons beside the map.
import icons { Icon }
import ../game
import ../rules/attempts { Attempt }
import ../rules/clock { time_of }
import ../rules/day { Day, Scene }
import ../rules/tally { joy_from, joy_of }
import ../rules/town { Person, Place }
import ../stories { icon_of }
import ../wording { odds_of, signed }
import ./figures { Clover, Figure }
import ./scenery { Scenery }

// People stand in a row that's centered on `x`, with their feet at `ground`.
data Site { x: Int, ground: Int, sign: (Int, Int) }

table site_of(place: Place) -> Site {
  :bakery    => Site { x: 150, ground: 262, sign: (150, 100) }
  :playhouse => Site { x: 480, ground: 262, sign: (480, 112) }
  :inn       => Site { x: 810, ground: 262, sign: (810, 96) }
  :green     => Site { x: 235, ground: 464, sign: (376, 334) }
  :harbor    => Site { x: 714, ground: 464, sign: (600, 322) }
}

fn standing_spot(scene: Scene, person: Person) -> (Int, Int) {
  place = scene.place_of(person)
  crowd = scene.places.count(other => other == place)
  rank = scene.places[..Int(person)].count(other => other == place)
  spacing = min(72, 290 / crowd)

  // A large crowd stands in a zigzag, so that names don't overlap.
  stagger = if crowd > 4 { rank % 2 * 18 - 8 } else { 0 }
  site = site_of(place)
  (site.x + (2 * rank + 1 - crowd) * spacing / 2, site.ground + stagger)
}

pub view TownMap(day: Day) {
  <svg class="town" viewBox="0 0 {scenery.width} {scenery.height}" role="img" aria-label="The town">
    <Scenery hour={day.hour()}/>
    for place in Place.all { <Sign day={day} place={place}/> }
    for person in Person.all { <Resident day={day} person={person}/> }
  </svg>
}

view Sign(day: Day, place: Place) {
  live spot = site_of(place).sign
  live can_walk = place != day.here() and day.can_go(place)

  <g
    class="sign"
    role="presentation"
    class.in-reach={@can_walk}
    transform="translate({@spot.0} {@spot.1})"
    data-tip={if @can_walk { "Walk to the {place.title}" } else { none }}
    on.click={if @can_walk { game.go(place) }}
  >
    <rect class="board" x="-52" y="-12" width="104" height="24" rx="5"/>
    <text y="5">{place.title}</text>
  </g>
}

view Resident(day: Day, person: Person) {
  live spot = standing_spot(day.now(), person)
  live is_lucky = day.holder() == person
  live fresh_joy = day.due_at(day.hour()).sum(it => joy_from(it, person))

  <g
    class="resident {person.name}"
    role="presentation"
    class.lucky={@is_lucky}
    class.in-reach={day.can_shake(person)}
    style.translate="{@spot.0}px {@spot.1}px"
    data-tip={if day.can_shake(person) { "Shake {person.title}’s hand" } else { none }}
    on.click={game.shake_hands(person)}
  >
    <circle class="glow" cy="-30" r="38"/>
    <ellipse class="shadow" rx="16" ry="4"/>
    <g class="body" class.cheering={@fresh_joy > 0} class.reeling={@fresh_joy < 0} key={day.hour()}>
      <Figure person={person} joy={joy_of(day, person)}/>
      if @fresh_joy != 0 {
        <text class="fresh-joy" x="-25" y="-46">{signed(@fresh_joy)}</text>
      }
    </g>
    if @is_lucky {
      <g transform="translate(21 -24)"><g class="held"><Clover/></g></g>
    }
    <text class="name" y="18">{person.title}</text>
    if day.underway_for(person) is some(attempt) {
      // The back row's bubbles ride higher, to clear those of the front row.
      is_at_the_back = @spot.1 < site_of(day.place_of(person)).ground
      <g transform="translate(0 {if is_at_the_back { -15 } else { 0 }})">
        <Bubble attempt={attempt} is_lucky={@is_lucky}/>
      </g>
    }
  </g>
}

// A venture that's underway hangs over its owner's head, with its odds as they stand.
view Bubble(attempt: Attempt, is_lucky: Bool) {
  <g class="bubble">
    <path class="balloon" d="M0-66l-6-7h-20q-7 0-7-7v-18q0-7 7-7h52q7 0 7 7v18q0 7-7 7H6z"/>
    <g transform="translate(-30 -99) scale(0.82)"><Icon name={icon_of(attempt.venture)}/></g>
    <text class="due" x="11" y="-91">{time_of(attempt.due())}</text>
    <text class="odds" x="11" y="-78">
      if is_lucky { "lucky" } else { {odds_of(attempt.venture)} }
    </text>
  </g>
}
