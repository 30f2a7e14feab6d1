// The town, with everyone where they are now.
import ../rules/day { Day, Scene }
import ../rules/tally { joy_of }
import ../rules/town { Person, Place }
import ./figures { Clover, Figure }
import ./scenery { Scenery }

// People stand in a row that's centered on `x`, with their feet at `ground`.
data Site { x: Int, ground: Int, sign: (Int, Int) }

table site_of(place: Place) -> Site {
  :bakery    => Site { x: 150, ground: 262, sign: (150, 100) }
  :playhouse => Site { x: 480, ground: 262, sign: (480, 112) }
  :inn       => Site { x: 810, ground: 262, sign: (810, 96) }
  :green     => Site { x: 235, ground: 464, sign: (376, 334) }
  :harbor    => Site { x: 714, ground: 464, sign: (600, 322) }
}

fn standing_spot(scene: Scene, person: Person) -> (Int, Int) {
  place = scene.place_of(person)
  crowd = scene.places.count(other => other == place)
  rank = scene.places[..Int(person)].count(other => other == place)
  spacing = min(72, 290 / crowd)

  // A large crowd stands in a zigzag, so that names don't overlap.
  stagger = if crowd > 4 { rank % 2 * 18 - 8 } else { 0 }
  site = site_of(place)
  (site.x + (2 * rank + 1 - crowd) * spacing / 2, site.ground + stagger)
}

pub view TownMap(day: Day) {
  <svg class="town" viewBox="0 0 {scenery.width} {scenery.height}" role="img" aria-label="The town">
    <Scenery hour={day.hour()}/>
    for place in Place.all { <Sign place={place}/> }
    for person in Person.all { <Resident day={day} person={person}/> }
  </svg>
}

view Sign(place: Place) {
  live site = site_of(place)

  <g class="sign" transform="translate({@site.sign.0} {@site.sign.1})">
    <rect class="board" x="-52" y="-12" width="104" height="24" rx="5"/>
    <text y="5">{place.title}</text>
  </g>
}

view Resident(day: Day, person: Person) {
  live spot = standing_spot(day.now(), person)
  live is_lucky = day.holder() == person

  <g
    class="resident {person.name}"
    class.lucky={@is_lucky}
    style.translate="{@spot.0}px {@spot.1}px"
  >
    <circle class="glow" cy="-30" r="38"/>
    <ellipse class="shadow" rx="16" ry="4"/>
    <Figure person={person} joy={joy_of(day, person)}/>
    if @is_lucky {
      <g transform="translate(21 -24)"><g class="held"><Clover/></g></g>
    }
    <text class="name" y="18">{person.title}</text>
  </g>
}
