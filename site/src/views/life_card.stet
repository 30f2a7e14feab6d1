// The card that an epilogue is written on, for a day or for a whole weekend.
import ../rules/day { Day }
import ../rules/tally { joy_of }
import ../rules/town { Person }
import ./figures { Portrait }
import ./roster { Joy }

// Heads someone's part in these days with their hours of luck, and the joy that they ended on.
pub view LifeCard(days: [Day], person: Person, children: view()) {
  live lucky_hours =
    days.sum(day => day.scenes[..day.hour()].count(scene => scene.holder == person))
  live joy = joy_of(days[days.size - 1], person)

  <article class="epilogue {person.name}" style.border-top-color={person.color}>
    <header>
      <Portrait person={person} joy={@joy}/>
      <div>
        <h3>{person.title}</h3>
        <small>
          if @lucky_hours == 0 and days[0].morning.memory_of(person).has_held {
            "no hour of luck today"
          } else if @lucky_hours == 0 {
            "never had an hour of luck"
          } else {
            "lucky for {@lucky_hours.with_noun("hour", "hours")}"
          }
        </small>
      </div>
      <Joy amount={@joy}/>
    </header>
    children()
  </article>
}
