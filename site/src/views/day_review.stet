// A day looked back on: its chart, and each person's part in it.
import ../rules/attempts { Attempt }
import ../rules/clock { time_of }
import ../rules/day { Day }
import ../rules/town { Person }
import ../stories { ending_of }
import ../wording { effect_on, signed }
import ./chart { Chart }
import ./life_card { LifeCard }

pub view DayReview(day: Day) {
  <Chart day={day}/>
  <div class="epilogues">
    for person in Person.all { <Epilogue day={day} person={person}/> }
  </div>
}

view Epilogue(day: Day, person: Person) {
  live waking_joy = day.morning.memory_of(person).joy
  live events = day.attempts.filter(it => it.people().has(person)).sorted_by(it => it.due())

  <LifeCard days={[day]} person={person}>
    if @waking_joy != 0 {
      <p class="waking">"{person.title} woke with {signed(@waking_joy)}."</p>
    }
    if @events.is_empty() { <p>"It was a day like any other for the {person.job}."</p> }
    for attempt in @events { <Episode attempt={attempt} person={person}/> }
  </LifeCard>
}

view Episode(attempt: Attempt, person: Person) {
  <p>
    <b class={if attempt.shelters(person) { "sheltered" } else { attempt.fate.name }}>
      "{time_of(attempt.due())}, {effect_on(attempt, person)}"
    </b>
    " {ending_of(attempt)}"
  </p>
}
