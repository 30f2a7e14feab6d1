// The day looked back on: a verdict, the chart, and each person's part in it.
import browser
import widgets/toasts
import ../address
import ../advice { effect_on, signed }
import ../game
import ../rules/attempts { Attempt }
import ../rules/chronicle { Chronicle }
import ../rules/clock { time_of }
import ../rules/day { Day }
import ../rules/occasion { days_after }
import ../rules/tally { Score, joy_of, score_of }
import ../rules/town { Person, population }
import ../stories { ending_of }
import ./chart { Chart }
import ./figures { Portrait }
import ./roster { Joy }

table verdict(happy: Int) -> Str {
  8     => "They’ll be talking about today for a hundred years"
  7     => "Just one light is still on in town"
  5..=6 => "A fine day, for most"
  3..=4 => "It depends whom you ask"
  1..=2 => "Luck, it turns out, doesn’t trickle down"
  else  => "The town has agreed never to mention today"
}

test verdict {
  8 => "They’ll be talking about today for a hundred years"
  7 => "Just one light is still on in town"
  5 => "A fine day, for most"
  4 => "It depends whom you ask"
  1 => "Luck, it turns out, doesn’t trickle down"
}

// This takes the place of the choices, so that the last hour's news can be read before the chart.
pub view Bedtime(day: Day, on.look_back) {
  <section class="bedtime">
    <Portrait person={day.holder()} joy={joy_of(day, day.holder())}/>
    <h2>"{day.holder().title} takes the luck to bed"</h2>
    <p>"The lamps are lit, and every venture has come to something."</p>
    <button class="primary" autofocus on.click={on.look_back()}>"See how the lives crossed"</button>
  </section>
}

pub view Evening(chronicle: Chronicle) {
  live day = chronicle.today()
  live score = score_of(@day)

  <div class="evening">
    <header class="verdict">
      <div>
        <h2 tabindex="-1" autofocus>{verdict(@score.happy)}</h2>
        <p class="summary">
          <b>
            "{@score.happy} of {population} went to bed happy, and the town’s joy is {signed(@score.joy)}. "
          </b>
          {summary(@day)}
        </p>
        if chronicle.is_over() and game.entry.best is some(best) {
          <p class="best">
            "Your best before this was {best.happy} happy, with joy {signed(best.joy)}."
          </p>
        }
      </div>
      if chronicle.tomorrow() is some(tomorrow) {
        <button class="onward" on.click={game.sleep_until_morning()}>
          "On to {tomorrow.title}"
        </button>
      } else {
        <Tomorrow score={@score}/>
      }
    </header>
    <Chart day={@day}/>
    <div class="epilogues">
      for person in Person.all { <Epilogue day={@day} person={person}/> }
    </div>
  </div>
}

view Tomorrow(score: Score) {
  live next = days_after(address.occasion.number, 1)

  <div class="tomorrow">
    <button on.click={copy_challenge(score)}>"Challenge a friend"</button>
    <button data-tip="The dice will fall the same way" on.click={game.start_over()}>
      "Live it again"
    </button>
    <a class="button onward" href="?day={@next}">"On to day {@next}"</a>
  </div>
}

action copy_challenge(score: Score) {
  skip if running

  link = "{window.origin}{window.location.pathname}?day={address.occasion.number}"
  boast =
    "I sent {score.happy} of {population} to bed happy in Pass the Luck Along. Your turn: {link}"
  if await Clipboard.write(boast) {
    toasts.show("Copied your score, and a link to this day.", kind: :success)
  } else {
    toasts.show("This browser wouldn’t copy it. The link is {link}", kind: :warning, duration: 0s)
  }
}

fn summary(day: Day) -> Text {
  handshakes = day.scenes.count(scene => scene.has_handshake()).with_noun("handshake", "handshakes")
  ventures = day.attempts.size.with_noun("venture", "ventures")
  abandoned = day.attempts.count(attempt => attempt.fate != :guaranteed)
  "It took {handshakes} and {ventures}, with {abandoned} left to the die."
}

view Epilogue(day: Day, person: Person) {
  live lucky_hours = day.scenes[..day.hour()].count(scene => scene.holder == person)
  live memory = day.morning.memory_of(person)
  live events = day.attempts.filter(it => it.people().has(person)).sorted_by(it => it.due())

  <article class="epilogue {person.name}" style.border-top-color={person.color}>
    <header>
      <Portrait person={person} joy={joy_of(day, person)}/>
      <div>
        <h3>{person.title}</h3>
        <small>
          if @lucky_hours == 0 and @memory.has_held {
            "no hour of luck today"
          } else if @lucky_hours == 0 {
            "never had an hour of luck"
          } else {
            "lucky for {@lucky_hours.with_noun("hour", "hours")}"
          }
        </small>
      </div>
      <Joy amount={joy_of(day, person)}/>
    </header>
    if @memory.joy != 0 {
      <p class="waking">"{person.title} woke with {signed(@memory.joy)}."</p>
    }
    if @events.is_empty() { <p>"It was a day like any other for the {person.job}."</p> }
    for attempt in @events { <Episode attempt={attempt} person={person}/> }
  </article>
}

view Episode(attempt: Attempt, person: Person) {
  <p>
    <b class={if attempt.shelters(person) { "sheltered" } else { attempt.fate.name }}>
      "{time_of(attempt.due())}, {effect_on(attempt, person)}"
    </b>
    " {ending_of(attempt)}"
  </p>
}
