// The day looked back on: a verdict, the chart, and each person's part in it.
import browser
import widgets/toasts
import ../address { link_to }
import ../game
import ../rules/attempts { Attempt }
import ../rules/chronicle { Chronicle }
import ../rules/clock { time_of }
import ../rules/day { Day }
import ../rules/occasion { Occasion, days_after }
import ../rules/tally { Score, joy_of, score_of }
import ../rules/town { Person }
import ../stories { ending_of }
import ../wording { effect_on, headline, signed, summary }
import ./chart { Chart }
import ./figures { Portrait }
import ./roster { Joy }

table verdict(happy: Int) -> Str {
  8     => "They’ll be talking about today for a hundred years"
  7     => "Just one light is still on in town"
  5..=6 => "A fine day, for most"
  3..=4 => "It depends whom you ask"
  1..=2 => "Luck, it turns out, doesn’t trickle down"
  else  => "The town has agreed never to mention today"
}

test verdict {
  8 => "They’ll be talking about today for a hundred years"
  7 => "Just one light is still on in town"
  5 => "A fine day, for most"
  4 => "It depends whom you ask"
  1 => "Luck, it turns out, doesn’t trickle down"
}

// This takes the place of the choices, so that the last hour's news can be read before the chart.
pub view Bedtime(day: Day, offer: Person?, on.look_back) {
  // The button that was pressed has gone, so the focus goes to the words that it changed.
  fn announce_the_holder() { Window.focus("bedtime-holder") }

  <section class="bedtime">
    <Portrait person={day.holder()} joy={joy_of(day, day.holder())}/>
    <h2 id="bedtime-holder" tabindex="-1">"{day.holder().title} takes the luck to bed"</h2>
    <p>"The lamps are lit, and every venture has come to something."</p>
    <button class="primary" autofocus on.click={on.look_back()}>"See how the lives crossed"</button>
    if offer is some(person) {
      <button
        class="kindness"
        on.click={
          game.leave_luck_with(person)
          announce_the_holder()
        }
      >
        "Leave the luck with {person.title}"
      </button>
    } else if day.has_last_kindness() {
      // This line stands where the offer was, so a double click doesn't land on Undo.
      <p class="kindness">
        "It was {day.now().lucky_on_the_hour.title}’s last kindness of the day."
      </p>
      <button
        on.click={
          game.undo()
          announce_the_holder()
        }
      >
        "Undo"
      </button>
    }
  </section>
}

pub view Evening(chronicle: Chronicle, on.return_to_bedtime) {
  live day = chronicle.today()

  <div class="evening">
    <Verdict chronicle={chronicle} title={verdict(score_of(@day).happy)}>
      <b>"{headline(@day)} "</b>{summary([@day])}
    </Verdict>
    // Until the morning, the luck can be left or taken back, and both are on the bedtime screen.
    if chronicle.offer() is not none or @day.has_last_kindness() {
      <button class="small back" on.click={on.return_to_bedtime()}>"Back to bedtime"</button>
    }
    <DayReview day={@day}/>
  </div>
}

pub view Verdict(chronicle: Chronicle, title: Str, children: view()) {
  <header class="verdict">
    <div>
      <h2 tabindex="-1" autofocus>{title}</h2>
      <p class="summary">children()</p>
      if chronicle.is_over() and game.entry.best is some(best) {
        <p class="best">
          "Your best before this was {best.happy} happy, with joy {signed(best.joy)}."
        </p>
      }
    </div>
    if chronicle.tomorrow() is some(tomorrow) {
      <button class="onward" on.click={game.sleep_until_morning()}>"On to {tomorrow.title}"</button>
    } else {
      <Tomorrow occasion={chronicle.occasion} score={chronicle.score()}/>
    }
  </header>
}

pub view DayReview(day: Day) {
  <Chart day={day}/>
  <div class="epilogues">
    for person in Person.all { <Epilogue day={day} person={person}/> }
  </div>
}

view Tomorrow(occasion: Occasion, score: Score) {
  live next = Occasion { ..occasion, number: days_after(occasion.number, occasion.mode.days) }

  <div class="tomorrow">
    <button on.click={copy_challenge(occasion, score)}>"Challenge a friend"</button>
    <button data-tip="The dice will fall the same way" on.click={game.start_over()}>
      "Live it again"
    </button>
    <a class="button onward" href={link_to(@next)}>"On to {@next.mode.name} {@next.number}"</a>
  </div>
}

action copy_challenge(occasion: Occasion, score: Score) {
  skip if running

  link = "{window.origin}{window.location.pathname}{link_to(occasion)}"
  boast = "I sent {score.happy} of {occasion.mode.bedtimes()} to bed happy in Pass the Luck Along. Your turn: {link}"
  if await Clipboard.write(boast) {
    toasts.show("Copied your score, and a link to this {occasion.mode.name}.", kind: :success)
  } else {
    toasts.show("This browser wouldn’t copy it. The link is {link}", kind: :warning, duration: 0s)
  }
}

view Epilogue(day: Day, person: Person) {
  live waking_joy = day.morning.memory_of(person).joy
  live events = day.attempts.filter(it => it.people().has(person)).sorted_by(it => it.due())

  <LifeCard days={[day]} person={person}>
    if @waking_joy != 0 {
      <p class="waking">"{person.title} woke with {signed(@waking_joy)}."</p>
    }
    if @events.is_empty() { <p>"It was a day like any other for the {person.job}."</p> }
    for attempt in @events { <Episode attempt={attempt} person={person}/> }
  </LifeCard>
}

// Heads someone's part in these days with their hours of luck, and the joy that they ended on.
pub view LifeCard(days: [Day], person: Person, children: view()) {
  live lucky_hours =
    days.sum(day => day.scenes[..day.hour()].count(scene => scene.holder == person))
  live joy = joy_of(days[days.size - 1], person)

  <article class="epilogue {person.name}" style.border-top-color={person.color}>
    <header>
      <Portrait person={person} joy={@joy}/>
      <div>
        <h3>{person.title}</h3>
        <small>
          if @lucky_hours == 0 and days[0].morning.memory_of(person).has_held {
            "no hour of luck today"
          } else if @lucky_hours == 0 {
            "never had an hour of luck"
          } else {
            "lucky for {@lucky_hours.with_noun("hour", "hours")}"
          }
        </small>
      </div>
      <Joy amount={@joy}/>
    </header>
    children()
  </article>
}

view Episode(attempt: Attempt, person: Person) {
  <p>
    <b class={if attempt.shelters(person) { "sheltered" } else { attempt.fate.name }}>
      "{time_of(attempt.due())}, {effect_on(attempt, person)}"
    </b>
    " {ending_of(attempt)}"
  </p>
}
