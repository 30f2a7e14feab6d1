// The holder's three choices for this hour: a venture, a handshake, and where to be next.
import icons { Icon }
import ../advice
import ../game
import ../rules/clock { time_of }
import ../rules/day { Day, borrowed_nerve }
import ../rules/tally { joy_of }
import ../rules/town { Person, Place }
import ../rules/ventures { Venture, ventures_of }
import ../stories { icon_of, name_of, story_of }
import ../wording { signed }
import ./figures { Portrait }

pub view Choices(day: Day) {
  <section class="choices" aria-label="Your choices" tabindex="-1">
    <Identity day={day} key={day.holder()}/>
    <h3>"Start something"</h3>
    for venture in ventures_of(day.holder()) { <VentureCard day={day} venture={venture}/> }
    <h3>"Shake a hand, and become them"</h3>
    <Handshakes day={day}/>
    <h3>
      if day.is_busy(day.holder()) { "See to your venture" } else { "Spend the hour" } <small>
        "who’s there at {time_of(day.hour() + 1)}"
      </small>
    </h3>
    for place in Place.all { <Destination day={day} place={place}/> }
  </section>
}

view Identity(day: Day) {
  live you = day.holder()

  <header class="identity">
    <Portrait person={@you} joy={joy_of(day, @you)}/>
    <div>
      <h2>"You are {@you.title}, the {@you.job}"</h2>
      <p>
        "At the {day.here().title} · nerve {day.nerve(@you)}, plus {borrowed_nerve} from the luck"
      </p>
    </div>
    <button
      class="icon ghost"
      aria-label="Undo"
      data-tip="Take back a choice from this hour"
      disabled={not game.entry.can_undo()}
      on.click={game.undo()}
    >
      <Icon name={icons.undo_2}/>
    </button>
  </header>
}

view VentureCard(day: Day, venture: Venture) {
  live risk = venture.risk

  <button
    class="choice venture {venture.name}"
    disabled={day.obstacle_to(venture) is not none}
    on.click={game.start(venture)}
  >
    <span class="emblem {@risk.name}"><Icon name={icon_of(venture)}/>{@risk.name}</span>
    <span class="lines">
      <strong>{story_of(venture).title}</strong>
      <small class="stakes">
        "{@risk.hours} hours · joy {signed(@risk.prize)} or {signed(-@risk.cost)} · {venture.friend.title} ±{@risk.share}"
      </small>
      <small class="standing">{advice.venture_status(day, venture)}</small>
    </span>
  </button>
}

view Handshakes(day: Day) {
  live giver = day.now().lucky_on_the_hour
  live company = Person.all.filter(person => day.can_shake(person))

  <div class="handshakes">
    if day.now().has_handshake() {
      <p>"That was this hour’s one handshake."</p>
      <p class="prospects">{advice.prospects(day, @giver)}</p>
    } else if @company.is_empty() {
      <p>"Nobody else is at the {day.here().title}, so the luck stays with you."</p>
    } else {
      <div class="hands">
        for person in @company { <Hand day={day} person={person}/> }
      </div>
      <p class="prospects">"If you do, {advice.prospects(day, @giver)}"</p>
    }
  </div>
}

view Hand(day: Day, person: Person) {
  live note = advice.use_for_luck(day, person)
  live has_warning = not advice.last_chances_through(day, person).is_empty()

  <button
    class="choice hand"
    class.wordy={@has_warning}
    aria-label="Shake hands with {person.title}: {@note}"
    on.click={game.shake_hands(person)}
  >
    <Portrait person={person} joy={joy_of(day, person)}/>
    <span class="lines">
      <strong>{person.title}</strong>
      <small class.urgent={@has_warning or advice.needs_luck_now(day, person)}>{@note}</small>
    </span>
  </button>
}

view Destination(day: Day, place: Place) {
  live label = if place == day.here() {
    "Stay at the {place.title}"
  } else {
    "Walk to the {place.title}"
  }

  live forecast = day.forecast(place)
  live company = Person.all.filter(it => it != day.holder() and @forecast[Int(it)] == place)
  live urgent = advice.last_chances(day, place).map(name_of).join(" or ")

  <button
    class="choice destination {place.name}"
    class.here={place == day.here()}
    disabled={not day.can_go(place)}
    on.click={game.go(place)}
  >
    <Icon name={if place == day.here() { icons.hourglass } else { icons.move_right }}/>
    <span class="lines">
      <strong>{@label}</strong>
      if not @urgent.is_empty() {
        <small class="urgent">"Last chance for {@urgent}"</small>
      }
    </span>
    <span
      class="company"
      role="img"
      aria-label={company_label(@company)}
      data-tip={company_label(@company)}
    >
      for person in @company { <Portrait person={person} joy={joy_of(day, person)}/> }
    </span>
  </button>
}

fn company_label(company: [Person]) -> Text {
  if company.is_empty() { "alone" } else { "with " + company.map(it => "{it.title}").join(", ") }
}
