// A card for each person, with their joy, their nerve, where they are and what they're up to.
import icons { Icon }
import widgets/menus
import ../advice { history_of }
import ../rules/clock { time_of }
import ../rules/day { Day }
import ../rules/plans { plan_of }
import ../rules/tally { joy_of }
import ../rules/town { Person }
import ../rules/ventures { Venture, ventures_of }
import ../stories { icon_of, story_of }
import ../wording { odds_of, signed }
import ./figures { Portrait }

pub view Roster(day: Day) {
  <ul class="roster" aria-label="Townspeople">
    for person in Person.all { <Card day={day} person={person}/> }
  </ul>
}

view Card(day: Day, person: Person) {
  live joy = joy_of(day, person)

  <li class="townsperson {person.name}" class.holder={day.holder() == person}>
    <header>
      <Portrait person={person} joy={@joy}/>
      <strong>{person.title}</strong>
      <Joy amount={@joy}/>
    </header>
    <p class="whereabouts">"Now at the {day.place_of(person).title}"</p>
    <p class="doing">{doing(day, person)}</p>
    <footer>
      <Ventures day={day} person={person}/>
      <small class="nerve" data-tip="Their remembered successes. Bold takes 1, and wild takes 2.">
        "nerve {day.nerve(person)}"
      </small>
    </footer>
  </li>
}

pub view Joy(amount: Int) {
  <span class="joy" class.glad={amount > 0} class.glum={amount < 0}>"joy {signed(amount)}"</span>
}

fn doing(day: Day, person: Person) -> Text {
  if day.is_over() { return "Off to bed." }
  if day.underway_for(person) is some(attempt) {
    odds = if person == day.holder() {
      "and is lucky for now"
    } else {
      "with a {odds_of(attempt.venture)} chance"
    }

    return "The {story_of(attempt.venture).noun} is due at {time_of(attempt.due())}, {odds}."
  }

  if person == day.holder() { return "Has the luck, and is waiting for you to use it." }
  match plan_of(day, person) {
    :tend(venture) | :start(venture) =>
      "Starting the {story_of(venture).noun} at the {venture.place.title}."
    :head_for(venture) => "Off to the {venture.place.title} for the {story_of(venture).noun}."
    :stroll(place) if place == day.place_of(person) => "Staying at the {place.title}."
    :stroll(place) => "Leaving for the {place.title}."
  }
}

// The icons are also a button that spells them out, since only a mouse can hover.
view Ventures(day: Day, person: Person) {
  <menus.Popover
    class="tokens ghost"
    aria-label="{person.title}’s ventures"
    popup_label="{person.title}’s ventures"
  >
    view label() {
      for venture in ventures_of(person) { <Token day={day} venture={venture}/> }
    }
    <ul class="ventures">
      for venture in ventures_of(person) {
        <li><Icon name={icon_of(venture)}/>{describe(day, venture)}</li>
      }
    </ul>
  </menus.Popover>
}

view Token(day: Day, venture: Venture) {
  live attempt = day.attempts.first_where(it => it.venture == venture)

  <span
    class="token"
    class.done={day.morning.is_done(venture)}
    data-fate={@attempt?.fate.name}
    role="img"
    aria-label={describe(day, venture)}
    data-tip={describe(day, venture)}
  >
    <Icon name={icon_of(venture)}/>
  </span>
}

fn describe(day: Day, venture: Venture) -> Text {
  standing = history_of(day, venture) else "Not tried"
  "{story_of(venture).title}: {venture.risk.name}, at the {venture.place.title}, and it matters to {venture.friend.title}. {standing}."
}
