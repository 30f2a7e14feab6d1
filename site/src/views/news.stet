// What has just happened in town.
import ../rules/attempts { Attempt }
import ../rules/clock { Weekday, last_hour, time_of }
import ../rules/day { Day }
import ../rules/plans { plan_of }
import ../rules/town { Person }
import ../rules/ventures { Roll }
import ../stories { ending_of, name_of, story_of }
import ../wording { effect_on }
import ./figures { Clover }

pub view News(day: Day, weekday: Weekday?) {
  live resolved = day.due_at(day.hour())
  live begun = day.attempts.filter(it => it.is_own_idea and it.started == day.hour() - 1)

  <section class="news" role="status" aria-label="News">
    if day.hour() == 0 and weekday is some(today) and today != :friday {
      <MorningNews day={day} weekday={today}/>
    } else if day.hour() == 0 {
      <Welcome day={day}/>
    } else if @resolved.is_empty() {
      <p class="lull">"The clock strikes {time_of(day.hour())}. {next_up(day)}"</p>
    }
    <div class="outcomes">
      for attempt in @resolved {
        <Outcome attempt={attempt} roll={day.almanac.roll(attempt.venture)}/>
      }
    </div>
    if not @begun.is_empty() {
      <p class="gossip">{@begun.map(it => gossip(day, it)).join(" ")}</p>
    }
  </section>
}

view Welcome(day: Day) {
  <p class="lull">
    <b>
      "Little Happenstance has one lucky streak, and {day.almanac.first_holder.title} woke up with it. "
    </b>
    "A venture can’t fail if its owner holds the luck when it resolves. Otherwise, a die decides. "
    "Can you send all eight people to bed happy at {time_of(last_hour)}?"
  </p>
  <p class="hint">
    "Start something. Then stay and see it through, or shake a hand and hope to be back in time."
  </p>
}

view MorningNews(day: Day, weekday: Weekday) {
  live outings = Person.all.filter(it => it != day.holder()).filter_map(it => outing(day, it))

  <p class="lull">
    <b>"It’s {weekday.title}, and {day.morning.holder.title} woke up with the luck. "</b>
    if day.now().has_handshake() { "Now {day.holder().title} has it. " }
    "Everyone has half of last night’s joy and nerve."
  </p>
  <p class="gossip">
    if @outings.is_empty() {
      "Nobody else is setting out for a venture."
    } else {
      {@outings.join(" ")}
    }
  </p>
}

fn outing(day: Day, person: Person) -> Text? {
  match plan_of(day, person) {
    :head_for(venture) =>
      "{person.title} is off to the {venture.place.title} for the {story_of(venture).noun}."
    :start(venture) | :tend(venture) =>
      "{person.title} is starting the {story_of(venture).noun} at the {venture.place.title}."
    :stroll(_) => none
  }
}

fn next_up(day: Day) -> Text {
  if day.is_over() { return "Good night, Little Happenstance." }
  underway = day.attempts.filter(attempt => attempt.fate == :underway)
  soonest = underway.map(it => it.due()).min() else return "Nothing ventured, nothing gained."
  names = underway.filter(it => it.due() == soonest).map(it => name_of(it.venture))
  "The town is waiting on {names.join(" and ")}, at {time_of(soonest)}."
}

fn gossip(day: Day, attempt: Attempt) -> Text {
  person = attempt.owner()
  var memories = day.attempts
    .filter(it => it.lesson_for(person) > 0)
    .map(it => "the {story_of(it.venture).noun}")
  if day.morning.memory_of(person).nerve > 0 { memories.insert(0, "past glories") }
  motive = if memories.is_empty() {
    "Still tingling"
  } else {
    "Remembering {memories.join(" and ")}"
  }

  "{motive}, {person.title} has started on the {story_of(attempt.venture).noun}."
}

// How a venture turned out, and why.
pub view Outcome(attempt: Attempt, roll: Roll) {
  <article class="outcome {attempt.fate.name}">
    <svg viewBox="-14 -14 28 28" aria-hidden="true">
      if attempt.fate == :guaranteed { <Clover/> } else { <Die roll={roll}/> }
    </svg>
    <div>
      <p class="ending">{ending_of(attempt)}</p>
      <p class="reckoning">
        "{reason_for(attempt, roll)} "
        <b>{attempt.people().map(it => "{it.title} {effect_on(attempt, it)}").join(", ")}</b>
      </p>
    </div>
  </article>
}

fn reason_for(attempt: Attempt, roll: Roll) -> Text {
  risk = attempt.venture.risk
  if attempt.fate != :guaranteed {
    return "Left to the die: rolled {roll}, needed {risk.roll_needed()}."
  }

  if risk.is_won_by(roll) {
    "Lucky, but it would have worked anyway."
  } else {
    "Saved by the luck."
  }
}

table pips(roll: Roll) -> Text {
  1 => "M0 0h0"
  2 => "M-6-6h0M6 6h0"
  3 => "M-6-6h0M0 0h0M6 6h0"
  4 => "M-6-6h0M6-6h0M-6 6h0M6 6h0"
  5 => "M-6-6h0M6-6h0M0 0h0M-6 6h0M6 6h0"
  6 => "M-6-6h0M6-6h0M-6 0h0M6 0h0M-6 6h0M6 6h0"
}

view Die(roll: Roll) {
  <rect class="die" x="-12" y="-12" width="24" height="24" rx="5"/>
  <path class="pips" d={pips(roll)}/>
}

test "each face of the die has its own number of pips" (roll: Roll) {
  expect Set.of(pips(roll)[1..].split('M').list()).size == roll
}
