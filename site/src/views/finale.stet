// The weekend looked back on: a verdict, the whole of it, and each day's own chart.
import widgets/tabs
import ../rules/chronicle { Chronicle }
import ../rules/clock { Weekday, time_of }
import ../rules/day { Day }
import ../rules/tally { joy_of, score_of }
import ../rules/town { Person }
import ../wording { headline, signed, summary }
import ./day_review { DayReview }
import ./life_card { LifeCard }
import ./verdict { Verdict }
import ./weekend_chart { WeekendChart }

type Extent = whole | day(Weekday)

const extents: List<Extent> = [:whole, :day(:friday), :day(:saturday), :day(:sunday)]

table verdict_on(happy: Int) -> Str {
  24      => "The town has voted to abolish Monday"
  20..=23 => "A weekend to tell the grandchildren about"
  14..=19 => "A fine weekend, for most"
  8..=13  => "The weekend had its moments"
  1..=7   => "A long weekend, and for most a very long one"
  else    => "Monday can’t come soon enough"
}

test verdict_on {
  24 => "The town has voted to abolish Monday"
  23 => "A weekend to tell the grandchildren about"
  14 => "A fine weekend, for most"
  8  => "The weekend had its moments"
  7  => "A long weekend, and for most a very long one"
}

pub view Finale(chronicle: Chronicle) {
  var shown = Extent.whole
  live score = chronicle.score()
  live counts = chronicle.days.map(day => score_of(day).happy)

  <div class="evening">
    <Verdict chronicle={chronicle} title={verdict_on(@score.happy)}>
      <b>
        "{@score.happy} of {chronicle.occasion.mode.bedtimes()} bedtimes were happy ({@counts[0]}, {@counts[1]} and {@counts[2]}), "
        "and the town’s joy on Sunday night is {signed(@score.joy)}. "
      </b>
      {summary(chronicle.days)}
    </Verdict>
    <tabs.Tabs
      id="charts"
      aria-label="Charts"
      items={extents}
      selected={@shown}
      on.select={@shown = value}
    >
      view label(extent) {
        match extent {
          :whole => "Weekend"
          :day(weekday) => "{weekday.title}"
        }
      }
    </tabs.Tabs>
    <tabs.Panel id="charts" class="evening">
      match @shown {
        :whole => <WeekendReview days={chronicle.days}/>
        :day(weekday) => {
          day = chronicle.days[Int(weekday)]
          <p class="headline">"{headline(day)} {summary([day])}"</p>
          <DayReview day={day} key={weekday}/>
        }
      }
    </tabs.Panel>
  </div>
}

view WeekendReview(days: [Day]) {
  <WeekendChart days={days}/>
  <section class="travels">
    <h3>"Where the luck went"</h3>
    for weekday in Weekday.all {
      <p><b>"{weekday.title}. "</b>{travels_of_the_luck(days[Int(weekday)])}</p>
    }
  </section>
  <div class="epilogues">
    for person in Person.all {
      <LifeCard days={days} person={person}>
        for weekday in Weekday.all {
          day = days[Int(weekday)]
          <p>
            "{weekday.title}: woke with {signed(day.morning.memory_of(person).joy)}, ended on {signed(joy_of(day, person))}."
          </p>
        }
      </LifeCard>
    }
  </div>
}

fn travels_of_the_luck(day: Day) -> Text {
  var passes = List<Text>()
  for hour, scene in day.scenes {
    if scene.has_handshake() { passes.push("to {scene.holder.title} at {time_of(hour)}") }
  }

  waking = "{day.morning.holder.title} woke with it"
  last = passes.pop() else return "{waking}, and kept it all day."
  route = if passes.is_empty() { last } else { "{passes.join(", ")} and {last}" }
  "{waking}. It passed {route}. {day.holder().title} took it to bed."
}
