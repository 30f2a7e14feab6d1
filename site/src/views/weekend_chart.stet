// The chart of a whole weekend: everyone's joy, and who held the luck when.
import ../fortunes {
  Scale, axis_height, bottom, middle_of, night_width, row_height, stints, top_of, x_at,
}
import ../rules/clock { Weekday, last_hour, time_of }
import ../rules/day { Day }
import ../rules/tally { joy_of, score_of }
import ../rules/town { Person }
import ../weave { chart_width }
import ../wording { signed }
import ./chart_parts { Frame, LegendRow }
import ./figures { Head }

const labeled_hours = [0, 4, 9, last_hour]

pub view WeekendChart(days: [Day]) {
  live scale = Scale(days)

  <section class="chart" aria-label="The chart of the weekend">
    <Frame
      width={chart_width}
      height={bottom}
      label="Everyone’s joy and luck over three days, which are told in words below"
    >
      for weekday in Weekday.all { <Panel weekday={weekday} day={days[Int(weekday)]}/> }
      <Luck days={days}/>
      for person in Person.all { <Fortune days={days} scale={@scale} person={person}/> }
    </Frame>
    <ul class="legend">
      <LegendRow label="joy, with its number at waking and at bedtime">
        <path class="joy-line" stroke="currentColor" d="M-14 6h14v-12h14"/>
      </LegendRow>
      <LegendRow label="no joy"><path class="zero" d="M-14 0h28"/></LegendRow>
      <LegendRow label="holding the luck">
        <rect class="stint" x="-14" y="-9" width="28" height="18" rx="4"/>
      </LegendRow>
      <LegendRow label="handshake"><path class="pass" d="M0-11v22"/></LegendRow>
    </ul>
  </section>
}

view Panel(weekday: Weekday, day: Day) {
  live left = x_at(Int(weekday), 0)
  live right = x_at(Int(weekday), last_hour)

  <text class="weekday" x={(@left + @right) / 2} y="18">
    "{weekday.title}: {score_of(day).happy} happy"
  </text>
  for person in Person.all {
    <rect
      class="daylight"
      x={@left}
      y={top_of(person) + 2}
      width={@right - @left}
      height={row_height - 4}
      rx="4"
    />
  }
  for hour in 1..last_hour {
    <path class="tick" d="M{x_at(Int(weekday), hour)} {axis_height}V{bottom}"/>
  }
  for hour in labeled_hours {
    <text class="hour" x={x_at(Int(weekday), hour)} y="41">{time_of(hour)}</text>
  }
}

view Luck(days: [Day]) {
  live all = stints(days)

  for index, stint in @all[1..] {
    <path class="pass" d="M{stint.left} {middle_of(@all[index].holder)}V{middle_of(stint.holder)}"/>
  }
  for stint in @all {
    <rect
      class="stint {stint.holder.name}"
      x={stint.left}
      y={top_of(stint.holder) + 2}
      width={stint.right - stint.left}
      height={row_height - 4}
      rx="4"
      data-tip="{stint.holder.title} holds the luck"
    />
  }
}

view Fortune(days: [Day], scale: Scale, person: Person) {
  live middle = middle_of(person)

  <g class="fortune {person.name}">
    <g transform="translate(18 {@middle + 2}) scale(0.75)"><Head person={person} joy={0}/></g>
    <text class="who" x="38" y={@middle + 5}>{person.title}</text>
    for index, day in days key index {
      <path class="zero" d="M{x_at(index, 0)} {scale.y_of(person, 0)}H{x_at(index, last_hour)}"/>
      <Amount
        scale={scale}
        person={person}
        x={x_at(index, 0) - night_width / 4}
        joy={day.morning.memory_of(person).joy}
      />
      <Amount
        scale={scale}
        person={person}
        x={x_at(index, last_hour) + night_width / 4}
        joy={joy_of(day, person)}
      />
    }
    <path class="joy-line" stroke={person.color} d={scale.joy_line(days, person)}/>
    <g transform="translate({chart_width - 30} {@middle + 2}) scale(0.75)">
      <Head person={person} joy={joy_of(days[days.size - 1], person)}/>
    </g>
  </g>
}

view Amount(scale: Scale, person: Person, x: Int, joy: Int) {
  <text
    class="amount"
    class.glad={joy > 0}
    class.glum={joy < 0}
    x={x}
    y={scale.y_of(person, joy) + 4}
  >
    {signed(joy)}
  </text>
}
