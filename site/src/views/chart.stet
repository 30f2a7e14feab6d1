// A day's chart of intertwined lives.
import ../rules/attempts { Attempt, Fate }
import ../rules/clock { last_hour, time_of }
import ../rules/day { Day, Scene }
import ../rules/tally { joy_from, joy_of }
import ../rules/town { Person }
import ../stories { ending_of, story_of }
import ../weave { Plate, Weave, handshake_x, plate_height, x_at }
import ../wording { signed }
import ./chart_parts { Frame, LegendRow }
import ./figures { Clover, Head, Portrait }

pub view Chart(day: Day) {
  var followed: Person? = none
  live layout = Weave(day)

  <section class="chart" aria-label="The chart of the day">
    <div class="followers" role="group" aria-label="Follow one life">
      <span>"Follow"</span>
      for person in Person.all {
        <button
          class="small"
          aria-pressed={@followed == person}
          on.click={@followed = if @followed == person { none } else { person }}
        >
          <Portrait person={person} joy={joy_of(day, person)}/>
          {person.title}
        </button>
      }
    </div>
    <Frame
      width={@layout.width()}
      height={@layout.bottom()}
      label="Eight lives as threads, which are told in words below"
    >
      <Grid layout={@layout}/>
      <g class="lives"><Lives day={day} layout={@layout} followed={@followed}/></g>
    </Frame>
    <Legend/>
  </section>
}

view Grid(layout: Weave) {
  for band in layout.bands {
    <rect
      class="band {band.place.name}"
      y={band.top + 2}
      width={layout.width()}
      height={band.height - 4}
      rx="10"
    />
    <text class="place" transform="translate(20 {band.top + band.height / 2}) rotate(-90)">
      {band.place.title}
    </text>
  }
  for hour in 0..=last_hour {
    <text class="hour" x={x_at(hour)} y="20">{time_of(hour)}</text>
    <path class="tick" d="M{x_at(hour)} 30V{layout.bottom()}"/>
  }
}

view Lives(day: Day, layout: Weave, followed: Person?) {
  fn is_faded(people: [Person]) -> Bool { followed is some(person) and not people.has(person) }

  <path class="luck halo" d={layout.luck()}/>
  <path class="luck" d={layout.luck()}/>
  for person in Person.all {
    <g class="life {person.name}" class.faded={is_faded([person])}>
      <Life day={day} layout={layout} person={person}/>
    </g>
  }
  for attempt in day.attempts {
    <g class.faded={is_faded(attempt.people())}><Ripple layout={layout} attempt={attempt}/></g>
  }
  for attempt in day.attempts {
    <g class.faded={is_faded(attempt.people())}><Span layout={layout} attempt={attempt}/></g>
  }
  for hour, scene in day.scenes key hour {
    if scene.has_handshake() {
      <g class.faded={is_faded([scene.lucky_on_the_hour, scene.holder])}>
        <Handshake layout={layout} hour={hour} scene={scene}/>
      </g>
    }
  }
  for friend in Person.all {
    for hour in 0..=day.hour() {
      sources = day.due_at(hour).filter(it => it.venture.friend == friend)
      if sources.is_empty() { continue }
      <g class.faded={is_faded(sources.flat_map(it => it.people()))}>
        <Share day={day} layout={layout} friend={friend} hour={hour} sources={sources}/>
      </g>
    }
  }

  // The captions come last, so that no line runs over one.
  for attempt in day.attempts {
    <g class.faded={is_faded(attempt.people())}>
      <Caption plate={layout.plate_for(day, attempt)} attempt={attempt}/>
    </g>
  }
}

// A life is drawn faintly until the luck first reaches it, which may have been on an earlier day.
view Life(day: Day, layout: Weave, person: Person) {
  live memory = day.morning.memory_of(person)
  live touched: Int? = if @memory.has_held {
    0
  } else {
    day.scenes.find_where(it => it.lucky_on_the_hour == person or it.holder == person)
  }

  // A stroke of no length would still show, as a dot.
  if @touched != 0 {
    faint = match @touched {
      some(hour) => layout.thread(person, 0, hour)
      none => layout.thread_to_end(person, 0)
    }
    <path class="thread untouched" stroke={person.color} d={faint}/>
  }
  if @touched is some(hour) {
    <path class="thread touched" stroke={person.color} d={layout.thread_to_end(person, hour)}/>
  }
  <g transform="translate({x_at(0) - 14} {layout.y_of(person, 0)})">
    <g transform="translate(0 2) scale(0.6)"><Head person={person} joy={@memory.joy}/></g>
    <text class="who" x="-15" y="5" text-anchor="end">{person.title}</text>
  </g>
  <g transform="translate({x_at(day.hour()) + layout.overhang() + 24} {layout.y_of(person, day.hour())})">
    <g transform="translate(0 2) scale(0.6)"><Head person={person} joy={joy_of(day, person)}/></g>
    <text class="who" x="15" y="5">{person.title}</text>
  </g>
}

view Span(layout: Weave, attempt: Attempt) {
  live left = x_at(attempt.started) + 12
  live right = x_at(attempt.due())

  <g
    class="span {attempt.venture.name}"
    class.own-idea={attempt.is_own_idea}
    style.color={attempt.owner().color}
    transform="translate(0 {layout.y_of(attempt.owner(), attempt.due())})"
    data-tip={ending_of(attempt)}
  >
    <rect x={@left} y="-9" width={@right - @left} height="18" rx="9"/>
    <g transform="translate({@right} 0)"><Seal fate={attempt.fate}/></g>
  </g>
}

view Caption(plate: Plate, attempt: Attempt) {
  <rect
    class="plate"
    stroke={attempt.owner().color}
    x={plate.left}
    y={plate.top}
    width={plate.width}
    height={plate_height}
    rx="5"
    data-tip={ending_of(attempt)}
  />
  <text
    class="caption {attempt.fate.name}"
    class.own-idea={attempt.is_own_idea}
    x={plate.left + plate.width / 2}
    y={plate.top + 12}
  >
    {story_of(attempt.venture).noun}
  </text>
}

view Seal(fate: Fate) {
  <circle class="seal {fate.name}" r="11"/>
  match fate {
    :guaranteed => <g transform="scale(0.75)"><Clover/></g>
    :won_on_the_die => <path class="mark" d="M-5 0l4 4 6-8"/>
    :flopped => <path class="mark" d="M-4-4l8 8M4-4l-8 8"/>
    :underway => {}
  }
}

// A dotted line carries an outcome to the friend who shares it.
view Ripple(layout: Weave, attempt: Attempt) {
  live from = layout.y_of(attempt.owner(), attempt.due())
  live to = layout.y_of(attempt.venture.friend, attempt.due())

  <g
    class="ripple {if attempt.is_friend_sheltered { "sheltered" } else { attempt.fate.name }}"
    data-tip={ending_of(attempt)}
  >
    <path d="M{x_at(attempt.due())} {@from}V{@to}"/>
  </g>
}

// The ripples that reach a friend at one hour end in one dot, which shows their total. Flops that
// the friend was sheltered from end in an umbrella instead, beside any dot.
view Share(day: Day, layout: Weave, friend: Person, hour: Int, sources: [Attempt]) {
  live sheltered = sources.filter(it => it.is_friend_sheltered)
  live felt = sources.filter(it => not it.is_friend_sheltered)
  live total = @felt.sum(it => joy_from(it, friend))

  // It moves aside for the seal on a venture of the friend's own.
  live has_seal = day.due_at(hour).any(it => it.owner() == friend)
  live x = x_at(hour) - if @has_seal { 22 } else { 0 }
  live y = layout.y_of(friend, hour)

  if not @sheltered.is_empty() {
    <g
      class="shelter"
      transform="translate({if @felt.is_empty() { @x } else { @x - 20 }} {@y})"
      data-tip={@sheltered.map(ending_of).join(" ")}
    >
      <Umbrella/>
    </g>
  }
  if not @felt.is_empty() {
    <g class="ripple" class.flopped={@total < 0} data-tip={@felt.map(ending_of).join(" ")}>
      <circle cx={@x} cy={@y} r="9"/>
      <text x={@x} y={@y + 4}>{signed(@total)}</text>
    </g>
  }
}

view Umbrella() {
  <g class="umbrella">
    <circle r="10"/>
    <path d="M0 0v5q0 2-1.5 2t-1.5-2"/>
    <path class="canopy" d="M-7 0a7 6.5 0 0 1 14 0z"/>
  </g>
}

view Handshake(layout: Weave, hour: Int, scene: Scene) {
  live from = layout.y_of(scene.lucky_on_the_hour, hour)
  live to = layout.y_of(scene.holder, hour)

  <g
    class="handshake"
    transform="translate({handshake_x(hour)} 0)"
    data-tip="{time_of(hour)}: {scene.lucky_on_the_hour.title} passes the luck to {scene.holder.title}"
  >
    <Clasp from={@from} to={@to}/>
  </g>
}

view Clasp(from: Int, to: Int) {
  <path class="clasp" d="M-2 {from}V{to}h4V{from}z"/>
  <circle class="clasp" cy={from} r="3.5"/>
  <circle class="clasp" cy={to} r="5.5"/>
}

view Legend() {
  <ul class="legend">
    <LegendRow label="the luck"><path class="luck" d="M-7 0h14"/></LegendRow>
    <LegendRow label="handshake"><Clasp from={-8} to={6}/></LegendRow>
    <LegendRow label="your idea">
      <rect class="sample filled" x="-14" y="-7" width="28" height="14" rx="7"/>
    </LegendRow>
    <LegendRow label="their own idea">
      <rect class="sample" x="-14" y="-7" width="28" height="14" rx="7"/>
    </LegendRow>
    <LegendRow label="guaranteed"><Seal fate={:guaranteed}/></LegendRow>
    <LegendRow label="won on the die"><Seal fate={:won_on_the_die}/></LegendRow>
    <LegendRow label="flopped"><Seal fate={:flopped}/></LegendRow>
    <LegendRow label="a friend’s share"><path class="sample dotted" d="M0-11v22"/></LegendRow>
    <LegendRow label="sheltered by the luck"><Umbrella/></LegendRow>
  </ul>
}
