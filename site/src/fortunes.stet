// The layout of the weekend's chart. The days run across it, with a night between each. Each person
// has a row, in which their joy rises and falls, and all the rows have one scale.
import ./rules/clock { last_hour }
import ./rules/day { Day }
import ./rules/tally { joy_at }
import ./rules/town { Person, population }

const hour_width = 22
const left_margin = 140
const row_padding = 10

pub const night_width = 72
pub const axis_height = 48
pub const row_height = 70
pub const bottom = axis_height + population * row_height

// `day` counts from 0, which is Friday.
pub fn x_at(day: Int, hour: Int) -> Int {
  left_margin + day * (last_hour * hour_width + night_width) + hour * hour_width
}

pub fn top_of(person: Person) -> Int { axis_height + Int(person) * row_height }

pub fn middle_of(person: Person) -> Int { top_of(person) + row_height / 2 }

// The joy at the bottom of a row, and at its top.
pub type Scale { lowest: Int, highest: Int } where lowest < highest

pub fn Scale.new(days: [Day]) -> Scale {
  // Without a least range, a quiet weekend's small changes would look huge.
  var lowest = -4, highest = 4
  for day in days {
    for person in Person.all {
      for hour in 0..=day.hour() {
        joy = joy_at(day, person, hour)
        lowest = min(lowest, joy)
        highest = max(highest, joy)
      }
    }
  }

  Scale { lowest, highest }
}

pub fn Scale.y_of(self, person: Person, joy: Int) -> Int {
  room = row_height - 2 * row_padding
  top_of(person) + row_padding + (@highest - joy) * room / (@highest - @lowest)
}

// Returns the SVG path of someone's joy, which steps as ventures resolve and breaks each night.
pub fn Scale.joy_line(self, days: [Day], person: Person) -> Text {
  var steps = List<Text>()
  for index, day in days {
    var joy = joy_at(day, person, 0)
    steps.push("M{x_at(index, 0)} {@y_of(person, joy)}")
    for hour in 1..=day.hour() {
      before = replace(edit joy, joy_at(day, person, hour))
      if joy != before { steps.push("H{x_at(index, hour)} V{@y_of(person, joy)}") }
    }

    steps.push("H{x_at(index, day.hour())}")
  }

  steps.join(" ")
}

// A stretch of the chart through which one person held the luck.
pub data Stint { holder: Person, key left: Int, right: Int }

pub fn stints(days: [Day]) -> List<Stint> {
  var found = List<Stint>(), holder = days[0].morning.holder, left = x_at(0, 0) - night_width / 2
  for index, day in days {
    for hour, scene in day.scenes {
      if not scene.has_handshake() { continue }
      found.push(Stint { holder, left, right: x_at(index, hour) })
      holder = scene.holder
      left = x_at(index, hour)
    }
  }

  found + [Stint { holder, left, right: x_at(days.size - 1, last_hour) + night_width / 2 }]
}
