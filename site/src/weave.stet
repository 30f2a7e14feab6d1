// The layout of a day's chart. Time runs across it, each place is a band, and each person is a
// thread that moves from band to band.
import ./rules/attempts { Attempt }
import ./rules/clock { last_hour }
import ./rules/day { Day, Scene }
import ./rules/town { Person, Place }
import ./stories { story_of }

// A lane has a row for a venture's name, and below that a row for the thread and its marks.
pub const plate_height = 16
const mark_reach = 12
const lane_height = plate_height + 2 * mark_reach

const letter_width = 7
const plate_padding = 6
const clearance = 7
const band_padding = 7
const axis_height = 30
const hour_width = 76
const left_margin = 132
const right_margin = 110

// A thread is level for this far on each side of an hour, which leaves room for what happens then.
const level_before = 8
const level_after = 17

pub const chart_width = left_margin + last_hour * hour_width + right_margin

pub data Band { key place: Place, top: Int, height: Int }

// `lanes` has each person's lane within their band, for each hour.
pub type Weave {
  pub readonly bands: List<Band>,
  scenes: List<Scene>,
  lanes: List<List<Int>>,
  has_last_kindness: Bool,
}

pub fn Weave.new(day: Day) -> Weave {
  scenes = day.scenes
  var lanes = List<List<Int>>()
  for hour, scene in scenes {
    kept = Person.all.map(person => {
      has_stayed = hour > 0 and scenes[hour - 1].place_of(person) == scene.place_of(person)
      if has_stayed { some(lanes[hour - 1][Int(person)]) } else { none }
    })

    lanes.push(seat_arrivals(scene.places, kept))
  }

  Weave { bands: stack_bands(scenes), scenes, lanes, has_last_kindness: day.has_last_kindness() }
}

// Those who stayed have kept their lanes, so that their threads run straight. Each of the others
// takes the first lane that's free.
fn seat_arrivals(places: [Place], kept: [Int?]) -> List<Int> {
  var taken = Set<(Place, Int)>()
  for index, place in places {
    if kept[index] is some(lane) { taken.add((place, lane)) }
  }

  List.filled_by(places.size, index => {
    if kept[index] is some(lane) { return lane }
    var free = 0
    while taken.has((places[index], free)) { free += 1 }
    taken.add((places[index], free))
    free
  })
}

// Each band is just tall enough for its largest crowd.
fn stack_bands(scenes: [Scene]) -> List<Band> {
  var bands = List<Band>(), top = axis_height
  for place in Place.all {
    crowd = scenes.map(scene => scene.places.count(it => it == place)).max() else 0
    height = max(crowd, 3) * lane_height + 2 * band_padding
    bands.push(Band { place, top, height })
    top += height
  }

  bands
}

pub fn x_at(hour: Int) -> Int { left_margin + hour * hour_width }

// A handshake comes just after the clock strikes, and so after any venture that resolves then.
pub fn handshake_x(hour: Int) -> Int { x_at(hour) + level_after }

// The last kindness comes after the last hour's line, so the chart grows this much to hold it.
pub fn Weave.overhang(self) -> Int {
  if @has_last_kindness { level_after } else { 0 }
}

pub fn Weave.width(self) -> Int { chart_width + @overhang() }

pub fn Weave.bottom(self) -> Int { axis_height + @bands.sum(band => band.height) }

pub fn Weave.y_of(self, person: Person, hour: Int) -> Int {
  band = @bands[Int(@scenes[hour].place_of(person))]
  band.top + band_padding + @lanes[hour][Int(person)] * lane_height + plate_height + mark_reach
}

// Returns the SVG path of a person's thread, from one hour to a later one.
pub fn Weave.thread(self, person: Person, from: Int, to: Int) -> Text {
  "{@curves(person, from, to)} H{x_at(to)}"
}

// Returns the same from one hour to the thread's end, which takes in any overhang.
pub fn Weave.thread_to_end(self, person: Person, from: Int) -> Text {
  last = @scenes.size - 1
  "{@curves(person, from, last)} H{x_at(last) + @overhang()}"
}

fn Weave.curves(self, person: Person, from: Int, to: Int) -> Text {
  var path = "M{x_at(from)} {@y_of(person, from)}"
  for hour in from..to { path.add(" H{handshake_x(hour)} {@curve(person, hour)}") }
  path
}

// Returns the SVG path of the luck, which steps from thread to thread at each handshake.
pub fn Weave.luck(self) -> Text {
  var path = "M{x_at(0)} {@y_of(@scenes[0].lucky_on_the_hour, 0)}"
  for hour, scene in @scenes[..@scenes.size - 1] {
    path.add(" H{handshake_x(hour)} V{@y_of(scene.holder, hour)} {@curve(scene.holder, hour)}")
  }

  if not @has_last_kindness { return path + " H{x_at(@scenes.size - 1)}" }
  path + " H{handshake_x(last_hour)} V{@y_of(@scenes[last_hour].holder, last_hour)}"
}

fn Weave.curve(self, person: Person, hour: Int) -> Text {
  end = x_at(hour + 1) - level_before
  middle = (handshake_x(hour) + end) / 2
  (from, to) = (@y_of(person, hour), @y_of(person, hour + 1))
  "C{middle} {from} {middle} {to} {end} {to}"
}

// What a venture's name is written on.
pub data Plate { left: Int, top: Int, width: Int }

// The line of a handshake or a share, which joins two threads.
data Upright { x: Int, from: Int, to: Int }

// A name goes at the first place along its venture that the fewest lines cross. Any line that it
// can't avoid passes behind it.
pub fn Weave.plate_for(self, day: Day, attempt: Attempt) -> Plate {
  width = story_of(attempt.venture).noun.char_count() * letter_width + 2 * plate_padding
  top = @y_of(attempt.owner(), attempt.started) - mark_reach - plate_height
  var plates = List<Plate>()
  for left in handshake_x(attempt.started) + clearance..x_at(attempt.due()) - width by 4 {
    plates.push(Plate { left, top, width })
  }

  uprights = @uprights(day)
  plates.min_by(plate => uprights.count(line => line.crosses(plate)))
    else panic("every name is shorter than its venture")
}

fn Weave.uprights(self, day: Day) -> List<Upright> {
  var lines = day.attempts.map(it => Upright {
    x: x_at(it.due()),
    from: @y_of(it.owner(), it.due()),
    to: @y_of(it.venture.friend, it.due()),
  })

  for hour, scene in day.scenes {
    if not scene.has_handshake() { continue }
    (from, to) = (@y_of(scene.lucky_on_the_hour, hour), @y_of(scene.holder, hour))
    lines.push(Upright { x: handshake_x(hour), from, to })
  }

  lines
}

fn Upright.crosses(self, plate: Plate) -> Bool {
  plate.left - clearance < @x < plate.left + plate.width + clearance
    and min(@from, @to) < plate.top < max(@from, @to)
}
