import test_tabs { BoundingBox, BrowserTab, css, open_tab, wait }
import ../playing {
  expect_a_readable_chart, leave_souffle_for, look_back, open_after, play_busy_day, stay,
}
import ../rules/helpers {
  inn_friday, late_souffle_friday, random_day, random_moves, random_weekend, random_weekend_moves,
}
import ../rules/occasion { DayNumber, single_day, weekend }

with test_tabs

fn busy_chart() -> BrowserTab {
  tab = open_tab("/")
  play_busy_day(tab)
  look_back(tab)
  tab
}

fn attribute(tab: BrowserTab, selector: Str, name: Str) -> Text {
  tab.attribute(css(selector), name) else panic("the attribute is missing")
}

test "every venture is drawn with its fate, and with whose idea it was" {
  tab = busy_chart()
  expect tab.count(css(".span")) == 13
  expect tab.texts(css(".caption.guaranteed"))
    == ["soufflé", "Knead-o-Matic", "proposal", "gingerbread boat", "fishing"]
  expect tab.texts(css(".caption.flopped")) == ["flying goose", "comedy act", "busking"]
  expect tab.texts(css(".caption.own-idea"))
    == ["proposal", "flying goose", "busking", "late delivery", "cat rescue", "clock repair"]
  expect tab.count(css(".span .seal.guaranteed")) == 5 and tab.count(css(".span.own-idea")) == 6

  // These go person by person. At 6 pm, Idris gains 3 from the boat and loses 2 from the comedy
  // act.
  expect tab.texts(css(".ripple text")).join(" ") == "+2 −1 +1 +2 −3 +2 +1 +1 +1 +3 +1 +1"
}

test "the soufflé lies on Odile's thread until 11 am, and reaches Prudence on the green" {
  tab = busy_chart()
  expect attribute(tab, ".odile .touched", "d").starts_with("M132 65 ")
  expect attribute(tab, ".span.souffle", "transform") == "translate(0 65)"
  expect attribute(tab, ".span.souffle > g", "transform") == "translate(360 0)"
  expect attribute(tab, ".span.souffle rect", "width") == "216"

  // The bakery and the playhouse never hold more than three, so the green begins at 30 + 2 × 134.
  expect attribute(tab, ".band.green", "y") == "300"
  expect attribute(tab, ".ripple[data-tip*=skylight] path", "d") == "M360 65V373"
}

test "each handshake joins the two threads that it passed between" {
  tab = busy_chart()
  expect tab.count(css(".handshake")) == 11
  first = `.handshake[data-tip="8 am: Odile passes the luck to Barnaby"] path`
  expect attribute(tab, first, "d") == "M-2 65V105h4V65z"

  // Gus's thread turns bold at 2 pm, when the luck reaches him.
  expect attribute(tab, ".gus .touched", "d").starts_with("M588 ")
}

test "following one life fades the others, until it's pressed again" {
  tab = busy_chart()
  tab.click(css(".followers button", text: "Gus"))
  expect tab.texts(css(".life:not(.faded) .who")) == ["Gus", "Gus"]
  expect tab.texts(css("g:not(.faded) > .caption")) == ["comedy act", "fishing", "cat rescue"]
  tab.click(css(".followers button", text: "Gus"))
  expect tab.count(css(".faded")) == 0
}

test "Barnaby's thread, his name and the luck all end together at the harbor" {
  tab = busy_chart()
  expect attribute(tab, ".band.harbor", "y") == "608"
  expect attribute(tab, ".barnaby .touched", "d").ends_with(" 641 H1196")
  expect attribute(tab, ".luck.halo", "d").ends_with(" 641 H1196")
  expect attribute(tab, ".life.barnaby > g:last-child", "transform") == "translate(1220 641)"
}

test "a sheltered flop ends in an umbrella on the friend's thread, and not in a loss" {
  tab = open_tab("/")
  leave_souffle_for(tab, "Prudence")
  stay(tab, 14)
  look_back(tab)
  expect attribute(tab, ".prudence .touched", "d").starts_with("M132 145 ")
  expect attribute(tab, ".shelter", "transform") == "translate(360 145)"
  expect attribute(tab, ".shelter", "data-tip").ends_with("Prudence is sheltered by the luck.")
  expect attribute(tab, ".ripple.sheltered path", "d") == "M360 65V145"
  expect tab.texts(css(".ripple text")) == ["+1"] and tab.count(css(".ripple.flopped")) == 0
  expect tab.texts(css(".caption.flopped")) == ["soufflé"]
  expect tab.texts(css(".legend li")).last() == "sheltered by the luck"
  expect tab.count(css(".legend li:last-child .umbrella")) == 1
}

// A day may have no ventures, and `bounding_boxes` needs something to measure.
fn boxes(tab: BrowserTab, selector: Str) -> List<BoundingBox> {
  if tab.count(css(selector)) == 0 { [] } else { tab.bounding_boxes(css(selector)) }
}

// Returns what each friend's share shows, or "hidden" where something else lies over it.
fn shares_in_sight(tab: BrowserTab) -> List<Text> {
  tab.set_reduced_motion(true)
  tab.resize(1280, 1400)
  chart = tab.bounding_box(css(".chart"))
  boxes(tab, ".ripple circle, .shelter circle").map(dot => {
    tab.point_at(
      css(".chart"),
      dot.x + dot.width / 2.0 - chart.x,
      dot.y + dot.height / 2.0 - chart.y,
    )
    if tab.count(css(".shelter:hover")) > 0 { return "umbrella" }
    tab.texts(css(".ripple:hover text")).first() else "hidden"
  })
}

test "a friend's share can be seen while they're busy with a venture of their own" {
  set_time_limit(120s)

  // Kit is busking when Idris's goose comes through the roof.
  expect shares_in_sight(busy_chart()).has("−3")
}

test "two shares that add up to a gain aren't drawn as a flop" {
  expect busy_chart().texts(css(".ripple.flopped text")) == ["−1", "−3"]
}

fn spares_the_holder(day: Day, attempt: Attempt) -> Bool {
  attempt.fate == :flopped and day.scenes[attempt.due() - 1].holder == attempt.venture.friend
}

// Returns what each person got from their friends, at each hour that they got anything.
fn shares_of(day: Day) -> List<Int> {
  var shares = Map<(Person, Int), Int>()
  for attempt in day.attempts.filter(it => not spares_the_holder(day, it)) {
    share = attempt.venture.risk.share
    shares.get_or_insert((attempt.venture.friend, attempt.due()), 0) += if attempt.fate
        == :flopped {
      -share
    } else {
      share
    }
  }

  shares.values()
}

test "on any day, every share is in sight, red just if it's a loss, and on no seal or caption" {
  set_time_limit(120s)

  // In the last five, someone is sheltered during a venture, at the end of one, beside a gain, from
  // two flops at once, and beside a gain during a venture.
  number = DayNumber(each(1, 2, 3, 4, 5, 6, 7, 8, 16, 34, 419, 781, 1984))
  tab = open_after(single_day(number), random_moves(number))
  look_back(tab)
  day = random_day(number)
  shares = shares_of(day)
  sheltered_hours =
    Set.of(day.attempts.filter(it => spares_the_holder(day, it)).map(it => it.due()))
  umbrellas: List<Text> = List.filled(sheltered_hours.size, "umbrella")
  expect shares_in_sight(tab).sorted() == (shares.map(signed) + umbrellas).sorted()
  expect tab.texts(css(".ripple.flopped text")).sorted()
    == shares.filter(it => it < 0).map(signed).sorted()

  others = boxes(tab, ".span .seal, .caption")
  for dot in boxes(tab, ".ripple circle, .shelter circle") {
    middle = BoundingBox {
      x: dot.x + dot.width / 4.0,
      y: dot.y + dot.height / 3.0,
      width: dot.width / 2.0,
      height: dot.height / 3.0,
    }

    expect not others.any(it => it.overlaps(middle))
  }
}

const round_marks: Text = ".weave circle, .weave .head, .span > rect"

fn is_any_name_under(tab: BrowserTab, marks: Str, names: Str) -> Bool {
  covers = boxes(tab, marks)
  tab.bounding_boxes(names).any(name => covers.any(it => it.overlaps(name)))
}

test "on the busy day, not even a line touches the boat's, the busking's or the cat's name" {
  set_time_limit(120s)
  tab = busy_chart()
  for name in ["gingerbread boat", "busking", "cat rescue"] {
    expect not is_any_name_under(
      tab,
      "{round_marks}, .handshake, .ripple",
      css(".caption", text: name),
    )
  }
}

test "on any day, no mark touches a name, and each venture's name fits on its plate" {
  set_time_limit(120s)
  number = DayNumber(each(1, 2, 3, 419, 1984))
  tab = open_after(single_day(number), random_moves(number))
  look_back(tab)
  expect not is_any_name_under(tab, round_marks, css(".caption, .who, .place"))
  plates = boxes(tab, ".plate")
  for index, name in boxes(tab, ".caption") { expect name.width < plates[index].width }

  // Nothing is drawn after the plates, so no line can run over one.
  expect tab.count(css(".lives > g:has(.plate) ~ :not(:has(.plate))")) == 0
}

test "on a phone, the words can be read, and a finger scrolls the chart and not the page" {
  set_time_limit(120s)
  tab = busy_chart()
  tab.resize(390, 800)
  expect_a_readable_chart(tab)
  (title, chart) = (tab.bounding_box(css("h1")), tab.bounding_box(css(".weave")))
  tab.finger_down(css(".scroller"), 330.0, 100.0)
  tab.finger_move(css(".scroller"), 30.0, 100.0)
  tab.finger_up()
  wait(1s)
  expect tab.bounding_box(css(".weave")).x < chart.x - 200.0
  expect tab.bounding_box(css("h1")).x == title.x
}

test "luck that's left at bedtime is a handshake at 10 pm, where both threads and the luck end" {
  tab = open_after(weekend(1), inn_friday() + [:leave_luck(:prudence)])
  look_back(tab)
  expect tab.count(css(".handshake")) == 2
  last = `.handshake[data-tip="10 pm: Barnaby passes the luck to Prudence"]`

  // 10 pm is at 132 + 14 × 76, and a handshake is 17 further. They're two lanes apart at the Inn.
  expect attribute(tab, last, "transform") == "translate(1213 0)"
  expect attribute(tab, "{last} path", "d") == "M-2 547V627h4V547z"
  expect attribute(tab, ".luck.halo", "d").ends_with(" 547 H1213 V627")
  expect attribute(tab, ".barnaby .touched", "d").ends_with(" 547 H1213")
  expect attribute(tab, ".prudence .touched", "d") == "M1196 627 H1213"
  expect tab.count(css(`.thread[d$=H1213]:not(.untouched)`)) == 3
}

test "when the luck is left at bedtime, each faint thread is one faint stroke to its end" {
  tab = open_after(weekend(1), inn_friday() + [:leave_luck(:prudence)])
  look_back(tab)
  for name in ["gus", "kit", "idris", "winnie", "marisol"] {
    expect tab.count(css(".{name} .thread")) == 1
    expect attribute(tab, ".{name} .untouched", "d").ends_with(" H1213")
  }

  expect tab.count(css(".handshake[data-tip^='10 pm']")) == 1
}

// Returns where each of a life's strokes of this kind begins and ends. There may be one at most.
fn stroke_ends(tab: BrowserTab, person: Person, kind: Str) -> List<(Int?, Int?)> {
  selector = ".life.{person.name} .thread{kind}"
  if tab.count(css(selector)) == 0 { return [] }
  expect tab.count(css(selector)) == 1
  path = attribute(tab, selector, "d")
  [(path[1..].cut(' ').0.to_int(), path.cut_last('H').1?.to_int())]
}

// A stroke of no length shows as a dot, and so does the joint between two faint ones.
test "on any day, a life is one faint stroke until the luck reaches it, and then one bold one" {
  set_time_limit(120s)
  seed = each(1, 6, 11)
  tab = open_after(weekend(DayNumber(seed)), random_weekend_moves(seed))
  look_back(tab)
  for index, day in random_weekend(seed) {
    tab.click(css("[role=tab]", text: ["Friday", "Saturday", "Sunday"][index]))
    end = if day.now().has_handshake() { 1213 } else { 1196 }
    for person in Person.all {
      had_it = day.morning.memory_of(person).has_held or day.morning.holder == person
      hour = if had_it { some(0) } else { day.scenes.find_where(it => it.holder == person) }
      turn = hour.map(it => 132 + 76 * it) else end
      expect stroke_ends(tab, person, ".untouched")
        == if turn > 132 { [(some(132), some(turn))] } else { [] }
      expect stroke_ends(tab, person, ":not(.untouched)")
        == if turn < end { [(some(turn), some(end))] } else { [] }
    }
  }
}

test "a handshake at 10 pm covers no face, name or seal, and its chart can be read on a phone" {
  set_time_limit(120s)
  moves =
    each(inn_friday() + [:leave_luck(:prudence)], late_souffle_friday() + [:leave_luck(:odile)])
  tab = open_after(weekend(1), moves)
  look_back(tab)
  tab.resize(390, 800)
  expect_a_readable_chart(tab)
  last = ".handshake[data-tip^='10 pm']"
  expect tab.count(css(last)) == 1
  expect not is_any_name_under(tab, last, css(".weave .head, .who, .caption, .span .seal"))
  chart = tab.bounding_box(css(".weave"))
  expect boxes(tab, ".who").all(name => name.x + name.width < chart.x + chart.width)
}
