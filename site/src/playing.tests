// Steps that the page tests share.
import json
import test_tabs { BrowserTab, css, open_blank_tab, wait }
import ./rules/diary { Diary, Entry }
import ./rules/moves { Move }
import ./rules/occasion { Mode, Occasion }
import ./rules/tally { Score }

pub fn key_of(mode: Mode) -> Text {
  if mode == :day { "diary" } else { "weekends" }
}

pub fn address_of(occasion: Occasion) -> Text { "/?{occasion.mode.name}={occasion.number}" }

// Returns the text of a save that has just this day or weekend.
pub fn save_of(occasion: Occasion, moves: [Move], best: Score? = none) -> Text {
  var diary = Diary { latest: occasion.number }
  diary.entries[occasion.number] = Entry {
    moves: moves.list(),
    best,
    weekend: if occasion.mode == :weekend { occasion.number } else { none },
  }

  json.encode(diary)
}

// Day 2 at 9 am, as the page saved it before there were weekends.
pub const old_save: Text = `{"latest":2,"entries":[[2,{"moves":[{"go":"playhouse"}]}]]}`

// Day 1 is sound, at 9 am, and day 2 can't be read.
pub const walk_to_the_moon: Text = `{"latest":1,"entries":[`
  + `[1,{"moves":[{"start":"souffle"},{"go":"bakery"}],"best":{"happy":8,"joy":30}}],`
  + `[2,{"moves":[{"go":"moon"}]}]]}`

// This can be read, but the rules refuse day 1's walk.
pub const refused_walk: Text =
  `{"latest":1,"entries":[[1,{"moves":[{"start":"souffle"},{"go":"inn"}]}]]}`

// Opens the page with `text` as this mode's save.
pub fn open_save(mode: Mode, text: Str, at: Str = "/") -> BrowserTab {
  tab = open_blank_tab()
  tab.store(:local, key_of(mode), text)
  tab.visit(at)
  tab
}

// Opens a day or a weekend whose moves so far are already saved.
pub fn open_after(occasion: Occasion, moves: [Move], best: Score? = none) -> BrowserTab {
  open_save(occasion.mode, save_of(occasion, moves, best: best), at: address_of(occasion))
}

pub fn time_shown(tab: BrowserTab) -> Text { tab.texts(css(".clock")).join("") }

// These go Odile, Barnaby, Kit, Prudence, Winnie, Gus, Marisol and Idris.
pub fn joys_shown(tab: BrowserTab) -> Text { tab.texts(css(".joy")).join(" ").replace("joy ", "") }

pub fn stored(tab: BrowserTab, key: Str) -> Text {
  tab.stored(:local, key) else panic("nothing was saved")
}

pub fn time_at(tab: BrowserTab, query: Str) -> Text {
  tab.visit("/{query}")
  time_shown(tab)
}

pub fn notices(tab: BrowserTab) -> Text { tab.texts(css("[aria-live] [data-kind]")).join(" ") }

pub fn damage_notice() -> Text { css("[aria-live] [data-kind=error]") }

pub fn says_unsaved(tab: BrowserTab) -> Bool {
  tab.has_text(css("body"), "Your changes couldn't be saved on this device.")
}

pub fn choose(tab: BrowserTab, title: Str) { tab.click(css("button strong", text: title)) }

pub fn hand_of(name: Str) -> Text { css("[aria-label^='Shake hands with {name}:']") }

pub fn shake(tab: BrowserTab, name: Str) { tab.click(hand_of(name)) }

pub fn walk(tab: BrowserTab, place: Str) {
  choose(tab, "Walk to the {place}")
  wait(1s)
}

pub fn stay(tab: BrowserTab, hours: Int) {
  for _ in 0..hours {
    tab.click(css(".destination.here"))
    wait(1s)
  }
}

// On day 1, the soufflé then flops at 11 am, and it matters to Prudence.
pub fn leave_souffle_for(tab: BrowserTab, name: Str) {
  choose(tab, "Bake an enormous soufflé")
  shake(tab, name)
}

// Plays day 1 until 4 pm, when Kit brings the luck to a crowded harbor.
pub fn play_busy_morning(tab: BrowserTab) {
  choose(tab, "Bake an enormous soufflé")
  shake(tab, "Barnaby")
  walk(tab, "Playhouse")
  choose(tab, "Learn the tango in one go")
  shake(tab, "Idris")
  walk(tab, "Bakery")
  choose(tab, "Switch on the Knead-o-Matic")
  shake(tab, "Odile")
  stay(tab, 1)
  choose(tab, "Invent a new bun")
  stay(tab, 1)
  shake(tab, "Idris")
  stay(tab, 1)
  shake(tab, "Odile")
  walk(tab, "Harbor")
  choose(tab, "Launch a gingerbread boat")
  shake(tab, "Gus")
  walk(tab, "Playhouse")
  choose(tab, "Try stand-up comedy")
  shake(tab, "Kit")
  walk(tab, "Harbor")
}

// Plays all of day 1, with eleven handshakes and thirteen ventures.
pub fn play_busy_day(tab: BrowserTab) {
  play_busy_morning(tab)
  shake(tab, "Barnaby")
  stay(tab, 1)
  shake(tab, "Odile")
  stay(tab, 1)
  shake(tab, "Marisol")
  choose(tab, "Catch the inn’s supper")
  stay(tab, 3)
  shake(tab, "Barnaby")
  stay(tab, 1)
}

// Each kind of button that changes a save.
pub type Press = next_move | undo | start_over

pub fn look_back(tab: BrowserTab) { tab.click("See how the lives crossed") }

pub fn go_on_to(tab: BrowserTab, weekday: Str) {
  look_back(tab)
  tab.click("On to {weekday}")
}

// The smallest words on a chart are 12 of its own units. A line's box is taller than its letters.
pub fn expect_a_readable_chart(tab: BrowserTab) {
  view_box = tab.attribute(css(".weave"), "viewBox") else panic("a chart has a viewBox")
  units = view_box.words().list()[2].to_float() else panic("its width is a number")
  expect tab.bounding_box(css(".weave")).width * 12.0 / units >= 10.0
  expect tab.bounding_boxes(css(".weave text")).all(words => words.height >= 11.0)
  expect not tab.overflows_horizontally(css("html"))
}
