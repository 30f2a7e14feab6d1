// Which day or weekend the address names.
import router
import widgets/toasts
import ./rules/occasion { DayNumber, Mode, Occasion }
import ./save

// This is read once, so that playing something else in another tab doesn't change this tab's game.
var resumed = save.last_played()

pub live occasion: Occasion = named_occasion() else @resumed

pub fn link_to(to: Occasion) -> Href {
  match to.mode {
    :day => "?day={to.number}"
    :weekend => "?weekend={to.number}"
  }
}

// A weekend wins over a day, even if its number is no good.
fn named_mode() -> Mode? {
  [Mode.weekend, Mode.day].first_where(mode => router.query(mode.name) is not none)
}

fn named_occasion() -> Occasion? {
  mode = try named_mode()
  Occasion { mode, number: try DayNumber.of(try (try router.query(mode.name)).to_int()) }
}

// A reload or Back has only the address to go by, so that has to name what's being played.
task name_the_occasion {
  if named_occasion() is not none { return }
  asked = named_mode()
  if asked is some(mode) {
    toasts.show(
      "There’s no such {mode.name}, so here is {@resumed.mode.name} {@resumed.number}.",
      kind: :warning,
      duration: 0s,
    )
  }

  // A bad number for the other mode mustn't stay in the address.
  link = link_to(@resumed)
  router.replace(
    if asked is none or asked == @resumed.mode { router.with_current_query(link) } else { link }
  )
}
