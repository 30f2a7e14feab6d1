// All that the player is told of a damaged save. Each notice stays until it's dismissed.
import widgets/toasts
import ./rules/occasion { DayNumber, Mode, Occasion }
import ./rules/salvage { Damage }

// This waits until the notice is dismissed, so that Back and Forward don't pile up copies of it.
pub action report_refused_moves(occasion: Occasion) {
  skip if running for occasion

  _ = await toasts.show_with_button(
    "{occasion.mode.title} {occasion.number} was damaged, and some of its moves couldn’t be replayed.",
    "OK",
    kind: :error,
    duration: 0s,
  )
}

// `is_only_save` says that the other mode has nothing saved, so that this was the whole game.
pub fn report_damage(damage: Damage, mode: Mode, is_only_save: Bool) {
  toasts.show(account_of(damage, mode, is_only_save), kind: :error, duration: 0s)
}

pub fn account_of(damage: Damage, mode: Mode, is_only_save: Bool) -> Text {
  var account: Text = if not damage.partly_read.is_empty() {
    "Your save was damaged."
  } else if not damage.is_total {
    "Your save was damaged, but the {mode.name}s that could be read are safe."
  } else if is_only_save {
    "Your save couldn’t be read, so the game starts afresh."
  } else {
    "Your saved {mode.name}s couldn’t be read, but the rest of the game is safe."
  }

  if names_of(mode, damage.partly_read) is some(names) {
    scores = if damage.partly_read.size == 1 { "its best score" } else { "their best scores" }
    account += " {names} could be read only in part, so {scores} may be lost."
  }

  if names_of(mode, damage.lost) is some(names) {
    they_start = if damage.lost.size == 1 { "it starts" } else { "they start" }
    account += " {names} couldn’t be read, so {they_start} afresh."
  }

  if damage.has_unnumbered_entry {
    account += " Any {mode.name} whose number was damaged starts afresh."
  }

  account
}

fn names_of(mode: Mode, numbers: [DayNumber]) -> Text? {
  last = try numbers.last()
  others = numbers[..numbers.size - 1].map(it => "{it}").join(", ")
  if others.is_empty() { "{mode.title} {last}" } else { "{mode.title}s {others} and {last}" }
}
