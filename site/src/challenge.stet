// Sending a score to a friend, with a link to the same dice.
import browser
import widgets/toasts
import ./address { link_to }
import ./rules/occasion { Occasion }
import ./rules/tally { Score }

pub action copy_to_clipboard(occasion: Occasion, score: Score) {
  skip if running

  link = "{window.origin}{window.location.pathname}{link_to(occasion)}"
  boast = "I sent {score.happy} of {occasion.mode.bedtimes()} to bed happy in Pass the Luck Along. Your turn: {link}"
  if await Clipboard.write(boast) {
    toasts.show("Copied your score, and a link to this {occasion.mode.name}.", kind: :success)
  } else {
    toasts.show("This browser wouldn’t copy it. The link is {link}", kind: :warning, duration: 0s)
  }
}
