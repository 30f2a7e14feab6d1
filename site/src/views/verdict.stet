// The banner over a day's or a weekend's chart, with the score and the ways to go on.
import ../address { link_to }
import ../challenge
import ../game
import ../rules/chronicle { Chronicle }
import ../rules/occasion { Occasion, days_after }
import ../rules/tally { Score }
import ../wording { signed }

pub view Verdict(chronicle: Chronicle, title: Str, children: view()) {
  <header class="verdict">
    <div>
      <h2 tabindex="-1" autofocus>{title}</h2>
      <p class="summary">children()</p>
      if chronicle.is_over() and game.entry.best is some(best) {
        <p class="best">
          "Your best before this was {best.happy} happy, with joy {signed(best.joy)}."
        </p>
      }
    </div>
    if chronicle.tomorrow() is some(tomorrow) {
      <button class="onward" on.click={game.sleep_until_morning()}>"On to {tomorrow.title}"</button>
    } else {
      <WhatNext occasion={chronicle.occasion} score={chronicle.score()}/>
    }
  </header>
}

// What's offered once the whole day or weekend is over.
view WhatNext(occasion: Occasion, score: Score) {
  live next = Occasion { ..occasion, number: days_after(occasion.number, occasion.mode.days) }

  <div class="what-next">
    <button on.click={challenge.copy_to_clipboard(occasion, score)}>"Challenge a friend"</button>
    <button data-tip="The dice will fall the same way" on.click={game.start_over()}>
      "Live it again"
    </button>
    <a class="button onward" href={link_to(@next)}>"On to {@next.mode.name} {@next.number}"</a>
  </div>
}
