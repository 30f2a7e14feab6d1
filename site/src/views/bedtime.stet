// The bedtime screen, where the luck can be left with someone, or taken back.
import ../game
import ../rules/day { Day }
import ../rules/tally { joy_of }
import ../rules/town { Person }
import ./figures { Portrait }

// This takes the place of the choices, so that the last hour's news can be read before the chart.
pub view Bedtime(day: Day, offer: Person?, on.look_back) {
  // The button that was pressed has gone, so the focus goes to the words that it changed.
  fn announce_the_holder() { Window.focus("bedtime-holder") }

  <section class="bedtime">
    <Portrait person={day.holder()} joy={joy_of(day, day.holder())}/>
    <h2 id="bedtime-holder" tabindex="-1">"{day.holder().title} takes the luck to bed"</h2>
    <p>"The lamps are lit, and every venture has come to something."</p>
    <button class="primary" autofocus on.click={on.look_back()}>"See how the lives crossed"</button>
    if offer is some(person) {
      <button
        class="kindness"
        on.click={
          game.leave_luck_with(person)
          announce_the_holder()
        }
      >
        "Leave the luck with {person.title}"
      </button>
    } else if day.has_last_kindness() {
      // This line stands where the offer was, so a double click doesn't land on Undo.
      <p class="kindness">
        "It was {day.now().lucky_on_the_hour.title}’s last kindness of the day."
      </p>
      <button
        on.click={
          game.undo()
          announce_the_holder()
        }
      >
        "Undo"
      </button>
    }
  </section>
}
