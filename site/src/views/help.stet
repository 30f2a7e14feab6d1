// The rules, for the player.
import widgets/dialog
import ../rules/clock { last_hour, time_of }
import ../rules/day { borrowed_nerve }
import ../rules/occasion { Mode }
import ../rules/ventures { Risk }
import ../wording { signed }

pub view Help() {
  var is_open = false

  <button class="small ghost" on.click={@is_open = true}>"How to play"</button>
  if @is_open {
    <dialog.Dialog class="help" aria-label="The rules" on.close={@is_open = false}>
      <h2 tabindex="-1" autofocus>"How the luck works"</h2>
      <Rules/>
      <h3>"A long weekend"</h3>
      <WeekendRules/>
      <button class="primary" on.click={@is_open = false}>"Wish me luck"</button>
    </dialog.Dialog>
  }
}

view Rules() {
  <p>
    <b>"You are whoever holds the luck. "</b>
    "Each hour you may start ventures and shake one hand, in either order. Then you stay, or walk anywhere in town. "
    "A handshake makes you that person, and they have to be where you are."
  </p>
  <p>
    <b>"Only a venture’s last hour counts. "</b>
    "It keeps its owner in place, and can’t fail if they hold the luck as the clock strikes. Otherwise a die decides. "
    "So you can leave an 11 am soufflé, as long as you’re back to shake hands by 10."
  </p>
  <ul class="risks">
    for risk in Risk.all {
      <li>
        <b>{risk.name}</b>
        <span>"{risk.hours} hours"</span>
        <span>"{risk.chances} in 6 on the die"</span>
        <span>"joy {signed(risk.prize)} or {signed(-risk.cost)}"</span>
        <span>"takes {risk.nerve_needed} nerve"</span>
        <span>"teaches {risk.lesson} nerve"</span>
      </li>
    }
  </ul>
  <p>
    <b>"Confidence outlasts luck. "</b>
    "Each success gives its owner nerve, and the luck lends {borrowed_nerve} more to its holder. "
    "Once you leave someone, they go for the biggest venture that they have the nerve for, with or without you."
  </p>
  <p>
    <b>"Nobody fails alone. "</b>
    "Each venture can be tried once a day, and a friend shares in how it turns out. "
    "But a friend who holds the luck as the clock strikes is sheltered, wherever they are, and loses nothing by a flop. Its owner still pays. "
    "Anyone whose joy is above zero at {time_of(last_hour)} goes to bed happy. Five is a good day, and all eight is a legend."
  </p>
}

view WeekendRules() {
  <p>
    <b>"The town remembers. "</b>
    "A weekend is Friday, Saturday and Sunday as one story. Whoever takes the luck to bed wakes with it. "
    "Everyone wakes where that day’s errands put them, with half their bedtime nerve and half their bedtime joy, each rounded toward zero. "
    "Anyone who has held the luck this weekend acts on their nerve from {time_of(0)}. "
    "Ventures can be tried afresh each day, but a wild one that has succeeded is done for the weekend."
  </p>
  <p>
    <b>"One last kindness. "</b>
    "At bedtime on Friday and Saturday, you may leave the luck with the glummest person who’s where you are, if their joy is below zero and below yours. "
    "A tie goes to whoever’s card comes first. "
    "It counts as a handshake at {time_of(last_hour)}, too late to change how the day went, but they wake with the luck. "
    "You can do it once a night, and undo it on the bedtime screen until you go on to the morning."
  </p>
  <p>
    <b>"Every bedtime counts. "</b>
    "The score is happy bedtimes out of {Mode.weekend.bedtimes()}, and Sunday night’s total joy breaks ties. "
    "Undo never crosses a night, but you can start over from this morning or from Friday morning, and keep your best finished score."
  </p>
}
