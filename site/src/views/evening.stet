// The screen after a day's bedtime: its verdict, and its review.
import ../rules/chronicle { Chronicle }
import ../rules/tally { score_of }
import ../wording { headline, summary }
import ./day_review { DayReview }
import ./verdict { Verdict }

table verdict_on(happy: Int) -> Str {
  8     => "They’ll be talking about today for a hundred years"
  7     => "Just one light is still on in town"
  5..=6 => "A fine day, for most"
  3..=4 => "It depends whom you ask"
  1..=2 => "Luck, it turns out, doesn’t trickle down"
  else  => "The town has agreed never to mention today"
}

test verdict_on {
  8 => "They’ll be talking about today for a hundred years"
  7 => "Just one light is still on in town"
  5 => "A fine day, for most"
  4 => "It depends whom you ask"
  1 => "Luck, it turns out, doesn’t trickle down"
}

pub view Evening(chronicle: Chronicle, on.return_to_bedtime) {
  live day = chronicle.today()

  <div class="evening">
    <Verdict chronicle={chronicle} title={verdict_on(score_of(@day).happy)}>
      <b>"{headline(@day)} "</b>{summary([@day])}
    </Verdict>
    // Until the morning, the luck can be left or taken back, and both are on the bedtime screen.
    if chronicle.offer() is not none or @day.has_last_kindness() {
      <button class="small back" on.click={on.return_to_bedtime()}>"Back to bedtime"</button>
    }
    <DayReview day={@day}/>
  </div>
}
