// The question that's asked before a weekend starts over. It has three answers, which is one more
// than `dialog.confirm` offers.
import widgets/dialog
import ../address
import ../rules/diary { Restart }

var is_asking = false
var answer: Restart? = none

// Returns none if the player declines, or leaves this weekend by the browser's Back or Forward.
pub fn ask_which_morning() -> Restart? {
  asked_about = address.occasion
  @is_asking = true
  await until not @is_asking or address.occasion != asked_about
  @is_asking = false
  @answer.take()
}

fn reply(choice: Restart?) {
  @answer = choice
  @is_asking = false
}

pub view RestartDialog() {
  if @is_asking {
    <dialog.AlertDialog
      class="confirm"
      aria-label="Start this weekend over?"
      aria-describedby="restart-detail"
      on.close={reply(none)}
    >
      <h2>"Start this weekend over?"</h2>
      <p id="restart-detail">
        "Everything since the morning that you choose will be forgotten, but your best finished score is kept."
      </p>
      <div class="confirm-buttons">
        <button autofocus on.click={reply(none)}>"Keep playing"</button>
        <button class="primary" on.click={reply(:this_morning)}>"This morning"</button>
        <button class="primary" on.click={reply(:first_morning)}>"Friday morning"</button>
      </div>
    </dialog.AlertDialog>
  }
}
