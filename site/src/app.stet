import browser
import site
import widgets/dialog
import widgets/toasts
import widgets/tooltips
import ./address { link_to }
import ./game
import ./rules/chronicle { Chronicle }
import ./rules/clock { Weekday, time_of }
import ./rules/diary { Diary }
import ./rules/occasion { Mode, single_day, weekend }
import ./rules/tally { score_of }
import ./rules/town { population }
import ./views/bedtime { Bedtime }
import ./views/choices { Choices }
import ./views/evening { Evening }
import ./views/figures { Clover }
import ./views/finale { Finale }
import ./views/help { Help }
import ./views/news { News }
import ./views/restart { RestartDialog, ask_which_morning }
import ./views/roster { Roster }
import ./views/town_map { TownMap }

const config = site.Config { base: "./" }

// No day is erased, finished or not, unless the player has agreed to that. A weekend goes back
// only to the morning that they chose.
claim before Diary.start_over(_, occasion, from) {
  if occasion.mode == :day {
    dialog.confirm returned true
  } else {
    ask_which_morning returned some(from)
  }
}

// In one column, the buttons are a screen below the map, so each new hour would go unseen.
task show_the_new_hour {
  restart on game.chronicle.today().hour()

  if Window.matches_media("(max-width: 62rem)") { Window.scroll_to("top") }
}

view Page() {
  <main class="page light">
    <Masthead chronicle={game.chronicle}/>
    if address.occasion.mode == :weekend { <WeekendScores chronicle={game.chronicle}/> }
    <Stage chronicle={game.chronicle} key={address.occasion}/>
    <dialog.ConfirmDialog/>
    <RestartDialog/>
    <toasts.ToastList/>
    <tooltips.Tooltips/>
  </main>
}

view Masthead(chronicle: Chronicle) {
  live score = score_of(chronicle.today())
  live number = chronicle.occasion.number

  <header class="masthead" id="top">
    <h1><svg viewBox="-12 -12 24 24" aria-hidden="true"><Clover/></svg>"Pass the Luck Along"</h1>
    <p class="gauge clock">
      <b>{time_of(chronicle.today().hour())}</b>
      match chronicle.weekday() {
        some(weekday) => " on {weekday.title} of weekend {@number}"
        none => " of day {@number}"
      }
    </p>
    <p class="gauge happy"><b>"{@score.happy} of {population}"</b>" happy"</p>
    <div class="tools">
      match chronicle.occasion.mode {
        :day => <a class="button small ghost" href={link_to(weekend(@number))}>"Play a weekend"</a>
        :weekend => <a class="button small ghost" href={link_to(single_day(@number))}>
          "Play single days"
        </a>
      }
      <Help/>
      <button
        class="small ghost"
        disabled={game.entry.moves.is_empty()}
        on.click={game.start_over()}
      >
        "Start over"
      </button>
    </div>
  </header>
}

view WeekendScores(chronicle: Chronicle) {
  <ul class="weekend-scores" aria-label="The weekend so far">
    for weekday in Weekday.all {
      <li aria-current={if chronicle.weekday() == weekday { "step" }}>
        <b>{weekday.title}</b>
        match chronicle.days.get(Int(weekday)) {
          some(day) if day.is_over() => " {score_of(day).happy} happy"
          some(_) => " today"
          none => " to come"
        }
      </li>
    }
    <li><b>"{chronicle.score().happy} of {Mode.weekend.bedtimes()}"</b>" in all"</li>
  </ul>
}

view Stage(chronicle: Chronicle) {
  var is_looking_back = false
  live day = chronicle.today()

  task face_the_morning {
    run while not @day.is_over()

    @is_looking_back = false
  }

  // Back and Forward can also bring the whole page out of the browser's cache, just as it was left.
  task arrive_from_the_cache {
    window.on_pageshow(it => if it.persisted { @is_looking_back = false })
  }

  if chronicle.weekday() == :sunday and @day.is_over() and @is_looking_back {
    <Finale chronicle={chronicle}/>
  } else if @day.is_over() and @is_looking_back {
    <Evening chronicle={chronicle} on.return_to_bedtime={@is_looking_back = false}/>
  } else {
    <div class="daytime">
      <div class="stage"><TownMap day={@day}/><News day={@day} weekday={chronicle.weekday()}/></div>
      <div class="controls">
        if @day.is_over() {
          <Bedtime day={@day} offer={chronicle.offer()} on.look_back={@is_looking_back = true}/>
        } else {
          <Choices day={@day}/>
        }
      </div>
      <Roster day={@day}/>
    </div>
  }
}
