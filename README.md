# Pass the Luck Along

Pass the Luck Along is a game for the browser. The town of Little Happenstance has one lucky streak, and you play whoever holds it. Start an enormous soufflé, shake the postman's hand, and you're the postman, while the soufflé is on its own. The aim is to send all eight townspeople to bed happy. The day ends as a chart of how their lives crossed.

## Starting it

The game is HTML and SVG, written in Stet, and it needs Node 22.15 or later to run or test. Stet's pages are experimental, and this one has been tried only in Chromium.

    stet run --watch    # serves it at http://127.0.0.1:8080
    stet test           # runs the tests, some of them in Chromium
    stet prove          # proves the claims
    stet release        # writes the site to site/dist

## Playing a day

A day is fourteen hours, from 8 am to 10 pm. In each hour you may start a venture, shake a hand, and start a venture as your new self. Then you stay or walk somewhere, and the clock strikes.

A venture takes a few hours. It can't fail if its owner holds the luck through the last of them, and otherwise a die decides. It brings joy to its owner and a friend, or costs them some, and whoever has joy above zero at 10 pm goes to bed happy. The people you've left go on taking whatever risks their successes have given them the nerve for. "How to play", on the page, has the numbers.

To try it, open http://127.0.0.1:8080/?day=1, where you're Odile, the baker.

1. Press "Bake an enormous soufflé", shake hands with Barnaby, and walk to the Inn.
2. The walk to the Bakery now says "Last chance for Odile’s soufflé". Take it, shake hands with Odile, and stay an hour.
3. At 11 am the news says "Saved by the luck. Odile +4, Prudence +2".
4. Stay eleven more hours, and press "See how the lives crossed". The verdict is "It depends whom you ask", since 4 of 8 went to bed happy.

A day's number fixes its dice and everyone's errands, so you can live it again or send it to a friend. "Play a weekend" joins three days into one story. Your progress is saved in the browser.

## What's proved, and what's only tested

The rules of play are proved for every day and weekend, and every order of moves. Three matter most:

- Exactly one person holds the luck, and it passes only between people in the same place.
- A venture is guaranteed if, and only if, its owner is lucky when it resolves.
- Former holders choose their risks by the successes that they remember.

So are the scores, the nights of a weekend, and what a move, Undo or starting over does to a saved game. Below, each rule that's proved is in a list headed **Proved**. The proofs take as given the tables of people, ventures and risks, the dice and errands that a day's number draws, and which of two scores is the better.

Everything that you see is only tested: the screens, the buttons, the advice, the charts, and the counts of handshakes and hours of luck. So a move that the rules allow could have no button. Reading a save, writing it to the browser, the notices and keeping days apart from weekends are only tested too. So is the page's not crashing, and any index, sum or `require` that the compiler can't show to be safe is checked as it runs. "The tests", near the end, says how far they go.

The rest of this page is the fine print.

## The rules of a day

### The luck

**Proved:**

- Exactly one person holds the luck. It starts with whoever the day or the Friday drew, and only a handshake passes it.
- It passes only between people in the same place. Until the day is over, the holder can shake hands with anyone who's there, but only once an hour, so that leaving someone costs something. A handshake moves nobody.
- Until the day is over the holder can always stay, and can walk anywhere when they're free.
- A move that the rules allow starts the venture, shakes the hand or goes to the place that it names.
- No move changes the dice, the errands or the past: an earlier day, who was lucky, where anyone was, when a venture started, or what came of it.

### Ventures

**Proved:**

- The holder can start a venture just when it's theirs, untried today and not done for the weekend, they're free and at its place, they have the nerve, and it would end by 10 pm.
- A venture is tried at most once a day. People do one at a time, and stay with it until it resolves. Nobody starts one before the luck has reached them.
- A venture resolves exactly when its hours are up, by the end of the day. It's guaranteed if, and only if, its owner is lucky then. Otherwise it succeeds just when its die meets the odds. The clock strikes before anyone shakes hands, so arriving at that hour is too late.
- People remember every success of their own, lucky or not, and forget their flops. That, with what they woke with, is their nerve.
- Of the ventures that they can still try and finish today, former holders pick the riskiest that they have the nerve for, head there, and start it. With no nerve, they still try their modest venture, and nothing above it. Anyone with nothing to try runs their errands.

### Joy and shelter

**Proved:**

- A venture's owner and its friend gain or lose just its stakes, and nobody else gains or loses by it. No success lowers anyone's joy, and no flop raises it.
- The one exception is shelter. A friend is sheltered from a flop just when they hold the luck as it resolves, and then loses nothing by it. That covers every flop of the hour, wherever they are, and a handshake after the clock strikes neither gives shelter nor takes it away. The venture still flops, its owner still pays, and a success is shared as usual.
- Nobody's joy falls in an hour through which they hold the luck.
- Someone's joy is what they woke with, plus those gains and losses. A day's score counts the people above zero as happy, and adds up everyone's joy.

Not every day has to be winnable. A one-off search under these rules sent all eight to bed happy on each of days 1 to 2,000, and the tests repeat that for days 1 to 8. Later days are unchecked.

## A long weekend

A weekend is Friday, Saturday and Sunday as one story, and Friday plays just like the day with the weekend's number. Its score is happy bedtimes out of 24, and Sunday night's total joy breaks ties. Not every weekend has to be winnable, and none has been checked.

**Proved:**

- Weekend N takes its dice and errands from days N, N+1 and N+2, and day 1 follows 999,999.
- You can go on to the morning just when a Friday or a Saturday is over.
- Whoever took the luck to bed wakes with it. Everyone wakes where that day's errands put them.
- Everyone wakes with half their bedtime nerve and half their bedtime joy, each rounded toward zero. The day adds to those.
- Anyone who has held the luck this weekend is still a former holder, and acts on their nerve from 8 am.
- Ventures can be tried afresh, except that a wild one that has succeeded, by luck or by the die, is done for the weekend. So no wild venture succeeds twice.
- A weekend's score adds up its happy bedtimes, and takes the last day's joy.

You go on to the morning from each day's chart. Sunday ends with a verdict and a chart of the whole weekend, from which each day's own chart can be opened.

### The last kindness

**Proved:**

- At bedtime on Friday and Saturday, you may leave the luck with the glummest person who's in the same place as the holder. That's the one with the lowest joy, so long as it's below zero and below the holder's, and a tie goes to whoever's card comes first. If there's nobody like that, there's no offer. Sunday and single days have none.
- You can take the offer once a night, or ignore it. It's a handshake at 10 pm, so that person takes the luck to bed, and the giver is a former holder like any other.
- It changes nobody's joy, nerve or place, no outcome or shelter, no day's score, and nothing about who held the luck before 10 pm.

The page counts it among the handshakes, and it adds nothing to anyone's hours of luck. The day's chart has "Back to bedtime" just when the luck can still be left, or taken back.

## Undo and starting over

**Proved:**

- Undo takes back the last move if it was a venture or a handshake, including the last kindness. It never takes back an hour or a night.
- Starting over keeps the best finished score. From this morning, it takes back all of today and nothing earlier.
- "Start over" and "Live it again" erase a single day only after a question has been answered yes, and take a weekend back only to the morning that its question gave as the answer. This is the one claim about the page, in `site/src/app.stet`. It doesn't cover a question's words or buttons, which day it's about, or that the weekend's question is shown at all.

The bedtime screen has Undo only while there's a last kindness to take back, which is until you go on to the morning. Starting over always asks first, since even a finished day has its chart to lose. In a weekend it offers this morning or Friday morning, and only starting from Friday brings an evening back.

## The page

### Addresses

- An address names a day, as in `?day=7`, or a weekend, as in `?weekend=7`. If it has both, the weekend wins, even if its number is no good.
- An address with neither opens the one that last had a move, or else day 1, and then names it. So does an address whose number is no good, and the page says so.
- A day or weekend that stands at 10 pm opens on its bedtime screen, whether by a load, a link, Back or Forward.
- Day N links to weekend N, which links back. A finished weekend links on to weekend N+3, the first that shares none of its dice.

### Cards and advice

- Each person's card says where they are now, and has icons that open a list of their ventures.
- A venture's card says to wait, or to have a success first, only if that could still leave time to finish it today.
- "Last chance" marks the place where you have to be in an hour to save someone's venture, even one that they're only now starting. It isn't shown on a place that you can't walk to.
- A hand's note says what the luck could do there, and a screen reader reads it with the hand.
- While the holder is busy, a hand names each venture, with its place, that would be a last chance on a walk straight after that handshake. That replaces the hand's usual note. It looks no further ahead, even if everyone is about to leave the holder alone.

### Charts

- Each life is a thread, which is faint until the luck first reaches it, and runs evenly to its end.
- A venture's name is on a plate above its bar, in a row that has no marks. It slides along the bar to avoid the lines of handshakes and shares, and any line that it can't avoid passes behind it.
- On a narrow screen a chart scrolls sideways in its frame, so that its words are never under 10 pixels.
- An epilogue gives the joy that someone woke with, unless that was 0.

## Saves

A weekend is saved apart from single days and from other weekends, and what's said here of a day holds for a weekend too. A day is saved as its moves, which include the last kindness and going on to the morning. They replay under today's rules, but a stored best score is never worked out again. A browser that's killed can lose the last minute of play.

**Proved:**

- A move is added to a day's saved moves just when the rules allow it. They're replayed in order, leaving out any that the rules refuse.
- Moving, undoing or starting over in one day changes no other day's moves or best score. That's proved of what could be read, so with a damaged save any move can still cost another day what couldn't.
- A day is found to have refused moves just when the rules refuse one in its turn. Dropping them changes neither how it replays nor its best score, and leaves none. Moving, undoing or starting over never gives one to a day that had none.

### Several tabs

**Proved:**

- A choice is ignored if the day is no longer as the player saw it. So in a tab that has missed another's moves, the next choice only brings it up to date.
- When a tab catches up, moves that another has saved meanwhile win for that day alone, and the tab keeps its unsaved moves in every other day. Neither the save's best score nor an unsaved one is lost to a worse one.

That a tab knows what the player saw, catches up before it saves, and then saves, is only tested. A tab that's still on an older version of the page may take a newer save for a damaged one, and erase what it can't read.

### No room

- If there's no room to save, a notice says so, and the game goes on.
- The tab's next move that has room, in any day or weekend, saves all that it has yet to save, beside what other tabs have saved, and the notice goes. So does Undo or starting over. Until then, closing or reloading the tab loses that play.
- Once the notice has been dismissed, further moves that have no room don't bring it back. It returns only when a different save first fails, as on a move in a single day after a weekend.

### Damage

- A day can't be read if the text of its moves, or the punctuation around them or the day, is garbled. It starts afresh, with no best score, and a weekend does so on Friday. Every other day keeps its moves and its best score, even if the save is no longer JSON. If nothing can be read, the whole game starts afresh.
- A day that can be read only in part keeps what can be read. The notice names it, says that its best score may be lost, and calls nothing safe.
- A notice says which days couldn't be read, or that nothing could, and stays until it's dismissed. The next save keeps the whole damaged text in the browser as `diary.unread` or `weekends.unread`, in place of any earlier one. If there's no room for that, that text is left alone, and its days or weekends go on unsaved.
- A day with saved moves that the rules refuse opens without them, and keeps its best score. Whenever it's opened, a notice names it, and stays until it's dismissed. The next move there, or Undo or starting over, keeps the damaged text in the same way and drops those moves, so it isn't reported again.
- A single day whose number is damaged can't be named. If its number has turned into another saved day's, the page keeps the one whose moves that day allows. If both would do, it has to guess, and keeps the one with more moves, or else the better score. So that damage can cost the other day its moves.
- If a single day's number has turned into that of a day that isn't saved, that can't be noticed. Its play moves to that day, and at most the moves that are refused there are reported. A weekend is saved with its number twice, so if one is damaged, it's named and never taken for another.
- Nor can other damage be noticed if it leaves a save that the page might have written, such as one with another score, or another move that's allowed.

## The tests

- They check the risks' numbers, that everyone has one venture of each risk, and that more happy people beats more joy. They also check that the dice are fair, and that a sample day still draws the dice and errands that it was published with.
- They read back the map, the advice, the news, the charts and the epilogues, and compare them with answers worked out by hand. They play the example above, too.
- At every turn of random weekends, they compare the ventures' cards, the last chances, the labels on hands and what's said of those left behind with what happens when real moves are tried. Any venture that's due within two hours, and that staying an hour would put beyond saving, has to have a warning.
- They arrive at bedtime by link, Back and Forward, and take the last kindness by keyboard and on a phone. A page that comes out of the browser's Back cache has been tried only by hand.
- On the charts, they check that a thread has no stray dot or joint, that nothing covers a name, a friend's share or the umbrella that marks a shelter, and that the words can be read at a width of 390 pixels.
- They check that a screen reader is given every line on a choice, that each card names the right place, and that no tooltip says something that only a mouse can find out. No real screen reader has been tried.
- They damage saves at random, cut one short at every point, and damage one day at every point. The other days have to keep their moves and best scores, the damaged one has to be named with what it may have lost, and refused moves have to be reported until a copy is kept.
- They play three tabs at random as room comes and goes, and compare them with a model.
- They also try addresses, reloading and Back, old saves, two tabs on one day or weekend or on two, a tab that has slept, a phone's width, and clicking at random.

## The code

Everything is under `site/src/`. A save is just a number and its moves, so a change to the rules or to `rules/almanac.stet` changes how saved days replay.

| Where | What it has |
|-|-|
| `rules/` | The rules and their claims, with no vars or views. `day.stet` is one day, `chronicle.stet` strings days together, `night.stet` says what carries over, and `kindness.stet` picks who the luck can be left with. |
| `rules/diary.stet`, `rules/salvage.stet` | What's saved and how a choice changes it, and reading what can be read of a damaged save. |
| `app.stet`, `address.stet`, `game.stet` | The page, which day or weekend it shows, and the player's choices. |
| `save.stet`, `kept_diary.stet`, `damage_notices.stet` | What the browser keeps, when it's written and what's copied first, and what the player is told of damage. |
| `stories.stet`, `advice.stet`, `wording.stet`, `challenge.stet` | The words for ventures, for what a choice would lead to, for joy and scores, and for a friend. |
| `weave.stet`, `fortunes.stet` | The layouts of a day's chart and of the weekend's. |
| `views/` | All that's drawn. A day ends on `bedtime.stet` and then `evening.stet`, or on Sunday `finale.stet`. Those two share `verdict.stet`, `day_review.stet` and `life_card.stet`, and the two charts share `chart_parts.stet`. |

A file's tests lie beside it. Those of saving are sorted by subject, in `save.tests`, `save_damage.tests`, `save_tabs.tests` and `save_room.tests`. Shared steps are in `playing.tests` for the page, and in `rules/helpers.tests` for the rules. Spec functions, and the tests' plain models and searches, resemble the code that they check on purpose, so keep them apart from it.

The page uses Stet's look, icons, dialog, popover, tabs, tooltips, toasts and zoomable. It leaves out data_table, since the townspeople are eight fixed cards with nothing to sort, and shortcuts, since every choice is a button on one screen. It's always light, because the map has its own day and night.
