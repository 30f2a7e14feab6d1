# Pass the Luck Along

The town of Little Happenstance has one lucky streak, and you play whoever holds it. Start an enormous soufflé, shake the postman's hand, and you're the postman, while the soufflé is on its own. The aim is to send all eight townspeople to bed happy. The day ends as a chart of how their lives crossed.

    stet run --watch    # serves it at http://127.0.0.1:8080
    stet test           # runs the tests, some of them in Chromium
    stet prove          # proves the claims
    stet release        # writes the site to site/dist

It's HTML and SVG, written in Stet, and needs Node 22.15 or later to run or test. Stet's pages are experimental, and this one has been tried only in Chromium.

## How to play

A day is fourteen hours. In each, you may shake one hand, and start a venture both before and after that. Then you stay or walk somewhere. To keep a venture safe, its owner has to hold the luck through its last hour. People you've left go on to whatever their successes have given them the nerve for, and a friend shares in each outcome, unless it's a flop and they hold the luck. "How to play" has the numbers, and each person's card says where they are now, with icons that open a list of their ventures. A hand's note says what the luck could do there, and a screen reader reads it with the hand.

Each day has a number, as in `?day=7`, which fixes its dice and everyone's errands. So you can live a day again, or send it to a friend. Progress is saved in the browser. An address with no day or weekend opens the one that last had a move, or else day 1, and then names it. So does an address whose number is no good, and the page says so. A day or weekend that stands at 10 pm opens on its bedtime screen, whether by a load, a link, Back or Forward.

Not every day has to be winnable. A one-off search under these rules sent all eight to bed happy on each of days 1 to 2,000, and the tests repeat that for days 1 to 8. Later days, and weekends, are unchecked.

## A long weekend

A weekend is Friday, Saturday and Sunday as one story. `?weekend=N` takes its dice and errands from days N, N+1 and N+2, and day 1 follows 999,999. Friday plays just like day N. Day N links to weekend N, which links back. If an address has both, the weekend wins, even if its number is no good. Not every weekend has to be winnable.

At bedtime on Friday and Saturday, you may leave the luck with the glummest person who's in the same place as the holder. That's the one with the lowest joy, so long as it's below zero and below the holder's, and a tie goes to whoever's card comes first. If there's nobody like that, there's no offer, since the luck is never left with someone who's elsewhere. Sunday and single days have none.

- You can take it once a night, or ignore it. That person takes the luck to bed, and the giver is a former holder like any other.
- It counts as a handshake at 10 pm, and adds nothing to anyone's hours of luck. It changes no joy, nerve, outcome, shelter or count of happy people.
- It's saved like any move. Undo, on the bedtime screen, takes it back until you go on to the morning.
- The day's chart has "Back to bedtime" just when the luck can still be left, or taken back.

After each day's chart, you go on to the next morning:

- Whoever took the luck to bed wakes with it. Everyone wakes where that day's errands put them.
- Everyone wakes with half their bedtime nerve and half their bedtime joy, each rounded toward zero. The day adds to those.
- Anyone who has held the luck this weekend is still a former holder, and acts on their nerve from 8 am.
- Ventures can be tried afresh, except that a wild one that has succeeded, by luck or by the die, is done for the weekend.

The score is happy bedtimes out of 24, and Sunday night's total joy breaks ties. Sunday ends with a verdict and a chart of the whole weekend, from which each day's own chart can be opened.

Undo never crosses a night. Starting over offers this morning or Friday morning, and either keeps the weekend's best finished score.

## Charts

Each life is a thread, which is faint until the luck first reaches it, and runs evenly to its end. A venture's name is on a plate above its bar, in a row that has no marks. It slides along the bar to avoid the lines of handshakes and shares, and any line that it can't avoid passes behind it. On a narrow screen a chart scrolls sideways in its frame, so that its words are never under 10 pixels.

## Saves

- A weekend is saved apart from single days and from other weekends. What's said here of a day holds for a weekend too, and one that can't be read starts afresh on Friday.
- If there's no room to save, a notice says so, and the game goes on. The tab's next move that has room, in any day or weekend, saves all that it has yet to save, beside what other tabs have saved, and the notice goes. So does Undo or starting over. Until then, closing or reloading the tab loses that play.
- Once the notice of no room has been dismissed, further moves that have no room don't bring it back.
- If another tab has meanwhile saved other moves in the same day, those win for that day alone, and this tab catches up with them. The better of their two best scores is kept.
- A day can't be read if the text of its moves, or the punctuation around them or the day, is garbled. It starts afresh, with no best score, and every other day keeps its moves and its best score, even if the save is no longer JSON. If nothing can be read, the whole game starts afresh.
- A day that can be read only in part keeps what can be read. The notice names it, says that its best score may be lost, and calls nothing safe.
- A notice says which days couldn't be read, or that nothing could, and stays until it's dismissed. The next save keeps the whole damaged text in the browser as `diary.unread` or `weekends.unread`, in place of any earlier one. If there's no room for that, that text is left alone, and its days or weekends go on unsaved.
- A day with saved moves that the rules refuse opens without them, and keeps its best score. Whenever it's opened, a notice names it, and stays until it's dismissed. The next move there, or Undo or starting over, keeps the damaged text in the same way and drops those moves, so it isn't reported again.
- A single day whose number is damaged can't be named. If its number has turned into another saved day's, the page keeps the one whose moves that day allows. If both would do, it has to guess, and keeps the one with more moves, or else the better score. So that damage can cost the other day its moves. If it has turned into the number of a day that isn't saved, that can't be noticed: its play moves to that day, and at most the moves that are refused there are reported. This limit stays, since single days' saves keep their format. A weekend is saved with its number twice, so if one is damaged, it's named and never taken for another.
- Nor can other damage be noticed if it leaves a save that the page might have written, such as one with another score, or another move that's allowed.
- A tab that's still on an older version of the page may take a newer save for a damaged one, and erase what it can't read.
- A browser that's killed can lose the last minute of play.

## Choices that the brief left open

- There's one handshake an hour, so that leaving someone costs something.
- The clock strikes before anyone shakes hands, so arriving at the hour that a venture resolves is too late.
- People remember every success of their own, lucky or not, and forget their flops. A former holder with nothing to remember still tries their modest venture.
- A friend who holds the luck when a venture resolves is sheltered, and loses nothing by its flop. That covers every flop of the hour, wherever they are, and a handshake after the clock strikes neither gives shelter nor takes it away. The venture still flops, its owner still pays, and a success is shared as usual. Saved days replay under this rule, but a stored best score is never worked out again.
- A venture can be tried once a day, keeps its owner in place, and can't be started if it would end after 10 pm.
- Undo takes back this hour's ventures and handshake, and never an hour. The bedtime screen has it only while there's a last kindness to take back.
- Starting over always asks first, since even a finished day has its chart to lose.
- Going on to the next morning is a move, so it's saved, and only starting over from Friday brings the evening back.
- An epilogue gives the joy that someone woke with unless that was 0.
- A finished weekend links on to weekend N+3, the first that shares none of its dice.
- If a tab has missed another's moves, the next choice in it only brings it up to date.
- A venture's card says to wait, or to have a success first, only if that could still leave time to finish it today.
- "Last chance" marks the place where you have to be in an hour to save someone's venture, even one that they're only now starting. It isn't shown on a place that you can't walk to.
- While the holder is busy, a hand names each venture, with its place, that would be a last chance on a walk straight after that handshake. That replaces the hand's usual note. It looks no further ahead, even if everyone is about to leave the holder alone.

## The rules, and what's proved

These are proved for every day and weekend, and every order of moves, in `site/src/rules/`.

The luck:

- **Exactly one person holds the luck.** It starts with whoever the day or the Friday drew. Only a handshake passes it, and leaving it at bedtime counts as one.
- **It passes only between people in the same place,** even at bedtime. Until the day is over, the holder can shake hands with anyone who's there, once an hour. A handshake moves nobody.
- **Nobody's joy falls in an hour through which they hold the luck.** A venture's friend is sheltered just when it flops and they're lucky as it resolves.

Ventures:

- **A venture is guaranteed if, and only if, its owner is lucky when it resolves.** Otherwise it succeeds just when its die meets the odds. It resolves exactly when its hours are up, by the end of the day.
- **Former holders choose by their remembered successes,** which includes the nerve that they woke with. Of the ventures that they can still try and finish today, they pick the riskiest that they have the nerve for, head there, and start it. With no nerve, they pick nothing above modest. Anyone with nothing to try runs their errands.
- The holder can start a venture just when it's theirs, untried today and not done for the weekend, they're free and at its place, and they have the time and the nerve. Until the day is over they can always stay, and can walk anywhere when they're free.
- A venture is tried at most once a day. People do one at a time, and stay with it until it resolves. Nobody starts one before the luck has reached them.
- A venture's owner and its friend gain or lose just its stakes, except that a sheltered friend loses nothing. Nobody else gains or loses by it. No success lowers anyone's joy, and no flop raises it.
- Someone's joy is what they woke with, plus those gains and losses. A day's score counts the people above zero as happy, and adds up everyone's joy.

Weekends:

- **A morning follows from the night before** by the four rules for mornings under "A long weekend", with the dice and errands of the next day's number. The player can go on just when a Friday or a Saturday is over.
- **The luck can be left at bedtime just when, and with whom, "A long weekend" says.** So it's left once a night at most, only with someone who's glummer than the giver, and never on a Sunday or a single day.
- **Leaving the luck changes nobody's joy, nerve or place,** no outcome or shelter, no day's score, and nothing about who held it before 10 pm.
- **No wild venture succeeds twice in a weekend.**
- A weekend's score adds up its happy bedtimes, and takes the last day's joy.

Moves and saves:

- A move that the rules allow starts the venture, shakes the hand or goes to the place that it names.
- No move changes the dice, the errands or the past: an earlier day, who was lucky, where anyone was, when a venture started, how it turned out or who was sheltered.
- A move is added to a day's or a weekend's saved moves just when the rules allow it. They're replayed in order, leaving out any that the rules refuse.
- Undo takes back the last move if it was a venture or a handshake, including one at bedtime. It never takes back an hour or a night.
- Starting over keeps the best finished score. From this morning, it takes back all of today and nothing earlier.
- Moving, undoing or starting over in one day changes no other day's moves or best score. The same holds between weekends.
- A day is found to have refused moves just when the rules refuse one in its turn. Dropping them changes neither how it replays nor its best score, and leaves none. Moving, undoing or starting over never gives one to a day that had none.
- When a tab catches up with a newer save, moves that were saved meanwhile are kept, and so are the tab's unsaved moves in every other day. Neither the save's best score nor an unsaved one is lost to a worse one. That the tab catches up before it saves, and then saves, is only tested.

One claim is about the page, in `site/src/app.stet`. "Start over" and "Live it again" erase a single day only after a question has been answered yes, and take a weekend back only to the morning that its question gave as the answer. It doesn't cover a question's words or buttons, which day it's about, or that the weekend's question is shown at all.

### Where the proofs stop

- They take the tables of people, ventures and risks as given, along with whatever dice and errands a day's number draws, and which of two scores is the better.
- They don't cover what the player sees: which screen is shown, its buttons, the advice, the charts, or the counts of handshakes and hours of luck. So a move that the rules allow may have no button.
- They don't cover reading a save, writing it to the browser, the notices, or keeping days apart from weekends. If a save is damaged, a move in any day or weekend saves only what could be read of it, and so can cost another its progress, as "Saves" says.
- They don't show that the page never crashes. That's only tested, and any index, sum or `require` that the compiler can't show to be safe is checked as it runs.

## What's only tested

- The risks' numbers, that everyone has one venture of each risk, and that more happy people beats more joy.
- That the dice are fair, that a sample day still draws the dice and errands that it was published with, and that each of days 1 to 8 can end with everyone happy.
- The advice. At every turn of weekends that are played at random, the ventures' cards, the last chances, the labels on hands and what's said of those left behind are compared with what happens when real moves are tried. Any venture that's due within two hours, and that staying an hour would put beyond saving, has a warning.
- All that the page shows: the map, the advice, the news, the charts and the epilogues are read back and compared with answers worked out by hand.
- That a link, Back or Forward to a day at 10 pm shows its bedtime screen, and that its chart leads back just when there's a choice there. A page that comes out of the browser's Back cache has been tried only by hand.
- That the offer to leave the luck works by keyboard and on a phone, and that a weekend in which it's ignored plays as it did before there was one.
- That a thread has no stray dot or joint, that no mark covers a name on a chart, and that its words can be read at a width of 390 pixels.
- That nothing on the chart covers a friend's share or the umbrella that marks a shelter, and that no tooltip says something that only a mouse can find out.
- That a screen reader is given every line on a choice, and that each card names the right place. No real screen reader has been tried.
- That damage to one saved day or weekend costs no other its moves or its best score. That's tried with random damage, and with a save of days that's cut short at every point.
- That a damaged day is named with what it may have lost, which is tried with damage at every point of one, and that refused moves are reported until a copy is kept.
- That a move which has room saves all of a tab's play. Three tabs are played at random as room comes and goes, and compared with a model.
- Addresses, saving in the browser, two tabs on one day or weekend or on two, a tab that has slept, reloading and Back, old and damaged saves, a phone's width, and clicking at random.

## The code

`site/src/rules/` has the rules, with no vars or views. There, `chronicle.stet` strings days together, `kindness.stet` picks who the luck can be left with, and `night.stet` says what carries over. `game.stet` has the state, `address.stet` says which day or weekend it is, `save.stet` keeps it in the browser, `views/` draws it, `stories.stet` and `advice.stet` have the words, `weave.stet` lays out a day's chart, and `fortunes.stet` the weekend's. A save is just a number and its moves, so a change to the rules or to `almanac.stet` changes how saved days replay. `rules/salvage.stet` reads what it can of a damaged one, and `rules/diary.stet` joins a tab's unsaved play to a newer one.

It uses Stet's look, icons, dialog, popover, tabs, tooltips, toasts and zoomable. It leaves out data_table, since the townspeople are eight fixed cards with nothing to sort, and shortcuts, since every choice is a button on one screen. The page is always light, because the map has its own day and night.
