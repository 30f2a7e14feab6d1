# Pass the Luck Along

The town of Little Happenstance has one lucky streak, and you play whoever holds it. Start an enormous soufflé, shake the postman's hand, and you're the postman, while the soufflé is on its own. The aim is to send all eight townspeople to bed happy. The day ends as a chart of how their lives crossed.

    stet run --watch    # serves it at http://127.0.0.1:8080
    stet test           # runs the tests, some of them in Chromium
    stet prove          # proves the claims
    stet release        # writes the site to site/dist

It's HTML and SVG, written in Stet, and needs Node 22.15 or later to run or test. Stet's pages are experimental, and this one has been tried only in Chromium.

## How to play

A day is fourteen hours. In each, you may start a venture and shake one hand, and then you stay or walk somewhere. To keep a venture safe, its owner has to hold the luck through its last hour. People you've left go on to whatever their successes have given them the nerve for, and a friend shares in each outcome. "How to play" has the numbers.

Each day has a number, as in `?day=7`, which fixes its dice and everyone's errands. So you can live a day again, or send it to a friend. Progress is saved in the browser.

## Choices that the brief left open

- There's one handshake an hour, so that leaving someone costs something.
- The clock strikes before anyone shakes hands, so arriving at the hour that a venture resolves is too late.
- People remember every success of their own, lucky or not, and forget their flops. A former holder with nothing to remember still tries their modest venture.
- The luck guarantees only its holder's own venture. They still share in a friend's flop.
- A venture can be tried once a day, keeps its owner in place, and can't be started if it would end after 10 pm.
- Undo takes back this hour's ventures and handshake, and never an hour.

## The rules, and what's proved

These are proved for every day and every order of moves, in `site/src/rules/day.stet` and `plans.stet`.

- **Exactly one person holds the luck.** Each hour names one holder, so the type allows nothing else. It's proved that the luck doesn't change hands as an hour passes.
- **It passes only between people in the same place,** and a handshake moves nobody.
- **A venture is guaranteed if, and only if, its owner is lucky when it resolves.** Otherwise it succeeds just when its die meets the odds. Every venture resolves at its hour, by the end of the day.
- **Former holders choose by their remembered successes.** They pick the longest odds that they have the nerve for, head for that venture, and start it once they're there. With no success, they pick nothing above modest. The checks of whether it has been tried, whether there's time for it, whether they're busy and whether they've held the luck are shared with the claims, and are only tested.
- Nobody has a venture unless the luck has reached them.
- No success lowers anyone's joy, and no flop raises it. The amounts and totals are only tested.

## What's only tested

- That there's one handshake an hour, that people do one venture at a time and stay with it, and what stops the holder from starting one.
- That the dice are fair, and that each of days 1 to 8 can end with everyone happy. Some later days may not.
- All that the page shows: the map, the advice, the news, the chart and the epilogues are read back and compared with answers worked out by hand.
- Saving, Undo, two tabs on one day, damaged saves, a phone's width, and clicking at random.

## The code

`site/src/rules/` has the rules, with no vars or views. `game.stet` has the state, `views/` draws it, `stories.stet` and `advice.stet` have the words, and `weave.stet` lays out the chart. A save is just a day's number and its moves, so a change to the rules or to `almanac.stet` changes how saved days replay.

It uses Stet's look, icons, dialog, tooltips, toasts and zoomable. It leaves out data_table, since the townspeople are eight fixed cards with nothing to sort, and tabs and shortcuts, since every choice is a button on one screen. The page is always light, because the map has its own day and night.
