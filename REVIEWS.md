# Reviews

## 2027-01-08, at a79b749

One small bug, and none in the rules. Everything here was seen in the built page, in Chromium.

### Bug: the bedtime screen is skipped, and the offer to leave the luck with it

1. On Friday of `?weekend=1`, shake hands with Barnaby, walk to the Inn, and stay thirteen hours. The page offers "Leave the luck with Prudence". Press nothing.
2. Open `?weekend=999997`, and stay through all three days.
3. On its closing chart, press "On to weekend 1".

**Right:** weekend 1's bedtime screen, with "Leave the luck with Prudence". README.md says that you may leave it then, and the player has neither taken nor passed over the offer.

**Seen:** Friday's chart, with no offer and no "Back to bedtime". The only way on is "On to Saturday", after which Barnaby has the luck, and only replaying Friday could change that. Back and Forward show the same chart. Loading the address afresh before going on brings the offer back, but nothing says so.

### For the owner to decide

- **The glummest person is often not offered the luck.** This is README.md's open question. On Friday of weekend 1, shake hands with Barnaby and stay fourteen hours. Prudence is on −2 at the Inn, and there's no button. TICKET.md's words would give one, and SPEC.md's wouldn't.
- **Looking at the chart gives up the offer.** After step 1 above, press "See how the lives crossed", which has the focus. The chart has no way back to the offer, short of a reload, though it has one for a player who took it.
- **A tab that's still on the previous build erases a weekend in which the luck was left.** With fd9f980 open on day 5, take the offer in weekend 1 in a new tab. The old tab says that the save couldn't be read. Stay an hour there, and weekend 1 loses its moves and its best score in both tabs. The text is kept as `weekends.unread`, but the page can't restore it. README.md doesn't mention this.
- **A damaged day number can cost a day its progress.** README.md accepts this. With day 2 saved at 10 am with a best score, and day 1 at 1 pm, change the save's `[1,` to `[2,`. Day 2 opens at 1 pm, and loses its moves and its best. Change `[2,` to a day that isn't saved, such as `[7,`, and day 2's play moves to day 7 with no notice and no `diary.unread`.
- **A best score can be lost while the notice says that all is safe.** Change a day's `"best"` to `"bxst"`. The notice says "the days that could be read are safe" and names no day. The next move saves that day without its best score.

### What was tried, and held

- 74 random weekends, at a desktop's width and a phone's, including one that runs past day 999,999. After each move, the page was compared with a separate model of the rules: who was lucky, joy, nerve, shelter, the ventures and hands on offer, and where former holders went. So were the bedtime offers, of which 72 were taken, and each weekend's score, handshakes and hours of luck. The model took the dice and errands from the page.
- Double clicks and taps on hands, on "See how the lives crossed" and on "On to Saturday", repeated Enter at bedtime, and Back while the question on starting over was open.
- Odd addresses, and saves that were empty, cut short, misnumbered, or put back while the page was open. Full storage, with and without damage, and then with room again.
- A save of 3,000 weekends, sound and damaged. It opened in under a second, and a move took under a third of one.

## 2027-01-08, at d65324c

A second review of the same code, which looked where the first didn't. It found one bug, which is rare but loses play. Everything here was seen in the released site, served from a subfolder, in Chromium. The first review's bug and questions are still open.

### Bug: after one failed save, a move in another tab stops this tab from saving

1. In tab A, open `?day=1` and stay two hours.
2. Fill the site's storage, as another page on the same host might. In the console: ``{let s=''; for (let n=1<<23; n; n>>=1) try {localStorage.pad=s+'x'.repeat(n); s+='x'.repeat(n)} catch {}}``
3. Stay an hour. The page rightly says "Your changes couldn't be saved on this device." Dismiss that.
4. Make room, with `localStorage.removeItem("pad")`.
5. In tab B, open `?day=9` and stay an hour, which is saved.
6. In tab A, stay until bedtime, open the chart, go on to day 2, and stay three hours. Then load `?day=1` afresh.

**Right:** day 1 is finished, day 2 is at 11 am, and day 9 keeps its hour. There was room for every move in step 6, README.md says that progress is saved, and the tabs were on different days. Without step 5, tab A's next move saves everything.

**Seen:** day 1 is back at 10 am, and day 2 was never saved. Tab A showed all fourteen moves of step 6, saved none of them, and gave no new notice. If the notice isn't dismissed, it stays up, and the same moves are lost. Weekends 1 and 9 do the same, and a finished Friday is lost.

### What was tried, and held

- 1,146 random steps through days and weekends, with Undo, starting over, Back, Forward and changes of mode. At 611 of them, the screen was compared with a fresh load of the same save, and nothing on it was stale.
- 87 random weekends, half of them at a phone's width. The weekend chart's numbers and each step of its lines agreed with the cards' joy, hour by hour. Every epilogue added up, and no seal, share or umbrella lay on another.
- Which person or sign a click on the map would reach. On a phone, in a crowd of seven, two of some 15,600 points on a figure reached the neighbor. In about 190 more games that sought out crowds, the middle of a face always reached its owner.
- A whole day by keyboard, the chart's zoom, scrolling over the chart by wheel, forced colors, a dark system theme, widths from 280 to 2,560 pixels, and both dialogs on a small phone, upright and on its side.
- Double clicks and taps on the dialogs' buttons, which never fell through to a move.
- Storage blocked in the browser's settings, storage cleared from another tab, and a page that came back from the browser's Back cache after another tab had played on.
- "Challenge a friend" from an address with other parameters, and going on from day 999,999.
