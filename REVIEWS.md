# Reviews

## 2027-01-08, at a79b749

One small bug, and none in the rules. Everything here was seen in the built page, in Chromium.

### Bug: the bedtime screen is skipped, and the offer to leave the luck with it

1. On Friday of `?weekend=1`, shake hands with Barnaby, walk to the Inn, and stay thirteen hours. The page offers "Leave the luck with Prudence". Press nothing.
2. Open `?weekend=999997`, and stay through all three days.
3. On its closing chart, press "On to weekend 1".

**Right:** weekend 1's bedtime screen, with "Leave the luck with Prudence". README.md says that you may leave it then, and the player has neither taken nor passed over the offer.

**Seen:** Friday's chart, with no offer and no "Back to bedtime". The only way on is "On to Saturday", after which Barnaby has the luck, and only replaying Friday could change that. Back and Forward show the same chart. Loading the address afresh before going on brings the offer back, but nothing says so.

### For the owner to decide

- **The glummest person is often not offered the luck.** This is README.md's open question. On Friday of weekend 1, shake hands with Barnaby and stay fourteen hours. Prudence is on −2 at the Inn, and there's no button. TICKET.md's words would give one, and SPEC.md's wouldn't.
- **Looking at the chart gives up the offer.** After step 1 above, press "See how the lives crossed", which has the focus. The chart has no way back to the offer, short of a reload, though it has one for a player who took it.
- **A tab that's still on the previous build erases a weekend in which the luck was left.** With fd9f980 open on day 5, take the offer in weekend 1 in a new tab. The old tab says that the save couldn't be read. Stay an hour there, and weekend 1 loses its moves and its best score in both tabs. The text is kept as `weekends.unread`, but the page can't restore it. README.md doesn't mention this.
- **A damaged day number can cost a day its progress.** README.md accepts this. With day 2 saved at 10 am with a best score, and day 1 at 1 pm, change the save's `[1,` to `[2,`. Day 2 opens at 1 pm, and loses its moves and its best. Change `[2,` to a day that isn't saved, such as `[7,`, and day 2's play moves to day 7 with no notice and no `diary.unread`.
- **A best score can be lost while the notice says that all is safe.** Change a day's `"best"` to `"bxst"`. The notice says "the days that could be read are safe" and names no day. The next move saves that day without its best score.

### What was tried, and held

- 74 random weekends, at a desktop's width and a phone's, including one that runs past day 999,999. After each move, the page was compared with a separate model of the rules: who was lucky, joy, nerve, shelter, the ventures and hands on offer, and where former holders went. So were the bedtime offers, of which 72 were taken, and each weekend's score, handshakes and hours of luck. The model took the dice and errands from the page.
- Double clicks and taps on hands, on "See how the lives crossed" and on "On to Saturday", repeated Enter at bedtime, and Back while the question on starting over was open.
- Odd addresses, and saves that were empty, cut short, misnumbered, or put back while the page was open. Full storage, with and without damage, and then with room again.
- A save of 3,000 weekends, sound and damaged. It opened in under a second, and a move took under a third of one.
