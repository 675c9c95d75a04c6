# Reviews

## 9 January 2027, at 73a2e7a
I found one bug, which needs a slow connection. I found no wrong sum, and no way to see or change what's someone else's.

In the cases below, Ann, Bo, Cy, Di and Ed joined in that order, and all share. Tulsa is locked, and is 4 nights from 1 February 2027 at $100.00 a room.

### Bug: changes to the board are lost without a word if a save is still on its way
- **Input:** open Tulsa's board, which offers Ann alone, Bo with Cy, and Di with Ed. Press "Save rooms" on a slow or dropped connection. While it waits, give Bo a check-out of 3 February, and drag Ann to "Not at the hotel". The board takes both, and its preview shows $800.00. Then let the save arrive. In a scene, call `tab.set_network` before the press, with `:late_request(5s)`, `:late_reply(5s)` or `:offline`.
- **Right answer:** a change that the board has taken is kept, or the manager is told that it wasn't. NOTES.md says that "a manager is asked before they leave a changed board".
- **What it did:** it went to Tulsa's screen with no question or notice, and both changes were gone. That screen shows the earlier list. Billing it charges all five $240.00, where the last board that the manager saw gives Ann $0.00 and Bo $114.30.

### For the owner to decide
I saw each of these. They follow the rules as written, or could be meant, but could hurt someone.
1. **Undoing a mistyped correction doesn't bring a part stay back.** Save Ann with Bo, who checks out on 3 February, and Cy with Di. Change Tulsa to 2 nights, and then back to 4. Bo now stays throughout, and is billed $200.00 in place of $114.30. Nothing warns of it, and the history doesn't have his old date.
2. **A hand-over that isn't saved can lose its steady guest.** On the first offer, give Bo a check-out of 3 February, and put Ed in with Bo and Cy from that day. If Cy is then taken off tour, the open board takes him out with no warning, so he isn't charged, and "Suggest again" parts Bo and Ed. NOTES.md allows that, but the ticket says that someone in a hand-over, "saved or not", stays if they leave the tour. Bo or Ed would have stayed.
3. **Someone who joins after the lock is easily left off the bill.** They aren't counted or offered a room, and the board doesn't warn that they have no bed. If they've left again before the rooms are entered, as a short replacement may, they aren't on the board at all until they're put back on tour. With a bed they pay as a sharer, even if they're alone and their usual choice is privacy.
4. **"Use theirs" doesn't show a cancellation.** If another manager saves a reopened Tulsa with nobody in a room, that button fills the board with a new offer for all five. "Save rooms" then brings the canceled city back.
5. **Two names can look the same.** "Mary Ann" is accepted beside the same name with two spaces in the middle, and All bills shows them alike, so a payment could go to the wrong one. "Ann" with an invisible character, or with a Cyrillic А, is accepted beside Ann too.
6. **"Suggest again" can give a lucky turn out of order.** Say that only Ann has had a turn. It leaves her alone if everyone else is in a hand-over (the first open question in NOTES.md). It also pairs her with Bo when he stays just one night, which gives her another turn. The board warns of both.
7. **Withdrawing an invitation can't be undone, and isn't confirmed.** If that guest is then dragged out of a saved room by mistake and the list is saved, they can never be put back, so their share can't be billed to them. While they have a bed anywhere, they can't be invited at a corrected address under the same name.
8. **Two of README.md's limits still cost money.** A performer who chose privacy at $100.00 is held to it when the price is corrected to $400.00. An only sharer pays for the whole room, and so do two sharers whose stays don't overlap, who get no warning.

### What I tried
- **The built server against a model of my own:** 1,500 generated cities, with 9,000 rooming lists, 3,000 corrections of dates and five kills. Prices ran from $0.01 to $9,999.99, and stays up to 365 nights. Every refusal, total and place in the line agreed.
- **Other callers:** a stranger, a performer and a manager on calls above their rank, and 100 races each of a lock against a choice, two saves, two payments and two renames. Just one side won each race.
- **"Suggest again" in Chromium:** 150 generated boards, with 113 hand-overs, and with leavers, privacy and requests. Every bed, date and hand-over was kept, and each preview matched what was saved.
- **The page:** lost and repeated replies, a restart, an ended session, a city billed or deleted under an open board, Back between two boards, odd prices, dates and names, both downloads, and a phone's width.
- **Size:** 121 people in 300 cities of hand-overs, 30 of them a year long. None of the five main screens took over half a second, and the books were the same after a kill.
