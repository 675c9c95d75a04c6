# Reviews

## 9 January 2027, at 73a2e7a
I found one bug, which needs a slow connection. I found no wrong sum, and no way to see or change what's someone else's.

In the cases below, Ann, Bo, Cy, Di and Ed joined in that order, and all share. Tulsa is locked, and is 4 nights from 1 February 2027 at $100.00 a room.

### Bug: changes to the board are lost without a word if a save is still on its way
- **Input:** open Tulsa's board, which offers Ann alone, Bo with Cy, and Di with Ed. Press "Save rooms" on a slow or dropped connection. While it waits, give Bo a check-out of 3 February, and drag Ann to "Not at the hotel". The board takes both, and its preview shows $800.00. Then let the save arrive. In a scene, call `tab.set_network` before the press, with `:late_request(5s)`, `:late_reply(5s)` or `:offline`.
- **Right answer:** a change that the board has taken is kept, or the manager is told that it wasn't. NOTES.md says that "a manager is asked before they leave a changed board".
- **What it did:** it went to Tulsa's screen with no question or notice, and both changes were gone. That screen shows the earlier list. Billing it charges all five $240.00, where the last board that the manager saw gives Ann $0.00 and Bo $114.30.

### For the owner to decide
I saw each of these. They follow the rules as written, or could be meant, but could hurt someone.
1. **Undoing a mistyped correction doesn't bring a part stay back.** Save Ann with Bo, who checks out on 3 February, and Cy with Di. Change Tulsa to 2 nights, and then back to 4. Bo now stays throughout, and is billed $200.00 in place of $114.30. Nothing warns of it, and the history doesn't have his old date.
2. **A hand-over that isn't saved can lose its steady guest.** On the first offer, give Bo a check-out of 3 February, and put Ed in with Bo and Cy from that day. If Cy is then taken off tour, the open board takes him out with no warning, so he isn't charged, and "Suggest again" parts Bo and Ed. NOTES.md allows that, but the ticket says that someone in a hand-over, "saved or not", stays if they leave the tour. Bo or Ed would have stayed.
3. **Someone who joins after the lock is easily left off the bill.** They aren't counted or offered a room, and the board doesn't warn that they have no bed. If they've left again before the rooms are entered, as a short replacement may, they aren't on the board at all until they're put back on tour. With a bed they pay as a sharer, even if they're alone and their usual choice is privacy.
4. **"Use theirs" doesn't show a cancellation.** If another manager saves a reopened Tulsa with nobody in a room, that button fills the board with a new offer for all five. "Save rooms" then brings the canceled city back.
5. **Two names can look the same.** "Mary Ann" is accepted beside the same name with two spaces in the middle, and All bills shows them alike, so a payment could go to the wrong one. "Ann" with an invisible character, or with a Cyrillic А, is accepted beside Ann too.
6. **"Suggest again" can give a lucky turn out of order.** Say that only Ann has had a turn. It leaves her alone if everyone else is in a hand-over (the first open question in NOTES.md). It also pairs her with Bo when he stays just one night, which gives her another turn. The board warns of both.
7. **Withdrawing an invitation can't be undone, and isn't confirmed.** If that guest is then dragged out of a saved room by mistake and the list is saved, they can never be put back, so their share can't be billed to them. While they have a bed anywhere, they can't be invited at a corrected address under the same name.
8. **Two of README.md's limits still cost money.** A performer who chose privacy at $100.00 is held to it when the price is corrected to $400.00. An only sharer pays for the whole room, and so do two sharers whose stays don't overlap, who get no warning.

### What I tried
- **The built server against a model of my own:** 1,500 generated cities, with 9,000 rooming lists, 3,000 corrections of dates and five kills. Prices ran from $0.01 to $9,999.99, and stays up to 365 nights. Every refusal, total and place in the line agreed.
- **Other callers:** a stranger, a performer and a manager on calls above their rank, and 100 races each of a lock against a choice, two saves, two payments and two renames. Just one side won each race.
- **"Suggest again" in Chromium:** 150 generated boards, with 113 hand-overs, and with leavers, privacy and requests. Every bed, date and hand-over was kept, and each preview matched what was saved.
- **The page:** lost and repeated replies, a restart, an ended session, a city billed or deleted under an open board, Back between two boards, odd prices, dates and names, both downloads, and a phone's width.
- **Size:** 121 people in 300 cities of hand-overs, 30 of them a year long. None of the five main screens took over half a second, and the books were the same after a kill.

## 9 January 2027, again, at cc0dd7b
This looked where the review above didn't, and uses the same cast and Tulsa. I found two more bugs, both on the page. The code hasn't changed since that review, so its bug and its cases still stand.

### Bug: on a slow connection, a performer's last choice is dropped and the one before it is saved
- **Input:** Tulsa is still open. With 2 seconds of delay on her connection, Ann taps Share, then Private, then Share again, 0.6 seconds apart. It's the same if she's offline, taps 3 seconds apart, and then gets her signal back. The manager later locks Tulsa, saves the offered rooms and bills it.
- **Right answer:** Share, which is what she chose last before the lock, and so $240.00 each. Failing that, she should be told that her tap wasn't taken. Her ticket says "You can change it until the lock".
- **What it did:** just after her last tap, the page showed Share as selected, though dimmed. It then turned to Private by itself, with no notice. Ann was billed $400.00 and the others $200.00, and nobody can undo that after the lock. Private, Share, Private likewise saves Share, and "Your usual choice" drops a tap in the same way.

### Bug: on a phone, a warning covers the whole board, so a large cast's city can't be canceled
- **Input:** a cast of 60, with names such as "Eleanor Castillo", in a window of 390 by 664. Bill Tulsa and reopen it. Then cancel it as the app says to, by moving everyone to "Not at the hotel".
- **Right answer:** the rooms stay within reach until the last guest is out. NOTES.md gives no other way to cancel a city that has been billed.
- **What it did:** "… asked for a bed, but won't have one" names everyone who is out, and stays on top of the board as it grows. With 30 out, it and the buttons take 405 of the 664 pixels. My taps got stuck at 47. With 48 out, no part of any room shows at any scroll position, even on a board that's just been opened. With the phone on its side, I got stuck at 31. All 60 moves worked at 390 by 844, and at 1280 by 650.

### For the owner to decide
I saw each of these. They follow the rules as written, or could be meant, but could hurt someone.
1. **Entering a city twice for a price change loses its locked choices.** Ann chooses privacy, and Tulsa is locked. Shorten it to 2 nights, add the other 2 at $120.00 as NOTES.md says to, and lock that. Ann now gets her usual choice there, which is sharing. She keeps her own room, but pays $144.00 for it in place of $240.00, and uses up a lucky turn. The other four each pay $24.00 more. The only hint is "5 who didn't answer" in the question before the lock.
2. **Someone who has left is billed with no warning.** Save Tulsa's rooms ahead of time, and then take Bo off tour. Tulsa's screen still shows him at $60.00 a night, and the question before billing counts 5 people. Neither says that he has left. The board does, but there's no need to open it again.
3. **Disabling an account and enabling it again leaves that person off tour.** Di had asked for privacy. After that and the lock, she isn't offered a room, isn't on the board, and isn't warned of. Nothing asks before an account is disabled.
4. **All bills doesn't say that a city is reopened.** If Bo has paid in full and a city is then reopened for a correction, he shows as in credit by that city's charge, which invites a refund. Only his own bill has "Not billed yet".
5. **"Cancel" throws away a changed board without asking,** and it's next to "Save rooms". A test says that's meant, but NOTES.md says that a manager is asked before they leave a changed board, with no exception.
6. **The "Part stay" dialog forgets its dates when the guest is changed.** Type a check-out, then pick Bo, and press "Set dates". The field has gone back to the city's date, so the dialog closes with nothing set and no notice.
7. **Nobody can take over a private room.** If Ann had privacy in 101 until 3 February, and Bo has 101 from that day, it's refused both as one room and as two with that number. So the hotel's download can't have the right room for both.
8. **The roommate picker can save the wrong person from the keyboard.** With 0.3 seconds of delay, three quick presses of Down from "Anyone" save Bo, where with no delay they save Di. The picker does end up showing Bo.

### What I tried
- **Upgrades:** six generated tours of 25 cities, with leavers, payments and refunds, saved by the built servers of 1762ad8 and ee0472c and opened by today's. Every bill and place in the line was the same, and still was after each billed city was reopened, saved and billed again. An old server refused the upgraded data, and didn't harm it.
- **Accounts and mail:** invitations that had expired, were disabled or outranked the caller, odd addresses, 120 invitations in a row, a restart with the relay down, and ADMIN_EMAIL set to a performer or a disabled admin. Also a second server on the same data, a demotion under an open screen, and Back after signing out.
- **The board in Chromium:** typed room numbers through a reload, Back and Cancel, someone leaving during a drag, and typing with 60 part stays on a slowed processor, which took under 0.1 seconds a key.
- **Other screens:** seven languages and time zones, 13 ways of writing an amount in three of them, nine tabs at once, five hours offline, a payment during a two-minute outage, and rooms changed under the question before billing.
- **Not tried:** a backup and its restore, a real phone, or any browser but Chromium.
