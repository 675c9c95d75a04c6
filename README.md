# The Odd Bed Out

A web app with which a touring cast shares its hotel costs. A private room costs extra, and being left without a roommate doesn't.

The company manager adds each city with its room price. Performers choose to share or to pay for privacy, until the manager locks that city. The app then suggests the rooms, with the lucky one for whoever has had it least. The manager drags people to where they really slept, gives their own dates to any who joined late or left early, and bills the cast. Each guest pays for their own nights, and any empty bed is spread across all the sharers. Each performer has a running bill, against which the manager records payments. NOTES.md has the rules.

## Hand-overs and the lucky room
A hand-over is a room of three or more sharers, with never more than two on one night. "Suggest again" leaves it as it is, unless a sharer would be left alone who has had more turns than one of its guests. It then finds the hand-over guest with the fewest turns. In a tie it prefers one who stays throughout, and then goes by the line.
- If that guest stays throughout, the two swap places, each with their own dates. The rest of the hand-over is untouched.
- Otherwise, that one room is dealt out like any other.

With equal turns, or nobody left alone, every hand-over stays as it is. A city's screen names whoever the first offer leaves alone, so "Suggest again" may pick someone else.

## Limits
- An only sharer pays for the whole room, since the charges have to cover the hotel's bill.
- Nobody changes room within a city, and each guest has one check-in and one check-out there.
- Apart from hand-overs, "Suggest again" ignores dates. It pairs everyone else as if they stayed throughout, so it may part two who take turns in a room, or leave someone alone whose stay is too short to be a turn. The preview shows what that costs before anything is saved.
- "Had it least" counts turns, which are cities where over half the nights were lucky. All lucky nights break a tie.
- A choice stands when the price is corrected.
- A city has one room price, so if that changes partway through, enter the city twice. A city that's entered twice needs its choices made again, or people get their usual choice in the second part. Each part can also count as a lucky turn.
- A leaver who has a saved room is billed with no warning. If they didn't sleep there, take them out of it before you bill the city.
- While a city is reopened, those who have paid for it show as in credit. Bill it again before you refund anyone.
- Enabling an account doesn't put that person back on tour. They're offered no room until you switch on "On tour" for them in People.
- Someone invited after the lock isn't offered a room there. If a manager gives them a bed, they pay as a sharer.
- Withdrawing an invitation can't be undone. That person can't be given a new bed, and their bill and lucky turns don't pass to a new invitation.
- A refused name can hint that a withdrawn invitation has a payment, though not how much.

## Starting it
It's written in Stet, and its tests and `stet run --watch` need Node 22.15 or later.

    ADMIN_EMAIL=you@example.com ADMIN_PASSWORD=a-long-password stet run --watch

Open http://127.0.0.1:8081, sign in with those, and invite the cast from People. `stet run` prints each invitation's link in place of mailing it. The server also starts with no settings, but then has nobody who can sign in. Admins give out roles, and can demote or disable each other.

    stet test       # runs the tests, and with --scripts tries the built server too
    stet prove      # proves the claims
    stet accept     # records the stored types, after they change
    stet release    # writes a release of the server, with the page in it, to out/

## What's proved
The proofs cover what the server saves and replies, and the sums in share/. The page is only tested. The proofs know people by their accounts, so it's also only tested that the right name goes with each bill, room and turn. They take Stet's store and sign-in on trust, and say nothing of a call that panics, which gets an error and saves nothing.

**What a city costs each person** (share/split.stet, src/proofs/bills.stet):
- A guest is charged for just the nights between their own check-in and check-out. Someone with no bed pays nothing.
- All sharers' nights in a city cost the same, to within a cent, and no sharer is charged more for a night than one who spent fewer nights alone.
- A guest whose locked choice is privacy pays the room's whole price for each of their nights, and no night costs more.
- A city's lines on all the bills add up to just what its rooms cost on the nights when someone is in them.

Three things are only tested: which nights a guest's dates stand for, who gets the odd cents among those who were equally alone, and that whole stays have the same bills and turns as before there were part stays.

**What a performer owes** (src/bills.stet, src/ledger.stet):
- Their bill has one line for each city in which they had a bed, with their own dates, nights and charge.
- Their balance is the sum of the billed cities, less their payments and plus their refunds, leaving out any that are void. It's the same on their own bill, on a manager's copy and in the books.
- The books list everyone who is on tour or has had a bed or a payment, once, and what they've been billed adds up to what the billed cities' rooms cost. That rests on all of those people having names. It's proved below for those with a bed or a payment, and only tested for the rest of the cast.
- A payment is saved as it was sent. It's only tested that the Void button picks the payment that it's beside.

**The lucky room** (src/luck.stet, src/suggestion.stet, src/rooming.stet):
- A city is counted as someone's turn just if they were a sharer who was alone for more than half of its nights, and some two people shared a room there.
- If a city has an odd number of sharers, the one who is picked for its lucky room has had no more turns in other cities than any of the rest. With an even number, nobody is picked.
- The rooms that a manager is first offered give a room of their own to just that sharer and those who asked for privacy.
- That offer has one bed for each person who asked for one, was on tour at the lock and is now. It has nobody else, and it's a good list (see "Saving rooms").
- Nobody who is off tour is in a city's list of choices, or picked for its lucky room.
- The line has just those who are on tour, with the right number of turns, and the fewest first.

These rules about suggested rooms ignore dates, so a sharer whose roommate leaves early may still get a turn ahead of someone who has had fewer. Counting lucky nights, breaking ties, who is paired with whom, and which room number they get are only tested. So is how an open board follows people who leave the tour or come back.

**"Suggest again"** (src/rooming.stet, src/suggest_again.stet, src/hand_overs.stet). The page sends its whole board, and these are proved of the board that the server sends back:
- No sharer has a room of their own while another sharer in any of its rooms, hand-overs included, has had fewer turns in other cities.
- A room is a hand-over just if it lists three or more people, none of whom asked for privacy, and has no more than two on any of the city's nights. It keeps its place, its number and its guests in their order, apart from the room of at most one guest. That guest has had no more turns than anyone in a hand-over, and fewer than each of the sharers outside one, who are odd in number.
- No room has more than two people on one night, and nobody who asked for privacy has a roommate.
- If nobody was on the board twice, everyone who was in a hand-over has exactly one bed, and so does everyone else in a room who may have one. Nobody else gets one. On an empty board, it's those in the first offer who may have one.

Here too, a room of their own is one that lists nobody else, whatever the dates. It's only tested that a tie among a hand-over's guests is broken as above, that its room then has the swap or is dealt out, and that no more sharers are left alone than have to be. So is the button: that it shows the reply, asks again if the board changes while it waits, and leaves everyone's dates alone.

**Saving rooms** (share/plan.stet, src/rooming.stet):
- A list is good if nobody is in it twice, no two rooms share a number, anyone who asked for privacy is the only one in their room, each guest's dates are within the city's and at least a night apart, and no room has more than two people on one night. Which night a refusal names is only tested.
- A list is saved just if it's good, its people may have a bed there, the city is locked but not billed, and its saved rooms are still the ones that the manager began from.
- Someone may have a bed if they already have a saved one in that city. Anyone else has to be on tour now or have been at the lock, and their invitation mustn't have been withdrawn.
- The saved rooms are the ones that the page sent, in order and with each guest's dates, less any empty ones and any spaces around a number.
- Each of a guest's dates is saved as either their own or the city's. Correcting a city changes none of that, so correcting it back restores every date and charge. It leaves everyone at least a night, and none outside the stay (src/cities.stet). It's only tested that a correction which fits everyone's dates is accepted, whom a refusal names, and that the board takes a date for the city's just if the two match when it's set.

**For every mutation,** including any that's added later (src/rules.stet):
- A city is locked with the choices that people had made, whether or not they're on tour. After that, its choices never change and it's never unlocked, though it can be deleted if it has never been billed.
- Nobody can set someone else's choice or roommate request, or change their name.
- Nobody takes a name that someone else has in the books, except that a new account may start as Admin, as one from the server's settings does. Telling whether two names are the same is only tested, and names that merely look alike can get through. It's also only tested that a free name is accepted, that a name held outside the books is refused, and that a withdrawn person can't come back into the books beside a namesake.
- Only a manager can change the cast, a city or a payment.
- Rooms are only saved in a city that's already locked, and a city is only billed once it has rooms.
- A billed city keeps its price, nights, rooms and guests' dates until it's reopened, and a city that has ever been billed is never deleted.
- A change to a city's price or dates leaves its rooms, and its guests' own dates, as they were.
- Each change to a city, short of deleting it, is added to its history under the id of whoever made it, and earlier lines stay as they were.
- A payment or a request is saved under its owner's id. A new payment takes their next number, names who recorded it, and isn't void.
- A payment can be voided, but not edited or erased.
- Everyone who has a bed or a payment has a name, and a name is never removed.

These are about changes, and are checked again as each one is saved. Only the last is also checked on the rows that a new release starts with. It's only tested that a correction to a city or a usual choice is saved as it was entered, and that a line of history describes the right change.

A server that refused everything would keep all of those rules. So it's also proved that a valid call is accepted when it makes a choice, voids a payment, or adds, locks, bills, reopens or deletes a city. A valid payment is accepted too, unless it's for a withdrawn invitation whose name has gone to someone else. Telling whose name has gone is only tested.

**What's private** (src/privacy.stet): someone else's payments and roommate request make no difference to the reply or the refusal of any query that a performer can call on the saved data. A new query has to be added to that file's list. The proof leaves out timing and mutations. The rooms that a manager saves can hint at who asked for whom, and a refused name at whether a withdrawn invitation has a payment.

## What's checked or tested
Two rules are checked at run time, whichever mutation is saving. A city can't hold rooms that have someone twice, a crowded night or dates that don't fit its own, or that charge for privacy against their choice, which the proofs about bills rest on. And only a manager can give a newcomer their name. The compiler checks that an export can only look inside a payment or a roommate request through two functions in src/access.stet, one for its owner and one for managers, and that no change skips its proof.

The rest is only tested, including accounts, invitations, roles, which cities share a night, who someone's roommates are, who may call a manager's queries, and the rest of the page, with its previews, estimates, totals and downloads.
- src/tour_model.tests plays generated tours, with part stays and crashes, on the server and on a plain model, and compares the choices, the line and every balance after each step.
- src/naming.tests plays generated renames, invitations and withdrawals against a plain list.
- src/overlaps.tests reads the warning about shared nights back from the page, for generated stays.
- share/split.tests compares generated whole stays with the way that they used to be split, and src/old_data.tests reads a city that was saved before there were part stays.
- src/state.tests breaks each rule on purpose, and checks that it's that rule which refuses.
- Scenes cover stale screens, races, lost replies and direct calls by the wrong person. They check through every route that the cast can't tell who has paid, whom anyone asked to room with, or anyone's email address.
- src/suggest_again_generated.tests asks for suggestions on generated boards, with part stays and earlier turns, and checks the rooms' numbers, the hand-overs and who is left alone. src/suggest_again.tests and src/suggest_again_hand_overs.tests press the button.
- src/quick_choices.tests makes generated picks over a bad connection, and src/board_slow_saves.tests tries each kind of change to the board during each kind of wait.
- src/board_phones.tests cancels a city with a cast of 60 in a phone's window, and measures the board's warnings there. src/corrections.tests mistypes a city's dates and corrects them back.
- test/long_tour.py plays 150 cities with a cast of 61 on the built server, then a year in which they all pass through one room, and then asks for a suggestion beside 20 hand-overs.

## Finding your way
- share/ has the sums and types that both sides use. Start with split.stet.
- src/ is the server. state.stet has the data, rules.stet its rules, and access.stet who may see what.
- share/proofs/ and src/proofs/ have the longer proofs, and proofs/ has what the prover saves.
- site/ is the page, which starts in site/src/app.stet.

The page uses Stet's look, tables, sortable board, dialogs, menus, toasts and tooltips. The line for the lucky room, the payments and a city's history are plain lists and not extra/data_table, since each has one order that means something. The pickers for a roommate and for the guest of a part stay are plain selects and not comboboxes, since a cast is short enough to scroll through.

## Putting it online
Stet's pages are experimental, and `stet doc KNOWN.pages` lists their known bugs.

Take a backup before you upgrade a server. Its data opens as it is, but going back may need the backup. A release from before part stays can't read the new data, and one from before a guest's own date could match the city's can't read a city where one does.

For a hosting service, run `stet release --verify --target x86_64-linux-gnu` and then `stet deploy docker`, which adds a Dockerfile and out/backup. Ship everything in out/, and give it these settings. `stet doc DEPLOY BACKUPS` has the rest.
- HOST=0.0.0.0 serves other machines, and PORT is 8080 by default. HOSTS lists the names that people call it by, separated by commas, such as notes.example.com or a router's nas.lan or nas.fritz.box. The server refuses any other, apart from an address or a local name such as localhost.
- STET_BEHIND_PROXY=https says that a proxy in front of it handles TLS. With no proxy, as on a local network, set it to `none`. Passwords and cookies then travel unencrypted.
- DATA is the folder that it saves in, which has to be on a disk that lasts. After the first start, set DATA_THERE=1, so that it won't start empty if that disk is missing. Back it up with `out/backup --from FOLDER --to NEW_FOLDER`, and never with cp.
- ADMIN_EMAIL and ADMIN_PASSWORD add an admin. Use an address that's yours, since its mail can reset the password. If no admin can sign in, a new address adds another.
- SMTP is the mail relay's HOST:PORT, and SMTP_LOGIN is user:password@HOST if it needs a login. MAIL_FROM is the sender's address, and SITE_URL is where a mail's links lead. Nobody can be invited without mail, so with no relay, set SMTP=log and pass on the links that it prints.
