# The Odd Bed Out

This is a web app with which a touring cast shares its hotel costs. A private room costs extra, and being left without a roommate doesn't.

The company manager adds each city with its room price, and each performer chooses to share or to pay for privacy. The manager then locks the choices, enters who slept where and on which nights, and bills the cast. When the sharers are an odd number, one of them gets a room alone, and all the sharers split the cost of its empty bed. That's the lucky room, and the app suggests it for whoever has had it least. Each performer has a running bill, against which the manager records payments.

## Billing your first city
You need Stet, and two browser windows. Start the server from this folder:

    ADMIN_EMAIL=you@example.com ADMIN_PASSWORD=a-long-password stet run

It keeps its data in data/, and prints each mail instead of sending it.

1. Open http://127.0.0.1:8080, and sign in with that address and password. You're the manager, and you aren't in the cast.
2. Go to **People**, press **Invite someone**, and invite Ann at ann@example.com. Do the same for Bo, Cy and Di, in that order. They're on tour at once, and they share unless they say otherwise.
3. Go to **Tour**, and press **Add a city**. Enter Tulsa, a check-in of 1 February 2027, 4 nights and a price of 120, and press **Add to the tour**.
4. Find the mail to di@example.com in the server's output, and open its link in a private window. Choose a password, sign in as Di, and press **Private** on Tulsa's ticket.
5. Back in your own window, open Tulsa, press **Lock choices**, and confirm.
6. Press **Assign rooms**. The board that opens gives Ann the lucky room, puts Bo with Cy, and gives Di a private room. You could drag people to other rooms here, or give a guest their own dates with **Part stay**. Leave it as it is, and press **Save rooms**.
7. Press **Bill the cast**, confirm, and go to **All bills**.

Tulsa has now cost each of them this much:

| Guest | Room | Per night | Billed |
|-|-|-|-|
| Ann | Lucky room | $80.00 | $320.00 |
| Bo | Shared | $80.00 | $320.00 |
| Cy | Shared | $80.00 | $320.00 |
| Di | Private | $120.00 | $480.00 |

The three sharers split the cost of two rooms, so Ann pays no more than the others. Di pays for a whole room, and sees that under **My bill**. The bills add up to the hotel's $1,440.00, and the next lucky room will be suggested for Bo.

## Hand-overs and the lucky room
A sharer has had a turn in the lucky room if they were alone for over half of a city's nights, and some two people shared a room there. "Had it least" counts turns, and lucky nights break a tie. The board's **Suggest again** button deals its guests out afresh, but takes care over hand-overs.

A hand-over is a room of three or more sharers, with never more than two on one night, as when a replacement takes over a bed. "Suggest again" leaves it as it is, unless a sharer would be left alone who has had more turns than one of its guests. It then finds the hand-over guest with the fewest turns. In a tie it prefers one who stays throughout, and then goes by the line for the lucky room.
- If that guest stays throughout, the two swap places, each with their own dates. The rest of the hand-over is untouched.
- Otherwise, that one room is dealt out like any other.

With equal turns, or nobody left alone, every hand-over stays as it is. A city's screen names whoever the first offer leaves alone, so "Suggest again" may pick someone else.

## Limits
These can cost someone money:
- A city has one room price, so if that changes partway through, enter the city twice. A city that's entered twice needs its choices made again, or people get their usual choice in the second part. Each part can also count as a lucky turn.
- A choice stands when the price is corrected.
- A leaver who has a saved room is billed with no warning. If they didn't sleep there, take them out of it before you bill the city.
- While a city is reopened, those who have paid for it show as in credit. Bill it again before you refund anyone.
- Withdrawing an invitation can't be undone. That person can't be given a new bed, and their bill and lucky turns don't pass to a new invitation.
- Enabling an account doesn't put that person back on tour. They're offered no room until you switch on "On tour" for them in People.
- Someone who is invited after the lock isn't offered a room there. If a manager gives them a bed, they pay as a sharer.
- An only sharer pays for the whole room, since the charges have to cover the hotel's bill.
- Apart from hand-overs, "Suggest again" ignores dates. It pairs everyone else as if they stayed throughout, so it may part two who take turns in a room, give a turn to someone whose roommate leaves early, or leave someone alone whose stay is too short to be a turn. The preview shows what that costs before anything is saved.

There are three others:
- Nobody changes room within a city, and each guest has one check-in and one check-out there.
- Two people can't take the same name, but names that merely look alike can get through.
- A refused name can hint that a withdrawn invitation has a payment, though not how much, and the saved rooms can hint at who asked for whom.

## What's proved and what's only tested
These are proved of the server, for every input:
- **Charges add up and are fair.** All sharers' nights in a city cost the same, to within a cent. A private guest pays the whole price for each of their nights, and a city's charges add up to just what its occupied rooms cost. Which nights a guest's dates stand for, and who gets an odd cent among equals, are only tested.
- **A balance is right.** It's the sum of that person's billed cities, less their payments and plus their refunds, leaving out any that are void.
- **The lucky room goes by turns.** No suggestion lists a sharer alone in a room while another sharer in its rooms has had fewer turns in other cities. Breaking ties, and who is paired with whom, are only tested.
- **"Suggest again" keeps hand-overs,** apart from the room of at most one guest who is due a turn. It crowds no room, and gives no roommate to someone who asked for privacy. Whether that guest is swapped or their room is dealt out is only tested.
- **Rooms are saved as they were sent,** less any empty ones and any spaces around a number. They're never saved with someone listed twice, more than two in a room on one night, or dates outside the city's.
- **Records last.** Choices never change after the lock, a billed city's price and rooms don't change until it's reopened, and a payment can be voided but not edited or erased.
- **People keep to their roles.** Only a manager changes the cast, a city or a payment, and nobody makes someone else's choice.
- **Payments and roommate requests are private.** Someone else's make no difference to the answer of any query on the saved data that a performer can call. That leaves out timing, and the answers to changes.

The proofs take Stet's store and sign-in on trust, and say nothing of a call that panics, which gets an error and saves nothing. Those about charges also rest on a check, made at every save, that the city's rooms are valid. The proofs know people by their accounts, so it's only tested that the right name goes with each bill.

The whole page is only tested, and so are accounts, invitations, giving out roles, and who may call a manager's queries. The tests compare generated tours and boards with plain models, try crashes, races and bad connections, and play 150 cities with a cast of 61 on the built server.

## Changing it
NOTES.md has the app's rules, and AGENTS.md says how to work here and where each test goes. The server is in src/ and the page is in site/. The sums that both use are in share/, starting with split.stet. The tests and `stet run --watch` need Node 22.15 or later.

    stet run --watch   # serves it at http://127.0.0.1:8081, and takes each edit
    stet test          # runs the tests, and with --scripts tries the built server too
    stet prove         # proves the claims
    stet accept        # records the stored types, after they change
    stet release       # writes a release of the server, with the page in it, to out/

The page uses Stet's look, tables, sortable board, dialogs, menus, toasts and tooltips. The line for the lucky room, the payments and a city's history are plain lists and not extra/data_table, since each has one order that means something. The pickers for a roommate and for the guest of a part stay are plain selects and not comboboxes, since a cast is short enough to scroll through.

## Putting it online
Stet's pages are experimental, and `stet doc KNOWN.pages` lists their known bugs.

Take a backup before you upgrade a server. Its data opens as it is, but going back may need the backup. A release from before part stays can't read the new data, and one from before a guest's own date could match the city's can't read a city where one does.

For a hosting service, run `stet release --verify --target x86_64-linux-gnu` and then `stet deploy docker`, which adds a Dockerfile and out/backup. Ship everything in out/, and give it these settings. `stet doc DEPLOY BACKUPS` has the rest.
- HOST=0.0.0.0 serves other machines, and PORT is 8080 by default. HOSTS lists the names that people call it by, separated by commas, such as notes.example.com or a router's nas.lan or nas.fritz.box. The server refuses any other, apart from an address or a local name such as localhost.
- STET_BEHIND_PROXY=https says that a proxy in front of it handles TLS. With no proxy, as on a local network, set it to `none`. Passwords and cookies then travel unencrypted.
- DATA is the folder that it saves in, which has to be on a disk that lasts. After the first start, set DATA_THERE=1, so that it won't start empty if that disk is missing. Back it up with `out/backup --from FOLDER --to NEW_FOLDER`, and never with cp.
- ADMIN_EMAIL and ADMIN_PASSWORD add an admin, without whom nobody can sign in. Admins give out roles, and can demote or disable each other. Use an address that's yours, since its mail can reset the password. If no admin can sign in, a new address adds another.
- SMTP is the mail relay's HOST:PORT, and SMTP_LOGIN is user:password@HOST if it needs a login. MAIL_FROM is the sender's address, and SITE_URL is where a mail's links lead. Nobody can be invited without mail, so with no relay, set SMTP=log and pass on the links that it prints.
