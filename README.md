# The Odd Bed Out

A web app with which a touring cast shares its hotel costs. A private room costs extra, and being left without a roommate doesn't.

The company manager adds each city with its room price. Performers choose to share or to pay for privacy, until the manager locks that city. The app then suggests the rooms, with the lucky one for whoever has had it least. The manager drags people to where they really slept and bills the cast, and any empty bed is spread across all the sharers. Each performer has a running bill, against which the manager records payments. NOTES.md has the rules and the open questions.

## Starting it
It's written in Stet, and its tests and `stet run --watch` need Node 22.15 or later.

    ADMIN_EMAIL=you@example.com ADMIN_PASSWORD=a-long-password stet run --watch

Open http://127.0.0.1:8081, sign in with those, and invite the cast from People. `stet run` prints each invitation's link in place of mailing it. The server also starts with no settings, but then has nobody who can sign in. Admins give out roles, and can demote or disable each other.

    stet test       # runs the tests, and with --scripts tries the built server too
    stet prove      # proves the claims
    stet accept     # records the stored types, after they change
    stet release    # writes a release of the server, with the page in it, to out/

## What's proved
**For every price and rooming list** (share/split.stet):
- All of a city's sharers are charged the same for a night, to within a cent, and one who is alone is never charged more than one who has a roommate.
- A private room is charged at its whole price, and nobody is charged more.
- A night's charges add up to just what the rooms cost, and there's one for each bed that's slept in.

Multiplying those by the nights, and adding them into a running bill, is only tested.

**For every mutation** (src/rules.stet):
- A city is locked with the choices that people had made. After that, its choices never change and it's never unlocked, though it can be deleted while it isn't billed.
- Nobody can set someone else's choice or roommate request.
- Only a manager can change the cast, a city or a payment.
- A billed city keeps its price, nights and rooms, and can't be deleted, until it's reopened.
- A payment can be voided, but not edited or erased.

**For the lucky room** (src/luck.stet): of an odd number of sharers, the one who is suggested has had it no more often than any other. Picking out those sharers and the cities to count, and breaking ties, are only tested.

## What's checked or tested
Every save of a city checks that nobody is in two rooms, and that a guest is charged for privacy just if they asked for it. The compiler checks that an export can only look inside a payment or a roommate request through two functions in src/access.stet, one for its owner and one for managers.

The rest is only tested, including all of the page. Scenes cover stale screens, races, lost replies, crashes and direct calls by the wrong person, and check that the cast can't tell who has paid or whom anyone asked to room with. test/long_tour.py plays 150 cities with a cast of 61 on the built server.

## Finding your way
- share/ has the sums and types that both sides use. Start with split.stet.
- src/ is the server. state.stet has the data, rules.stet its rules, and access.stet who may see what.
- site/ is the page, which starts in site/src/app.stet.

The page uses Stet's look, tables, sortable board, dialogs, menus, toasts and tooltips. The line for the lucky room, the payments and a city's history are plain lists and not extra/data_table, since each has one order that means something. The roommate picker is a plain select and not a combobox, since a cast is short enough to scroll through.

## Putting it online
Stet's pages are experimental, and `stet doc KNOWN.pages` lists their known bugs.

For a hosting service, run `stet release --verify --target x86_64-linux-gnu` and then `stet deploy docker`, which adds a Dockerfile and out/backup. Ship everything in out/, and give it these settings. `stet doc DEPLOY BACKUPS` has the rest.
- HOST=0.0.0.0 serves other machines, and PORT is 8080 by default. HOSTS lists the names that people call it by, separated by commas, such as notes.example.com or a router's nas.lan or nas.fritz.box. The server refuses any other, apart from an address or a local name such as localhost.
- STET_BEHIND_PROXY=https says that a proxy in front of it handles TLS. With no proxy, as on a local network, set it to `none`. Passwords and cookies then travel unencrypted.
- DATA is the folder that it saves in, which has to be on a disk that lasts. After the first start, set DATA_THERE=1, so that it won't start empty if that disk is missing. Back it up with `out/backup --from FOLDER --to NEW_FOLDER`, and never with cp.
- ADMIN_EMAIL and ADMIN_PASSWORD add an admin. Use an address that's yours, since its mail can reset the password. If no admin can sign in, a new address adds another.
- SMTP is the mail relay's HOST:PORT, and SMTP_LOGIN is user:password@HOST if it needs a login. MAIL_FROM is the sender's address, and SITE_URL is where a mail's links lead. Nobody can be invited without mail, so with no relay, set SMTP=log and pass on the links that it prints.
