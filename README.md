# Shim Stacks

A web app for a lens factory's parts room. An assembler orders a spacing and a tolerance for one lens, and the app reserves the stack of up to four shim rings that fits with the fewest rings. A keeper fills the orders, checks returned stacks in, and sees which thicknesses are running out. [NOTES.md](NOTES.md) has the rules and the open questions.

## Starting it
It's written in Stet, and its tests and `stet run --watch` need Node 22.15 or later.

    ADMIN_EMAIL=you@example.com ADMIN_PASSWORD=choose-a-password stet run --watch

Open http://127.0.0.1:8081 and sign in. List your thicknesses under Stock, and invite assemblers and keepers under People. With no mail settings, each invitation's link is printed in the log. The server also starts with no settings at all, but nobody can sign in until it has had an admin. Any admin can demote or disable another.

    stet test --scripts    # runs the tests, and then the scripts in test/ on the built server
    stet prove             # proves the claims
    stet accept            # records the saved types, after they change

## What's proved
These hold for every stock and every order. The proofs take Stet's store and its sign-in on trust.

- An order's stack has one to four rings, is within tolerance, and is made of rings that were free.
- No stack of free rings that fits has fewer rings, and none with as few is closer.
- An order is told that no stack fits only if none does.
- The reserved rings are exactly those of the waiting orders. So a stack is reserved whole or not at all.
- Each count is the sum of its history, and that history is never rewritten.
- What was ordered is never changed or deleted. An order never goes back to waiting, and never moves on from canceled or returned.
- Only a keeper changes what's on the shelf, fills an order, checks one in or touches someone else's.

Two rules are checked on every change, which is refused if it breaks one: a bin never has more rings reserved than on its shelf, and an order takes just its own rings and gives back all but the scrapped ones.

## What's only tested
- Which of two equally good stacks is chosen, and the nearest total that's offered when none fits. Both are compared with a model that tries every stack.
- That an assembler sees nobody else's orders. It's proved of the two functions that fetch orders for them. That each route uses those, for the right person, is tested.
- That what's allowed does succeed, and that an order, a delivery or a recount is for the numbers that were typed.
- Races, lost replies, crashes and restarts, in simulation. test/full_stock.py also gives the built server 200 thicknesses, the slowest search and a rush for the last rings.
- Which thicknesses are running out, accounts, and all that the page shows.

## Reading the code
- src/choosing.stet is the search for a stack, and its proof.
- src/bins.stet and src/orders.stet have the saved types. src/state.stet holds them, and has four parts: rules.stet, access.stet (who sees and does what), ordering.stet and shelf.stet.
- src/bench.stet, parts_room.stet, stock.stet, tickets.stet and order_list.stet export what the page calls.
- site/src/ is the page, which starts in app.stet. Both sides use share/.

The page uses Stet's look, data tables, dialogs, toasts, icons and relative times. It leaves extra/data_table out of the order queues, which are cards with buttons in a fixed order, and out of a bin's history, which is a log that's paged by a cursor. It leaves widgets/tabs out of the parts room, so that a keeper sees both queues at once.

## Putting it online
Stet's pages are experimental, and `stet doc KNOWN.pages` lists their known bugs.

For a hosting service, run `stet release --verify --target x86_64-linux-gnu` and then `stet deploy docker`, which adds a Dockerfile and out/backup. Ship everything in out/, and give it these settings. `stet doc DEPLOY BACKUPS` has the rest.
- HOST=0.0.0.0 serves other machines, and PORT is 8080 by default. HOSTS lists the names that people call it by, separated by commas, such as notes.example.com or a router's nas.lan or nas.fritz.box. The server refuses any other, apart from an address or a local name such as localhost.
- STET_BEHIND_PROXY=https says that a proxy in front of it handles TLS. With no proxy, as on a local network, set it to `none`. Passwords and cookies then travel unencrypted.
- DATA is the folder that it saves in, which has to be on a disk that lasts. After the first start, set DATA_THERE=1, so that it won't start empty if that disk is missing. Back it up with `out/backup --from FOLDER --to NEW_FOLDER`, and never with cp.
- ADMIN_EMAIL and ADMIN_PASSWORD add an admin. Use an address that's yours, since its mail can reset the password. If no admin can sign in, a new address adds another.
- SMTP is the mail relay's HOST:PORT, and SMTP_LOGIN is user:password@HOST if it needs a login. MAIL_FROM is the sender's address, and SITE_URL is where a mail's links lead.
