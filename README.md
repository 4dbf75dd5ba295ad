# Shim Stacks

Shim Stacks is a web app for the parts room of a camera lens factory. A *shim* is a thin metal ring that goes behind a lens's glass to correct its focus. A *stack* is one to four of those rings, whose thicknesses add up to the spacing that the lens needs.

A *keeper* lists the thicknesses in stock, in whole microns (µm). An *assembler* orders a spacing and a tolerance for one lens, and the app reserves the stack that fits with the fewest rings. The keeper fills the order, and sees which thicknesses are running out. If the focus is still off, the assembler can return the stack, or ask for a *rework*, which swaps only the rings that differ. [NOTES.md](NOTES.md) has the detailed rules.

## Your first order
The app is written in Stet. Start it from this folder, with an address and a password for its first admin, who can do all that a keeper and an assembler can.

    ADMIN_EMAIL=you@example.com ADMIN_PASSWORD=choose-a-password stet run

1. Open http://127.0.0.1:8080, and sign in with that address and password.
2. Open **Stock**. Type 300 under New thickness and 20 under Rings on the shelf, and press **Add to stock**. Do the same for the thicknesses 50 and 20.
3. Open **Bench**. Type L-4471 under Lens and 372 under Spacing, and leave Tolerance at 5. The form draws rings of 300, 50 and 20 µm, and says "370 µm" and "3 rings, 2 µm under".
4. Press **Reserve the stack**. The page says "Order 1 has 300 + 50 + 20 µm reserved."
5. Open **Parts room**, and press **Fill** on that order. The page says "Order 1 is filled, for Admin." Stock now has 19 rings of each thickness.

The app saves everything in the folder data/. To bring in assemblers and keepers, invite them under **People**. With no mail settings, `stet run` prints each invitation's link in its log.

## Limits
- Fill doesn't ask first, and can't be undone. If the queue moves just before a press, Fill can land on the next order. That stack then has to be returned, checked in and ordered again.
- Only people who are invited can join, since anyone with an account can reserve any number of rings. Two of them may share a name. Any admin can demote or disable another.
- The app knows thicknesses, and not batches. Once a removed thickness is listed again, its rings check in like any others, even those of a bad batch.
- A lens's name needs a letter or a digit and no control character, by Unicode's categories L, Nd and Cc. That still lets through the Hangul fillers, such as U+3164, which are letters that show as nothing, and letters that look alike or that a device has no font for. Beside a letter or digit, it also lets through invisible characters, line separators, heaps of accents, and marks such as U+202E that reverse the text.
- Changing only Lens or a damaged tick keeps a tolerance from Allow, since that may just be a correction. So another lens that's typed over the first, with the same spacing, gets it too.
- An assembler's lens notice has only their own orders, so it won't warn them of a stack that someone else ordered.
- A browser's history keeps Order again's lens and numbers after signing out, since they're in the address.
- An invitation whose mail is refused still shows as invited, and inviting again sets the role anew.
- A removed thickness's history can't be read until it's listed again.
- An earlier release may not open data that this one has written to, so back it up before you upgrade.
- A recount is one change, so it has to fit in a request's memory. With the longest lens names, canceling 145,000 orders takes about 4 s. One that would cancel 200,000 is refused whole, and the keeper has to count down in stages.

## What's proved
These hold on the server for every stock and every call. The brief's own promises come first.
- **A stack is always within tolerance.** It has one to four rings, all of which were free. For a rework, the old stack's rings count as free too, unless they're damaged or their thickness isn't listed.
- **It has the fewest rings that the stock allows, and the closest total breaks ties.** An ordinary order is refused only if no stack fits.
- **A stack is reserved whole or not at all.** The reserved rings are exactly those that the waiting orders have to collect. Stet's store makes one change at a time, so two assemblers never get the same last ring.
- **Filling an order takes just its rings off the shelf,** and only a keeper can do that. Checking in a returned stack puts back all but the scrapped ones.

These are proved too.
- **The preview** works out the stack that an order would get from the same rings. If none fits, it offers the least tolerance that has a stack, up to 10,000 µm. That it's given the right rings and numbers is only tested.
- **Each count is the sum of its history,** which is never rewritten. Only a keeper changes a count or lists a thickness, and each new line has that keeper and the time. Listing, a delivery and a recount each leave the count that was asked for.
- **What was ordered is never changed or deleted.** The details that the page is sent have the order's own lens, numbers, rings and status. Each move adds a signed step. An order never waits again, and never moves on once it's canceled, returned or reworked.
- **A cancel, a fill, a return or its undo is saved exactly when it's allowed.** A return, an undo, a rework, a check-in, a recount or a removal is refused if its order or its bin has moved since the person saw it. That goes by a number that the page sends. That it sends the right one, and that a bin's goes up with each move, are only tested.
- **A rework** is for its assembler's own filled order, and reserves only the rings that it lacks. Of equally good stacks, it gets one that takes the fewest from the shelf. Its swap moves both orders together, and leaves each ring in one place: on the shelf, in the new stack or scrapped.
- **A recount** cancels only the orders that were confirmed. They're the newest that hold its thickness, and it stops as soon as the rest fit.
- **The notice that a lens already has a stack** lists the three newest waiting or filled orders whose name matches, of those that the person may see.
- **An assembler can open or change only their own orders.** Other people's orders affect what they're told only through the stock. That covers an order's page, the list of orders, the notice, the previews, ordering, reworking, and whether a cancel, a return or an undo is refused. It leaves out timing, the bench's list, and a new order's number.

The proofs take Stet's store and its sign-in on trust, and begin with a well-formed call from someone whose role may make it. They don't cover a call that panics or runs out of memory, which saves nothing. They're about this program's changes, so in data that was saved earlier, a new release only checks that the counts, the history and the reserved rings add up.

Three more rules aren't proved, but a change that breaks one is refused.
- A bin never has more rings reserved than it has on the shelf.
- At a swap, the old order is still filled, and has the rings that the rework was worked out from.
- Each line of a bin's history carries on from the count that the line before it left.

## What's only tested
- Which thicknesses are running out is only tested, and so is all that the page shows and does. That includes what its forms hold, and that a late reply moves none of their controls.
- The remaining ties between stacks are compared with a model that tries every stack.
- The whole server is compared with a plain model, on generated steps and restarts. That's what checks that a check-in, a swap or a needed rework goes through, and the figures, queues and counts that people are sent.
- Races, lost replies and crashes are simulated. The gate tries each race in only 8 to 22 orders of tasks, and a command such as `stet test src/bench.tests --for 1m` tries far more.
- Accounts and roles are only tested, as is that a visitor gets nothing, and that no route at all tells an assembler about another's order.
- So are which lens names are allowed and which match, how the lists are searched and sorted, and which orders the bench shows.
- Scripts run the built server on data from earlier releases, on 200 thicknesses and on 600,000 orders. Searching that many orders takes about a second.

## Working on it
The tests and `stet run --watch` need Node 22.15 or later, and some tests need Chromium.

    stet run --watch       # serves the app at http://127.0.0.1:8081, and rebuilds it as you edit
    stet test --scripts    # runs the tests, and then the scripts in test/ on the built server
    stet prove             # proves the claims
    stet build && slow/long_history.py    # tries 600,000 orders, in about a minute
    stet accept            # records the saved types, after they change

The server is in src/ and the page is in site/src/, where it starts in app.stet. Both use share/.
- src/choosing.stet has the search for a stack, and its proof.
- src/bins.stet and src/orders.stet have the saved types, and src/state.stet holds their tables. Its parts say what every change has to follow (rules.stet), who may see and do what (access.stet), and which orders a screen lists (lookups.stet). The changes are made in ordering.stet, reworking.stet, shelf.stet and shortage.stet.
- src/routes.stet lists the files that export what the page calls.
- src/privacy.stet proves that an assembler's replies don't depend on others' orders, with the help of privacy_lemmas.stet. proof_terms.stet has the spec functions that several proofs share.
- Each subject's tests are in a .tests file in src/, and they share helpers.tests and page_helpers.tests.

The page uses Stet's look, data tables, dialogs, toasts, icons and relative times. It leaves extra/data_table out of the order queues, which are cards with buttons in a fixed order, out of a bin's history, which is a log that's paged by a cursor, and out of a recount's question and the lens notice, which are short lists in a fixed order. It leaves widgets/tabs out of the parts room, so that a keeper sees both queues at once, and has plain links to its sections instead.

## Putting it online
Stet's pages are experimental, and `stet doc KNOWN.pages` lists their known bugs.

For a hosting service, run `stet release --verify --target x86_64-linux-gnu` and then `stet deploy docker`, which adds a Dockerfile and out/backup. Ship everything in out/, and give it these settings. `stet doc DEPLOY BACKUPS` has the rest.
- HOST=0.0.0.0 serves other machines, and PORT is 8080 by default. HOSTS lists the names that people call it by, separated by commas, such as notes.example.com or a router's nas.lan or nas.fritz.box. The server refuses any other, apart from an address or a local name such as localhost.
- STET_BEHIND_PROXY=https says that a proxy in front of it handles TLS. With no proxy, as on a local network, set it to `none`. Passwords and cookies then travel unencrypted.
- DATA is the folder that it saves in, which has to be on a disk that lasts. After the first start, set DATA_THERE=1, so that it won't start empty if that disk is missing. Back it up with `out/backup --from FOLDER --to NEW_FOLDER`, and never with cp.
- ADMIN_EMAIL and ADMIN_PASSWORD add an admin, and nobody can sign in until there has been one. Use an address that's yours, since its mail can reset the password. If no admin can sign in, a new address adds another.
- SMTP is the mail relay's HOST:PORT, and SMTP_LOGIN is user:password@HOST if it needs a login. MAIL_FROM is the sender's address, and SITE_URL is where a mail's links lead. To have the built server print each link in its log instead, set SMTP=log.
