# Shim Stacks

A web app for a lens factory's parts room. An assembler orders a spacing and a tolerance for one lens, and the app reserves the stack of up to four shim rings that fits with the fewest rings. If the focus is still off, the assembler asks for a rework, which swaps only the rings that differ. The order form says when a lens already has a stack. A keeper fills the orders, swaps the reworks, checks returned stacks in, and sees which thicknesses are running out. [NOTES.md](NOTES.md) has the rules.

## Starting it
It's written in Stet, and its tests and `stet run --watch` need Node 22.15 or later. The tests of layout need Chromium.

    ADMIN_EMAIL=you@example.com ADMIN_PASSWORD=choose-a-password stet run --watch

Open http://127.0.0.1:8081 and sign in. List your thicknesses under Stock, and invite assemblers and keepers under People. With no mail settings, `stet run` prints each invitation's link in the log. The built server does that only with SMTP=log. The server also starts with no settings at all, but nobody can sign in until it has had an admin. Any admin can demote or disable another.

    stet test --scripts    # runs the tests, and then the scripts in test/ on the built server
    stet prove             # proves the claims
    stet build && slow/long_history.py    # a keeper's lists, a recount, a rework and the lens notice on 600,000 orders, in about a minute
    stet accept            # records the saved types, after they change

## Limits
- Fill doesn't ask first, and can't be undone. If the queue moves just before a press, Fill can land on the next order. That stack then has to be returned, checked in and ordered again.
- Only people who are invited can join, since anyone with an account can reserve any number of rings. Two of them may share a name.
- The app knows thicknesses, and not batches. Once a removed thickness is listed again, its rings check in like any others, even those of a bad batch.
- A lens's name needs a letter or a digit and no control character, by Unicode's categories L, Nd and Cc. That still lets through the Hangul fillers, such as U+3164, which are letters that show as nothing, and letters that look alike or that a device has no font for. Beside a letter or digit, it also lets through invisible characters, line separators, heaps of accents, and marks such as U+202E that reverse the text.
- Changing only Lens or a damaged tick keeps a tolerance from Allow, since that may just be a correction. So another lens that's typed over the first, with the same spacing, gets it too.
- An assembler's lens notice has only their own orders, so it won't warn them of a stack that someone else ordered.
- A browser's history keeps Order again's lens and numbers after signing out, since they're in the address.
- An invitation whose mail is refused still shows as invited, and inviting again sets the role anew.
- A removed thickness's history can't be read until it's listed again.
- An earlier release may not open data that this one has written to, so back it up before you upgrade.
- A recount is one change, so it has to fit in a request's memory. With the longest lens names, canceling 145,000 orders takes about 4 s. One that would cancel 200,000 is refused whole, and the keeper has to count down in stages.

## What's proved
The proofs are about the server, and take Stet's store and its sign-in on trust. They have these gaps in common:
- They begin with a well-formed call, from someone who's signed in with a role that may make it. A number that's out of range or a lens name that isn't allowed is refused before that. Which names are allowed is only tested.
- Apart from the preview's, they say nothing about a call that panics. Nor do they cover one that runs out of memory. Neither saves anything.
- "Since they saw it" goes by a number that the page sends: how many steps the order had, or the bin's revision. That the page sends the right one, and that a revision goes up whenever rings move, are only tested.

**Choosing a stack,** for every stock and every order. For a rework, the old stack's rings count as free, unless they're damaged or their thickness isn't listed.
- An order's stack has one to four rings, is within tolerance, and is made of rings that were free.
- No stack of free rings that fits has fewer rings, and none with as few is closer.
- Of stacks that are as short and as close, a rework gets one that takes the fewest rings from the shelf.
- An ordinary order is refused only if no stack fits, and its reply has the stack that was chosen.
- A rework is saved only for the assembler's own filled order, and only if that has no rework waiting and hasn't moved since they saw it. Its lens's name has to be allowed, and the rings ticked as damaged have to be its own.
- Such a rework is refused only if no stack fits, or if the best one would swap nothing. What counts as swapping nothing is only tested, so the proof doesn't rule out refusing a rework that's needed.
- From the free rings, the preview works out the stack that an order would get. If none fits, it offers the least tolerance that has a stack, and offers nothing only if no stack comes within 10,000 µm. That never panics. That each route hands it the right rings and numbers is only tested.

**Every change** that's saved, whatever made it. Each of these is also checked as the change is saved.
- The reserved rings are exactly those that the waiting orders have to collect, which for an ordinary order is its whole stack. So they're reserved together or not at all.
- Filling an order takes just its rings, and checking it in gives back all but the scrapped ones. A swap takes just the rings to collect, under the new number, and gives back all but the kept and the scrapped, under the old.
- No ring is recorded as handed out or returned in any other way, or under another order's number. A change to an order moves no other rings, unless it's a recount that finds fewer rings than are reserved. That adds one line of history, and may cancel orders that hold its thickness.
- Each count is the sum of its history, and that history is never rewritten. A new line has the keeper who made the change, and its time.
- A thickness comes onto the list only with a keeper's "Listed" line, in a change that touches no order. So a check-in or a swap never lists one.
- If a change adds one line to a bin's history, its "left" figure is the bin's new count. If it adds several, as for two like rings of one stack, each figure is between the old count and the new.
- A new order's lens has a name that's allowed.
- A rework is for the same assembler and lens as a filled order that has no other rework waiting. That order can't change while the rework waits, except by its swap.
- A swap fills the rework and makes the old order Reworked in one change, and neither happens without the other. The old order's step passes on just the rings that the rework keeps, and scraps all the damaged ones.
- What was ordered is never changed or deleted. An order never goes back to waiting, and never moves on from canceled, returned or reworked.
- An order starts with no steps. Each move adds one, which says what was done, by whom and when, and the earlier ones stay as they were. Only a check-in or a swap scraps rings, and only the order's own. An order that's placed now never has more than 23 steps.
- Only a keeper changes what's on the shelf, fills or swaps an order, checks one in, or touches someone else's order or name.

Those are about this program's changes. On rows that were saved earlier, a new release checks just the reserved rings, the counts and the "left" figures.

**Doing what was asked:**
- A cancel, a fill, a return or its undo is refused if the person may not do it, or the order isn't at that stage or has moved since they saw it. So are a fill of a rework, a return while a rework waits, and an eleventh undo. Nothing else refuses them.
- A check-in is never saved if the order has moved since the keeper saw it.
- Listing a thickness is refused only if it's listed or the list is full, and a delivery only if its bin is missing or would overflow. A removal is refused exactly when its bin is missing, has reserved rings, or has moved since the keeper saw it.
- An order is for the lens and the numbers that were sent. A step is saved on the order that was named, with the note, reason or scrapped rings that were sent. A new bin, a delivery or a recount leaves the count and the warning that it should, and a removal takes its bin off the list. None of them changes another bin, except that a recount frees its canceled orders' rings.
- Asking for a rework reserves just what the new stack needs beyond the old one's undamaged rings, and frees nothing.
- After a swap, each ring that was on the shelf or in the old stack is in just one place: on the shelf, in the new stack or scrapped. No third order changes. So a kept ring can only come back with the new order, and never with the old.
- The details that the page is sent for an order have that order's lens, spacing, tolerance, rings and status, and a rework's groups of rings. The names of people, the steps and the buttons that are offered are only tested, and so is that each route picks the right order.

**A recount:**
- The orders that it would cancel are the newest of those that wait for its thickness. The rest then fit the count, and wouldn't if the oldest of them stayed.
- It's refused exactly when its bin is missing or has moved since the keeper saw it, or those orders aren't the ones that were confirmed. So no count is too low to save, within the memory limit above.
- It cancels just those orders, each with a signed step and the note, and changes no other order. The page is sent all their numbers. The note's words, and that the page asks before it sends those numbers back, are only tested.

**The lens notice,** as the server sends it:
- Every order in it is waiting or filled, is one that the person may see, and has a name that matches the one that was sent. Which names match is only tested.
- It has the three highest numbers of those orders, highest first, or all of them if there are fewer. The count of the rest is only tested.
- Each comes with its own order's stack and status. Its assembler's name, and that it offers Rework just when the order's page does, are only tested.
- Asking for the notice changes nothing.

**Who sees what:**
- Looking up an order gives the one with that number, and is refused exactly when there's none or the person may not see it.
- A person's list has all the orders that they may see and no others, and a keeper's queue has just those with its status. The bench has all of theirs that are waiting or coming back, all that someone else has canceled since a given time, and none that they may not see.
- Those two points are about the functions in src/access.stet and src/lookups.stet that fetch orders. That each route calls the right one, and how it searches, sorts and pages the result, is only tested.
- Other people's orders affect an assembler only through the stock. That holds for an order's page, the list of orders, the lens notice and its count, the previews, placing an order or a rework, and whether and how a cancel, a return or an undo is refused. It doesn't cover timing, the bench's list, or a new order's number, which shows how many came before.

## What's checked on every change, but isn't proved
A change that breaks one of these is refused.
- A bin never has more rings reserved than on its shelf.
- At a swap, the old order is still filled, and has the rings that the rework was worked out from. The rules above keep that so, but the swap's own proof rests on this check.
- Each line's "left" figure is the previous line's plus its own change. That depends on the store's ids sorting by age, which a proof doesn't know. It's tested with a clock that jumps.

## What's only tested
- Which of two equally good stacks that keep as many rings is chosen. That's compared with a model that tries every stack.
- That no route at all tells an assembler who has ordered, for which lens, or who returned or canceled a stack and why. Each test plays a scene twice, with one of those changed, and compares the replies.
- That a check-in or a swap succeeds when it should, the figures and queues that a keeper is sent, and the lens notice's count. src/routes.tests compares the whole server with a plain model, on generated steps and restarts.
- Races, lost replies, crashes and restarts, in simulation. The gate tries each race in only 8 to 22 orders of tasks, and `stet test src/bench.tests --for 1m`, or the same for src/parts_room.tests, src/reworks.tests or src/stock.tests, tries far more. test/full_stock.py also gives the built server 200 thicknesses, the slowest search for an order and for a rework, and a rush for the last rings.
- That data from earlier releases opens, that the lens notice finds its orders, that a filled order in it can be reworked, and that one with an unreadable lens can be finished but not reworked, in test/old_data.py.
- What a request costs: the time of a search for a stack, for orders or for the lens notice, and the memory of a list. A search of the orders still reads them all, which takes about a second for 600,000. The notice uses an index, and takes under a millisecond.
- That the lens notice follows the field and the orders, fits a phone, and never stops an order or adds a press, even if its reply is late or lost. That no notice or preview moves a form's fields or its button is measured in Chromium, at widths of 1,280, 390 and 320 pixels.
- That a tolerance from Allow is used only for its spacing, that the bench comes back with the last order's tolerance, and that Order again always fills in its order. src/order_forms.tests checks each on generated steps.
- That a count which was typed before rings moved is refused at its first press, and saved at the next. src/count_form.tests checks that on generated steps.
- Which five orders moved last, that the bench's time for canceled orders is 24 hours, which thicknesses are running out, accounts and roles, that a visitor gets nothing, and all that the page shows.

## Reading the code
- src/choosing.stet is the search for a stack, and its proof.
- src/bins.stet and src/orders.stet have the saved types. src/state.stet holds them, and has six parts: rules.stet, access.stet (who sees and does what), ordering.stet, reworking.stet, shelf.stet and shortage.stet (what a recount cancels).
- share/exchanges.stet splits a rework's rings into those to keep, hand back and collect.
- src/bench.stet, lens_notice.stet, reworks.stet, parts_room.stet, stock.stet, tickets.stet and order_list.stet export what the page calls.
- src/privacy.stet is the proof that an assembler's replies don't depend on others' orders.
- site/src/ is the page, which starts in app.stet. Both sides use share/.

The page uses Stet's look, data tables, dialogs, toasts, icons and relative times. It leaves extra/data_table out of the order queues, which are cards with buttons in a fixed order, out of a bin's history, which is a log that's paged by a cursor, and out of a recount's question and the lens notice, which are short lists in a fixed order. It leaves widgets/tabs out of the parts room, so that a keeper sees both queues at once, and has plain links to its sections instead.

## Putting it online
Stet's pages are experimental, and `stet doc KNOWN.pages` lists their known bugs.

For a hosting service, run `stet release --verify --target x86_64-linux-gnu` and then `stet deploy docker`, which adds a Dockerfile and out/backup. Ship everything in out/, and give it these settings. `stet doc DEPLOY BACKUPS` has the rest.
- HOST=0.0.0.0 serves other machines, and PORT is 8080 by default. HOSTS lists the names that people call it by, separated by commas, such as notes.example.com or a router's nas.lan or nas.fritz.box. The server refuses any other, apart from an address or a local name such as localhost.
- STET_BEHIND_PROXY=https says that a proxy in front of it handles TLS. With no proxy, as on a local network, set it to `none`. Passwords and cookies then travel unencrypted.
- DATA is the folder that it saves in, which has to be on a disk that lasts. After the first start, set DATA_THERE=1, so that it won't start empty if that disk is missing. Back it up with `out/backup --from FOLDER --to NEW_FOLDER`, and never with cp.
- ADMIN_EMAIL and ADMIN_PASSWORD add an admin. Use an address that's yours, since its mail can reset the password. If no admin can sign in, a new address adds another.
- SMTP is the mail relay's HOST:PORT, and SMTP_LOGIN is user:password@HOST if it needs a login. MAIL_FROM is the sender's address, and SITE_URL is where a mail's links lead.
