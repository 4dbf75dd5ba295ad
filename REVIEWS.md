# Reviews

## 2027-01-09, at c6f3bbc

### What I tried
All of it ran on the built server, and the page in Chromium.
- 10,000 random steps by three people on a scarce stock. Each stack and refusal was compared with trying every stack, ties included, and the reserved rings and the lens notice with the orders. Then eight callers at once, with the server killed midway. Nothing differed or was lost.
- 600,000 filled orders over 200 thicknesses. The server started in 3 s, a search took 0.2 s, and the notice showed within 0.02 s of typing, even with a keeper's search open.
- Visitors, another assembler, a disabled one, inviting an address twice or above one's rank, and 1,200 people.
- Oddly written numbers, in English, German, French and Japanese browsers, and lens names with `&`, `#`, `%`, markup, 60 four-byte letters and pasted spaces.
- Double clicks, reloads, Back, a slow or lost network, a restart during an order, dialogs that are open while their order or bin moves, and a phone's width.

### Bugs
1. **Order again does nothing the second time, and leaves other numbers in the form.** It's minor, since the form shows them and the order can be canceled.
   - Input: with 100 and 300 µm in stock, Ann orders 100 ± 0 for lens "A-2" and cancels it. On her bench she presses that card's Order again, and the form has A-2, 100 and 0. She changes Spacing to 300, thinks better of it, presses the same Order again, and then Reserve the stack.
   - Right answer: the form has A-2, 100 and 0 again, and she gets [100]. The button's one job is to fill in that order's lens and numbers, and its first press does replace whatever was typed.
   - What happened: the second press changed nothing and said nothing, and she got [300], for 300 ± 0. It's the same if she has typed another lens, or pressed Allow for a looser tolerance. If she has emptied the fields, they stay empty.

### For the owner to decide
I saw each of these. None breaks a written rule, but each could hurt someone.
1. **A count that's already typed undoes the keeper's own delivery or fill.** On the page for 10 µm, with 9 on the shelf, Kim types a count of 8, adds a delivery of 50 in the form beside it, and presses Save the count. It's saved with no question, as −51, so the delivery is gone. Likewise she types 9, presses Fill on an order lower on that page, and saves: the bin has 9 on record and 8 in it. The same move by another keeper stops the count. Should her own?
2. **A lens that moves to another bench gets no notice,** which is the open question in NOTES.md. With Ann's order for L-4471 filled, Bo is told nothing, and reserves a second stack. He couldn't rework hers if he knew.
3. **Fill can land on the wrong order, and can't be undone.** Kim aims at Fill on order 8, and another keeper fills it. Order 9 moves into its place, and her tap 0.8 s later fills that. A tap after 0.2 s is dropped, and so is the second half of a double click.
4. **A tolerance that was allowed for one lens is used for the next, if the first is never ordered.** Ann types lens A, 104 ± 0, and presses Allow ± 4 µm. She then types lens B and 53 over them, and gets [50], for 53 ± 4. Had she ordered A, the field would have gone back to 0.
5. **Removing a bad thickness doesn't keep its rings out of use.** A waiting rework that keeps a 50 µm ring is swapped after 50 µm is removed. And once a removed thickness is listed again, its old rings check in with no mark.
6. **A ring that was reported damaged can go back on the shelf with no hint.** Ann ticks her 50 µm ring in a rework, cancels that, and returns the stack as Not needed. The check-in dialog doesn't mention the tick. The ticket chose this.
7. **A name that only looks the same gets no notice.** "L-4471" isn't found with a zero-width space (U+200B) after it, or with a no-break hyphen (U+2011), and either can come with a paste. A lens can also be named U+3164 alone, which shows as nothing.

## 2027-01-09, a second look, at b277372
The code is as it was above, so that review's bug is still open.

### What I tried
All of it ran on the built server, and the page in Chromium.
- Accounts: used, withdrawn and disabled invitations, a changed password, two admins demoting each other at once 200 times, a keeper demoted with five screens open, two people on one browser, and restarts with other ADMIN_EMAILs.
- Mail, through a relay that refuses, defers or hangs. A deferred invitation outlasted a kill, and came five minutes later.
- Data: a journal that's cut short, emptied, missing or has a flipped bit, a second server on the same folder or a link to it, and a disk that takes no more. The server refused to start, logged the torn end that it dropped, or refused the order. I couldn't try out/backup, since this toolchain lacks the tool that writes it.
- Searching, sorting and paging the orders and the stock, a bin's history in pages, and bad addresses.
- Scrapping some of several like rings, a rework's ticks through Back, a reload and a retry, and a count, a warning or a removal that meets another keeper's change.
- 2,400 previews on six kinds of full stock list, of which the slowest took 0.11 s. A bench with 3,000 waiting orders opened in 4 s, and one with 20,000 in 20 s.

### Bugs
1. **A late lens notice moves Reserve from under the pointer, and the press orders nothing.** It's minor, since it takes a slow reply that lands during or just before the press, and a second press works.
   - Input: Ann has a filled order for "L-4471", and each reply takes a second. She types a spacing of 100 and then that lens. Just under a second later, with no notice showing yet, she presses Reserve the stack with the mouse, for 0.15 s.
   - Right answer: the order is placed. The ticket says that the notice never stops an order and that ordering needs no extra press, and README.md says so "even if its reply is late".
   - What happened: the notice pushed the button down 100 pixels during the press. Nothing was ordered, and no message said so, in three tries of three. The same press for "L-9999", which has no stack, ordered each time. It also happens after Order again on the filled order's page. A click that's aimed at Spacing or Tolerance misses in the same way.

### For the owner to decide
I saw each of these. None breaks a written rule, but each could hurt someone.
1. **A tolerance that was allowed for a mistyped spacing stays when that's corrected.** With 10, 20, 50, 100 and 300 µm in stock, Ann types 4000 ± 0, and presses Allow ± 2,800 µm. She corrects the spacing to 400, and gets [300], which is 100 µm under, though [300, 100] is free. The field and the preview do show it.
2. **The tolerance goes back to 5 when she leaves the bench.** Ann orders at ± 0, and the form keeps the 0. She opens that order and presses Back, and it's 5, with no message. Her next lens, at 104, gets [100]. A reload does the same.
3. **A recount can cancel an order whose rings are there.** A bin's four rings are reserved, three by an older order and one by a newer. A count of 1 cancels both, and leaves that ring free. That's rule 8's "newest first", though canceling the older alone would do.
4. **On a shared computer, Back shows the last person's order.** Ann presses Order again, opens Orders and signs out. Bo signs in and presses Back, and his form has her lens, spacing and tolerance, which were in the address.
5. **An invitation whose mail is refused looks as if it was sent.** With a relay that answers 550, Invite succeeds and the person is listed as invited. Only the server's log says that it gave up.
6. **Sending an invitation again can change its role.** An admin types a pending keeper's name and address again, and leaves the role as the form has it. They're now an assembler, with no question.
7. **Nothing marks a disabled assembler's waiting order,** so a keeper may fill it for someone who has left. To a keeper, a disabled keeper also looks the same as a working one under People.
8. **A removed thickness's history can't be read** until it's listed again. Its page says only that it isn't on the list, so nobody can look up what was written off, or by whom.
9. **Two searches find nothing for the app's own words.** Stock has no results for "50 µm", which is how its row reads, and Orders has none for "Order 7". "50" and "7" work.
10. **Names can mislead or overflow.** A lens named "L-", U+202E, "1744" shows in the parts room just as "L-4471" does. A person's name of 100 letters with no space makes the parts room scroll sideways. And at a tablet's 800 to 820 pixels, any keeper's avatar covers the end of the People link.
