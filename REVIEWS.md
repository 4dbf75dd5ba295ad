# Reviews

## 2027-01-09, at c6f3bbc

### What I tried
All of it ran on the built server, and the page in Chromium.
- 10,000 random steps by three people on a scarce stock. Each stack and refusal was compared with trying every stack, ties included, and the reserved rings and the lens notice with the orders. Then eight callers at once, with the server killed midway. Nothing differed or was lost.
- 600,000 filled orders over 200 thicknesses. The server started in 3 s, a search took 0.2 s, and the notice showed within 0.02 s of typing, even with a keeper's search open.
- Visitors, another assembler, a disabled one, inviting an address twice or above one's rank, and 1,200 people.
- Oddly written numbers, in English, German, French and Japanese browsers, and lens names with `&`, `#`, `%`, markup, 60 four-byte letters and pasted spaces.
- Double clicks, reloads, Back, a slow or lost network, a restart during an order, dialogs that are open while their order or bin moves, and a phone's width.

### Bugs
1. **Order again does nothing the second time, and leaves other numbers in the form.** It's minor, since the form shows them and the order can be canceled.
   - Input: with 100 and 300 µm in stock, Ann orders 100 ± 0 for lens "A-2" and cancels it. On her bench she presses that card's Order again, and the form has A-2, 100 and 0. She changes Spacing to 300, thinks better of it, presses the same Order again, and then Reserve the stack.
   - Right answer: the form has A-2, 100 and 0 again, and she gets [100]. The button's one job is to fill in that order's lens and numbers, and its first press does replace whatever was typed.
   - What happened: the second press changed nothing and said nothing, and she got [300], for 300 ± 0. It's the same if she has typed another lens, or pressed Allow for a looser tolerance. If she has emptied the fields, they stay empty.

### For the owner to decide
I saw each of these. None breaks a written rule, but each could hurt someone.
1. **A count that's already typed undoes the keeper's own delivery or fill.** On the page for 10 µm, with 9 on the shelf, Kim types a count of 8, adds a delivery of 50 in the form beside it, and presses Save the count. It's saved with no question, as −51, so the delivery is gone. Likewise she types 9, presses Fill on an order lower on that page, and saves: the bin has 9 on record and 8 in it. The same move by another keeper stops the count. Should her own?
2. **A lens that moves to another bench gets no notice,** which is the open question in NOTES.md. With Ann's order for L-4471 filled, Bo is told nothing, and reserves a second stack. He couldn't rework hers if he knew.
3. **Fill can land on the wrong order, and can't be undone.** Kim aims at Fill on order 8, and another keeper fills it. Order 9 moves into its place, and her tap 0.8 s later fills that. A tap after 0.2 s is dropped, and so is the second half of a double click.
4. **A tolerance that was allowed for one lens is used for the next, if the first is never ordered.** Ann types lens A, 104 ± 0, and presses Allow ± 4 µm. She then types lens B and 53 over them, and gets [50], for 53 ± 4. Had she ordered A, the field would have gone back to 0.
5. **Removing a bad thickness doesn't keep its rings out of use.** A waiting rework that keeps a 50 µm ring is swapped after 50 µm is removed. And once a removed thickness is listed again, its old rings check in with no mark.
6. **A ring that was reported damaged can go back on the shelf with no hint.** Ann ticks her 50 µm ring in a rework, cancels that, and returns the stack as Not needed. The check-in dialog doesn't mention the tick. The ticket chose this.
7. **A name that only looks the same gets no notice.** "L-4471" isn't found with a zero-width space (U+200B) after it, or with a no-break hyphen (U+2011), and either can come with a paste. A lens can also be named U+3164 alone, which shows as nothing.
