# Notes

## Open questions
None.

## Rules that must always hold
### Stacks
1. A stack has one to four rings, and its total is within the tolerance that was ordered. Both ends of the tolerance count as within it.
2. No stack of free rings that's within tolerance has fewer rings. Of those with as few, none is closer. For a rework, its usable own rings count as free here and in rule 3. Those are the old order's rings, apart from any that's damaged or whose thickness isn't listed.
3. An order is never refused for lack of rings while the free rings can make a stack that fits.

### Rings
4. A stack is reserved whole or not at all. A rework reserves, and holds, just the rings that it has to collect, even if that's none.
5. No ring is promised twice: the rings that are reserved are exactly those that the waiting orders hold, and they're all on the shelf.
6. No ring comes or goes unrecorded: each count is the sum of its history, and that history is never rewritten. Each line says who moved the rings, when and why, and how many that left.
7. A recount and its cancellations are saved together or not at all.
8. A recount cancels exactly the orders that the keeper confirmed. Those are the waiting orders that hold its thickness, newest first, and only until the rest fit. It changes no other bin's count.
9. A thickness comes onto the list only when a keeper lists it.

### Orders
10. Once an order is placed, its owner, lens, spacing, tolerance and rings never change, and it's never deleted. Each move adds a step that says what was done, by whom and when, and no step is ever rewritten.
11. An order is filled at most once, and its rings come back at most once. One that's canceled is never filled. It takes just the rings that it held and gives back all but those that are scrapped or that its rework keeps, and no other ring moves with it or is recorded under its number. The only exception is the one line of a recount that cancels it.

### Reworks
12. A rework is a new order for the same lens as a filled one. While it waits, the old order stays filled, and can't be returned or reworked again. If it's canceled, the old order is as it was, with as many undos left.
13. A swap is saved whole, for both orders and every bin, or not at all. The rework becomes filled, and the old order becomes Reworked, which is final. Damaged rings are always scrapped.
14. A ring is in one place at a time. A kept ring is never offered to anyone else, and comes back to the shelf at most once, however often the lens is reworked.

### People
15. An **assembler** orders stacks in their own name, cancels their own waiting orders, and returns or reworks their own stacks. They see their own orders, and nobody else's.
16. A **keeper** can do that too. Only a keeper lists thicknesses, changes counts, fills orders, swaps reworks, checks returns in and cancels someone else's order. Nobody reworks someone else's. They see every order and the stock, and can invite and disable assemblers.
17. An **admin** is a keeper who also gives out roles.
18. Someone who isn't signed in sees nothing and changes nothing.

### The lens notice
19. The notice that a lens already has a stack is only advice. It never stops an order, adds a press, reserves a ring or changes which stack is chosen.
20. Every order in it is for that lens, and is waiting or filled. An assembler's notice lists and counts only their own orders, and a keeper's has everyone's. An assembler isn't even told that someone else has a stack for the lens.

### The forms
21. A tolerance from Allow is used only for the spacing that it was offered for.
22. A count that was typed before rings moved in or out of its bin is never saved at its first press, whoever moved them.
23. Neither the notice nor the preview moves or covers the order form's three fields or Reserve, as it comes, changes or goes. Nor does the notice move Allow, or the Rework form's preview move its button.

## Other rules that a user would notice
- A thickness is from 1 to 10,000 µm, a spacing from 1 to 40,000 and a tolerance from 0 to 10,000. The list takes 200 thicknesses, which keeps the search quick, and a bin takes 1,000,000 rings.
- The tolerance applies both ways, and the form starts it at 5 µm. After an order the form keeps the one that was typed, or that Order again filled in, but not a looser one from the Allow button. A spacing that's smaller than its tolerance still gets a ring.
- The bench starts with that kept tolerance whenever the person returns in that tab, by Back, a link or a reload. A new tab starts at 5, and so does anyone after a sign-out. Typing that wasn't sent may be put back over it, and an address from Order again fills in its own. If the browser won't store it, the page says so, and it lasts until a reload.
- Every press of Order again fills in its order's lens, spacing and tolerance, whatever was typed, emptied or allowed.
- On the order form and the Rework form, any edit of Spacing puts back the tolerance from before Allow, however often that was pressed. One that was typed since stays. A tolerance that a form copies from an earlier order counts as typed, even if that order got it from Allow.
- Of two stacks that have as few rings and are as close, the one that leaves the most of its scarcest thickness wins, so that a low bin isn't emptied needlessly. After that, it's the one whose thickest rings are thicker. A total that's over counts the same as one that's under.
- If no stack fits, the order is refused, and doesn't wait for a delivery. The assembler is shown the nearest total that the stock can make.
- The preview reserves nothing. If the stock changes first, the order gets the best stack of what's free then.
- An order keeps its rings until it's filled or canceled. It doesn't expire, and isn't chosen again after a delivery.
- Only people who are invited may join, since anyone with an account can reserve rings. Two people may share a name, and a name is fixed once its owner has joined. A person's name needs no letter or digit, since a keeper types it.
- There's no limit on one person's waiting orders, since everyone is invited. Disabling someone leaves their orders, since those lenses still need rings.
- Fill doesn't ask first, and can't be undone. After a wrong press, the stack has to be returned, checked in and ordered again.
- A new order's lens needs at least one letter or digit, in any script, and no control character. The form says so at that field. An order that was saved with any other name still opens, and can be finished, but not reworked. A name may be on several orders.
- The order form shows "This lens already has a stack." under the Lens field, once the name there is that of a waiting or filled order, which may be a rework. It follows the field and the orders. A name that isn't allowed gets no notice, and no error until it's sent.
- For the notice, names match whole, ignoring the case of A to Z alone, and spaces at either end. Any kind of space counts, such as a no-break one that came with a paste. Names are still saved as they're typed.
- The rest of the notice is between the preview and Reserve. It takes its room from the preview, whose drawing shrinks, and loses its gauge under two or more orders. A list that's still too long scrolls.
- The notice lists the three highest numbers, and then says how many more there are. Each links to its order, and has its status, whole stack and assembler, and Rework if its card has that. Tab still goes from Lens to Spacing, and reaches the notice's links after the form's button.
- The list of orders is searched by lens, assembler or number. A search of over 200 characters is refused.
- A stack is returned whole, with a reason, at any time after it's filled, unless it's being reworked or has been. A filled rework's stack includes its kept rings. Until it's checked in, the return can be undone, up to ten times for one order. A keeper can do either for an assembler.
- A returned ring isn't offered to anyone until a keeper has checked it in, and they can scrap any ring of the stack. A check-in that would overflow a bin is refused whole.
- A return, an undo, a rework, a check-in, a recount or a removal is refused if its order or its bin has moved since the person saw it, even if it has moved back. They can then press again. Asking for a rework, or canceling it, doesn't move the old order.
- A count is as old as its last keystroke, so one that's typed after the keeper's own delivery or fill saves with one press. A move by someone else while the page is open stops the next count once, even if that's typed later. A new order or warning stops none.
- A count that's refused stays in its field, and the next press saves it unless rings move again. Backing out of its question isn't a refusal. After Back or a reload, an unsaved count is put back only if its bin hasn't moved.
- A thickness is *out* with no free rings, *low* once its free rings are down to its warning, and *going fast* if fewer are free than were handed out in the last seven days. A ring that came back still counts as handed out.
- Before a recount cancels any orders, the keeper sees how many, with the number, lens and assembler of the newest 30, and confirms or backs out. If by then it would cancel any more, fewer or others, it's refused, and they can save it again. A recount that cancels nothing asks nothing.
- An order that a recount cancels is canceled whole, which frees its other rings too, and no stack is chosen again. Its step is signed by that keeper, with a note such as "Too few 50 µm rings at a recount."
- A thickness can't be removed while any of it is reserved. The keeper fills or cancels those orders first, and the thickness's page lists them.
- Removing a thickness writes off its rings. A check-in that would shelve a ring of it is refused whole, with a message that names the thickness and says to scrap the ring or list the thickness first.
- The check-in dialog marks each such ring "not on the stock list", and starts with it ticked for scrap. If the list changes while the dialog is open, the marks follow it and the ticks stay.
- The Rework form starts with the order's spacing and tolerance, and its preview shows the rings to keep, hand back and collect. A rework is refused if there's nothing to hand back or collect. If nothing fits, it's refused and the nearest is offered, as for an order.
- A rework uses an own ring before a free one of its thickness. Of two stacks that have as few rings and are as close, the one that keeps more rings wins. Then come an order's tie rules, with scarcity judged on the rings to collect alone.
- A rework waits in "To fill" and shows its three groups of rings. It links to the old order, which links back unless the rework was canceled. Removing a thickness that it only keeps doesn't stop its swap.
- A canceled rework offers Rework while the old order allows that, and never offers Order again. The form then starts with the canceled rework's numbers and damaged rings. A Reworked order's card has no Order again, since its lens has a stack.
- A canceled rework's damaged ticks aren't carried to the old order's Rework form or its check-in. A tick may have been the mistake, and a keeper inspects each ring at check-in.
- A keeper presses Swap in place of Fill, and a dialog shows what to hand out and what to take back. The undamaged rings that come back follow a check-in's rules on scrapping, unlisted thicknesses and full bins, and if one is refused, so is the swap. Each order gets a signed step, and the old order's says what was scrapped.
- In a bin's history, a swap's collected rings are handed out under the new number, and its shelved ones are returned under the old. A kept ring gets no line, and doesn't count as handed out again.
- The parts room begins with links to its three sections, each with its count. It shows the oldest 30 orders of each queue, which can be filled in any order. The bench shows a person's open orders, their five that moved last, and all that someone else has canceled in the last 24 hours, by a recount or by hand.
- Orders are numbered in one sequence and share one stock, so an assembler can tell that others have ordered, though not who, or for which lens. Nor can they tell who returned or canceled another's order, or why.
