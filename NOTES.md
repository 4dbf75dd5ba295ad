# Notes

## Open questions
None.

## Rules that must always hold
### Stacks
1. A stack has one to four rings, and its total is within the tolerance, over or under. Both ends of the tolerance count as within it.
2. No stack of free rings that's within tolerance has fewer rings, and of those with as few, none is closer. An order is never refused for lack of rings while such a stack exists. For a rework, the old order's rings count as free, apart from any that's damaged or whose thickness isn't listed.

### Rings
3. A stack is reserved whole or not at all, and no ring is promised twice. The reserved rings are exactly those that the waiting orders hold, and they're all on the shelf. A rework holds just the rings that it has to collect, even if that's none.
4. No ring comes or goes unrecorded: each count is the sum of its history, and that history is never rewritten. Each line says who moved the rings, when and why, and how many that left.
5. A thickness comes onto the list only when a keeper lists it.
6. A recount cancels exactly the orders that the keeper confirmed, and is saved together with those cancellations or not at all. They're the waiting orders that hold its thickness, newest first, and only until the rest fit. It changes no other bin's count.

### Orders
7. Once an order is placed, its owner, lens, spacing, tolerance and rings never change, and it's never deleted. Each move adds a step that says what was done, by whom and when, and no step is ever rewritten.
8. An order is filled at most once, and never after it's canceled. Its rings come back at most once. It takes just the rings that it held, and gives back all but those that are scrapped or that its rework keeps. No other ring moves with it or is recorded under its number, apart from the one line of a recount that cancels it.

### Reworks
9. A rework is a new order for the same lens as a filled one. While it waits, the old order stays filled, and can't be returned or reworked again. If it's canceled, the old order is as it was, with as many undos left.
10. A swap is saved whole, for both orders and every bin, or not at all. The rework becomes filled, and the old order becomes Reworked, which is final. Damaged rings are always scrapped.
11. A ring is in one place at a time. A kept ring is never offered to anyone else, and comes back to the shelf at most once, however often the lens is reworked.

### People
12. An **assembler** orders stacks in their own name, cancels their own waiting orders, and returns or reworks their own stacks. They see their own orders, and nobody else's.
13. A **keeper** can do that too, and sees every order and the stock. Only a keeper lists thicknesses, changes counts, fills orders, swaps reworks, checks returns in, and cancels or returns someone else's order. Nobody reworks someone else's. A keeper can invite and disable assemblers.
14. An **admin** is a keeper who also gives out roles.
15. Someone who isn't signed in sees nothing and changes nothing.

### The forms
16. The lens notice is only advice: it never stops an order, adds a press, reserves a ring or changes which stack is chosen. It lists and counts only that lens's waiting and filled orders. A keeper's has everyone's, and an assembler isn't even told that someone else has one.
17. No notice or preview moves or covers the order form's three fields or Reserve, as it comes, changes or goes. Nor does the notice move Allow, or the Rework form's preview move its button.
18. A tolerance from Allow is used only for the spacing that it was offered for. On both forms, any edit of Spacing puts back the tolerance that was last typed, however often Allow was pressed. One that a form copies from an earlier order counts as typed, even if that order got it from Allow.
19. A count is never saved at its first press if rings have moved in or out of its bin since its last keystroke, whoever moved them. Someone else's move while the page is open also stops a count that's typed later, but the keeper's own doesn't, and a new order or warning stops none. A refused count stays in its field, and the next press saves it unless rings move again. Backing out of its question isn't a refusal. After Back or a reload, it's put back only if its bin hasn't moved.

## Other rules that a user would notice
### Ordering
- A spacing is from 1 to 40,000 µm, and a tolerance from 0 to 10,000. A spacing that's smaller than its tolerance still gets a ring.
- Of two stacks that have as few rings and are as close, a rework gets the one that keeps more rings. Next, the one that leaves the most of the scarcest thickness that it takes from the shelf wins, so that a low bin isn't emptied needlessly. After that, it's the one whose thickest rings are thicker.
- If no stack fits, an order or a rework is refused, and doesn't wait for a delivery. The assembler is shown the nearest total that can be made.
- The preview reserves nothing. If the stock changes first, the order gets the best stack of what's free then. It keeps those rings until it's filled or canceled, and doesn't expire.
- The order form's tolerance is the one that was typed for the tab's last order, both after that order and on coming back by Back, a link or a reload. It's 5 µm in a new tab and after a sign-out. Unsent typing may be put back over it. If the browser won't store it, the page says so, and it lasts until a reload.
- Every press of Order again fills in its order's lens, spacing and tolerance, whatever the form held. A card offers it for one's own canceled or returned order, or one that's coming back. An order's page offers it at any stage. Neither does for a canceled rework.
- The form refuses a lens's name that isn't allowed at that field, and only once it's sent. An order that was saved with such a name still opens, and can be finished, but not reworked.
- The lens notice follows the Lens field and the orders. Names match whole, ignoring the case of A to Z, and any kind of space at either end. A name that isn't allowed gets no notice. It says "This lens already has a stack." under the field, and lists the three highest numbers above Reserve, with a count of the rest. Each links to its order, and has its status, whole stack and assembler, and Rework if its card has that. Tab reaches those links after Reserve. The list takes its room from the preview, which loses its gauge under two or more orders, and it scrolls if it's still too long.

### Returns and reworks
- A stack is returned whole, with a reason, at any time after it's filled. A filled rework's stack includes its kept rings. Until it's checked in, its assembler or a keeper can undo the return, up to ten times for one order.
- A ring that comes back isn't offered to anyone until a keeper has checked it in or swapped it, and they can scrap it instead. A check-in or a swap is refused whole if it would overflow a bin, or shelve a ring whose thickness isn't listed. The message then names that thickness, and says to scrap the ring or list it first.
- Both dialogs mark such a ring "not on the stock list", and start with it ticked for scrap. If the list changes meanwhile, the marks follow it and the ticks stay.
- The Rework form starts with the order's spacing and tolerance, and its preview shows the rings to keep, hand back and collect. A rework uses an own ring before a free one of its thickness, and is refused if there's nothing to hand back or collect.
- A rework waits in "To fill" and shows its three groups of rings. It links to the old order, which links back unless the rework was canceled. Removing a thickness that it only keeps doesn't stop its swap.
- A canceled rework offers Rework while the old order allows that. Only that link starts the form with the canceled rework's numbers and damaged ticks.
- A keeper presses Swap in place of Fill, and a dialog shows what to hand out and what to take back. Each order gets a signed step, and the old order's says what was scrapped.
- A return, an undo, a rework, a check-in or a removal is refused if its order or its bin has moved since the person saw it, even if it has moved back. They can then press again. Asking for a rework, or canceling it, doesn't move the old order.

### The stock
- A thickness is from 1 to 10,000 µm. The list takes 200 thicknesses, which keeps the search quick, and a bin takes 1,000,000 rings.
- A thickness is *out* with no free rings, *low* once its free rings are down to its warning, and *going fast* if fewer are free than were handed out in the last seven days. A ring that came back still counts as handed out.
- In a bin's history, a swap's collected rings are handed out under the new number, and its shelved ones are returned under the old. A kept ring gets no line, and doesn't count as handed out again.
- Before a recount cancels any orders, the keeper sees how many, with the number, lens and assembler of the newest 30, and confirms or backs out. If by then it would cancel any more, fewer or others, it's refused, and they can save it again. A recount that cancels nothing asks nothing.
- An order that a recount cancels is canceled whole, which frees its other rings too, and no stack is chosen again. Its step is signed by that keeper, with a note such as "Too few 50 µm rings at a recount."
- Removing a thickness writes off its rings. It's refused while any of them is reserved, and the thickness's page lists the orders to fill or cancel first.

### Lists and people
- The parts room begins with links to its three sections, each with its count. It shows the oldest 30 orders of each queue, which can be filled in any order.
- The bench shows a person's open orders, their five that moved last, and all that someone else has canceled in the last 24 hours, by a recount or by hand.
- The list of orders is searched by lens, assembler or number. A search of over 200 characters is refused.
- Orders are numbered in one sequence and share one stock, so an assembler can tell that others have ordered. They can't tell who, for which lens, or who returned or canceled such an order and why.
- A person's name is fixed once they've joined. Disabling someone leaves their orders, since those lenses still need rings.
