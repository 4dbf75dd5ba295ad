// How a filled order is reworked into a new one that keeps some of its rings.
part of state

// The rings of a stack that its rework could keep, if their thicknesses are listed.
pub fn undamaged(order: Order, damaged: [Thickness]) -> List<Thickness> {
  check_has(order.request.rings, damaged)
  without(order.request.rings, damaged)
}

// Chooses the stack and reserves the rings to collect, in one change. The old order's row stays as
// it is until the swap, so canceling has nothing to put back. Returns the new order's number.
pub fn State.place_rework(
  edit self,
  user: User,
  tx: saved_state.Tx,
  original: Int,
  steps: Seen<Int>,
  target: Target,
  damaged: [Thickness],
) -> Int {
  order = @order_to_rework(user, original)
  steps.check_unchanged(order.steps.size)
  own = undamaged(order, damaged)
  rings = choosing.best_stack(@supply(own), target, own) else fail calls.invalid(
    "Your rings and the free ones can't make a stack within that tolerance, so nothing was reserved."
  )

  exchange = Exchange(order.request.rings, damaged, rings)
  if exchange.is_empty() {
    fail calls.invalid("The best stack is the one that you have, so there's nothing to swap.")
  }

  rework = Frozen.of(Rework { original, exchange })

  // allow(slow-guard): It adds up four rings at most.
  @add_order(Request { ..order.request, target, rings, at: tx.now, rework })
}

// Fills a rework and closes its original. `scrapped` has those of the spare rings that the keeper
// scraps, since the damaged ones always are.
pub fn State.swap(
  edit self,
  keeper: User,
  edit tx: saved_state.Tx,
  number: Int,
  scrapped: [Thickness],
) {
  request = @take_step(keeper, tx, number, :swap, none, Remarks {})
  Rework { original, exchange } = request.rework else panic("only a rework can be swapped")
  order = @orders.get(original) else panic("an order is never deleted")
  if original >= number
      or order.status is not :filled
      or not exchange.turns(order.request.rings, request.rings) {
    panic("an order stays as it was while its rework waits")
  }

  check_has(exchange.spare, scrapped)
  remarks = Remarks { scrapped: exchange.damaged + scrapped, kept: exchange.keep }
  step = Step { action: :replace, person_id: tx.user_id, at: tx.now, remarks }
  @orders.put(original, order.after(step))
  change_reserved(edit @bins, exchange.collect, -1)
  @move_each(edit tx, exchange.collect, -1, :filled(number))
  @shelve(edit tx, without(exchange.spare, scrapped), original)
}
