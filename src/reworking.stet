// How a filled order is reworked into a new one that keeps some of its rings.
part of state

// The rings of a stack that its rework could keep, if their thicknesses are listed.
pub fn undamaged(order: Order, damaged: [Thickness]) -> List<Thickness> {
  check_has(order.request.rings, damaged)
  without(order.request.rings, damaged)
}

// Chooses the stack and reserves the rings to collect, in one change. The old order's row stays as
// it is until the swap, so canceling has nothing to put back. Returns the new order's number.
pub fn State.place_rework(
  edit self,
  user: User,
  tx: saved_state.Tx,
  original: Int,
  steps: Seen<Int>,
  target: Target,
  damaged: [Thickness],
) -> Int {
  order = @order_to_rework(user, original)
  steps.check_unchanged(order.steps.size)
  own = undamaged(order, damaged)
  rings = choosing.best_stack(@supply(own), target, own) else fail calls.invalid(
    "Your rings and the free ones can't make a stack within that tolerance, so nothing was reserved."
  )

  exchange = Exchange(order.request.rings, damaged, rings)
  if exchange.is_empty() {
    fail calls.invalid("The best stack is the one that you have, so there's nothing to swap.")
  }

  rework = Rework { original, exchange }

  // allow(slow-guard): It adds up four rings at most.
  @add_order(Request { ..order.request, target, rings, at: tx.now, rework })
}
