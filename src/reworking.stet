// How a filled order is reworked into a new one that keeps some of its rings.
part of state

// The number of this order's rework, unless it has none or that was canceled. It's the same
// assembler's, so whoever may see the order may see it too.
pub fn State.rework_of(self, number: Int, order: Order) -> Int? {
  claim every other: Int {
    (result == other) == (order.status is :filled | :reworked and @is_rework(other, number, order))
  }

  if order.status is not :filled | :reworked { return none }
  (rework, _) = try @orders.find(it => it.reworks, (copy order.request.assembler_id, number))
  rework
}

// The rings of a stack that its rework could keep, if their thicknesses are listed.
pub fn undamaged(order: Order, damaged: [Thickness]) -> List<Thickness> {
  check_has(order.request.rings, damaged)
  without(order.request.rings, damaged)
}

// Chooses the stack and reserves the rings to collect, in one change. The old order's row stays as
// it is until the swap, so canceling has nothing to put back. Returns the new order's number.
pub fn State.place_rework(
  edit self,
  user: User,
  tx: saved_state.Tx,
  original: Int,
  steps: Seen<Int>,
  target: Target,
  damaged: [Thickness],
) -> Int {
  order = @order_to_rework(user, original)
  steps.check_unchanged(order.steps.size)
  own = undamaged(order, damaged)
  rings = choosing.best_stack(@supply(own), target, own) else fail calls.invalid(
    "Your rings and the free ones can't make a stack within that tolerance, so nothing was reserved."
  )

  exchange = Exchange(order.request.rings, damaged, rings)
  if exchange.is_empty() {
    fail calls.invalid("The best stack is the one that you have, so there's nothing to swap.")
  }

  rework = Frozen.of(Rework { original, exchange })

  // allow(slow-guard): It adds up four rings at most.
  @add_order(Request { ..order.request, target, rings, at: tx.now, rework })
}

// Fills a rework and closes its original. `scrapped` has those of the spare rings that the keeper
// scraps, since the damaged ones always are.
pub fn State.swap(
  edit self,
  keeper: User,
  edit tx: saved_state.Tx,
  number: Int,
  scrapped: [Thickness],
) {
  claim if succeeds { @history_fits_every_order(old self) }

  request = @take_step(keeper, tx, number, :swap, none, Remarks {})
  Rework { original, exchange } = request.rework else panic("only a rework can be swapped")
  order = @orders.get(original) else panic("an order is never deleted")
  if original >= number
      or order.status is not :filled
      or not exchange.turns(order.request.rings, request.rings) {
    panic("an order stays as it was while its rework waits")
  }

  check_has(exchange.spare, scrapped)
  shelved = without(exchange.spare, scrapped)
  replaced = replace_order(order, tx, exchange, scrapped)
  prove every thickness: Thickness {
    given_back(replaced, thickness) == shelved.count_of(thickness)
  }

  @orders.put(original, replaced)
  change_reserved(edit @bins, exchange.collect, -1)
  prove every other: Int {
    every thickness: Thickness {
      handed_out(@orders.row(other), thickness)
          - handed_out((old self).orders.row(other), thickness)
        == if other == number { exchange.collect.count_of(thickness) } else { 0 }
    }
  }

  prove every other: Int {
    every thickness: Thickness {
      given_back(@orders.row(other), thickness)
          - given_back((old self).orders.row(other), thickness)
        == if other == original { shelved.count_of(thickness) } else { 0 }
    }
  }

  @trade(edit tx, exchange.collect, number, shelved, original)
}

fn replace_order(
  order: Order,
  tx: saved_state.Tx,
  exchange: Exchange,
  scrapped: [Thickness],
) -> Order {
  claim every thickness: Thickness {
    given_back(result, thickness)
      == order.request.rings.count_of(thickness)
        - exchange.keep.count_of(thickness)
        - exchange.damaged.count_of(thickness)
        - scrapped.count_of(thickness)
  }

  remarks = Remarks { scrapped: exchange.damaged + scrapped, kept: exchange.keep }
  order.after(Step { action: :replace, person_id: tx.user_id, at: tx.now, remarks })
}

// Hands rings out under the new number, and shelves others under the old.
fn State.trade(
  edit self,
  edit tx: saved_state.Tx,
  collected: [Thickness],
  number: Int,
  shelved: [Thickness],
  original: Int,
) {
  claim if succeeds {
    every thickness: Thickness {
      every cause: Cause {
        went_out = if cause == :filled(number) { collected.count_of(thickness) } else { 0 }
        came_back = if cause == :returned(original) { shelved.count_of(thickness) } else { 0 }
        @moved_since(old self, thickness, cause) == came_back - went_out
      }
    }
  }

  @move_each(edit tx, collected, -1, :filled(number))
  @shelve(edit tx, shelved, original)
}

// ## What the proofs say

spec fn State.is_rework(self, other: Int, number: Int, order: Order) -> Bool {
  rework = @orders.row(other) else return false
  rework.request.rework?.original == number
    and rework.request.assembler_id == order.request.assembler_id
    and rework.status is not :canceled
}

// The rework is filled, its original is reworked, and no other order has changed.
pub spec fn State.has_swapped(self, before: State, number: Int, scrapped: [Thickness]) -> Bool {
  order = @orders.row(number) else return false
  rework = order.request.rework else return false
  original = @orders.row(rework.original) else return false
  order.status is :filled
    and original.status is :reworked
    and original.steps.last()?.remarks.scrapped == rework.exchange.damaged + scrapped
    and every other: Int {
      other == number
        or other == rework.original
        or identical(@orders.row(other), before.orders.row(other))
    }
}

// Each ring that was on the shelf or in the old stack is now in just one place: on the shelf, in
// the new stack, or scrapped.
pub spec fn State.accounts_for_rings(
  self,
  before: State,
  number: Int,
  scrapped: [Thickness],
) -> Bool {
  rework = before.orders.row(number)?.request.rework else return false
  old_stack = before.orders.row(rework.original)?.request.rings else return false
  new_stack = @orders.row(number)?.request.rings else return false
  every ring: Thickness {
    before.on_shelf(ring) + old_stack.count_of(ring)
      == @on_shelf(ring)
        + new_stack.count_of(ring)
        + rework.exchange.damaged.count_of(ring)
        + scrapped.count_of(ring)
  }
}
