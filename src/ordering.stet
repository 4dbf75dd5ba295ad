// How an order takes its rings, and gives them up.
part of state

pub spec fn State.free(self, thickness: Thickness) -> Int {
  if @bins.row(thickness) is some(bin) { bin.on_shelf - bin.reserved } else { 0 }
}

pub spec fn State.has_free(self, rings: [Thickness]) -> Bool {
  every ring in rings { rings.count_of(ring) <= @free(ring) }
}

// Whether these rings are all listed, and there are enough of them among the free and the `own`.
pub spec fn State.has_usable(self, own: [Thickness], rings: [Thickness]) -> Bool {
  every ring in rings {
    @bins.row(ring) is not none and rings.count_of(ring) <= @free(ring) + own.count_of(ring)
  }
}

// The free rings, and for a rework, those of its `own` whose thicknesses are listed.
pub fn State.supply(self, own: [Thickness] = []) -> Supply {
  claim every thickness: Thickness {
    usable = if @bins.row(thickness) is none { 0 } else { own.count_of(thickness) }
    (result.get(thickness) else 0) == @free(thickness) + usable
  }

  claim every stack: Stack { choosing.can_make(result, stack) == @has_usable(own, stack) }

  Map.of(@bins.all().to_list(), ((thickness, bin)) => {
    (thickness, Size(bin.free() + own.count(ring => ring == thickness)))
  })
}

// Chooses the stack and reserves it in one change, so nobody can take a ring in between. Returns
// the order's number.
pub fn State.place_order(edit self, tx: saved_state.Tx, lens: NewLens, target: Target) -> Int {
  claim if fails {
    every stack: Stack { not (target.accepts(stack) and (old self).has_free(stack)) }
  }

  claim if succeeds {
    @orders.row(result) is some(order)
      and order.request.target == target
      and order.request.lens == lens
      and (old self).has_free(order.request.rings)
  }

  rings = choosing.best_stack(@supply(), target) else fail calls.invalid(
    "The free rings can't make a stack within that tolerance, so nothing was reserved."
  )

  // allow(slow-guard): It adds up four rings at most.
  @add_order(Request { assembler_id: tx.user_id, lens, target, rings, at: tx.now })
}

fn State.add_order(edit self, request: Request) -> Int {
  number = @orders.size() + 1
  @orders.insert(number, Order { request })
  change_reserved(edit @bins, request.to_collect(), 1)
  number
}

pub fn State.cancel_order(edit self, user: User, tx: saved_state.Tx, number: Int, note: Note) {
  request = @take_step(user, tx, number, :cancel, none, Remarks { note })
  change_reserved(edit @bins, request.to_collect(), -1)
}

pub fn State.fill_order(edit self, keeper: User, edit tx: saved_state.Tx, number: Int) {
  claim if succeeds {
    @counts_follow_lines(old self) and @history_fits_every_order(old self)
  }

  rings = @take_step(keeper, tx, number, :fill, none, Remarks {}).rings
  change_reserved(edit @bins, rings, -1)
  @move_each(edit tx, rings, -1, :filled(number))
}

// The rings may be bent or still at the bench, so nobody can order them until they're checked in.
pub fn State.send_back(
  edit self,
  user: User,
  tx: saved_state.Tx,
  number: Int,
  steps: Seen<Int>,
  complaint: Complaint,
  note: Note,
) {
  _ = @take_step(user, tx, number, :send_back, steps, Remarks { note, complaint })
}

pub fn State.undo_return(edit self, user: User, tx: saved_state.Tx, number: Int, steps: Seen<Int>) {
  _ = @take_step(user, tx, number, :undo_return, steps, Remarks {})
}

// Puts a stack's rings back on the shelf, apart from those that the keeper has scrapped.
pub fn State.check_in(
  edit self,
  keeper: User,
  edit tx: saved_state.Tx,
  number: Int,
  steps: Seen<Int>,
  scrapped: [Thickness],
) {
  claim if succeeds {
    @counts_follow_lines(old self) and @history_fits_every_order(old self)
  }

  claim if succeeds {
    @orders.row(number) is some(order) and every ring in scrapped {
      scrapped.count(it => it == ring) <= order.request.rings.count(it => it == ring)
    }
  }

  rings = @take_step(keeper, tx, number, :check_in, steps, Remarks { scrapped }).rings
  check_has(rings, scrapped)
  @shelve(edit tx, without(rings, scrapped), number)
}

// Puts rings that have come back from this order on the shelf.
fn State.shelve(edit self, edit tx: saved_state.Tx, sound: [Thickness], number: Int) {
  // A ring's thickness may have been taken off the list while it was out at a bench.
  if sound.first_where(ring => not @bins.has(ring)) is some(ring) {
    fail calls.invalid(
      "{microns(ring)} isn't on the stock list. Scrap that ring, or list the thickness first."
    )
  }

  @move_each(edit tx, sound, 1, :returned(number))
}

// Refuses ticks for rings that aren't there.
fn check_has(rings: [Thickness], ticked: [Thickness]) {
  if not is_among(ticked, rings) { fail calls.invalid("That stack has no such ring.") }
}

// Moves an order on, if the user may do that, and returns its request. An order can be filled or
// coming back more than once, so a move from there says how many `steps` the person saw. It waits
// only once.
fn State.take_step(
  edit self,
  user: User,
  tx: saved_state.Tx,
  number: Int,
  action: Action,
  steps: Seen<Int>?,
  remarks: Remarks,
) -> Request {
  proved require action.from is :waiting or steps is not none

  order = @order(user, number)
  has_rework = @rework_of(number, order) is not none
  if refusal(user, order, has_rework, action) is some(reason) { fail calls.forbidden(reason) }
  if steps is some(seen) { seen.check_unchanged(order.steps.size) }
  @orders.put(number, order.after(Step { action, person_id: tx.user_id, at: tx.now, remarks }))
  order.request
}

// Adds `change` to the number that's reserved, once for each ring.
fn change_reserved(edit bins: Bins, rings: [Thickness], change: Int) {
  claim every thickness: Thickness {
    has_changed_by(old bins, bins, thickness, change * rings.count(ring => ring == thickness))
  }

  for done, ring in rings {
    invariant every thickness: Thickness {
      has_changed_by(old bins, bins, thickness, change * rings[..done].count(it => it == thickness))
    }

    bin = bins.get(ring) else panic("a bin isn't removed while its rings are reserved")
    bins.put(ring, Bin { ..bin, reserved: bin.reserved + change })
  }
}

// One order has taken this step, and no other has changed.
pub spec fn State.has_stepped(
  self,
  before: State,
  number: Int,
  action: Action,
  remarks: Remarks,
) -> Bool {
  order = @orders.row(number) else return false
  step = order.steps.last() else return false
  step.action == action
    and step.remarks == remarks
    and order.status == action.to
    and @orders.differs_only_at(before.orders, number)
}
