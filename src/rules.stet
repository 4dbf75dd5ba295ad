// The rules that every change has to follow, whichever mutation makes it. If one is broken, nothing
// is saved. `stet prove` shows that no mutation can break one that has a `proved require`.
// Each of those proofs builds on the rules before it, so their order matters.
part of state

pub State is saved_state.Stored {
  keeps_members = true
  keeps_jobs = true
  staff_role = Role.keeper.rank()  // The lowest rank for an export that takes `Staff`.

  fn rules(before: State, after: State, edit tx: saved_state.Tx) {
    // A new table won't compile until it's listed here, as a reminder to give it rules.
    State { names: _, bins: _, movements: _, orders: _ } = after

    // Who may make a change. These stay in here, since `rules` only passes the other groups' proofs
    // on to the mutations if it has some of its own.
    by_keeper = tx.role >= Role.keeper.rank()

    may_set_names = tx.keeps_rule(
      "only a keeper can set someone else's name",
      by_keeper or names_only_self(tx, before, after),
    )
    proved require may_set_names

    may_change_stock =
      tx.keeps_rule("only a keeper changes the stock", by_keeper or only_reserves(before, after))
    proved require may_change_stock

    may_write_history = tx.keeps_rule(
      "a keeper signs each line of history, and it's never rewritten",
      only_adds_signed_lines(tx, before, after),
    )
    proved require may_write_history

    may_touch_orders = tx.keeps_rule(
      "only a keeper can touch someone else's order",
      by_keeper or touches_only_own(tx, before, after),
    )
    proved require may_touch_orders

    may_take_steps = tx.keeps_rule(
      "only a keeper fills or swaps an order, or checks it in",
      by_keeper or is_bench_work(before, after),
    )
    proved require may_take_steps

    check_orders(before, after, edit tx)
    check_reworks(before, after, edit tx)
    check_orders_rings(before, after, edit tx)
    check_stock(before, after, edit tx)
  }

  // A new release also tests these on the rows that it starts with.
  fn invariants(before: State, after: State, edit checks: saved_state.Checks) {
    counts_are_sums =
      checks.keeps_rule("each count is the sum of its history", counts_add_up(before, after))
    proved require counts_are_sums

    // This puts the lines of one change in order. It rests on the store's ids sorting by age, which
    // a proof doesn't know.
    checks.guard_rule(
      "each line of history carries on from the one before",
      lines_carry_on(before, after),
    )

    // A bin never has more reserved than it has on the shelf, so no ring is promised twice.
    reserved_are_held = checks.keeps_rule(
      "the reserved rings are those of the waiting orders",
      reservations_add_up(before, after),
    )
    proved require reserved_are_held
  }
}

// ## Who may make a change

fn names_only_self(tx: saved_state.Tx, before: State, after: State) -> Bool {
  after.names.all_changes(before.names, (member_id, _, _) => member_id == tx.user_id)
}

fn only_reserves(before: State, after: State) -> Bool {
  after.bins.all_changes(before.bins, (_, old_bin, new_bin) => {
    old_bin?.on_shelf == new_bin?.on_shelf and old_bin?.warn_at == new_bin?.warn_at
  })
}

fn only_adds_signed_lines(tx: saved_state.Tx, before: State, after: State) -> Bool {
  after.movements.all_changes(before.movements, (_, old_line, new_line) => {
    (none, some(line)) = (old_line, new_line) else return false
    line.keeper_id == tx.user_id and line.at == tx.now and tx.role >= Role.keeper.rank()
  })
}

fn touches_only_own(tx: saved_state.Tx, before: State, after: State) -> Bool {
  after.orders.all_old_rows(before.orders, order => order.request.assembler_id == tx.user_id)
}

fn is_bench_work(before: State, after: State) -> Bool {
  after.orders.all_changes(before.orders, (_, old_order, new_order) => {
    is_filled = old_order?.status == :waiting and new_order?.status == :filled
    not is_filled and new_order?.status != :returned and new_order?.status != :reworked
  })
}

// ## Orders

fn check_orders(before: State, after: State, edit tx: saved_state.Tx) {
  starts_waiting = tx.keeps_rule(
    "an order starts out waiting, in the name of whoever placed it",
    begins_waiting(tx, before, after),
  )
  proved require starts_waiting

  lens_is_readable =
    tx.keeps_rule("a new order's lens can be read", has_readable_lenses(before, after))
  proved require lens_is_readable

  stack_is_best = tx.keeps_rule(
    "an order gets the best stack of the rings that were free",
    has_best_stacks(before, after),
  )
  proved require stack_is_best

  request_is_fixed =
    tx.keeps_rule("what was ordered is never changed or deleted", keeps_requests(before, after))
  proved require request_is_fixed

  status_is_next = tx.keeps_rule("an order moves one step at a time", moves_in_order(before, after))
  proved require status_is_next

  steps_are_limited =
    tx.keeps_rule("an order doesn't gain steps without end", nears_its_end(before, after))
  proved require steps_are_limited

  move_is_recorded = tx.keeps_rule(
    "each move adds a step that says what was done, by whom and when, and keeps the earlier steps",
    records_each_move(tx, before, after),
  )
  proved require move_is_recorded

  remarks_fit = tx.keeps_rule(
    "only a return has a reason, and only a check-in or a swap scraps rings, which are the order's own",
    has_fitting_remarks(before, after),
  )
  proved require remarks_fit
}

fn begins_waiting(tx: saved_state.Tx, before: State, after: State) -> Bool {
  after.orders.all_changes(before.orders, (_, old_order, new_order) => {
    (none, some(order)) = (old_order, new_order) else return true
    is_signed = order.request.assembler_id == tx.user_id and order.request.at == tx.now
    is_signed and order.status is :waiting and order.steps.is_empty()
  })
}

// An order from an earlier release may have any name, and can still move.
fn has_readable_lenses(before: State, after: State) -> Bool {
  after.orders.all_changes(before.orders, (_, old_order, new_order) => {
    (none, some(order)) = (old_order, new_order) else return true
    lenses.is_readable(order.request.lens)
  })
}

fn has_best_stacks(before: State, after: State) -> Bool {
  after.orders.all_changes(before.orders, (_, old_order, new_order) => {
    (none, some(order)) = (old_order, new_order) else return true
    own = before.own_rings(order.request)
    choosing.best_stack(before.supply(own), order.request.target, own) == order.request.rings
  })
}

fn State.own_rings(self, request: Request) -> List<Thickness> {
  rework = request.rework else return []
  original = @orders.get(rework.original) else return []
  without(original.request.rings, rework.exchange.damaged)
}

fn keeps_requests(before: State, after: State) -> Bool {
  after.orders.all_changes(before.orders, (_, old_order, new_order) => {
    old_order is none or new_order?.request == old_order?.request
  })
}

fn moves_in_order(before: State, after: State) -> Bool {
  after.orders.all_changes(before.orders, (_, old_order, new_order) => {
    (some(earlier), some(order)) = (old_order, new_order) else return true
    can_move(earlier.status, order.status)
  })
}

// Nothing leads back to waiting, or on from canceled, returned or reworked. So rings leave the
// shelf at most once for an order, and come back at most once.
table can_move(from: Status, to: Status) -> Bool {
  :waiting   | :filled or :canceled    => true
  :filled    | :returning or :reworked => true
  :returning | :filled or :returned    => true
  _          | _                       => false
}

// A move has to bring an order nearer to its end, unless the order has few steps. So one that
// starts with none never has more than 23, and a longer one from an earlier release can still be
// finished.
fn nears_its_end(before: State, after: State) -> Bool {
  after.orders.all_changes(before.orders, (_, old_order, new_order) => {
    (some(earlier), some(order)) = (old_order, new_order) else return true
    moves_left(order.status) < moves_left(earlier.status)
      or order.steps.size + moves_left(order.status) <= 23
  })
}

table moves_left(status: Status) -> Int {
  :waiting                            => 3
  :filled                             => 2
  :returning                          => 1
  :returned or :canceled or :reworked => 0
}

fn records_each_move(tx: saved_state.Tx, before: State, after: State) -> Bool {
  after.orders.all_changes(before.orders, (_, old_order, new_order) => {
    (some(earlier), some(order)) = (old_order, new_order) else return true
    step = order.steps.last() else return false
    order.steps[..order.steps.size - 1] == earlier.steps
      and step.action.from == earlier.status
      and step.action.to == order.status
      and step.person_id == tx.user_id
      and step.at == tx.now
  })
}

// A changed order's last step is its only new one.
fn has_fitting_remarks(before: State, after: State) -> Bool {
  after.orders.all_changes(before.orders, (_, _, new_order) => {
    order = new_order else return true
    step = order.steps.last() else return true
    Remarks { scrapped, kept, .. } = step.remarks
    (step.remarks.complaint is not none) == (step.action is :send_back)
      and (scrapped.is_empty() or step.action is :check_in | :replace)
      and (kept.is_empty() or step.action is :replace)
      and is_among(scrapped + kept, order.request.rings)
  })
}

// ## Reworks

fn check_reworks(before: State, after: State, edit tx: saved_state.Tx) {
  rework_fits_original = tx.keeps_rule(
    "a rework starts from its assembler's filled order, and exchanges just the rings that differ",
    has_fitting_reworks(before, after),
  )
  proved require rework_fits_original

  original_stays_filled =
    tx.keeps_rule("an order stays filled while its rework waits", waits_for_reworks(before, after))
  proved require original_stays_filled

  swap_is_whole = tx.keeps_rule(
    "a swap moves both orders, passes on the kept rings and scraps the damaged",
    swaps_are_whole(before, after),
  )
  proved require swap_is_whole
}

fn has_fitting_reworks(before: State, after: State) -> Bool {
  after.orders.all_changes(before.orders, (_, old_order, new_order) => {
    (none, some(order)) = (old_order, new_order) else return true
    rework = order.request.rework else return true
    original = before.orders.get(rework.original) else return false
    original.status is :filled
      and after.orders.get(rework.original)?.status == :filled
      and before.rework_of(rework.original, original) is none
      and original.request.assembler_id == order.request.assembler_id
      and original.request.lens == order.request.lens
      and rework.exchange.turns(original.request.rings, order.request.rings)
      and not rework.exchange.is_empty()
  })
}

fn waits_for_reworks(before: State, after: State) -> Bool {
  after.orders.all_changes(before.orders, (number, old_order, new_order) => {
    earlier = old_order else return true
    before.rework_of(number, earlier) is none or new_order?.status == :reworked
  })
}

fn swaps_are_whole(before: State, after: State) -> Bool {
  after.orders.all_changes(before.orders, (number, _, new_order) => {
    order = new_order else return true
    step = order.steps.last() else return true
    match step.action {
      :fill => order.request.rework is none
      :swap => order.request.rework is some(rework) and is_replaced(before, after, rework)
      :replace => after.orders.total_change(before.orders, it => swaps_for(it, number)) == 1
      else => true
    }
  })
}

fn is_replaced(before: State, after: State, rework: Rework) -> Bool {
  order = after.orders.get(rework.original) else return false
  step = order.steps.last() else return false
  before.orders.get(rework.original)?.status == :filled
    and order.status is :reworked
    and step.remarks.kept == rework.exchange.keep
    and is_among(rework.exchange.damaged, step.remarks.scrapped)
}

// This is 1 if the order has taken over from that original, and otherwise 0.
fn swaps_for(order: Order, original: Int) -> Int {
  is_swapped = order.status is not :waiting | :canceled
  if is_swapped and order.request.rework?.original == original { 1 } else { 0 }
}

// ## The rings that an order moves

fn check_orders_rings(before: State, after: State, edit tx: saved_state.Tx) {
  its_rings_move = tx.keeps_rule(
    "an order takes just its rings, and gives back all but the scrapped and the kept",
    moves_just_its_rings(before, after),
  )
  proved require its_rings_move

  other_rings_stay =
    tx.keeps_rule("a change to an order moves no other rings", moves_no_other_rings(before, after))
  proved require other_rings_stay
}

// Tests the rings of each order that has changed, and the order that each new line of history
// names.
fn moves_just_its_rings(before: State, after: State) -> Bool {
  claim if after.history_fits_every_order(before) { result }

  after.orders.all_changes(before.orders, (number, _, new_order) => {
    order = new_order else return true
    order.request.rings.all(ring => history_fits_one_order(before, after, number, ring))
  })
    and after.movements.all_changes(before.movements, (_, _, new_line) => {
      line = new_line else return true
      match line.cause {
        :filled(number) | :returned(number) =>
          history_fits_one_order(before, after, number, line.thickness)
        else => true
      }
    })
}

// `moves_just_its_rings` adds up only the lines that name an order, so any other line has to be a
// change of its own. The one exception is the single line of a recount that cancels orders.
fn moves_no_other_rings(before: State, after: State) -> Bool {
  after.orders.all_changes(before.orders, (_, _, _) => false)
    or after.movements.all_changes(before.movements, (id, _, new_line) => {
      line = new_line else return true
      match line.cause {
        :filled(_) | :returned(_) => true
        :counted => after.movements.all_changes(before.movements, (other, _, _) => other == id)
          and only_cancels_for_shortage(before, after, line)
        else => false
      }
    })
}

fn only_cancels_for_shortage(before: State, after: State, count: Movement) -> Bool {
  before.bins.get(count.thickness) is some(bin)
    and count.balance < bin.reserved
    and after.orders.all_changes(before.orders, (_, old_order, new_order) => {
      old_order is some(order)
        and order.holds(count.thickness) > 0
        and new_order?.status == :canceled
    })
}

// What goes out and what comes back are added up apart, so that one can't hide the other.
fn history_fits_one_order(before: State, after: State, number: Int, thickness: Thickness) -> Bool {
  (was, order) = (before.orders.get(number), after.orders.get(number))
  went_out = handed_out(order, thickness) - handed_out(was, thickness)
  came_back = given_back(order, thickness) - given_back(was, thickness)
  recorded(before, after, thickness, :filled(number)) == i128(-went_out)
    and recorded(before, after, thickness, :returned(number)) == i128(came_back)
}

fn recorded(before: State, after: State, thickness: Thickness, cause: Cause) -> i128 {
  claim if after.moved_since(before, thickness, cause) is some(moved) { result == moved }

  after.movements.total_change(before.movements, line => {
    if line.thickness == thickness and line.cause == cause { line.change } else { 0 }
  })
}

// How many rings of this thickness have left the shelf for an order.
fn handed_out(saved: Order?, thickness: Thickness) -> Int {
  order = saved else return 0
  if order.status is :waiting | :canceled { return 0 }
  order.request.to_collect().count(ring => ring == thickness)
}

// How many have come back to it from an order's stack. The last step of a returned order is its
// check-in, and that of a reworked one is its replacement.
fn given_back(saved: Order?, thickness: Thickness) -> Int {
  order = saved else return 0
  if order.status is not :returned | :reworked { return 0 }
  step = order.steps.last() else return 0
  order.request.rings.count(ring => ring == thickness)
    - step.remarks.scrapped.count(ring => ring == thickness)
    - step.remarks.kept.count(ring => ring == thickness)
}

// ## The stock and its history

fn check_stock(before: State, after: State, edit tx: saved_state.Tx) {
  lines_fit = tx.keeps_rule(
    "a line of history fits its cause and its bin's count",
    has_fitting_lines(before, after),
  )
  proved require lines_fit

  new_bin_is_listed = tx.keeps_rule(
    "a thickness comes onto the list only when a keeper lists it",
    new_bins_were_listed(before, after),
  )
  proved require new_bin_is_listed
}

fn has_fitting_lines(before: State, after: State) -> Bool {
  after.movements.all_changes(before.movements, (_, _, new_line) => {
    line = new_line else return true
    fits_its_cause(line)
      and is_on_the_way(line, before.on_shelf(line.thickness), after.on_shelf(line.thickness))
  })
}

// The stock list counts the lines for filled orders, so each has to be for one ring.
fn fits_its_cause(line: Movement) -> Bool {
  match line.cause {
    :listed => line.change == line.balance
    :delivered => line.change > 0
    :counted => true
    :unlisted => line.balance == 0
    :filled(_) => line.change == -1
    :returned(_) => line.change == 1
  }
}

// Whether a line lies between its bin's counts at the start and the end of a change. If it's the
// bin's only new line, it then leaves just what's on the shelf.
fn is_on_the_way(line: Movement, start: Int, end: Int) -> Bool {
  found = line.balance - line.change
  start <= found <= line.balance <= end or start >= found >= line.balance >= end
}

// A keeper signs that line, and a change to an order can't have one.
fn new_bins_were_listed(before: State, after: State) -> Bool {
  after.bins.all_changes(before.bins, (thickness, old_bin, _) => {
    old_bin is not none
      or after.movements.total_change(before.movements, line => {
        if line.thickness == thickness and line.cause is :listed { 1 } else { 0 }
      }) == 1
  })
}

// ## The invariants

fn counts_add_up(before: State, after: State) -> Bool {
  claim if after.counts_follow_lines(before) { result }

  after.movements.totals_match(
    before.movements,
    key: movement => movement.thickness,
    amount: movement => movement.change,
    totals: after.bins,
    totals_before: before.bins,
    total: bin => bin.on_shelf,
  )
}

// This tests the following line too, in case a new one was slipped in among the old.
fn lines_carry_on(before: State, after: State) -> Bool {
  after.movements.all_changes(before.movements, (id, _, new_line) => {
    line = new_line else return true
    earlier = after.movements
      .all_with_key(it => it.thickness, line.thickness)
      .before(id)
      .reversed()
      .limit(1)
      .values()
    later =
      after.movements.all_with_key(it => it.thickness, line.thickness).after(id).limit(1).values()
    line.balance == (earlier.first()?.balance else 0) + line.change
      and later.all(next => next.balance == line.balance + next.change)
  })
}

// Tests each thickness whose bin has changed, and each other of which an order now holds more or
// fewer. Each test adds up all the changed orders, and at a start that's every order.
fn reservations_add_up(before: State, after: State) -> Bool {
  claim if after.reserved_fits_every_bin(before) { result }

  after.bins.all_changes(
    before.bins,
    (thickness, _, _) => reserved_fits_one_bin(before, after, thickness),
  )
    and after.orders.all_changes(before.orders, (_, old_order, new_order) => {
      order = new_order else (old_order else return true)
      order.request.to_collect().all(ring => {
        (old_order?.holds(ring) else 0) == (new_order?.holds(ring) else 0)
          or after.bins.get(ring) != before.bins.get(ring)
          or reserved_fits_one_bin(before, after, ring)
      })
    })
}

fn reserved_fits_one_bin(before: State, after: State, thickness: Thickness) -> Bool {
  claim if after.reserved_fits_every_bin(before) { result }

  change =
    (after.bins.get(thickness)?.reserved else 0) - (before.bins.get(thickness)?.reserved else 0)
  after.orders.total_change(before.orders, order => order.holds(thickness)) == i128(change)
}
