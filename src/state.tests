// These tests break each rule on purpose. The mutations never do, so nothing else would notice if a
// rule were weakened or removed.

// Kim is a keeper, and everyone else is an assembler.
fn tx_for(user_id: Str) -> saved_state.Tx {
  role: Role = if user_id == "kim" { :keeper } else { :assembler }
  saved_state.fake_tx(user_id, Moment.epoch(), role.rank())
}

// A line that carries on from a bin of nine.
fn movement(change: Int, keeper_id: Str = "kim") -> Movement {
  Movement {
    thickness: 50,
    change,
    balance: 9 + change,
    cause: :counted,
    keeper_id,
    at: Moment.epoch(),
  }
}

fn order_for(assembler_id: Str, rings: Stack = [50, 50]) -> Order {
  target = Target { spacing: 100, tolerance: 50 }
  Order { request: Request { assembler_id, lens: "L-1", target, rings, at: Moment.epoch() } }
}

// Saves an order, and adds `reserved` to the rings of 50 µm, with none of the mutations' checks.
fn force(edit db: State, number: Int, order: Order, reserved: Int) {
  db.orders.put(number, order)
  _ = db.bins.update(50, bin => { bin.reserved += reserved })
}

fn set_status(edit db: State, number: Int, status: Status) {
  db.orders.put(number, Order { ..order_for("ann"), status })
}

// For tests of what a query costs. These orders are all Ann's, and have no rings behind them.
pub fn with_orders(count: Int, status: Status = :waiting) -> State {
  var db = State {}
  for number in 1..=count { set_status(edit db, number, status) }
  db
}

fn step(action: Action, person_id: Str, remarks: Remarks = Remarks {}) -> Step {
  Step { action, person_id, at: Moment.epoch(), remarks }
}

const as_damaged = Remarks { complaint: :damaged }

// Gives an order a new status and one more step, which needn't agree.
fn move_to(edit db: State, number: Int, status: Status, last: Step) {
  _ = db.orders.update(number, order => {
    order.status = status
    order.steps.push(last)
  })
}

// Moves an order on, and leaves its rings alone.
fn advance(edit db: State, number: Int, last: Step) {
  move_to(edit db, number, last.action.to, last)
}

// Cancels order 1 with this step, and frees this many rings.
fn cancel_with(edit db: State, last: Step, freed: Int = 2) {
  move_to(edit db, 1, :canceled, last)
  _ = db.bins.update(50, bin => { bin.reserved -= freed })
}

// Checks in order 3, and puts this many rings on the shelf.
fn check_in_with(edit db: State, rings: Int, scrapped: [Thickness] = []) {
  advance(edit db, 3, step(:check_in, "kim", Remarks { scrapped }))
  record(edit db, rings, :returned(3))
}

// Fills order 1, and takes this many rings off the shelf, as handed out for order `number`.
fn fill_with(edit db: State, rings: Int, number: Int = 1) {
  advance(edit db, 1, step(:fill, "kim"))
  _ = db.bins.update(50, bin => { bin.reserved -= 2 })
  record(edit db, -rings, :filled(number))
}

// Changes a count a ring at a time, with a line of history for each.
fn record(edit db: State, change: Int, cause: Cause, thickness: Thickness = 50) {
  for _ in 0..change.abs() {
    var bin = db.bins.get(thickness) else Bin {}
    line = Movement { ..movement(change.clamp(-1, 1)), thickness, cause }
    bin.on_shelf += line.change
    db.bins.put(thickness, bin)
    db.movements.put("line {db.movements.size()}", Movement { ..line, balance: bin.on_shelf })
  }
}

// The shelf has nine rings of 50 µm. Ann's order 1 is waiting for two. Her order 2 is canceled, 3
// is coming back, 4 is returned and 5 is filled.
fn sample_state() -> State {
  var sample = State {}
  sample.bins.put(50, Bin { on_shelf: 9 })
  sample.movements.put("first", Movement { ..movement(9), balance: 9 })
  force(edit sample, 1, order_for("ann"), 2)
  for number in 2..=5 { force(edit sample, number, order_for("ann"), 0) }
  advance(edit sample, 2, step(:cancel, "ann"))
  for number in [3, 4, 5] { advance(edit sample, number, step(:fill, "kim")) }
  for number in [3, 4] {
    advance(edit sample, number, step(:send_back, "ann", as_damaged))
  }

  advance(edit sample, 4, step(:check_in, "kim"))

  sample
}

// Returns the rule that stops `user_id` from making this edit, if one does.
fn broken_rule(user_id: Str, make_edit: fn(edit State)) -> Text? {
  broken_from(sample_state(), user_id, make_edit)
}

fn broken_from(before: State, user_id: Str, make_edit: fn(edit State)) -> Text? {
  var after = copy before, tx = tx_for(user_id)
  make_edit(edit after)
  saved_state.run_rules(before, after, edit tx)
  tx.broken_rule.map(error => "{error.text()}")
}

fn is_allowed(user_id: Str, make_edit: fn(edit State)) -> Bool {
  broken_rule(user_id, make_edit) is none
}

fn breaks(rule: Str, user_id: Str, make_edit: fn(edit State)) -> Bool {
  broken_rule(user_id, make_edit) is some(name) and name.contains(rule)
}

test "only a keeper can set someone else's name" {
  expect is_allowed(each("ann", "kim"), db => db.names.put("ann", "Ann"))
  expect breaks("someone else's name", "bo", db => db.names.put("ann", "Ann"))
}

test "only a keeper changes the stock" {
  expect is_allowed("kim", db => record(edit db, 1, :listed, thickness: 75))
  expect breaks("the stock", "ann", db => db.bins.put(75, Bin {}))
  expect breaks("the stock", "ann", db => db.bins.put(50, Bin {
    on_shelf: 9,
    reserved: 2,
    warn_at: 1,
  }))
}

test "a thickness comes onto the list only when a keeper lists it" {
  expect breaks("onto the list", "kim", db => db.bins.put(75, Bin {}))
  cause = each(Cause.delivered, Cause.counted)
  expect breaks("onto the list", "kim", db => record(edit db, 1, cause, thickness: 75))
  expect breaks("onto the list", "kim", db => {
    record(edit db, 1, :listed, thickness: 75)
    db.bins.put(80, Bin {})
  })

  expect breaks("no other rings", "kim", db => {
    check_in_with(edit db, 2)
    record(edit db, 1, :listed, thickness: 75)
  })
}

test "a keeper signs each line of history, and it's never rewritten" {
  expect is_allowed("kim", db => db.movements.put("next", movement(0)))
  expect breaks("signs", each("ann", "kim"), db => db.movements.put("next", movement(0, "ann")))
  postdated = Movement { ..movement(0), at: Moment.epoch() + 1h }
  expect breaks("signs", "kim", db => db.movements.put("next", postdated))
  expect breaks("rewritten", "kim", db => db.movements.remove("first"))
  rewritten = Movement { ..movement(9), balance: 9, cause: :listed }
  expect breaks("rewritten", "kim", db => db.movements.put("first", rewritten))
}

test "each count is the sum of its history" {
  expect breaks("the sum", "kim", db => db.bins.put(50, Bin { on_shelf: 8, reserved: 2 }))
  expect breaks("the sum", "kim", db => db.bins.remove(50))
  expect breaks("the sum", "kim", db => add_lines(edit db, 11, [("next", movement(1))]))
  expect breaks("its bin's count", "kim", db => db.movements.put("next", movement(1)))
}

// Saves these lines under their ids, and sets the count of 50 µm.
fn add_lines(edit db: State, on_shelf: Count, lines: [(Str, Movement)]) {
  for (id, line) in lines { db.movements.put(id, line) }
  _ = db.bins.update(50, bin => { bin.on_shelf = on_shelf })
}

test "a line of history says how many rings it left" {
  expect is_allowed("kim", db => add_lines(edit db, 10, [("next", movement(1))]))
  wrong = Movement { ..movement(1), balance: each(777, 0, 9, 11) }
  expect breaks("its bin's count", "kim", db => add_lines(edit db, 10, [("next", wrong)]))
}

test "a line of history fits its cause" {
  misfit = each(
    Movement { ..movement(1), cause: :listed },
    Movement { ..movement(-1), cause: :delivered },
    Movement { ..movement(-1), cause: :unlisted },
  )
  expect breaks("its cause", "kim", db => add_lines(edit db, misfit.balance, [("next", misfit)]))
}

test "each of an order's rings has a line to itself" {
  expect breaks("its cause", "kim", db => {
    fill_with(edit db, 0)
    add_lines(edit db, 7, [("next", Movement { ..movement(-2), cause: :filled(1) })])
  })

  expect breaks("its cause", "kim", db => {
    check_in_with(edit db, 0)
    add_lines(edit db, 11, [("next", Movement { ..movement(2), cause: :returned(3) })])
  })
}

test "each line of history carries on from the one before" {
  (tenth, eleventh) = (movement(1), Movement { ..movement(1), balance: 11 })
  expect is_allowed("kim", db => add_lines(edit db, 11, [("x", tenth), ("y", eleventh)]))
  expect breaks("carries on", "kim", db => add_lines(edit db, 11, [("x", eleventh), ("y", tenth)]))
  expect breaks("carries on", "kim", db => add_lines(edit db, 11, [("x", tenth), ("y", tenth)]))
  expect breaks("carries on", "kim", db => add_lines(edit db, 10, [("before the first", tenth)]))
}

test "an order starts out waiting, in the name of whoever placed it" {
  expect is_allowed("bo", db => force(edit db, 9, order_for("bo", [50]), 1))
  expect breaks("starts out", each("ann", "kim"), db => force(edit db, 9, order_for("bo", [50]), 1))
  canceled = Order { ..order_for("bo", [50]), status: :canceled }
  expect breaks("starts out", "bo", db => force(edit db, 9, canceled, 0))
  with_a_past = Order { ..order_for("bo", [50]), steps: [step(:fill, "kim")] }
  expect breaks("starts out", "bo", db => force(edit db, 9, with_a_past, 1))
  var postdated = order_for("bo", [50])
  postdated.request.at = Moment.epoch() + 1h
  expect breaks("starts out", "bo", db => force(edit db, 9, postdated, 1))
}

test "a new order's lens can be read" {
  var order = order_for("bo", [50])
  order.request.lens = each("\u{200e}", "a\nb")
  expect breaks("can be read", "bo", db => force(edit db, 9, order, 1))
}

test "an order gets the best stack of the rings that were free" {
  expect breaks("best stack", "bo", db => force(edit db, 9, order_for("bo", [50, 50]), 2))
  expect breaks("best stack", "bo", db => force(edit db, 9, order_for("bo", [100]), 0))
}

test "what was ordered is never changed or deleted" {
  expect breaks("never changed", "kim", db => force(edit db, 1, order_for("bo"), 0))
  expect breaks("never changed", "kim", db => force(edit db, 1, order_for("ann", [50]), -1))
  expect breaks("never changed", "kim", db => db.orders.remove(2))
}

test "an order moves one step at a time" {
  expect breaks("one step", "kim", db => force(edit db, each(2, 3, 4, 5), order_for("ann"), 2))
  expect breaks("one step", "kim", db => set_status(edit db, each(2, 4), each(:filled, :returning)))
  expect breaks("one step", "kim", db => set_status(edit db, 5, each(:canceled, :returned)))
}

test "an order doesn't gain steps without end, but a long one can be finished" {
  (earlier_steps, may_undo) = each((20, true), (21, false), (500, false))
  var before = sample_state(), tx = tx_for("kim")
  _ = before.orders.update(3, order => {
    order.steps = List.filled(earlier_steps, step(:fill, "kim"))
  })

  var undone = copy before, checked_in = copy before
  check_in_with(edit checked_in, 2)
  saved_state.run_rules(before, checked_in, edit tx)
  expect tx.broken_rule is none

  advance(edit undone, 3, step(:undo_return, "kim"))
  saved_state.run_rules(before, undone, edit tx)
  expect if tx.broken_rule is some(error) {
    not may_undo and "{error.text()}".contains("without end")
  } else {
    may_undo
  }
}

test "only a keeper can touch someone else's order" {
  canceler = each("ann", "kim")
  expect is_allowed(canceler, db => cancel_with(edit db, step(:cancel, canceler)))
  expect breaks("someone else's order", "bo", db => cancel_with(edit db, step(:cancel, "bo")))
}

test "only a keeper fills or swaps an order, or checks it in" {
  filled = Order { ..order_for("ann"), status: :filled }
  expect breaks("fills", "ann", db => force(edit db, 1, filled, -2))
  expect breaks_in_rework("swaps an order", "ann", db => advance(edit db, 6, step(:swap, "ann")))
  expect breaks("checks it in", "ann", db => set_status(edit db, 3, :returned))
  expect is_allowed("kim", db => check_in_with(edit db, 2))
  expect is_allowed("ann", db => advance(edit db, 3, step(:undo_return, "ann")))
}

test "a step says what was done, by whom and when" {
  wrong = each(step(:fill, "kim"), step(:fill, "ann"), step(:cancel, "kim"), Step {
    ..step(:cancel, "ann"),
    at: Moment.epoch() + 1h,
  })

  expect breaks("adds a step", "ann", db => cancel_with(edit db, wrong))

  // Filling also leads to this status, but not from coming back.
  expect breaks("adds a step", "ann", db => advance(edit db, 3, step(:fill, "ann")))
}

test "each move adds one step, and keeps the earlier ones" {
  undo = step(:undo_return, "ann")
  (filled, sent) = (step(:fill, "kim"), step(:send_back, "ann", as_damaged))
  order = Order { ..order_for("ann"), status: :filled }
  expect is_allowed("ann", db => db.orders.put(3, Order { ..order, steps: [filled, sent, undo] }))

  rewritten = step(:fill, "kim", Remarks { scrapped: [50] })
  attempts: List<List<Step>> = [
    [],
    [filled, sent],
    [filled, undo],
    [rewritten, sent, undo],
    [filled, sent, undo, undo],
  ]
  for steps in attempts {
    expect breaks("adds a step", "ann", db => db.orders.put(3, Order { ..order, steps }))
  }

  // Nor can the steps of an order that stays where it is be changed.
  expect breaks("one step", "kim", db => db.orders.put(5, Order { ..order, steps: [rewritten] }))
}

test "only a return has a reason, and only a check-in scraps rings, which are the order's own" {
  expect is_allowed("ann", db => advance(edit db, 5, step(:send_back, "ann", as_damaged)))
  expect breaks("a reason", "ann", db => advance(edit db, 5, step(:send_back, "ann")))
  remarks = each(as_damaged, Remarks { scrapped: [50] })
  expect breaks("only a check-in", "ann", db => cancel_with(edit db, step(:cancel, "ann", remarks)))
  expect is_allowed("kim", db => check_in_with(edit db, 1, scrapped: [50]))
  expect breaks("order's own", "kim", db => check_in_with(edit db, 2, scrapped: [75]))
  expect breaks("order's own", "kim", db => check_in_with(edit db, -1, scrapped: [50, 50, 50]))
}

test "an order takes just its rings, and gives back all but the scrapped" {
  expect is_allowed("kim", db => fill_with(edit db, 2))
  expect breaks("just its rings", "kim", db => fill_with(edit db, each(0, 1, 3)))
  expect breaks("just its rings", "kim", db => check_in_with(edit db, each(0, 1, 3)))
  expect breaks("just its rings", "kim", db => check_in_with(edit db, 2, scrapped: [50]))
}

test "an order's move doesn't change a count for any other reason" {
  (change, cause) = each((-1, Cause.counted), (1, Cause.counted), (1, Cause.delivered))
  action = each(Action.fill, Action.check_in, Action.cancel)
  expect breaks("no other rings", "kim", db => {
    match action {
      :fill => fill_with(edit db, 2)
      :check_in => check_in_with(edit db, 1, scrapped: [50])
      else => cancel_with(edit db, step(:cancel, "kim"))
    }

    record(edit db, change, cause, thickness: if change > 0 { 75 } else { 50 })
  })
}

// Cancels order 1, and saves a count of the rings of 50 µm.
fn cancel_and_count(edit db: State, counted: Count) {
  cancel_with(edit db, step(:cancel, "kim"))
  add_lines(edit db, counted, [("next", movement(counted - 9))])
}

test "a short count may cancel orders that hold its rings, and do nothing else" {
  expect is_allowed("kim", db => cancel_and_count(edit db, 1))
  expect breaks("no other rings", "kim", db => cancel_and_count(edit db, 2))
  expect breaks("no other rings", "kim", db => {
    cancel_and_count(edit db, 1)
    record(edit db, 1, :counted, thickness: 75)
  })

  expect breaks("no other rings", "kim", db => {
    cancel_and_count(edit db, 1)
    advance(edit db, 3, step(:undo_return, "kim"))
  })
}

test "no ring is handed out or returned for an order that hasn't moved, or doesn't exist" {
  number = each(1, 2, 3, 4, 5, 9)
  expect breaks("just its rings", "kim", db => record(edit db, -2, :filled(number)))
  expect breaks("just its rings", "kim", db => record(edit db, 2, :returned(number)))
  expect breaks("just its rings", "kim", db => {
    record(edit db, -2, :filled(number))
    record(edit db, 2, :returned(number))
  })
}

test "an order's lines of history have its own number, and its own thicknesses" {
  expect breaks("just its rings", "kim", db => fill_with(edit db, 2, number: 2))
  expect breaks("just its rings", "kim", db => {
    check_in_with(edit db, 2)
    record(edit db, 1, :returned(3), thickness: 75)
  })
}

test "the reserved rings are those of the waiting orders" {
  expect breaks(
    "reserved rings",
    "ann",
    db => cancel_with(edit db, step(:cancel, "ann"), freed: each(0, 1)),
  )
  expect breaks("reserved rings", "bo", db => force(edit db, 9, order_for("bo", [50]), each(0, 2)))
  expect breaks("reserved rings", "ann", db => force(edit db, 1, order_for("ann"), each(-1, 1)))
}

// ## Reworks

// A rework of one of Ann's stacks of two rings, which keeps one and hands the other back.
fn rework_for(assembler_id: Str, original: Int = 5, damaged: [Thickness] = []) -> Order {
  var order = order_for(assembler_id, [50])
  order.request.target = Target { spacing: 50, tolerance: 0 }
  order.request.rework = Frozen.of(Rework { original, exchange: Exchange([50, 50], damaged, [50]) })
  order
}

fn with_exchange(take order: Order, exchange: Exchange) -> Order {
  order.request.rework = Frozen.of(Rework { original: 5, exchange })
  order
}

// Returns the rule that stops this edit while Ann's order 6 waits to rework her order 5.
fn broken_in_rework(user_id: Str, damaged: [Thickness], make_edit: fn(edit State)) -> Text? {
  var before = sample_state()
  force(edit before, 6, rework_for("ann", 5, damaged), 0)
  broken_from(before, user_id, make_edit)
}

fn breaks_in_rework(rule: Str, user_id: Str, make_edit: fn(edit State)) -> Bool {
  broken_in_rework(user_id, [], make_edit) is some(name) and name.contains(rule)
}

test "a rework starts from its assembler's filled order for that lens, which has no other" {
  expect is_allowed("ann", db => force(edit db, 9, rework_for("ann"), 0))
  original = each(1, 2, 3, 4, 8)
  expect breaks("starts from", "ann", db => force(edit db, 9, rework_for("ann", original), 0))
  expect breaks("starts from", "kim", db => force(edit db, 9, rework_for("kim"), 0))
  var renamed = rework_for("ann")
  renamed.request.lens = "L-2"
  expect breaks("starts from", "ann", db => force(edit db, 9, renamed, 0))
  expect breaks("starts from", "ann", db => {
    force(edit db, 9, rework_for("ann"), 0)
    advance(edit db, 5, step(:send_back, "ann", as_damaged))
  })

  expect breaks_in_rework("starts from", "ann", db => force(edit db, 9, rework_for("ann"), 0))
}

test "a rework exchanges just the rings that differ, and some do" {
  for wrong in [
    Exchange { keep: [], spare: [50, 50], damaged: [], collect: [50] },
    Exchange { keep: [50], spare: [], damaged: [], collect: [] },
    Exchange { keep: [50], spare: [50], damaged: [75], collect: [] },
    Exchange { keep: [50], spare: [], damaged: [50, 50], collect: [] },
  ] {
    order = with_exchange(rework_for("ann"), wrong)
    expect breaks("that differ", "ann", db => force(edit db, 9, order, wrong.collect.size))
  }

  var same = with_exchange(order_for("ann"), Exchange([50, 50], [], [50, 50]))
  same.request.target.tolerance = 0  // so that its stack is the best, and it breaks no other rule
  expect breaks("that differ", "ann", db => force(edit db, 9, same, 0))
}

test "a rework gets the best stack, and reserves only what it collects" {
  longer = with_exchange(order_for("ann", [50, 50, 50]), Exchange([50, 50], [], [50, 50, 50]))
  expect breaks("best stack", "ann", db => force(edit db, 9, longer, 1))
  expect breaks("reserved rings", "ann", db => force(edit db, 9, rework_for("ann"), 1))
  renewed = rework_for("ann", damaged: [50, 50])
  expect is_allowed("ann", db => force(edit db, 9, renewed, 1))
  expect breaks("reserved rings", "ann", db => force(edit db, 9, renewed, 0))
}

test "an order stays filled while its rework waits" {
  sent = step(:send_back, "ann", as_damaged)
  expect breaks_in_rework("stays filled", "ann", db => advance(edit db, 5, sent))
  expect broken_in_rework("ann", [], db => advance(edit db, 6, step(:cancel, "ann"))) is none
}

// Swaps order 6 for order 5 with these remarks, and puts this many rings on the shelf.
fn swap_with(edit db: State, shelved: Int, remarks: Remarks = Remarks { kept: [50] }) {
  advance(edit db, 6, step(:swap, "kim"))
  advance(edit db, 5, step(:replace, "kim", remarks))
  record(edit db, shelved, :returned(5))
}

test "a swap moves both orders, and only a keeper's does" {
  expect broken_in_rework("kim", [], db => swap_with(edit db, 1)) is none
  lone = step(each(Action.swap, Action.fill), "kim")
  expect breaks_in_rework("both orders", "kim", db => advance(edit db, 6, lone))
  replaced = step(:replace, "kim", Remarks { kept: [50, 50] })
  expect breaks_in_rework("both orders", "kim", db => advance(edit db, 5, replaced))
  expect breaks("both orders", "kim", db => advance(edit db, 1, step(:swap, "kim")))
  expect breaks("only a keeper", "ann", db => advance(edit db, 5, step(:replace, "ann")))
}

test "a swap passes on the kept rings, and scraps the damaged" {
  expect breaks_in_rework("kept rings", "kim", db => swap_with(edit db, 2, Remarks {}))
  scrapping = Remarks { scrapped: [50], kept: [50] }
  expect broken_in_rework("kim", [50], db => swap_with(edit db, 0, scrapping)) is none
  expect broken_in_rework("kim", [50], db => swap_with(edit db, 1))?.contains("damaged") == true
}

test "a kept ring isn't shelved, scrapped or handed out, and only a swap keeps one" {
  expect breaks_in_rework("just its rings", "kim", db => swap_with(edit db, each(0, 2)))
  too_many = Remarks { scrapped: [50, 50], kept: [50] }
  expect breaks_in_rework("order's own", "kim", db => swap_with(edit db, 0, too_many))
  expect breaks_in_rework("just its rings", "kim", db => {
    swap_with(edit db, 1, Remarks { kept: [50] })
    record(edit db, -1, :filled(6))
  })

  keeping = step(:check_in, "kim", Remarks { kept: [50, 50] })
  expect breaks("only a check-in or a swap", "kim", db => advance(edit db, 3, keeping))
}

test "a reworked order never moves again" {
  var before = sample_state()
  advance(edit before, 5, step(:replace, "kim"))
  status = each(Status.all)
  expect broken_from(before, "kim", db => move_to(edit db, 5, status, step(:fill, "kim")))
      is some(rule)
    and rule.contains("one step")
}

// A new release tests every row as if it were new, and serves nobody meanwhile.
test "a start doesn't add up all the orders again for each one whose thickness was removed" {
  before = State {}
  var after = copy before
  for number in 1..=20_000 { set_status(edit after, number, :filled) }
  expect reservations_add_up(before, after)
  set_status(edit after, 20_001, :waiting)
  expect not reservations_add_up(before, after)
}
