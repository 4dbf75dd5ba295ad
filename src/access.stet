// Who may see an order, and what they may do to it. The table of orders is private to State, so
// every query and mutation has to get its rows from here.
part of state

fn is_keeper(user: User) -> Bool { user.role >= Role.keeper.rank() }

fn may_see(user: User, order: Order) -> Bool {
  claim result == (user.role >= Role.keeper.rank() or order.request.assembler_id == user.id)

  is_keeper(user) or order.request.assembler_id == user.id
}

// Someone else's order looks to an assembler like one that doesn't exist.
pub fn State.order(self, user: User, number: Int) -> Order {
  claim if succeeds { may_see(user, result) }

  if @orders.get(number) is some(order) and may_see(user, order) { return order }
  fail calls.not_found("You have no order with that number.")
}

// Every order that the user may see, oldest first.
pub fn State.visible_orders(self, user: User) -> List<(Int, Order)> {
  claim every (_, order) in result { may_see(user, order) }

  if is_keeper(user) { return @orders.all().to_list() }
  @orders.all_with_key(it => it.assembler, user.id).to_list()
}

// The user's own orders that moved last, and any others that are still open. So an old order stays
// in sight when a keeper fills or cancels it. The newest comes first.
pub fn State.recent_orders(self, user: User, latest: Size) -> List<(Int, Order)> {
  var numbers =
    Set.of(@orders.all_by(it => it.last_moved).under(user.id).reversed().limit(latest).keys())
  for number in @orders.all_with_key(it => it.open, user.id).keys() { numbers.add(number) }
  numbers.keys().sorted().reversed().map(number => (number, @order(user, number)))
}

// Everyone's orders that have this status, oldest first.
pub fn State.queue(self, _keeper: Staff, status: Status) -> List<(Int, Order)> {
  @orders.all_with_key(it => it.status, status.name).to_list()
}

pub fn State.queue_size(self, _keeper: Staff, status: Status) -> Int {
  @orders.count_by(it => it.status, status.name)
}

// Returns why the user may not do this to an order that they can see, or none if they may. The page
// is sent these answers too, so it offers only what the server would allow.
pub fn refusal(user: User, order: Order, action: Action) -> Str? {
  if action.needs_keeper and not is_keeper(user) { return "Only a keeper can do that." }
  if order.status != action.from { return order.status.explanation }
  none
}
