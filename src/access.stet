// Who may see an order, and what they may do to it. The table of orders is private to State, so
// every query and mutation has to get its rows from here.
part of state

pub fn is_keeper(user: User) -> Bool { user.role >= Role.keeper.rank() }

// Someone else's order looks to an assembler like one that doesn't exist.
pub fn State.order(self, user: User, number: Int) -> Order {
  claim if succeeds { is_keeper(user) or result.request.assembler_id == user.id }

  if @orders.get(number) is some(order)
      and (is_keeper(user) or order.request.assembler_id == user.id) {
    return order
  }

  fail calls.not_found("You have no order with that number.")
}

// The user's own orders, newest first.
pub fn State.own_orders(self, user: User, limit: Size) -> List<(Int, Order)> {
  @orders.all_with_key(it => it.assembler, user.id).reversed().limit(limit).to_list()
}

// Everyone's orders that have this status, oldest first.
pub fn State.queue(self, _keeper: Staff, status: Status) -> List<(Int, Order)> {
  @orders.all_with_key(it => it.status, status.name).to_list()
}

pub fn State.queue_size(self, _keeper: Staff, status: Status) -> Int {
  @orders.count_by(it => it.status, status.name)
}

// Returns why the user may not do this to an order that they can see, or none if they may. The page
// is sent these answers too, so it offers only what the server would allow.
pub fn refusal(user: User, order: Order, action: Action) -> Str? {
  if action.needs_keeper and not is_keeper(user) { return "Only a keeper can do that." }
  if order.status != action.from { return order.status.explanation }
  none
}
