// Who may see an order, and what they may do to it. The table of orders is private to State, so
// every query and mutation has to get an order from here, or a list of them from lookups.stet.
part of state

// ## Seeing an order

fn is_keeper(user: User) -> Bool { user.role >= Role.keeper.rank() }

fn may_see(user: User, order: Order) -> Bool {
  claim result == (user.role >= Role.keeper.rank() or order.request.assembler_id == user.id)

  is_keeper(user) or order.request.assembler_id == user.id
}

// Someone else's order looks to an assembler like one that doesn't exist.
pub fn State.order(self, user: User, number: Int) -> Order {
  claim succeeds == (@orders.row(number) is some(saved) and may_see(user, saved))
  claim if succeeds { identical(@orders.row(number), some(result)) }

  if @orders.get(number) is some(order) and may_see(user, order) { return order }
  fail calls.not_found("You have no order with that number.")
}

// ## Moving it on

spec fn may_do(user: User, order: Order, has_rework: Bool, action: Action) -> Bool {
  is_staff = user.role >= Role.keeper.rank()
  match action {
    :fill => order.status is :waiting and is_staff and order.request.rework is none
    :cancel => order.status is :waiting
    :send_back => order.status is :filled and not has_rework
    :undo_return => order.status is :returning and order.steps.size <= 20
    :check_in => order.status is :returning and is_staff
    :swap => order.status is :waiting and is_staff and order.request.rework is not none
    :replace => false
  }
}

pub spec fn State.allows(self, user: User, number: Int, action: Action) -> Bool {
  @orders.row(number) is some(order)
    and may_see(user, order)
    and may_do(user, order, @rework_of(number, order) is not none, action)
}

const being_reworked = "This stack has a rework waiting, which has to be swapped or canceled first."

// Returns why the user may not do this to an order that they can see, or none if they may. The page
// is sent these answers too, so it offers only what the server would allow.
pub fn refusal(user: User, order: Order, has_rework: Bool, action: Action) -> Str? {
  claim (result is none) == may_do(user, order, has_rework, action)

  if action.needs_keeper and not is_keeper(user) { return "Only a keeper can do that." }
  if order.status != action.from { return order.status.explanation }
  if action is :send_back and has_rework { return being_reworked }
  if action is :fill and order.request.rework is not none { return "A rework has to be swapped." }
  if action is :swap and order.request.rework is none { return "Only a rework can be swapped." }
  if action is :replace { return "An order is replaced by swapping its rework." }

  // The tenth return is an order's twentieth step.
  if action is :undo_return and order.steps.size > 20 {
    return "This stack's return has been called off ten times, so it has to be checked in."
  }

  none
}

// ## Reworking it

pub spec fn State.allows_rework(self, user: User, number: Int) -> Bool {
  order = @orders.row(number) else return false
  order.request.assembler_id == user.id
    and order.status is :filled
    and lenses.is_readable(order.request.lens)
    and every other: Int { not @is_rework(other, number, order) }
}

// Returns the order, if the user may ask for a rework of it now.
pub fn State.order_to_rework(self, user: User, number: Int) -> Order {
  claim succeeds == @allows_rework(user, number)

  order = @order(user, number)
  if @rework_refusal(user, number, order) is some(reason) { fail calls.forbidden(reason) }
  order
}

pub fn State.may_rework(self, user: User, number: Int) -> Bool {
  claim result == @allows_rework(user, number)

  @orders.get(number) is some(order) and @rework_refusal(user, number, order) is none
}

fn State.rework_refusal(self, user: User, number: Int, order: Order) -> Str? {
  if order.request.assembler_id != user.id { return "Only its assembler can rework an order." }
  if order.status is not :filled { return order.status.explanation }
  if @rework_of(number, order) is not none { return being_reworked }
  if not lenses.is_readable(order.request.lens) {
    return "This lens's name is no longer allowed, so return the stack and order another."
  }

  none
}
