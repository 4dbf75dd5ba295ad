// Who may see an order, and what they may do to it. The table of orders is private to State, so
// every query and mutation has to get its rows from here.
part of state

fn is_keeper(user: User) -> Bool { user.role >= Role.keeper.rank() }

fn may_see(user: User, order: Order) -> Bool {
  claim result == (user.role >= Role.keeper.rank() or order.request.assembler_id == user.id)

  is_keeper(user) or order.request.assembler_id == user.id
}

// Someone else's order looks to an assembler like one that doesn't exist.
pub fn State.order(self, user: User, number: Int) -> Order {
  claim succeeds == (@orders.row(number) is some(saved) and may_see(user, saved))
  claim if succeeds { identical(@orders.row(number), some(result)) }

  if @orders.get(number) is some(order) and may_see(user, order) { return order }
  fail calls.not_found("You have no order with that number.")
}

spec fn goes_from_oldest(numbers: [Int]) -> Bool {
  every i in 1..numbers.size { numbers[i - 1] < numbers[i] }
}

spec fn has_number(listed: [(Int, Order)], number: Int) -> Bool {
  listed.map(row => row.0).has(number)
}

// The number of every order that the user may see. The orders themselves may be too many for one
// request's memory, so fetch them one at a time.
pub fn State.visible_numbers(self, user: User) -> List<Int> {
  claim goes_from_oldest(result)
  claim every number: Int {
    result.has(number) == (@orders.row(number) is some(order) and may_see(user, order))
  }

  if is_keeper(user) { return @orders.all().keys() }
  @orders.all_with_key(it => it.assembler, user.id).keys()
}

// The user's own orders that moved last, any others that are still open, and any that someone else
// has canceled `since` then. So an old order stays in sight when a keeper fills or cancels it. The
// newest comes first.
pub fn State.recent_orders(self, user: User, latest: Size, since: Moment) -> List<(Int, Order)> {
  claim if succeeds {
    every (number, order) in result {
      identical(@orders.row(number), some(order)) and may_see(user, order)
    }
  }

  claim every number: Int {
    if succeeds and @orders.row(number) is some(order) and order.request.assembler_id == user.id {
      if order.status is :waiting | :returning or was_taken_away(order, since) {
        has_number(result, number)
      }
    }
  }

  moved = @orders.all_by(it => it.last_moved).under(user.id).reversed().limit(latest).keys()
  open = @orders.all_with_key(it => it.open, user.id).keys()
  numbers = Set.of(moved + open + @taken_away(user, since)).keys().sorted().reversed()
  prove every number: Int {
    if @orders.row(number) is some(order) and order.request.assembler_id == user.id {
      if order.status is :waiting | :returning or was_taken_away(order, since) {
        numbers.has(number)
      }
    }
  }

  recent = numbers.map(number => (number, @order(user, number)))
  prove recent.map(row => row.0) == numbers
  recent
}

fn State.taken_away(self, user: User, since: Moment) -> List<Int> {
  claim every number: Int {
    if @orders.row(number) is some(order) and order.request.assembler_id == user.id {
      if was_taken_away(order, since) { result.has(number) }
    }
  }

  @orders.all_by(it => it.taken_away).from((copy user.id, since)).under(user.id).keys()
}

spec fn was_taken_away(order: Order, since: Moment) -> Bool {
  step = order.steps.last() else return false
  step.action is :cancel and step.person_id != order.request.assembler_id and step.at >= since
}

// Of the waiting and filled orders for this lens that the user may see, the highest few numbers,
// and how many there are in all. It doesn't visit the rest, so it keeps up with typing.
pub fn State.stacks_for(self, user: User, lens: Str, most: Size) -> (List<Int>, Int) {
  spec numbers = result.0
  claim numbers.size <= most and goes_from_newest(numbers)
  claim every number in numbers { @is_stack_for(user, lens, number) }

  // An order is left out only for higher numbers.
  claim every number: Int {
    if @is_stack_for(user, lens, number) and not numbers.has(number) {
      numbers.size == most and every listed in numbers { listed > number }
    }
  }

  key = lenses.key_of(lens)
  if is_keeper(user) {
    newest = @orders.all_with_key(it => it.lens, key).reversed().limit(most).keys()
    return (newest, @orders.count_by(it => it.lens, key))
  }

  own = (copy user.id, key)
  newest = @orders.all_with_key(it => it.own_lens, own).reversed().limit(most).keys()
  (newest, @orders.count_by(it => it.own_lens, own))
}

pub spec fn State.saved_order(self, number: Int) -> Order? { @orders.row(number) }

pub spec fn State.is_stack_for(self, user: User, lens: Str, number: Int) -> Bool {
  order = @orders.row(number) else return false
  order.status is :waiting | :filled
    and lenses.key_of(order.request.lens) == lenses.key_of(lens)
    and may_see(user, order)
}

// The numbers of everyone's orders that have this status.
pub fn State.queue(self, _keeper: Staff, status: Status) -> List<Int> {
  claim goes_from_oldest(result)
  claim every number: Int {
    result.has(number) == (@orders.row(number)?.status == status)
  }

  @orders.all_with_key(it => it.status, status.name).keys()
}

pub fn State.queue_size(self, _keeper: Staff, status: Status) -> Int {
  @orders.count_by(it => it.status, status.name)
}

// The number of this order's rework, unless it has none or that was canceled. It's the same
// assembler's, so whoever may see the order may see it too.
pub fn State.rework_of(self, number: Int, order: Order) -> Int? {
  claim every other: Int {
    (result == other) == (order.status is :filled | :reworked and @is_rework(other, number, order))
  }

  if order.status is not :filled | :reworked { return none }
  (rework, _) = try @orders.find(it => it.reworks, (copy order.request.assembler_id, number))
  rework
}

pub spec fn State.original_of(self, number: Int) -> Int? {
  @orders.row(number)?.request.rework?.original
}

spec fn State.is_rework(self, other: Int, number: Int, order: Order) -> Bool {
  rework = @orders.row(other) else return false
  rework.request.rework?.original == number
    and rework.request.assembler_id == order.request.assembler_id
    and rework.status is not :canceled
}

spec fn may_do(user: User, order: Order, has_rework: Bool, action: Action) -> Bool {
  is_staff = user.role >= Role.keeper.rank()
  match action {
    :fill => order.status is :waiting and is_staff and order.request.rework is none
    :cancel => order.status is :waiting
    :send_back => order.status is :filled and not has_rework
    :undo_return => order.status is :returning and order.steps.size <= 20
    :check_in => order.status is :returning and is_staff
    :swap => order.status is :waiting and is_staff and order.request.rework is not none
    :replace => false
  }
}

pub spec fn State.allows(self, user: User, number: Int, action: Action) -> Bool {
  @orders.row(number) is some(order)
    and may_see(user, order)
    and may_do(user, order, @rework_of(number, order) is not none, action)
}

const being_reworked = "This stack has a rework waiting, which has to be swapped or canceled first."

// Returns why the user may not do this to an order that they can see, or none if they may. The page
// is sent these answers too, so it offers only what the server would allow.
pub fn refusal(user: User, order: Order, has_rework: Bool, action: Action) -> Str? {
  claim (result is none) == may_do(user, order, has_rework, action)

  if action.needs_keeper and not is_keeper(user) { return "Only a keeper can do that." }
  if order.status != action.from { return order.status.explanation }
  if action is :send_back and has_rework { return being_reworked }
  if action is :fill and order.request.rework is not none { return "A rework has to be swapped." }
  if action is :swap and order.request.rework is none { return "Only a rework can be swapped." }
  if action is :replace { return "An order is replaced by swapping its rework." }

  // The tenth return is an order's twentieth step.
  if action is :undo_return and order.steps.size > 20 {
    return "This stack's return has been called off ten times, so it has to be checked in."
  }

  none
}

pub spec fn State.allows_rework(self, user: User, number: Int) -> Bool {
  order = @orders.row(number) else return false
  order.request.assembler_id == user.id
    and order.status is :filled
    and lenses.is_readable(order.request.lens)
    and every other: Int { not @is_rework(other, number, order) }
}

// Returns the order, if the user may ask for a rework of it now.
pub fn State.order_to_rework(self, user: User, number: Int) -> Order {
  claim succeeds == @allows_rework(user, number)

  order = @order(user, number)
  if @rework_refusal(user, number, order) is some(reason) { fail calls.forbidden(reason) }
  order
}

pub fn State.may_rework(self, user: User, number: Int) -> Bool {
  claim result == @allows_rework(user, number)

  @orders.get(number) is some(order) and @rework_refusal(user, number, order) is none
}

fn State.rework_refusal(self, user: User, number: Int, order: Order) -> Str? {
  if order.request.assembler_id != user.id { return "Only its assembler can rework an order." }
  if order.status is not :filled { return order.status.explanation }
  if @rework_of(number, order) is not none { return being_reworked }
  if not lenses.is_readable(order.request.lens) {
    return "This lens's name is no longer allowed, so return the stack and order another."
  }

  none
}

// Whether the user is an assembler, and two States differ only in other people's orders and the
// history of the bins. This doesn't call `may_see`, so that a mistake there can't change it.
pub spec fn State.differs_in_secrets(self, other: State, user: User) -> Bool {
  user.role == Role.assembler.rank()
    and identical(@names, other.names)
    and identical(@bins, other.bins)
    and every number: Int {
      identical(@own_order(user, number), other.own_order(user, number))
    }
}

spec fn State.own_order(self, user: User, number: Int) -> Order? {
  order = try @orders.row(number)
  if order.request.assembler_id == user.id { order } else { none }
}

// An order's rework is its own assembler's.
pub proof fn State.links_the_same(self, other: State, user: User, number: Int) {
  claim if @differs_in_secrets(other, user) and @own_order(user, number) is some(order) {
    @rework_of(number, order) == other.rework_of(number, order)
  }

  claim if @differs_in_secrets(other, user) {
    @may_rework(user, number) == other.may_rework(user, number)
  }
}

// Both lists are sorted, and have the same numbers.
pub proof fn State.sees_the_same(self, other: State, user: User) {
  claim if @differs_in_secrets(other, user) {
    identical(@visible_numbers(user), other.visible_numbers(user))
  }

  if @differs_in_secrets(other, user) {
    same_members_sorted(@visible_numbers(user), other.visible_numbers(user), (a, b) => a < b)
  }
}

// An assembler's index has just their own orders, so it has the same rows in both.
pub proof fn State.finds_the_same(self, other: State, user: User, lens: Str, most: Size) {
  require @differs_in_secrets(other, user)
  claim identical(@stacks_for(user, lens, most), other.stacks_for(user, lens, most))

  own = (copy user.id, lenses.key_of(lens))
  rows = @orders.rows_with(it => it.own_lens, own)
  other_rows = other.orders.rows_with(it => it.own_lens, own)
  prove every number: Int { identical(rows.get(number), other_rows.get(number)) }
  prove rows.size() == other_rows.size()
  (found, other_found) = (@stacks_for(user, lens, most), other.stacks_for(user, lens, most))
  prove found.1 == other_found.1
  prove every number: Int {
    @is_stack_for(user, lens, number) == other.is_stack_for(user, lens, number)
  }

  same_highest(found.0, other_found.0, most)
}

// Whether `a` leaves out a number of `b` only because it's full of higher ones.
spec fn misses_only_lower(a: [Int], b: [Int], most: Int) -> Bool {
  every number in b {
    a.has(number) or (a.size == most and every listed in a { listed > number })
  }
}

proof fn same_highest(a: [Int], b: [Int], most: Int) {
  require goes_from_newest(a), goes_from_newest(b), a.size <= most, b.size <= most
  require misses_only_lower(a, b, most), misses_only_lower(b, a, most)
  claim a == b

  if a.size > 0 and b.size > 0 {
    prove a[0] == b[0]
    same_highest(a[1..], b[1..], most - 1)
  }
}
