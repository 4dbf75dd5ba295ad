// The lists of orders that the screens show. Each has only those that its user may see.
part of state

// ## The list of orders

// The number of every order that the user may see. The orders themselves may be too many for one
// request's memory, so fetch them one at a time.
pub fn State.visible_numbers(self, user: User) -> List<Int> {
  claim goes_from_oldest(result)
  claim every number: Int {
    result.has(number) == (@orders.row(number) is some(order) and may_see(user, order))
  }

  if is_keeper(user) { return @orders.all().keys() }
  @orders.all_with_key(it => it.assembler, user.id).keys()
}

// ## The bench

// The user's own orders that moved last, any others that are still open, and any that someone else
// has canceled `since` then. So an old order stays in sight when a keeper fills or cancels it. The
// newest comes first.
pub fn State.recent_orders(self, user: User, latest: Size, since: Moment) -> List<(Int, Order)> {
  claim if succeeds {
    every (number, order) in result {
      identical(@orders.row(number), some(order)) and may_see(user, order)
    }
  }

  claim every number: Int {
    if succeeds and @orders.row(number) is some(order) and order.request.assembler_id == user.id {
      if order.status is :waiting | :returning or was_taken_away(order, since) {
        has_number(result, number)
      }
    }
  }

  moved = @orders.all_by(it => it.last_moved).under(user.id).reversed().limit(latest).keys()
  open = @orders.all_with_key(it => it.open, user.id).keys()
  numbers = Set.of(moved + open + @taken_away(user, since)).keys().sorted().reversed()
  prove every number: Int {
    if @orders.row(number) is some(order) and order.request.assembler_id == user.id {
      if order.status is :waiting | :returning or was_taken_away(order, since) {
        numbers.has(number)
      }
    }
  }

  recent = numbers.map(number => (number, @order(user, number)))
  prove recent.map(row => row.0) == numbers
  recent
}

fn State.taken_away(self, user: User, since: Moment) -> List<Int> {
  claim every number: Int {
    if @orders.row(number) is some(order) and order.request.assembler_id == user.id {
      if was_taken_away(order, since) { result.has(number) }
    }
  }

  @orders.all_by(it => it.taken_away).from((copy user.id, since)).under(user.id).keys()
}

spec fn was_taken_away(order: Order, since: Moment) -> Bool {
  step = order.steps.last() else return false
  step.action is :cancel and step.person_id != order.request.assembler_id and step.at >= since
}

spec fn has_number(listed: [(Int, Order)], number: Int) -> Bool {
  listed.map(row => row.0).has(number)
}

// ## The lens notice

// Of the waiting and filled orders for this lens that the user may see, the highest few numbers,
// and how many there are in all. It doesn't visit the rest, so it keeps up with typing.
pub fn State.stacks_for(self, user: User, lens: Str, most: Size) -> (List<Int>, Int) {
  spec numbers = result.0
  claim numbers.size <= most and goes_from_newest(numbers)
  claim every number in numbers { @is_stack_for(user, lens, number) }

  // An order is left out only for higher numbers.
  claim every number: Int {
    if @is_stack_for(user, lens, number) and not numbers.has(number) {
      numbers.size == most and every listed in numbers { listed > number }
    }
  }

  key = lenses.key_of(lens)
  if is_keeper(user) {
    newest = @orders.all_with_key(it => it.lens, key).reversed().limit(most).keys()
    return (newest, @orders.count_by(it => it.lens, key))
  }

  own = (copy user.id, key)
  newest = @orders.all_with_key(it => it.own_lens, own).reversed().limit(most).keys()
  (newest, @orders.count_by(it => it.own_lens, own))
}

pub spec fn State.is_stack_for(self, user: User, lens: Str, number: Int) -> Bool {
  order = @orders.row(number) else return false
  order.status is :waiting | :filled
    and lenses.key_of(order.request.lens) == lenses.key_of(lens)
    and may_see(user, order)
}

// ## The parts room

// The numbers of everyone's orders that have this status.
pub fn State.queue(self, _keeper: Staff, status: Status) -> List<Int> {
  claim goes_from_oldest(result)
  claim every number: Int {
    result.has(number) == (@orders.row(number)?.status == status)
  }

  @orders.all_with_key(it => it.status, status.name).keys()
}

pub fn State.queue_size(self, _keeper: Staff, status: Status) -> Int {
  @orders.count_by(it => it.status, status.name)
}
