// What src/privacy.stet needs to know about the table of orders, which it can't read itself.
part of state

// Whether the user is an assembler, and two States differ only in other people's orders and the
// history of the bins. This doesn't call `may_see`, so that a mistake there can't change it.
pub spec fn State.differs_in_secrets(self, other: State, user: User) -> Bool {
  user.role == Role.assembler.rank()
    and identical(@names, other.names)
    and identical(@bins, other.bins)
    and every number: Int {
      identical(@own_order(user, number), other.own_order(user, number))
    }
}

spec fn State.own_order(self, user: User, number: Int) -> Order? {
  order = try @orders.row(number)
  if order.request.assembler_id == user.id { order } else { none }
}

// An order's rework is its own assembler's.
pub proof fn State.links_the_same(self, other: State, user: User, number: Int) {
  claim if @differs_in_secrets(other, user) and @own_order(user, number) is some(order) {
    @rework_of(number, order) == other.rework_of(number, order)
  }

  claim if @differs_in_secrets(other, user) {
    @may_rework(user, number) == other.may_rework(user, number)
  }
}

// Both lists are sorted, and have the same numbers.
pub proof fn State.sees_the_same(self, other: State, user: User) {
  claim if @differs_in_secrets(other, user) {
    identical(@visible_numbers(user), other.visible_numbers(user))
  }

  if @differs_in_secrets(other, user) {
    same_members_sorted(@visible_numbers(user), other.visible_numbers(user), (a, b) => a < b)
  }
}

// An assembler's index has just their own orders, so it has the same rows in both.
pub proof fn State.finds_the_same(self, other: State, user: User, lens: Str, most: Size) {
  require @differs_in_secrets(other, user)
  claim identical(@stacks_for(user, lens, most), other.stacks_for(user, lens, most))

  own = (copy user.id, lenses.key_of(lens))
  rows = @orders.rows_with(it => it.own_lens, own)
  other_rows = other.orders.rows_with(it => it.own_lens, own)
  prove every number: Int { identical(rows.get(number), other_rows.get(number)) }
  prove rows.size() == other_rows.size()
  (found, other_found) = (@stacks_for(user, lens, most), other.stacks_for(user, lens, most))
  prove found.1 == other_found.1
  prove every number: Int {
    @is_stack_for(user, lens, number) == other.is_stack_for(user, lens, number)
  }

  same_highest(found.0, other_found.0, most)
}

// Whether `a` leaves out a number of `b` only because it's full of higher ones.
spec fn misses_only_lower(a: [Int], b: [Int], most: Int) -> Bool {
  every number in b {
    a.has(number) or (a.size == most and every listed in a { listed > number })
  }
}

proof fn same_highest(a: [Int], b: [Int], most: Int) {
  require goes_from_newest(a), goes_from_newest(b), a.size <= most, b.size <= most
  require misses_only_lower(a, b, most), misses_only_lower(b, a, most)
  claim a == b

  if a.size > 0 and b.size > 0 {
    prove a[0] == b[0]
    same_highest(a[1..], b[1..], most - 1)
  }
}
