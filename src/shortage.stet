// Which orders have to go when a bin turns out to have fewer rings than are reserved.
part of state

// How many rings of this thickness are reserved for an order.
pub spec fn State.held_by(self, number: Int, thickness: Thickness) -> Int {
  @orders.row(number)?.holds(thickness) else 0
}

spec fn State.reserved_without(self, numbers: [Int], thickness: Thickness) -> Int {
  (@bins.row(thickness)?.reserved else 0) - numbers.sum(number => @held_by(number, thickness))
}

// The numbers of the orders that this count would cancel.
pub fn State.orders_to_cancel(
  self,
  keeper: Staff,
  thickness: Thickness,
  counted: Count,
) -> List<Int> {
  // They're the newest of those that hold this thickness.
  claim goes_from_newest(result)
  claim every number: Int {
    result.has(number)
      == (@held_by(number, thickness) > 0 and result.last() is some(oldest) and number >= oldest)
  }

  // The rest then fit, and wouldn't if the last of these stayed.
  claim @reserved_without(result, thickness) <= counted
  claim if result.last() is some(oldest) {
    @reserved_without(result, thickness) + @held_by(oldest, thickness) > counted
  }

  var reserved: Int = @bins.get(thickness)?.reserved else 0
  if reserved <= counted { return [] }

  var numbers = List<Int>()
  waiting = @queue(keeper, :waiting)
  for at, number in reverse waiting {
    invariant reserved > counted and reserved == @reserved_without(numbers, thickness)
    invariant goes_from_newest(numbers)
    invariant every other: Int {
      numbers.has(other) == (@held_by(other, thickness) > 0 and waiting[at..].has(other))
    }

    held = @orders.get(number)?.holds(thickness) else panic("a queue has only saved orders")
    if held == 0 { continue }
    numbers.push(number)
    reserved -= held
    if reserved <= counted { return numbers }
  }

  panic("the reserved rings are those of the waiting orders")
}

// Each of these orders was waiting and now has a signed cancel step, and no other has changed.
pub spec fn State.has_canceled(
  self,
  before: State,
  tx: saved_state.Tx,
  numbers: [Int],
  note: Note,
) -> Bool {
  every number: Int {
    match (before.orders.row(number), @orders.row(number)) {
      (was, order) if not numbers.has(number) => identical(order, was)
      (some(was), some(order)) => was.status is :waiting
        and order.status is :canceled
        and identical(order.request, was.request)
        and order.steps.last()
          == Step { action: :cancel, person_id: tx.user_id, at: tx.now, remarks: Remarks { note } }
        and order.steps[..order.steps.size - 1] == was.steps
      else => false
    }
  }
}

pub fn State.cancel_each(edit self, keeper: User, tx: saved_state.Tx, numbers: [Int], note: Note) {
  claim identical(@names, old @names) and identical(@movements, old @movements)
  claim if is_keeper(keeper) and goes_from_newest(numbers) and (old self).are_waiting(numbers) {
    succeeds
  }

  claim if succeeds {
    @has_canceled(old self, tx, numbers, note) and @has_freed(old self, numbers)
  }

  for done, number in numbers {
    invariant @has_canceled(old self, tx, numbers[..done], note)
    invariant @has_freed(old self, numbers[..done])

    @cancel_order(keeper, tx, number, note)
  }
}

spec fn State.are_waiting(self, numbers: [Int]) -> Bool {
  every number in numbers { @orders.row(number)?.status == :waiting }
}

// Just these orders' rings are no longer reserved.
spec fn State.has_freed(self, before: State, numbers: [Int]) -> Bool {
  @reserved_fits_every_bin(before) and every thickness: Thickness {
    freed = numbers.sum(number => before.held_by(number, thickness))
    has_changed_by(before.bins, @bins, thickness, -freed)
  }
}
