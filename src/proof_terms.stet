// The spec functions that the proofs of several files share. One that only says what its own file
// does stays in that file.
part of state

// ## Orders

// The table is private, so this is how another module's claim reads a row.
pub spec fn State.saved_order(self, number: Int) -> Order? { @orders.row(number) }

// The order has taken no step since the person saw it.
pub spec fn State.is_as_seen(self, number: Int, steps: Seen<Int>) -> Bool {
  @orders.row(number)?.steps.size == steps.value
}

spec fn goes_from_oldest(numbers: [Int]) -> Bool {
  every i in 1..numbers.size { numbers[i - 1] < numbers[i] }
}

spec fn goes_from_newest(numbers: [Int]) -> Bool {
  every i in 1..numbers.size { numbers[i - 1] > numbers[i] }
}

// ## How the tables move together

// A bin has `change` more rings reserved, and is otherwise as it was.
spec fn has_changed_by(before: Bins, after: Bins, thickness: Thickness, change: Int) -> Bool {
  match (before.row(thickness), after.row(thickness)) {
    (some(was), some(bin)) => bin.reserved == was.reserved + change
      and bin.on_shelf == was.on_shelf
      and bin.warn_at == was.warn_at
    (none, none) => change == 0
    else => false
  }
}

// What each bin has reserved has moved by as much as what the orders hold.
spec fn State.reserved_fits_every_bin(self, before: State) -> Bool {
  every thickness: Thickness {
    (bin, was) = (@bins.row(thickness) else Bin {}, before.bins.row(thickness) else Bin {})
    @orders.sum_change(before.orders, order => order.holds(thickness))
      == bin.reserved - was.reserved
  }
}

// Each count has moved by as much as its history.
spec fn State.counts_follow_lines(self, before: State) -> Bool {
  every thickness: Thickness {
    (bin, was) = (@bins.row(thickness) else Bin {}, before.bins.row(thickness) else Bin {})
    change = @movements.sum_change(before.movements, line => {
      if line.thickness == thickness { line.change } else { 0 }
    })

    change == bin.on_shelf - was.on_shelf
  }
}

// For every order and every thickness, the new lines are just the rings that went out or came back.
// This and `moved_since` are opaque, or the proofs of the other rules get lost in their sums.
spec fn State.history_fits_every_order(self, before: State) -> Bool {
  opaque

  every number: Int {
    every thickness: Thickness {
      (was, order) = (before.orders.row(number), @orders.row(number))
      @moved_since(before, thickness, :filled(number))
          == handed_out(was, thickness) - handed_out(order, thickness)
        and @moved_since(before, thickness, :returned(number))
          == given_back(order, thickness) - given_back(was, thickness)
    }
  }
}

spec fn State.moved_since(self, before: State, thickness: Thickness, cause: Cause) -> Int? {
  opaque

  @movements.sum_change(before.movements, line => {
    if line.thickness == thickness and line.cause == cause { line.change } else { 0 }
  })
}
