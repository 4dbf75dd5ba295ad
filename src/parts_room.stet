// What a keeper does with everyone's orders.
import calls { Seen }
import server/backend { Staff, Tx, User }
import ../share/stacks { Thickness }
import ./orders { Remarks }
import ./state { State }
import ./tickets { Ticket, first_tickets }

// The oldest orders in a queue, and how many it has in all.
pub data Queue { oldest: List<Ticket>, size: Int }

fn Queue.new(db: State, keeper: Staff, numbers: [Int]) -> Queue {
  Queue { oldest: first_tickets(db, keeper, numbers), size: numbers.size }
}

export query to_fill(keeper: Staff, db: State) -> Queue {
  Queue(db, keeper, db.queue(keeper, :waiting))
}

export query to_check_in(keeper: Staff, db: State) -> Queue {
  Queue(db, keeper, db.queue(keeper, :returning))
}

// The waiting orders that have rings of one thickness reserved.
export query holding(keeper: Staff, db: State, thickness: Thickness) -> Queue {
  (user, waiting) = (User.of_staff(keeper), db.queue(keeper, :waiting))
  Queue(db, keeper, waiting.filter(number => db.order(user, number).holds(thickness) > 0))
}

// How many orders are waiting for a keeper to do something.
export query backlog(keeper: Staff, db: State) -> Int {
  db.queue_size(keeper, :waiting) + db.queue_size(keeper, :returning)
}

export mutation fill(keeper: Staff, edit db: State, edit tx: Tx, number: Int) {
  claim succeeds == (old db).allows(User.of_staff(keeper), number, :fill)
  claim if succeeds { db.has_stepped(old db, number, :fill, Remarks {}) }

  db.fill_order(User.of_staff(keeper), edit tx, number)
}

export mutation check_in(
  keeper: Staff,
  edit db: State,
  edit tx: Tx,
  number: Int,
  steps: Seen<Int>,
  scrapped: List<Thickness>,
) {
  claim if succeeds {
    (old db).is_as_seen(number, steps)
      and db.has_stepped(old db, number, :check_in, Remarks { scrapped })
  }

  db.check_in(User.of_staff(keeper), edit tx, number, steps, scrapped)
}

// Neither order can change while the rework waits, so its number says all that the keeper saw.
export mutation swap(
  keeper: Staff,
  edit db: State,
  edit tx: Tx,
  number: Int,
  scrapped: List<Thickness>,
) {
  claim if succeeds {
    (old db).allows(User.of_staff(keeper), number, :swap)
      and db.has_swapped(old db, number, scrapped)
  }

  claim if succeeds { db.accounts_for_rings(old db, number, scrapped) }

  db.swap(User.of_staff(keeper), edit tx, number, scrapped)
}
