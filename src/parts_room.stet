// What a keeper does with everyone's orders.
import server/backend { Staff, Tx, User }
import ../share/stacks { Thickness }
import ./orders { Status }
import ./state { State }
import ./tickets { Ticket }

// The oldest orders that have one status, and how many have it in all.
pub data Queue { oldest: List<Ticket>, size: Int }

const longest_queue_shown = 30

export query queue(keeper: Staff, db: State, status: Status) -> Queue {
  oldest = db.queue(keeper, status, longest_queue_shown)
  Queue {
    oldest: oldest.map(((number, order)) => Ticket(db, User.of_staff(keeper), number, order)),
    size: db.queue_size(keeper, status),
  }
}

// How many orders are waiting for a keeper to do something.
export query backlog(keeper: Staff, db: State) -> Int {
  db.queue_size(keeper, :waiting) + db.queue_size(keeper, :returning)
}

export mutation fill(keeper: Staff, edit db: State, edit tx: Tx, number: Int) {
  db.fill_order(User.of_staff(keeper), edit tx, number)
}

export mutation check_in(
  keeper: Staff,
  edit db: State,
  edit tx: Tx,
  number: Int,
  scrapped: List<Thickness>,
) {
  db.check_in(User.of_staff(keeper), edit tx, number, scrapped)
}
