// What an assembler does when a stack that's in the lens is a little off.
import calls { Seen }
import server/backend { Tx, User }
import ../share/stacks { Spacing, Target, Thickness, Tolerance }
import ./bench { Preview }
import ./state { State, undamaged }
import ./tickets { Ticket }

// This reserves nothing, so the rework may get another stack if the stock changes first.
export query preview(
  user: User,
  db: State,
  number: Int,
  target: Target,
  damaged: List<Thickness>,
) -> Preview {
  own = undamaged(db.order_to_rework(user, number), damaged)
  Preview(db.supply(own), target, own)
}

// Returns the ticket of the new order.
export mutation order(
  user: User,
  edit db: State,
  edit tx: Tx,
  number: Int,
  steps: Seen<Int>,
  spacing: Spacing,
  tolerance: Tolerance,
  damaged: List<Thickness>,
) -> Ticket {
  placed = db.place_rework(user, tx, number, steps, Target { spacing, tolerance }, damaged)
  Ticket(db, user, placed, db.order(user, placed))
}
