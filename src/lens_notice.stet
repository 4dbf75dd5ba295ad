// Tells someone who is about to order that their lens already has a stack.
import server/backend { User }
import ./orders { NewLens }
import ./state { State }
import ./tickets { Ticket }

// The newest of a lens's waiting and filled orders, and how many `more` it has.
pub data Notice { newest: List<Ticket>, more: Int }

const most_shown = 3

export query stacks(user: User, db: State, lens: NewLens) -> Notice {
  (numbers, total) = db.stacks_for(user, lens, most_shown)
  newest = numbers.map(number => Ticket(db, user, number, db.order(user, number)))
  Notice { newest, more: total - newest.size }
}
