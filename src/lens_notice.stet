// Tells someone who is about to order that their lens already has a stack.
import server/backend { User }
import ../share/lenses { key_of }
import ./orders { NewLens }
import ./roles { Role }
import ./state { State }
import ./tickets { Ticket }

// The newest of a lens's waiting and filled orders, and how many `more` it has.
pub data Notice { newest: List<Ticket>, more: Int }

const most_shown = 3

export query stacks(user: User, db: State, lens: NewLens) -> Notice {
  claim succeeds
    and db.stacks_for(user, lens, 3)
      == (result.newest.map(ticket => ticket.number), result.newest.size + result.more)

  // Nobody is sent to another lens's order, or to a stack that's gone, or to one they may not see.
  claim succeeds and every ticket in result.newest {
    key_of(ticket.lens) == key_of(lens)
      and ticket.status is :waiting | :filled
      and (ticket.is_mine or user.role >= Role.keeper.rank())
  }

  // Each has the ticket that its own page has, so it offers Rework just if that does.
  claim succeeds and every ticket in result.newest {
    db.saved_order(ticket.number) is some(order)
      and Ticket(db, user, ticket.number, order) returns _
      and identical(ticket, Ticket(db, user, ticket.number, order))
  }

  (numbers, total) = db.stacks_for(user, lens, most_shown)
  newest = numbers.map(number => Ticket.look_up(db, user, number))
  Notice { newest, more: total - newest.size }
}
