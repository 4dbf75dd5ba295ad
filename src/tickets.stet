// An order as the page shows it.
import server/backend { User }
import ../share/stacks { Stack, Target }
import ./account
import ./orders { Order, Status }
import ./state { State, step_refusal }

// `next` has the statuses that this user may move the order to.
pub data Ticket {
  key number: Int,
  lens: Text,
  assembler: Text,
  is_mine: Bool,
  target: Target,
  rings: Stack,
  placed_at: Moment,
  status: Status,
  steps: List<TicketStep>,
  next: List<Status>,
}

pub data TicketStep { status: Status, person: Text, at: Moment, note: Text }

pub fn Ticket.new(db: State, user: User, number: Int, order: Order) -> Ticket {
  request = order.request
  Ticket {
    number,
    lens: request.lens,
    assembler: account.name_of(db, request.assembler_id),
    is_mine: request.assembler_id == user.id,
    target: request.target,
    rings: request.rings,
    placed_at: request.at,
    status: order.status,
    steps: order.steps.map(step => TicketStep {
      status: step.status,
      person: account.name_of(db, step.person_id),
      at: step.at,
      note: step.note,
    }),
    next: Status.all.filter(status => step_refusal(user, order, status) is none),
  }
}

export query one(user: User, db: State, number: Int) -> Ticket {
  Ticket(db, user, number, db.order(user, number))
}
