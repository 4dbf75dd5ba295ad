// An order as the page shows it.
import server/backend { Staff, User }
import ../share/stacks { Stack, Target, Thickness }
import ./account
import ./orders { Action, Order, Remarks, Rework, Status }
import ./state { State, refusal }

// `actions` has what this user may do to the order now. If they may check it in or swap it,
// `unlisted` has the rings to take back that aren't on the stock list, apart from damaged ones.
pub data Ticket {
  key number: Int,
  lens: Text,
  assembler: Text,
  is_mine: Bool,
  target: Target,
  rings: Stack,
  placed_at: Moment,
  status: Status,
  steps: List<TicketStep>,
  actions: List<Action>,
  unlisted: List<Thickness>,
  rework: Rework?,    // What this order reworks, if it's a rework.
  reworked_as: Int?,  // The rework of this order, if it has one that isn't canceled.
  to_rework: Int?,    // The order that this ticket offers to rework.
}

pub data TicketStep { action: Action, person: Text, at: Moment, remarks: Remarks }

pub fn Ticket.new(db: State, user: User, number: Int, order: Order) -> Ticket {
  // A keeper picks the rings by what this says.
  claim result.number == number
    and result.rings == order.request.rings
    and result.status == order.status
  claim result.lens == order.request.lens and result.target == order.request.target
  claim result.rework == order.request.rework?.value

  request = order.request
  reworked_as = db.rework_of(number, order)
  actions =
    Action.all.filter(action => refusal(user, order, reworked_as is not none, action) is none)
  coming_back: [Thickness] = if actions.has(:check_in) {
    request.rings
  } else if actions.has(:swap) and request.rework is some(rework) {
    rework.exchange.spare
  } else {
    []
  }

  Ticket {
    number,
    lens: request.lens,
    assembler: account.name_of(db, request.assembler_id),
    is_mine: request.assembler_id == user.id,
    target: request.target,
    rings: request.rings,
    placed_at: request.at,
    status: order.status,
    steps: order.steps.map(step => TicketStep {
      action: step.action,
      person: account.name_of(db, step.person_id),
      at: step.at,
      remarks: step.remarks,
    }),
    unlisted: coming_back.filter(ring => not db.bins.has(ring)),
    actions,
    rework: request.rework?.value,
    reworked_as,
    to_rework: to_rework(db, user, number, order),
  }
}

// A canceled rework offers another try at its original.
fn to_rework(db: State, user: User, number: Int, order: Order) -> Int? {
  original = match order.status {
    :filled => number
    :canceled => try order.request.rework?.original
    else => return none
  }

  if db.may_rework(user, original) { original } else { none }
}

// Fails if there's no such order, or the user may not see it.
pub fn Ticket.look_up(db: State, user: User, number: Int) -> Ticket {
  Ticket(db, user, number, db.order(user, number))
}

const longest_list_shown = 30

// A keeper's list may have every order, so only its first few are sent as tickets.
pub fn first_tickets(db: State, keeper: Staff, numbers: [Int]) -> List<Ticket> {
  user = User.of_staff(keeper)
  numbers[..min(numbers.size, longest_list_shown)].map(number => Ticket.look_up(db, user, number))
}

export query one(user: User, db: State, number: Int) -> Ticket { Ticket.look_up(db, user, number) }
