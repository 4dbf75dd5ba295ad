// What an assembler does at their bench: try a spacing, order it, and follow the order.
import calls { Seen }
import server/backend { Now, Tx, User }
import ../share/stacks { Spacing, Stack, Target, Thickness, Tolerance, max_tolerance }
import ./choosing { Supply, can_make }
import ./orders { Complaint, NewLens, Note, Remarks }
import ./state { State }
import ./tickets { Ticket }

// If nothing fits, `nearest` is the order that would come closest, with the stack that it would
// get.
pub type Preview = fits(Stack) | nearest(target: Target, rings: Stack) | nothing

// This reserves nothing, so the order may get another stack if the stock changes first.
export query preview(_: User, db: State, target: Target) -> Preview { Preview(db.supply(), target) }

pub fn Preview.new(supply: Supply, target: Target, own: [Thickness] = []) -> Preview {
  claim never panics except ["deep recursion"]  // The search goes at most five calls deep.

  // The stack that's shown is the one that an order would get.
  claim match result {
    :fits(rings) => choosing.best_stack(supply, target, own) == rings
    :nearest(looser, rings) =>
      looser.spacing == target.spacing and choosing.best_stack(supply, looser, own) == rings
    :nothing => true
  }

  // Nobody is asked to allow more than they have to, or sent away while a tolerance would do.
  claim every rival: Stack {
    if can_make(supply, rival) {
      match result {
        :fits(_) => true
        :nearest(looser, _) => target.tolerance < looser.tolerance <= target.miss(rival)
        :nothing => target.miss(rival) > max_tolerance
      }
    }
  }

  if choosing.best_stack(supply, target, own) is some(rings) { return :fits(rings) }

  tolerance = choosing.least_tolerance(supply, target.spacing) else return :nothing
  looser = Target { ..target, tolerance }
  :nearest(
    looser,
    choosing.best_stack(supply, looser, own) else panic("that tolerance has a stack"),
  )
}

export mutation order(
  user: User,
  edit db: State,
  edit tx: Tx,
  lens: NewLens,
  spacing: Spacing,
  tolerance: Tolerance,
) -> Ticket {
  spec target = Target { spacing, tolerance }

  // The server always gives a call its own user's `tx`.
  claim if fails and (old tx).user_id == user.id {
    every stack: Stack { not (target.accepts(stack) and (old db).has_free(stack)) }
  }

  claim if succeeds {
    result.lens == lens
      and result.target == target
      and choosing.best_stack((old db).supply(), target) == result.rings
  }

  number = db.place_order(tx, lens, Target { spacing, tolerance })
  Ticket.look_up(db, user, number)
}

// An order doesn't change while it waits, and never waits again. So its number says all that the
// person saw.
export mutation cancel(user: User, edit db: State, edit tx: Tx, number: Int, note: Note) {
  claim succeeds == (old db).allows(user, number, :cancel)
  claim if succeeds { db.has_stepped(old db, number, :cancel, Remarks { note }) }

  db.cancel_order(user, tx, number, note)
}

export mutation send_back(
  user: User,
  edit db: State,
  edit tx: Tx,
  number: Int,
  steps: Seen<Int>,
  complaint: Complaint,
  note: Note,
) {
  claim succeeds
    == ((old db).allows(user, number, :send_back) and (old db).is_as_seen(number, steps))
  claim if succeeds {
    db.has_stepped(old db, number, :send_back, Remarks { note, complaint })
  }

  db.send_back(user, tx, number, steps, complaint, note)
}

export mutation undo_return(
  user: User,
  edit db: State,
  edit tx: Tx,
  number: Int,
  steps: Seen<Int>,
) {
  claim succeeds
    == ((old db).allows(user, number, :undo_return) and (old db).is_as_seen(number, steps))
  claim if succeeds { db.has_stepped(old db, number, :undo_return, Remarks {}) }

  db.undo_return(user, tx, number, steps)
}

export query recent(user: User, db: State, now: Now) -> List<Ticket> {
  db.recent_orders(user, 5, now - 24h).map(((number, saved)) => Ticket(db, user, number, saved))
}
