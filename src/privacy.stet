// Proves that what an assembler is told doesn't depend on anyone else's orders. Each function makes
// one call on two States that differ only in those, and compares the outcomes. Nothing runs this.
import calls { Seen }
import extra/data_table { Query }
import server/backend { Tx, User }
import ../share/stacks { Target, Thickness }
import ./bench
import ./lens_notice
import ./order_list
import ./orders { Complaint, NewLens, Note }
import ./reworks
import ./state { State }
import ./tickets { Ticket }

type Outcome<T, E> = replied(T) | refused(E)

// A refusal can give a secret away too.
fn outcome<T, E>(call: fn() -> T fails E) -> Outcome<T, E> {
  :replied(call() catch failure { return :refused(failure) })
}

pub fn ticket_keeps_secrets(user: User, db: State, other: State, number: Int) -> ProofOnly<Bool>
    fails nothing {
  claim result

  proof db.links_the_same(other, user, number)
  proof if db.saved_order(number)?.request.rework?.original is some(original) {
    db.links_the_same(other, user, original)
  }

  first = outcome(() => tickets.one(user, db, number))
  second = outcome(() => tickets.one(user, other, number))
  proof_only(if db.differs_in_secrets(other, user) { identical(first, second) })
}

pub fn list_keeps_secrets(user: User, db: State, other: State, query: Query) -> ProofOnly<Bool>
    fails nothing {
  claim result

  proof if db.differs_in_secrets(other, user) { order_list.lists_the_same(db, other, user, query) }
  first = outcome(() => order_list.page(user, db, query))
  second = outcome(() => order_list.page(user, other, query))
  proof_only(if db.differs_in_secrets(other, user) { identical(first, second) })
}

pub fn preview_keeps_secrets(user: User, db: State, other: State, target: Target) -> ProofOnly<Bool>
    fails nothing {
  claim result

  first = outcome(() => bench.preview(user, db, target))
  second = outcome(() => bench.preview(user, other, target))
  proof_only(if db.differs_in_secrets(other, user) { identical(first, second) })
}

pub fn notice_keeps_secrets(user: User, db: State, other: State, lens: NewLens) -> ProofOnly<Bool>
    fails nothing {
  claim result

  proof if db.differs_in_secrets(other, user) { db.finds_the_same(other, user, lens, 3) }
  first = outcome(() => lens_notice.stacks(user, db, lens))
  second = outcome(() => lens_notice.stacks(user, other, lens))
  proof if db.differs_in_secrets(other, user) and first is :replied(a) and second is :replied(b) {
    prove a.more == b.more and a.newest.size == b.newest.size
    prove every i in 0..a.newest.size { identical(a.newest[i], b.newest[i]) } by {
      prove a.newest[i].number == b.newest[i].number
      db.links_the_same(other, user, a.newest[i].number)
    }

    prove identical(a.newest, b.newest)
  }

  proof_only(if db.differs_in_secrets(other, user) { identical(first, second) })
}

// The number is left out, since it shows how many orders came before.
fn try_order(user: User, take db: State, edit tx: Tx, lens: NewLens, target: Target) -> Ticket {
  // allow(lost-edit): Only the outcome is compared.
  ticket = bench.order(user, edit db, edit tx, lens, target.spacing, target.tolerance)
  Ticket { ..ticket, number: 0 }
}

pub fn order_keeps_secrets(
  user: User,
  db: State,
  other: State,
  edit tx: Tx,
  lens: NewLens,
  target: Target,
) -> ProofOnly<Bool> fails nothing {
  claim result

  first = outcome(() => try_order(user, copy db, edit tx, lens, target))
  second = outcome(() => try_order(user, copy other, edit tx, lens, target))
  proof_only(if db.differs_in_secrets(other, user) { identical(first, second) })
}

pub type BenchStep = cancel(Note) | send_back(Seen<Int>, Complaint, Note) | undo_return(Seen<Int>)

fn try_step(user: User, take db: State, edit tx: Tx, number: Int, step: BenchStep) {
  // allow(lost-edit): Only the outcome is compared.
  match step {
    :cancel(note) => bench.cancel(user, edit db, edit tx, number, note)
    :send_back(steps, complaint, note) =>
      bench.send_back(user, edit db, edit tx, number, steps, complaint, note)
    :undo_return(steps) => bench.undo_return(user, edit db, edit tx, number, steps)
  }
}

pub fn step_keeps_secrets(
  user: User,
  db: State,
  other: State,
  edit tx: Tx,
  number: Int,
  step: BenchStep,
) -> ProofOnly<Bool> fails nothing {
  claim result

  first = outcome(() => try_step(user, copy db, edit tx, number, step))
  second = outcome(() => try_step(user, copy other, edit tx, number, step))
  proof_only(if db.differs_in_secrets(other, user) { identical(first, second) })
}

pub fn rework_preview_keeps_secrets(
  user: User,
  db: State,
  other: State,
  number: Int,
  target: Target,
  damaged: List<Thickness>,
) -> ProofOnly<Bool> fails nothing {
  claim result

  proof db.links_the_same(other, user, number)
  first = outcome(() => reworks.preview(user, db, number, target, damaged))
  second = outcome(() => reworks.preview(user, other, number, target, damaged))
  proof_only(if db.differs_in_secrets(other, user) { identical(first, second) })
}

pub data Asking { number: Int, steps: Seen<Int>, target: Target, damaged: List<Thickness> }

fn try_rework(user: User, take db: State, edit tx: Tx, asking: Asking) -> Ticket {
  Asking { number, steps, target, damaged } = asking

  // allow(lost-edit): Only the outcome is compared.
  ticket =
    reworks.order(user, edit db, edit tx, number, steps, target.spacing, target.tolerance, damaged)
  Ticket { ..ticket, number: 0 }
}

pub fn rework_keeps_secrets(
  user: User,
  db: State,
  other: State,
  edit tx: Tx,
  asking: Asking,
) -> ProofOnly<Bool> fails nothing {
  claim result

  proof db.links_the_same(other, user, asking.number)
  first = outcome(() => try_rework(user, copy db, edit tx, asking))
  second = outcome(() => try_rework(user, copy other, edit tx, asking))
  proof_only(if db.differs_in_secrets(other, user) { identical(first, second) })
}
