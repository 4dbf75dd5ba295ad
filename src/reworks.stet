// What an assembler does when a stack that's in the lens is a little off.
import calls { Seen }
import server/backend { Tx, User }
import ../share/exchanges { Exchange }
import ../share/stacks { Spacing, Stack, Target, Thickness, Tolerance, is_among, without }
import ./bench { Preview }
import ./choosing
import ./state { State, undamaged }
import ./tickets { Ticket }

// This reserves nothing, so the rework may get another stack if the stock changes first.
export query preview(
  user: User,
  db: State,
  number: Int,
  target: Target,
  damaged: List<Thickness>,
) -> Preview {
  own = undamaged(db.order_to_rework(user, number), damaged)
  Preview(db.supply(own), target, own)
}

// Returns the ticket of the new order.
export mutation order(
  user: User,
  edit db: State,
  edit tx: Tx,
  number: Int,
  steps: Seen<Int>,
  spacing: Spacing,
  tolerance: Tolerance,
  damaged: List<Thickness>,
) -> Ticket {
  spec target = Target { spacing, tolerance }
  spec had = (old db).saved_order(number)?.request.rings else []
  spec own = without(had, damaged)
  spec may_ask = (old db).allows_rework(user, number)
    and (old db).is_as_seen(number, steps)
    and is_among(damaged, had)

  claim if succeeds {
    may_ask
      and result.target == target
      and result.rework?.original == number
      and result.rework?.exchange == Exchange(had, damaged, result.rings)
      and target.accepts(result.rings)
      and (old db).has_usable(own, result.rings)
  }

  claim every rival: Stack {
    if succeeds and target.accepts(rival) and (old db).has_usable(own, rival) {
      result.rings.size < rival.size
        or (result.rings.size == rival.size and target.miss(result.rings) <= target.miss(rival))
    }
  }

  // It reserves just what the new stack needs beyond its own rings, and frees none of those.
  claim every ring: Thickness {
    if succeeds {
      (old db).free(ring) - db.free(ring)
        == max(0, result.rings.count_of(ring) - own.count_of(ring))
    }
  }

  // If a stack fits, the only other reason to refuse is that the best one changes nothing.
  claim every stack: Stack {
    if fails and may_ask and target.accepts(stack) and (old db).has_usable(own, stack) {
      choosing.best_stack((old db).supply(own), target, own) is some(best)
        and Exchange(had, damaged, best).is_empty()
    }
  }

  placed = db.place_rework(user, tx, number, steps, Target { spacing, tolerance }, damaged)
  Ticket.look_up(db, user, placed)
}
