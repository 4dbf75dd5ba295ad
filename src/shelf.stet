// How rings come onto the shelf and leave it.
part of state

pub fn State.listed_bin(self, thickness: Thickness) -> Bin {
  @bins.get(thickness) else fail calls.not_found("{microns(thickness)} isn't on the stock list.")
}

fn State.on_shelf(self, thickness: Thickness) -> Count { @bins.get(thickness)?.on_shelf else 0 }

// Adds an empty bin for a thickness that has none.
pub fn add_bin(edit bins: Bins, thickness: Thickness, warn_at: Count) {
  if bins.size() >= max_bins {
    fail calls.invalid("The stock list is full, at {max_bins} thicknesses. Remove one first.")
  }

  bins.insert(thickness, Bin { warn_at })
}

// Every change to a count is made here, so that each has its line in the history.
pub fn State.move_rings(
  edit self,
  edit tx: saved_state.Tx,
  thickness: Thickness,
  change: Int,
  cause: Cause,
) {
  bin = @listed_bin(thickness)
  balance = Count.of(bin.on_shelf + change)
    else fail calls.invalid("A bin can't hold over 1,000,000 rings.")
  if balance < bin.reserved {
    fail calls.invalid(
      "Waiting orders hold {bin.reserved} of these rings. Fill or cancel those orders first."
    )
  }

  @bins.put(thickness, Bin { ..bin, on_shelf: balance })
  @movements.insert(tx.new_id(), Movement {
    thickness,
    change,
    balance,
    cause,
    keeper_id: tx.user_id,
    at: tx.now,
  })
}

// Moves a stack's rings, with a line of history for each. The rules' proofs know only what this
// claims, so it also says what stays the same.
fn State.move_each(
  edit self,
  edit tx: saved_state.Tx,
  rings: [Thickness],
  change: Int,
  cause: Cause,
) {
  claim is_same_change(tx, old tx) and identical(@orders, old @orders)
  claim if change == -1 and (old self).has_free(rings) { succeeds }
  claim if succeeds { @only_adds_lines(old self, tx, change, cause) }
  claim if succeeds {
    @counts_follow_lines(old self) and @reserves_the_same(old self)
  }

  claim if succeeds { @has_lines_for(old self, rings, change, cause) }
  claim if succeeds { @has_moved(old self, rings, change) }

  for done, ring in rings {
    invariant @has_moved(old self, rings[..done], change)
    invariant @only_adds_lines(old self, tx, change, cause)
    invariant @counts_follow_lines(old self) and @reserves_the_same(old self)
    invariant @has_lines_for(old self, rings[..done], change, cause)

    prove rings[..done].count_of(ring) < rings.count_of(ring)
    @move_rings(edit tx, ring, change, cause)
  }
}

// ## What the proofs say

spec fn is_same_change(tx: saved_state.Tx, was: saved_state.Tx) -> Bool {
  tx.user_id == was.user_id and tx.role == was.role and tx.now == was.now
}

// The names and the old lines are as they were, and each new line is signed and for this cause.
spec fn State.only_adds_lines(
  self,
  before: State,
  tx: saved_state.Tx,
  change: Int,
  cause: Cause,
) -> Bool {
  identical(@names, before.names) and every id: Text {
    match (before.movements.row(id), @movements.row(id)) {
      (none, some(line)) => line.change == change
        and line.cause == cause
        and line.keeper_id == tx.user_id
        and line.at == tx.now
        and is_on_the_way(line, before.on_shelf(line.thickness), @on_shelf(line.thickness))
      (was, line) => identical(line, was)
    }
  }
}

// The same thicknesses are listed, and each count has moved by `change` for each of these rings.
spec fn State.has_moved(self, before: State, rings: [Thickness], change: Int) -> Bool {
  every thickness: Thickness {
    (@bins.row(thickness) is none) == (before.bins.row(thickness) is none)
      and @on_shelf(thickness) == before.on_shelf(thickness) + change * rings.count_of(thickness)
  }
}

spec fn State.reserves_the_same(self, before: State) -> Bool {
  every thickness: Thickness {
    (@bins.row(thickness)?.reserved else 0) == (before.bins.row(thickness)?.reserved else 0)
  }
}

// The new lines come to `change` for each of these rings, and to nothing for any other cause.
spec fn State.has_lines_for(
  self,
  before: State,
  rings: [Thickness],
  change: Int,
  cause: Cause,
) -> Bool {
  @movements.has_same_origin(before.movements) and every thickness: Thickness {
    every other: Cause {
      @moved_since(before, thickness, other)
        == if other == cause { change * rings.count_of(thickness) } else { 0 }
    }
  }
}
