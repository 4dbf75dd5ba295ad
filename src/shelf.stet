// How rings come onto the shelf and leave it.
part of state

pub fn State.listed_bin(self, thickness: Thickness) -> Bin {
  @bins.get(thickness) else fail calls.not_found("{microns(thickness)} isn't on the stock list.")
}

// Adds an empty bin for a thickness that has none.
pub fn add_bin(edit bins: Bins, thickness: Thickness, warn_at: Count) {
  if bins.size() >= max_bins {
    fail calls.invalid("The stock list is full, at {max_bins} thicknesses. Remove one first.")
  }

  bins.insert(thickness, Bin { warn_at })
}

// A ring's thickness may have been taken off the list while it was out at a bench.
fn list_again(edit bins: Bins, rings: [Thickness]) {
  claim has_same_rings(bins, old bins)

  for ring in rings {
    invariant has_same_rings(bins, old bins)

    if not bins.has(ring) { add_bin(edit bins, ring, 0) }
  }
}

spec fn has_same_rings(bins: Bins, before: Bins) -> Bool {
  every thickness: Thickness {
    (bin, was) = (bins.row(thickness) else Bin {}, before.row(thickness) else Bin {})
    bin.on_shelf == was.on_shelf and bin.reserved == was.reserved
  }
}

// Every change to a count is made here, so that each has its line in the history.
pub fn State.move_rings(
  edit self,
  edit tx: saved_state.Tx,
  thickness: Thickness,
  change: Int,
  cause: Cause,
) {
  bin = @listed_bin(thickness)
  balance = Count.of(bin.on_shelf + change)
    else fail calls.invalid("A bin can't hold over 1,000,000 rings.")
  if balance < bin.reserved {
    fail calls.invalid(
      "Waiting orders hold {bin.reserved} of these rings. Fill or cancel those orders first."
    )
  }

  @bins.put(thickness, Bin { ..bin, on_shelf: balance })
  @movements.insert(tx.new_id(), Movement {
    thickness,
    change,
    balance,
    cause,
    keeper_id: tx.user_id,
    at: tx.now,
  })
}
