// The parts room has a bin of rings for each thickness that it stocks.
import server/store
import ../share/stacks { Thickness }

// The search for a stack takes time that grows with the cube of this.
pub const max_bins = 200

pub type Count = Int where 0 <= it <= 1_000_000, "Enter a number of rings, from 0 to 1,000,000."
pub type Delivery = Count where it >= 1, "Enter how many rings arrived."

// A reserved ring stays on the shelf until its order is filled. The bin is running low once its
// free rings are down to `warn_at`.
pub data Bin { on_shelf: Count = 0, reserved: Count = 0, warn_at: Count = 0 }
  where reserved <= on_shelf

pub fn Bin.free(self) -> Count { @on_shelf - @reserved }

pub table Level | label: Str {
  out           | "Out"
  low           | "Low"
  enough        | "In stock"
}

pub fn Bin.level(self) -> Level {
  if @free() == 0 { :out } else if @free() <= @warn_at { :low } else { :enough }
}

expect Bin { on_shelf: 9, reserved: 9, warn_at: 0 }.level() is :out
expect Bin { on_shelf: 9, reserved: 4, warn_at: 5 }.level() is :low
expect Bin { on_shelf: 9, reserved: 3, warn_at: 5 }.level() is :enough

pub type Cause = listed | delivered | counted | unlisted | filled(order: Int) | returned(order: Int)

// A line in a bin's history. `change` is negative if rings left the shelf, and `balance` is how
// many were on it afterward.
pub data Movement {
  thickness: Thickness,
  change: Int,
  balance: Count,
  cause: Cause,
  keeper_id: Text,
  at: Moment,
}

pub data MovementIndexes { thickness: store.Index<Int> }

pub MovementIndexes is store.Indexes<Text, Movement> {
  fn add_keys(edit self, _id: Text, movement: Movement) { @thickness.add(movement.thickness) }
}
