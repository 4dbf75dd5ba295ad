// The parts room has a bin of rings for each thickness that it stocks.
import server/store
import ../share/stacks { Thickness }

// The search for a stack takes time that grows with the cube of this.
pub const max_bins = 200

pub type Count = Int where 0 <= it <= 1_000_000, "Enter a number of rings, from 0 to 1,000,000."
pub type Delivery = Count where it >= 1, "Enter how many rings arrived."

// A reserved ring stays on the shelf until its order is filled. The bin is running low once its
// free rings are down to `warn_at`.
pub data Bin { on_shelf: Count = 0, reserved: Count = 0, warn_at: Count = 0 }
  where reserved <= on_shelf

pub fn Bin.free(self) -> Count { @on_shelf - @reserved }

// The most urgent comes first.
pub table Level | label: Str {
  out           | "Out"
  low           | "Low"
  going_fast    | "Going fast"
  enough        | "In stock"
}

// A bin is going fast if it wouldn't last through another week like the last.
pub fn Bin.level(self, used_in_a_week: Int) -> Level {
  if @free() == 0 { return :out }
  if @free() <= @warn_at { return :low }
  if @free() < used_in_a_week { :going_fast } else { :enough }
}

expect Bin { on_shelf: 9, reserved: 9, warn_at: 0 }.level(0) is :out
expect Bin { on_shelf: 9, reserved: 4, warn_at: 5 }.level(9) is :low
expect Bin { on_shelf: 9, reserved: 3, warn_at: 5 }.level(7) is :going_fast
expect Bin { on_shelf: 9, reserved: 3, warn_at: 5 }.level(6) is :enough

pub type Cause = listed | delivered | counted | unlisted | filled(order: Int) | returned(order: Int)

// A line in a bin's history. `change` is negative if rings left the shelf, and `balance` is how
// many were on it afterward.
pub data Movement {
  thickness: Thickness,
  change: Int,
  balance: Count,
  cause: Cause,
  keeper_id: Text,
  at: Moment,
}

pub data MovementIndexes { thickness: store.Index<Int>, handed_out: store.Index<(Int, Moment)> }

pub MovementIndexes is store.Indexes<Text, Movement> {
  fn add_keys(edit self, _id: Text, movement: Movement) {
    @thickness.add(movement.thickness)
    if movement.cause is :filled(_) { @handed_out.add((Int(movement.thickness), movement.at)) }
  }
}
