// Choosing a stack from the rings that can be used. The search skips most stacks, and is proved
// never to skip a better one than it returns.
import ../share/stacks {
  Spacing, Stack, Target, Thickness, Tolerance, is_thickest_first, max_rings, max_tolerance,
  without,
}

// How many rings of each thickness a stack may use: the free ones, and for a rework, its own too.
pub type Supply = Map<Thickness, Size>

pub spec fn can_make(supply: Supply, rings: [Thickness]) -> Bool {
  every ring in rings { rings.count_of(ring) <= (supply.get(ring) else 0) }
}

// Returns the stack with the fewest rings, and of those the closest. It's none if no stack fits.
// For a rework, `own` has the rings that the assembler could keep, which `supply` counts too.
pub fn best_stack(supply: Supply, target: Target, own: [Thickness] = []) -> Stack? {
  claim if result is some(stack) { target.accepts(stack) and can_make(supply, stack) }
  claim every rival: Stack {
    if target.accepts(rival) and can_make(supply, rival) {
      result is some(stack)
        and stack.size <= rival.size
        and (stack.size < rival.size or target.miss(stack) <= target.miss(rival))
    }
  }

  // Of those that are as short and as close, it takes the fewest from the shelf, so keeps the most.
  claim every rival: Stack {
    if result is some(stack) and rival.size == stack.size and can_make(supply, rival) {
      takes_no_more(target, own, stack, rival)
    }
  }

  for size in 1..=max_rings {
    if closest_of_size(supply, target, size, own) is some(stack) { return stack }
  }

  none
}

// Returns the least tolerance with which this spacing can be ordered, if any will do.
pub fn least_tolerance(supply: Supply, spacing: Spacing) -> Tolerance? {
  claim if result is some(tolerance) {
    any stack: Stack {
      can_make(supply, stack) and Target { spacing, tolerance }.accepts(stack)
    }
  }

  claim every rival: Stack {
    miss = (rival.sum() - spacing).abs()
    if can_make(supply, rival) and miss <= max_tolerance { result is some(least) and least <= miss }
  }

  var least: Tolerance? = none
  for size in 1..=max_rings {
    target = Target { spacing, tolerance: least else max_tolerance }
    if closest_of_size(supply, target, size, []) is some(stack) { least = target.miss(stack) }
  }

  least
}

// ## The search

// A search for a stack of exactly `size` rings. `thicknesses` lists those that `supply` has a ring
// of, thinnest first. So at most three are passed over for being used up.
type Search {
  supply: Supply,
  thicknesses: List<Thickness>,
  target: Target,
  size: Int,
  own: List<Thickness>,
}
  claim 1 <= @size <= max_rings
  claim every ring: Thickness { @thicknesses.has(ring) == ((@supply.get(ring) else 0) > 0) }
  claim every i in 0..@thicknesses.size {
    every j in i..@thicknesses.size { @thicknesses[i] <= @thicknesses[j] }
  }

fn closest_of_size(supply: Supply, target: Target, size: Int, own: [Thickness]) -> Stack? {
  require 1 <= size <= max_rings
  claim if result is some(stack) {
    stack.size == size and target.accepts(stack) and can_make(supply, stack)
  }

  claim every rival: Stack {
    if rival.size == size and target.accepts(rival) and can_make(supply, rival) {
      result is some(stack)
        and target.miss(stack) <= target.miss(rival)
        and takes_no_more(target, own, stack, rival)
    }
  }

  thicknesses = supply.keys().filter(ring => supply.get(ring) != 0).sorted()
  search = Search { supply, thicknesses, target, size, own }
  var chosen = List<Thickness>(), best: Stack? = none
  search.complete(edit chosen, edit best)
  best
}

// Tries each way to finish a stack that begins with `chosen`, and keeps the best so far in `best`.
fn Search.complete(self, edit chosen: List<Thickness>, edit best: Stack?) {
  proved require chosen.size <= @size and is_thickest_first(chosen) and can_make(@supply, chosen)
  proved require if best is some(stack) { @allows(stack) }
  claim terminates
  decreases @size - chosen.size
  claim chosen == old chosen and @is_no_worse(best, old best)
  claim every rival: Stack {
    if chosen.is_prefix_of(rival) { @rules_out(best, rival) }
  }

  if chosen.size == @size { return @consider(chosen, edit best) }

  missing = @target.spacing - chosen.sum()
  thickest = min(chosen.last() else Int.max_value(), missing + @slack(best))
  prove every rival: Stack { next_ring_bounds(chosen, rival) } by { next_ring(chosen, rival) }
  for at in reverse 0..@thicknesses.partition_point(ring => ring <= thickest) {
    invariant chosen == old chosen and @is_no_worse(best, old best)
    invariant every rival: Stack {
      if chosen.is_prefix_of(rival) {
        @rules_out(best, rival) or @thicknesses[..at].has(rival[chosen.size])
      }
    }

    // The rest of the stack is no thicker than this ring, and the rings to try only get thinner.
    ring = @thicknesses[at]
    if ring * (@size - chosen.size) < missing - @slack(best) { return }

    if @left_after(chosen, ring) <= 0 { continue }
    chosen.push(ring)

    // allow(deep-input): Each call adds a ring, and a stack has at most four.
    @complete(edit chosen, edit best)
    _ = chosen.pop()
  }
}

// Of two stacks that are as close, this keeps the one that's easier on the stock, or else the
// first.
fn Search.consider(self, stack: Stack, edit best: Stack?) {
  miss = @target.miss(stack)
  if miss > @slack(best) { return }
  if best is some(earlier) and miss == @slack(best) and @ease(stack) <= @ease(earlier) { return }
  best = stack
}

// A stack that misses by more than this is of no use.
fn Search.slack(self, best: Stack?) -> Int {
  if best is some(stack) { @target.miss(stack) } else { @target.tolerance }
}

// How many rings of one thickness the supply would have left without `taken`.
fn Search.left_after(self, taken: [Thickness], thickness: Thickness) -> Int {
  (@supply.get(thickness) else 0) - taken.count(ring => ring == thickness)
}

// How many rings the stack would keep, and then how many it would leave of the scarcest thickness
// that it takes from the shelf, if it takes any.
fn Search.ease(self, stack: Stack) -> (Int, Int) {
  claim result.0 == stack.size - without(stack, @own).size

  collected = without(stack, @own)
  var fewest_left = Int.max_value()
  for ring in collected { fewest_left = min(fewest_left, @left_after(stack, ring)) }
  (stack.size - collected.size, fewest_left)
}

// ## What the proof says

spec fn takes_no_more(target: Target, own: [Thickness], stack: Stack, rival: Stack) -> Bool {
  if target.miss(stack) == target.miss(rival) {
    without(stack, own).size <= without(rival, own).size
  }
}

spec fn Search.allows(self, stack: Stack) -> Bool {
  stack.size == @size and @target.accepts(stack) and can_make(@supply, stack)
}

spec fn Search.rules_out(self, best: Stack?, rival: Stack) -> Bool {
  if @allows(rival) {
    best is some(stack)
      and @target.miss(stack) <= @target.miss(rival)
      and takes_no_more(@target, @own, stack, rival)
  }
}

spec fn Search.is_no_worse(self, best: Stack?, earlier: Stack?) -> Bool {
  (if best is some(stack) { @allows(stack) })
    and (if earlier is some(stack) { @rules_out(best, stack) })
}

// The ring that follows `chosen` in a stack puts limits on the stack's total, which is why the
// search can skip a ring that's too thick or too thin.
spec fn next_ring_bounds(chosen: [Thickness], stack: Stack) -> Bool {
  if chosen.size >= stack.size or not chosen.is_prefix_of(stack) { return true }
  next = stack[chosen.size]
  chosen.sum() + next <= stack.sum() <= chosen.sum() + next * (stack.size - chosen.size)
    and chosen.count_of(next) < stack.count_of(next)
    and (chosen + [next]).is_prefix_of(stack)
}

proof fn next_ring(chosen: [Thickness], stack: Stack) { claim next_ring_bounds(chosen, stack) }
