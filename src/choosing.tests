import tasks
import ./choosing_model { all_stacks, slowly_chosen, with_own }

// Each pair is a thickness and how many of it are free.
fn supply_of(bins: [(Thickness, Size)]) -> Supply { Map.of(bins, bin => bin) }

fn chosen(bins: [(Thickness, Size)], spacing: Spacing, tolerance: Tolerance) -> List<Thickness> {
  best_stack(supply_of(bins), Target { spacing, tolerance }) else []
}

test "fewer rings win over a closer total" {
  expect chosen([(50, 9), (103, 9)], 100, 3) == [103]
  expect chosen([(50, 9), (103, 9)], 100, 2) == [50, 50]
}

test "of stacks with as few rings, the closest wins, whether it's over or under" {
  expect chosen([(97, 9), (102, 9)], 100, 5) == [102]
  expect chosen([(98, 9), (103, 9)], 100, 5) == [98]
}

test "the thickest ring isn't always the one to start with" {
  expect chosen([(10, 9), (30, 9), (40, 9)], 60, 0) == [30, 30]
}

test "a ring is used no more often than it's free" {
  expect chosen([(10, 9), (30, 1), (40, 9)], 60, 0) == [40, 10, 10]
  expect chosen([(100, 0), (25, 3)], 100, 0).is_empty()
}

test "a stack has from one to four rings" {
  expect chosen([(25, 9)], 100, 0) == [25, 25, 25, 25]
  expect chosen([(25, 9)], 125, 0).is_empty()
  expect chosen([(25, 9)], 5, 10).is_empty()
  expect chosen([], 100, 100).is_empty()
}

test "a tie spares the scarcest thickness, and then goes to the thicker rings" {
  expect chosen([(10, 9), (20, 9), (30, 9), (40, 1)], 50, 0) == [30, 20]
  expect chosen([(10, 9), (20, 1), (30, 9), (40, 9)], 50, 0) == [40, 10]
  expect chosen([(10, 9), (20, 9), (30, 9), (40, 9)], 50, 0) == [40, 10]
  expect chosen([(99, 9), (101, 2)], 100, 1) == [99]
  expect chosen([(99, 9), (101, 9)], 100, 1) == [101]
}

// The stack for a rework, where `bins` has just the free rings.
fn rechosen(
  bins: [(Thickness, Size)],
  own: [Thickness],
  spacing: Spacing,
  tolerance: Tolerance,
) -> List<Thickness> {
  best_stack(with_own(supply_of(bins), own), Target { spacing, tolerance }, own) else []
}

test "keeping rings counts for less than having fewer or being closer" {
  expect rechosen([(100, 1)], [50, 50], 100, 0) == [100]
  expect rechosen([(100, 1)], [101], 100, 5) == [100]
}

test "keeping rings counts for more than sparing a bin, or than thicker rings" {
  expect rechosen([(10, 9), (20, 1), (40, 9)], [30], 50, 0) == [30, 20]
  expect rechosen([(101, 9)], [99], 100, 1) == [99]
}

test "a rework spares the scarcest of the thicknesses that it collects, and not that it keeps" {
  expect rechosen([(10, 5), (20, 9), (40, 9)], [40, 30], 50, 0) == [30, 20]
  expect rechosen([(10, 9), (40, 9)], [30, 20, 40, 10], 50, 0) == [40, 10]
  expect rechosen([(10, 1), (20, 9)], [30, 20, 40, 10], 50, 0) == [40, 10]
}

test "the least tolerance may take more rings than a loose one would" {
  expect least_tolerance(supply_of([(33, 9), (110, 9)]), 100) == 1
  expect least_tolerance(supply_of([]), 100) is none
  expect least_tolerance(supply_of([(1, 9)]), 40_000) is none
}

// ## Against a plain model

type Thin = Int where 1 <= it <= 20
type Few = Int where 0 <= it <= 5
type SmallShelf = List<(Thin, Few)> where it.size <= 7

test "the search agrees with trying every stack" (
  shelf: SmallShelf,
  a: Thin,
  b: Thin,
  tolerance: Few,
) {
  var supply = Supply()
  for (ring, free) in shelf { supply[ring] = free }
  spacing = a + 2 * b - 2
  found = best_stack(supply, Target { spacing, tolerance })
  expect found.map(stack => stack.map(ring => Int(ring)))
    == slowly_chosen(supply, spacing, tolerance)

  least = all_stacks(supply).map(stack => (stack.sum() - spacing).abs()).min()
  expect least_tolerance(supply, spacing).map(it => Int(it)) == least
}

type OwnRings = List<Thin> where it.size <= 4

test "the search for a rework agrees with trying every stack" (
  shelf: SmallShelf,
  rings: OwnRings,
  shift: Thin,
  tolerance: Few,
) {
  var supply = Supply()
  for (ring, free) in shelf { supply[ring] = free }
  own = rings.map(ring => Thickness(ring))
  spacing = max(1, own.sum() + shift - 10)
  found = best_stack(with_own(supply, own), Target { spacing, tolerance }, own)
  expect found.map(stack => stack.map(ring => Int(ring)))
    == slowly_chosen(supply, spacing, tolerance, own)
}

// These are the slowest searches: every stack of four is near the spacing, and none is on it.
test "a full list of thicknesses is searched to the end" {
  set_time_limit(2m)
  supply = supply_of(List.filled_by(200, i => (Thickness(10_000 - 2 * i), Size(9))))
  expect best_stack(supply, Target { spacing: 39_201, tolerance: 0 }) is none
  expect least_tolerance(supply, 39_201) == 1
}

// Three rings are too thin and four too thick, but three and any of the empty bins' would fit.
test "thicknesses that have run out don't slow the search" {
  in_stock = List.filled_by(150, i => (Thickness(10_000 - i), Size(9)))
  supply = supply_of(in_stock + List.filled_by(50, i => (Thickness(5_000 + i), Size(0))))
  target = Target { spacing: 34_800, tolerance: 1_000 }
  limits = tasks.Limits { cpu: :total(500ms) }
  expect tasks.isolated(limits: limits, () => best_stack(supply, target)) is none
}
