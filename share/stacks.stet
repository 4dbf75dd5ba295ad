// Rings, and the stacks that are made of them. Every length is in whole microns.

pub const max_rings = 4
pub const max_tolerance = 10_000

// A form shows the message that follows each `where`.
pub type Thickness = Int
  where 1 <= it <= 10_000, "Enter a whole number of microns, from 1 to 10,000."

pub type Spacing = Int where 1 <= it <= 40_000, "Enter a whole number of microns, from 1 to 40,000."

pub type Tolerance = Int
  where 0 <= it <= max_tolerance, "Enter a whole number of microns, from 0 to 10,000."

// A stack's thickest ring comes first, so there's just one way to write each set of rings.
pub type Stack = List<Thickness> where 1 <= it.size <= max_rings and is_thickest_first(it)

pub fn is_thickest_first(rings: [Thickness]) -> Bool {
  claim result == every i in 1..rings.size { rings[i - 1] >= rings[i] }

  for i in 1..rings.size {
    if rings[i - 1] < rings[i] { return false }
  }

  true
}

// Takes out one ring for each of `others`, where there is one.
pub fn without(rings: [Thickness], others: [Thickness]) -> List<Thickness> {
  claim every ring: Thickness {
    result.count_of(ring) == max(0, rings.count_of(ring) - others.count_of(ring))
  }

  var left: List<Thickness> = rings
  for ring in others {
    if left.find(ring) is some(at) { _ = left.remove(at) }
  }

  left
}

expect without([50, 50, 20], [10, 50]) == [50, 20]

// Whether `rings` has a ring for each of `some_rings`.
pub fn is_among(some_rings: [Thickness], rings: [Thickness]) -> Bool {
  claim result == every ring: Thickness { some_rings.count_of(ring) <= rings.count_of(ring) }

  some_rings.all(ring => some_rings.count(it => it == ring) <= rings.count(it => it == ring))
}

// What an assembler asks for.
pub data Target { spacing: Spacing, tolerance: Tolerance }

// How far the stack's total is from the spacing, whether it's over or under.
pub fn Target.miss(self, stack: Stack) -> Int {
  claim result >= 0 and (stack.sum() == @spacing + result or stack.sum() == @spacing - result)

  (stack.sum() - @spacing).abs()
}

pub fn Target.accepts(self, stack: Stack) -> Bool {
  claim result == (@spacing - @tolerance <= stack.sum() <= @spacing + @tolerance)

  @miss(stack) <= @tolerance
}

pub fn microns(length: Int) -> Text { "{length.with_commas()} µm" }

pub fn signed(number: Int) -> Text {
  sign = if number > 0 { "+" } else if number < 0 { "−" } else { "" }
  "{sign}{number.abs().with_commas()}"
}

expect [signed(1200), signed(0), signed(-3)] == ["+1,200", "0", "−3"]
