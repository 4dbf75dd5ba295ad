// What has to change hands to turn one stack into another.
import ./stacks { Thickness, is_among, without }

// The old stack's rings are in `keep`, `spare` or `damaged`, and the new one's in `keep` or
// `collect`.
pub data Exchange {
  keep: List<Thickness>,
  spare: List<Thickness>,
  damaged: List<Thickness>,
  collect: List<Thickness>,
}

// `damaged` has to be among the rings that the assembler `has`. A sound one of those is used before
// one from the shelf.
pub fn Exchange.new(has: [Thickness], damaged: [Thickness], wanted: [Thickness]) -> Exchange {
  // Every ring is in just one group, and no thickness is both handed back sound and collected.
  claim result.damaged == damaged
  claim every ring: Thickness {
    (keep, spare) = (result.keep.count_of(ring), result.spare.count_of(ring))
    keep + result.collect.count_of(ring) == wanted.count_of(ring)
      and keep + spare == max(0, has.count_of(ring) - damaged.count_of(ring))
      and (spare == 0 or result.collect.count_of(ring) == 0)
  }

  sound = without(has, damaged)
  collect = without(wanted, sound)
  Exchange { keep: without(wanted, collect), spare: without(sound, wanted), damaged, collect }
}

// Whether this is the exchange between these two stacks.
pub fn Exchange.turns(self, has: [Thickness], wanted: [Thickness]) -> Bool {
  claim if result {
    every ring: Thickness {
      @keep.count_of(ring) + @spare.count_of(ring) + @damaged.count_of(ring) == has.count_of(ring)
        and @keep.count_of(ring) + @collect.count_of(ring) == wanted.count_of(ring)
    }
  }

  is_among(@damaged, has) and self == Exchange(has, @damaged, wanted)
}

pub fn Exchange.hand_back(self) -> List<Thickness> { (@spare + @damaged).sorted().reversed() }

pub fn Exchange.is_empty(self) -> Bool {
  @spare.is_empty() and @damaged.is_empty() and @collect.is_empty()
}

expect Exchange([300, 50, 20], [], [300, 50, 10])
  == Exchange { keep: [300, 50], spare: [20], damaged: [], collect: [10] }

expect Exchange([50, 50, 50, 20], [50], [50, 50, 50])
  == Exchange { keep: [50, 50], spare: [20], damaged: [50], collect: [50] }

expect Exchange([50, 50, 20], [50], [10]).hand_back() == [50, 50, 20]
expect Exchange([50, 20], [], [50, 20]).is_empty()
expect not Exchange([50, 20], [20], [50]).is_empty()
