// A plain model of choosing a stack, which tries every one. It calls nothing that it checks.
import ../share/stacks { Thickness }
import ./choosing { Supply }

// `supply` has just the free rings.
pub fn slowly_chosen(
  supply: Supply,
  spacing: Int,
  tolerance: Int,
  own: [Thickness] = [],
) -> List<Int>? {
  fitting =
    all_stacks(with_own(supply, own)).filter(stack => (stack.sum() - spacing).abs() <= tolerance)
  fitting.min_by(
    stack => (
      stack.size,
      (stack.sum() - spacing).abs(),
      slowly_collected(stack, own).size,
      -scarcest_left(supply, slowly_collected(stack, own)),
      stack.map(ring => -ring),
    )
  )
}

// Every stack that the supply can make, with no shortcuts.
pub fn all_stacks(supply: Supply) -> List<List<Int>> {
  var stacks = List<List<Int>>(), shorter: List<List<Int>> = [[]]
  for _ in 0..4 {
    var longer = List<List<Int>>()
    for stack in shorter {
      for ring, free in supply {
        if stack.count(it => it == ring) < free { longer.push(stack + [Int(ring)]) }
      }
    }

    stacks.extend(longer)
    shorter = longer
  }

  stacks
}

pub fn with_own(take supply: Supply, own: [Thickness]) -> Supply {
  for ring in own { supply.get_or_insert(ring, 0) += 1 }
  supply
}

// The rings of a stack that come from the shelf, since the assembler has too few like them.
pub fn slowly_collected(stack: [Int], own: [Thickness]) -> List<Int> {
  var collected = List<Int>()
  for i, ring in stack {
    if stack[..i].count(it => it == ring) >= own.count(it => it == ring) { collected.push(ring) }
  }

  collected
}

// Two stacks that collect nothing are as easy on the stock.
fn scarcest_left(supply: Supply, collected: [Int]) -> Int {
  used = supply.keys().filter(ring => collected.has(ring))
  used.map(ring => (supply.get(ring) else 0) - collected.count(it => it == ring)).min() else 0
}
