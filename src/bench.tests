import calls { ExportCall, Seen }
import tasks
import server/scenarios { TestClient, anonymous, kill, start }
import ./account { joined }
import ./main { play }
import ./stock { stocked }

with scenarios

pub fn exactly(spacing: Spacing, lens: Lens = "L-1") -> ExportCall<Ticket> {
  Server.bench.order(lens, spacing, 0)
}

// Each thickness, with how many of its rings are on the shelf and how many of those are reserved.
pub fn counts(keeper: TestClient) -> List<(Int, Int, Int)> {
  keeper.send(Server.stock.list()).map(line => (Int(line.thickness), line.on_shelf, line.reserved))
}

test "an order reserves its rings, and the next is made from what's left" {
  play(() => {
    (kim, ann) = (stocked([(25, 9), (50, 3), (100, 1)]), joined("Ann"))
    expect ann.send(exactly(100)).rings == [100]
    expect ann.send(exactly(100)).rings == [50, 50]
    expect ann.send(exactly(100)).rings == [50, 25, 25]
    expect counts(kim) == [(25, 9, 2), (50, 3, 3), (100, 1, 1)]
  })
}

test "an order that can't have a whole stack reserves nothing" {
  play(() => {
    (kim, ann) = (stocked([(25, 0), (100, 1)]), joined("Ann"))
    expect ann.send(exactly(125)) fails e and e.message.contains("nothing was reserved")
    expect counts(kim) == [(25, 0, 0), (100, 1, 0)]
    expect ann.send(Server.bench.recent()).is_empty()
  })
}

test "five assemblers order at once, and no ring goes to two of them" {
  play(() => {
    kim = stocked([(20, 9), (100, 2)])
    assemblers = ["ann", "bo", "cy", "di", "ed"].map(name => joined(name))
    simulate(only: [], () => {
      replies = tasks.map_index(assemblers.size, i => assemblers[i].post_call(exactly(120)))
      expect replies.count(reply => reply.status() == 200) == 2
      expect counts(kim) == [(20, 9, 2), (100, 2, 2)]
    })
  })
}

test "an order is placed once, even if the server crashes or its disk fails" {
  play(() => {
    (kim, ann) = (stocked([(50, 9)]), joined("Ann"))
    same_call = ann.with_header("idempotency-key", "first-order")
    _ = simulate(() => same_call.post_call(exactly(100)))
    expect same_call.send(exactly(100)).number == 1
    expect counts(kim) == [(50, 9, 2)]
  })
}

test "a reservation lasts through a restart" {
  play(() => {
    (_, ann) = (stocked([(50, 1)]), joined("Ann"))
    _ = ann.send(exactly(50))
    kill()
    start([])
    expect ann.send(exactly(50)) fails e and e.message.contains("nothing was reserved")
  })
}

test "canceling frees an order's rings, once" {
  play(() => {
    (kim, ann) = (stocked([(50, 9)]), joined("Ann"))
    (first, _) = (ann.send(exactly(100)), ann.send(exactly(150)))
    canceler = if each(true, false) { copy ann } else { copy kim }
    canceler.send(Server.bench.cancel(first.number, ""))
    expect ann.send(Server.bench.cancel(first.number, "")) fails e
      and e.message == "This order is already canceled."
    expect counts(kim) == [(50, 9, 3)]
  })
}

test "reserved rings can't be counted away or removed from the list" {
  play(() => {
    (kim, ann) = (stocked([(50, 9)]), joined("Ann"))
    _ = ann.send(exactly(100))
    refusal = "Waiting orders hold 2 of these rings. Fill or cancel those orders first."
    expect kim.send(Server.stock.recount(50, Seen.of(9), 1)) fails e and e.message == refusal
    expect kim.send(Server.stock.remove(50, Seen.of(9))) fails e and e.message == refusal
    kim.send(Server.stock.recount(50, Seen.of(9), 2))
    expect counts(kim) == [(50, 2, 2)]
  })
}

test "an assembler can't see or cancel another's order, and a visitor can't order" {
  play(() => {
    (_, ann, bo) = (stocked([(50, 9)]), joined("Ann"), joined("Bo"))
    number = ann.send(exactly(50)).number
    expect bo.send(Server.tickets.one(number)) fails e and e.kind is :not_found
    expect bo.send(Server.bench.cancel(number, "")) fails e and e.kind is :not_found
    expect bo.send(Server.bench.recent()).is_empty()
    expect anonymous().send(exactly(50)) fails e and e.kind is :signed_out
  })
}
