import calls { ExportCall }
import tasks
import server/scenarios { TestClient }
import ./account { joined }
import ./bench { counts, exactly }
import ./bins { Count }
import ./main { play }
import ./parts_room
import ./stock { seen_bin, stocked }

with scenarios

// Kim listed five rings each of five thicknesses, and has filled Ann's order 1 for 370 µm.
fn with_370() -> (TestClient, TestClient) {
  (kim, ann) = (stocked([(10, 5), (20, 5), (50, 5), (100, 5), (300, 5)]), joined("Ann"))
  expect ann.send(exactly(370)).rings == [300, 50, 20]
  kim.send(Server.parts_room.fill(1))
  (kim, ann)
}

const first_counts: List<(Int, Int, Int)> = [
  (10, 5, 0), (20, 4, 0), (50, 4, 0), (100, 5, 0), (300, 4, 0),
]

// This is for an order that has taken one step.
fn rework_to(
  spacing: Spacing,
  tolerance: Tolerance = 0,
  damaged: [Thickness] = [],
  number: Int = 1,
) -> ExportCall<Ticket> {
  Server.reworks.order(number, Seen.of(1), spacing, tolerance, damaged)
}

fn preview_of(spacing: Spacing, number: Int = 1) -> ExportCall<Preview> {
  Server.reworks.preview(number, Target { spacing, tolerance: 0 }, [])
}

fn returning(number: Int, steps: Int = 1) -> ExportCall<()> {
  Server.bench.send_back(number, Seen.of(steps), :too_thick, "")
}

// The rings to keep, to hand back and to collect.
fn groups(ticket: Ticket) -> List<List<Thickness>> {
  exchange = ticket.rework?.exchange else panic("it's a rework")
  [exchange.keep, exchange.hand_back(), exchange.collect]
}

fn count(kim: TestClient, thickness: Thickness, rings: Count, confirmed: [Int] = []) {
  kim.send(Server.stock.recount(thickness, seen_bin(kim, thickness), rings, confirmed))
}

fn remove(kim: TestClient, thickness: Thickness) {
  kim.send(Server.stock.remove(thickness, seen_bin(kim, thickness)))
}

// ## Asking

test "a rework is a new order that reserves just the rings to collect" {
  play(() => {
    (kim, ann) = with_370()
    expect ann.send(preview_of(360)) == :fits([300, 50, 10]) and counts(kim) == first_counts
    rework = ann.send(rework_to(360))
    expect (rework.number, rework.lens, rework.status) == (2, "L-1", :waiting)
    expect rework.rings == [300, 50, 10] and groups(rework) == [[300, 50], [20], [10]]
    expect counts(kim) == [(10, 5, 1), (20, 4, 0), (50, 4, 0), (100, 5, 0), (300, 4, 0)]
    expect kim.send(Server.parts_room.to_fill()).oldest.map(ticket => ticket.number) == [2]
    expect [10, 50].map(ring => kim.send(Server.parts_room.holding(ring)).size) == [1, 0]

    original = ann.send(Server.tickets.one(1))
    expect rework.rework?.original == 1 and original.reworked_as == 2 and original.status is :filled
    expect original.actions.is_empty() and original.to_rework is none
    expect ann.send(rework_to(350)) fails e and e.message.contains("has a rework waiting")
    for person in [copy ann, copy kim] {
      expect person.send(returning(1)) fails e and e.message.contains("has a rework waiting")
    }

    expect kim.send(Server.parts_room.fill(2)) fails e and e.message.contains("has to be swapped")
  })
}

test "a rework has the fewest rings and then the closest, even if it collects none" {
  play(() => {
    (kim, ann) = with_370()
    match each(400, 350, 364) {
      400 => expect groups(ann.send(rework_to(400))) == [[300], [50, 20], [100]]
      350 => {
        expect groups(ann.send(rework_to(350))) == [[300, 50], [20], []]
        expect counts(kim) == first_counts
      }
      else => expect ann.send(rework_to(364, 6)).rings == [300, 50, 10]
    }

    expect kim.send(Server.parts_room.to_fill()).size == 1
  })
}

test "a rework that would swap nothing is refused, unless a ring is damaged" {
  play(() => {
    (kim, ann) = with_370()
    for call in [rework_to(370), rework_to(365, 5)] {
      expect ann.send(call) fails e and e.message.contains("nothing to swap")
    }

    for call in [rework_to(370, damaged: [10]), rework_to(370, damaged: [50, 50])] {
      expect ann.send(call) fails e and e.message == "That stack has no such ring."
    }

    expect counts(kim) == first_counts
    expect groups(ann.send(rework_to(370, damaged: [50]))) == [[300, 20], [50], [50]]
  })
}

test "a rework keeps as many rings as it can, and then spares the scarcest bin" {
  play(() => {
    (kim, ann) = with_370()
    thickness = each(30, 40)
    kim.send(Server.stock.add(thickness, 9, 2))
    expected: List<Thickness> = if thickness == 30 { [300, 50, 10] } else { [300, 40, 20] }
    expect ann.send(preview_of(360)) == :fits(expected)
    expect ann.send(rework_to(360)).rings == expected
  })
}

test "a rework can keep a ring that has run out, which nobody else is offered" {
  play(() => {
    (kim, ann) = with_370()
    count(kim, 300, 0)
    expect ann.send(exactly(360)) fails e and e.message.contains("nothing was reserved")
    expect ann.send(rework_to(360)).rings == [300, 50, 10]
    expect joined("Bo").send(exactly(360)) fails e and e.message.contains("nothing was reserved")
  })
}

test "a rework can't keep a ring that isn't listed, and offers the nearest without it" {
  play(() => {
    (kim, ann) = with_370()
    remove(kim, 300)
    expect ann.send(rework_to(360)) fails e and e.message.contains("nothing was reserved")
    expect ann.send(preview_of(360))
      == :nearest(Target { spacing: 360, tolerance: 10 }, [100, 100, 100, 50])
    expect groups(ann.send(rework_to(360, 10))) == [[50], [300, 20], [100, 100, 100]]
  })
}

test "only a filled order that hasn't moved since it was seen can be reworked" {
  play(() => {
    (_, ann) = with_370()
    _ = ann.send(exactly(50))
    expect ann.send(rework_to(60, number: 2)) fails e and e.message.contains("hasn't been filled")
    ann.send(returning(1))
    expect ann.send(rework_to(360)) fails e and e.message.contains("on its way back")
    ann.send(Server.bench.undo_return(1, Seen.of(2)))
    expect ann.send(rework_to(360)) fails e and e.code == "changed_elsewhere"
    expect ann.send(Server.reworks.order(1, Seen.of(3), 360, 0, [])).number == 3
  })
}

test "only its own assembler can rework an order, and another can't tell that it exists" {
  play(() => {
    ((kim, _), bo) = (with_370(), joined("Bo"))
    expect kim.send(Server.tickets.one(1)).to_rework is none
    expect kim.send(rework_to(360)) fails e and e.kind is :forbidden
    expect kim.send(preview_of(360)) fails e and e.kind is :forbidden
    for number in [1, 99] {
      expect bo.send(rework_to(360, number: number)) fails e
        and (e.kind, e.message) == (:not_found, "You have no order with that number.")
      expect bo.send(preview_of(360, number)) fails e
        and (e.kind, e.message) == (:not_found, "You have no order with that number.")
    }
  })
}

// ## Waiting

test "a canceled rework leaves the old order as it was, with all ten of its undos" {
  play(() => {
    (kim, ann) = with_370()
    original = ann.send(Server.tickets.one(1))
    _ = ann.send(rework_to(360))
    if each(true, false) {
      ann.send(Server.bench.cancel(2, ""))
      expect counts(kim) == first_counts
    } else {
      expect kim.send(Server.stock.shortage(50, 0)).numbers.is_empty()
      count(kim, 50, 0)
      expect kim.send(Server.stock.shortage(10, 0)).numbers == [2]
      count(kim, 10, 0, confirmed: [2])
    }

    canceled = ann.send(Server.tickets.one(2))
    expect canceled.status is :canceled and canceled.to_rework == 1
    expect ann.send(Server.tickets.one(1)) == original
    for undone in 0..10 {
      ann.send(returning(1, 2 * undone + 1))
      expect ann.send(Server.tickets.one(2)).to_rework is none
      ann.send(Server.bench.undo_return(1, Seen.of(2 * undone + 2)))
    }
  })
}

// ## At the same time

test "the last ring goes to a rework or to an order, and not to both" {
  play(() => {
    ((kim, ann), bo) = (with_370(), joined("Bo"))
    count(kim, 10, 1)
    simulate(only: [], () => {
      statuses = tasks.map_index(2, i => match i {
        0 => ann.post_call(rework_to(360)).status()
        else => bo.post_call(exactly(10)).status()
      })

      rings = ann.send(Server.bench.recent())[0].rings
      expect if rings == [300, 50, 10] {
        statuses == [200, 400]
      } else {
        rings == [300, 20, 20, 20] and statuses == [200, 200]
      }

      expect counts(kim)[0] == (10, 1, 1)
    })
  })
}

test "of two reworks at once, or a rework and a return, just one is saved" {
  play(() => {
    (kim, ann) = with_370()
    is_return = each(true, false)
    simulate(only: [], () => {
      statuses = tasks.map_index(2, i => match i {
        0 => ann.post_call(rework_to(360)).status()
        _ if is_return => ann.post_call(returning(1)).status()
        else => ann.post_call(rework_to(400)).status()
      })

      expect statuses.sorted() == [200, 403] and kim.send(Server.parts_room.backlog()) == 1
      expect counts(kim)[0].2 == if statuses[0] == 200 { 1 } else { 0 }
    })
  })
}
