import calls { Seen }
import tasks
import server/backend { fake_user }
import server/scenarios { TestClient, anonymous }
import ./account { joined }
import ./bench { exactly }
import ./main { play }
import ./parts_room
import ./state { with_orders }
import ./stock { stocked }
import ./reworks

with scenarios

// Kim listed nine rings each of five thicknesses, and has filled Ann's order 1 for lens L-4471.
fn with_4471() -> (TestClient, TestClient) {
  (kim, ann) = (stocked([(10, 9), (20, 9), (50, 9), (100, 9), (300, 9)]), joined("Ann"))
  expect ann.send(exactly(370, "L-4471")).rings == [300, 50, 20]
  kim.send(Server.parts_room.fill(1))
  (kim, ann)
}

// The numbers that the person's notice lists, and how many more it counts.
pub fn noticed(person: TestClient, lens: NewLens) -> (List<Int>, Int) {
  notice = person.send(Server.lens_notice.stacks(lens))
  (notice.newest.map(ticket => ticket.number), notice.more)
}

test "names match whole, apart from spaces at either end and the case of A to Z" {
  play(() => {
    (kim, ann) = with_4471()
    _ = ann.send(exactly(100, " Zoom É\u{a0}"))
    same: [NewLens] = ["zoom É", "ZOOM É", "  Zoom É ", "\u{3000}Zoom É"]
    others: [NewLens] = ["Zoom é", "Zoom E", "Zoom", "oom É", "Zoom  É", "ZoomÉ", "Zoom É2"]
    for person in [copy ann, copy kim] {
      for lens in same { expect noticed(person, lens) == ([2], 0) }
      for lens in others { expect noticed(person, lens) == ([], 0) }
    }

    expect ann.send(Server.tickets.one(2)).lens == " Zoom É\u{a0}"
  })
}

test "an assembler's notice lists and counts only their own orders, and a keeper's everyone's" {
  play(() => {
    ((kim, ann), bo) = (with_4471(), joined("Bo"))
    expect noticed(bo, "L-4471") == ([], 0)
    for _ in 2..=5 { _ = bo.send(exactly(100, "L-4471")) }
    expect noticed(ann, "L-4471") == ([1], 0)
    expect noticed(bo, "L-4471") == ([5, 4, 3], 1)
    expect noticed(kim, "L-4471") == ([5, 4, 3], 2)
    expect anonymous().send(Server.lens_notice.stacks("L-4471")) fails e and e.kind is :signed_out
  })
}

test "a notice that's asked for during a swap shows both orders as before it, or as after" {
  play(() => {
    (kim, ann) = with_4471()
    _ = ann.send(Server.reworks.order(1, Seen.of(1), 360, 0, []))
    simulate(only: [], () => {
      _ = tasks.map_index(2, i => match i {
        0 => kim.send(Server.parts_room.swap(2, []))
        else => {
          newest = ann.send(Server.lens_notice.stacks("L-4471")).newest
          expect newest.map(ticket => (ticket.number, ticket.status)) is [
            (2, :waiting), (1, :filled),
          ] | [(2, :filled)]
        }
      })
    })
  })
}

// A test counts CPU time in steps, so this doesn't depend on the machine.
test "the notice costs little, even if every order is for that lens" {
  (db, name, lens) = (with_orders(20_000), each("ann", "bo"), each("L-1", "L-2"))
  limits = tasks.Limits { cpu: :total(1ms), memory: 100_000 }
  notice = tasks.isolated(limits: limits, () => stacks(fake_user(name), db, lens))
  expect notice.newest.size + notice.more == if (name, lens) == ("ann", "L-1") { 20_000 } else { 0 }
}
