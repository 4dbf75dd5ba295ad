import tasks
import test_tabs { css }
import server/scenarios { becomes_true, wait }
import ./account { joined, signed_in }
import ./bench { cards, counts, exactly }
import ./main { play }
import ./stock { history_of, stocked }

with scenarios

test "a keeper fills the oldest order, which takes its rings off the shelf" with test_tabs {
  play(() => {
    (kim, ann) = (stocked([(25, 9), (100, 9)]), joined("Ann"))
    (room, bench) = (kim.open_tab("/"), ann.open_tab("/"))
    expect room.is_visible("No orders are waiting.") and room.count(css(".backlog")) == 0
    _ = (ann.send(exactly(150, "L-1")), ann.send(exactly(25, "L-2")))
    expect becomes_true(15s, () => room.texts(css(".ticket h3")) == ["L-1", "L-2"])
    expect room.texts(css(".backlog")) == ["2"] and room.has_text(css(".queue"), "Order 1 · Ann")

    room.click("Fill order 1")
    expect cards(room) == ["L-2 | Waiting | 25 | 25 µm, exact"] and room.is_visible("To fill 1")
    expect counts(kim) == [(25, 7, 1), (100, 8, 0)]
    expect becomes_true(
      15s,
      () => cards(bench).last() == "L-1 | Filled | 100 25 25 | 150 µm, exact",
    )
    expect not bench.is_visible("Cancel order 1") and not bench.is_visible("Fill order 2")
    room.visit("/stock/100")
    expect history_of(room).first() == "Handed out for order 1 −1 8 left"
  })
}

test "a keeper who fills an order that has just been canceled is told so" with test_tabs {
  play(() => {
    (kim, ann) = (stocked([(50, 9)]), joined("Ann"))
    _ = ann.send(exactly(50))
    room = kim.open_tab("/")
    room.set_network(:late_request(2s))
    room.click("Fill order 1")
    ann.send(Server.bench.cancel(1, ""))
    expect becomes_true(5s, () => room.is_visible("This order is already canceled."))
    expect counts(kim) == [(50, 9, 0)]
  })
}

test "of two keepers who fill an order as its assembler cancels it, just one succeeds" {
  play(() => {
    (kim, admin, ann) = (stocked([(50, 9)]), signed_in("admin"), joined("Ann"))
    _ = ann.send(exactly(100))
    simulate(only: [], () => {
      statuses = tasks.map_index(3, i => match i {
        0 => kim.post_call(Server.parts_room.fill(1)).status()
        1 => admin.post_call(Server.parts_room.fill(1)).status()
        else => ann.post_call(Server.bench.cancel(1, "")).status()
      })

      expect statuses.sorted() == [200, 403, 403]
      expect counts(kim) == [(50, if statuses[2] == 200 { 9 } else { 7 }, 0)]
    })
  })
}

test "a long queue shows its oldest orders, and says how many more there are" with test_tabs {
  play(() => {
    (kim, ann) = (stocked([(50, 99)]), joined("Ann"))
    for _ in 0..32 { _ = ann.send(exactly(50)) }
    room = kim.open_tab("/")
    expect room.is_visible("Fill order 30") and not room.is_visible("Fill order 31")
    expect room.is_visible("To fill 32") and room.is_visible("And 2 more after these.")
  })
}

test "a keeper who cancels an order can tell its assembler why" with test_tabs {
  play(() => {
    (kim, ann) = (stocked([(50, 9)]), joined("Ann"))
    _ = ann.send(exactly(50))
    room = kim.open_tab("/")
    room.click("Cancel order 1")
    room.type("Reason (optional)", "That batch is warped")
    room.click("Cancel the order")
    expect ann.open_tab("/").is_visible("Kim: “That batch is warped”")
  })
}

test "an assembler can't see the queue, or fill even their own order" {
  play(() => {
    (_, ann) = (stocked([(50, 9)]), joined("Ann"))
    _ = ann.send(exactly(50))
    expect ann.send(Server.parts_room.queue(:waiting)) fails e and e.kind is :forbidden
    expect ann.send(Server.parts_room.backlog()) fails e and e.kind is :forbidden
    expect ann.send(Server.parts_room.fill(1)) fails e and e.kind is :forbidden
  })
}
