import calls { Seen }
import json
import tasks
import test_tabs { css }
import server/scenarios { TestClient, anonymous, becomes_true, kill, start, wait }
import ./helpers { counts, exactly, joined, save_count, signed_in, stocked }
import ./main { play }
import ./page_helpers { cards, fields_of, fill_in }
import ./parts_room
import ./stock

with scenarios

test "an order reserves its rings, and the next is made from what's left" {
  play(() => {
    (kim, ann) = (stocked([(25, 9), (50, 3), (100, 1)]), joined("Ann"))
    expect ann.send(exactly(100)).rings == [100]
    expect ann.send(exactly(100)).rings == [50, 50]
    expect ann.send(exactly(100)).rings == [50, 25, 25]
    expect counts(kim) == [(25, 9, 2), (50, 3, 3), (100, 1, 1)]
  })
}

test "an order that can't have a whole stack reserves nothing" {
  play(() => {
    (kim, ann) = (stocked([(25, 0), (100, 1)]), joined("Ann"))
    expect ann.send(exactly(125)) fails e and e.message.contains("nothing was reserved")
    expect counts(kim) == [(25, 0, 0), (100, 1, 0)]
    expect ann.send(Server.bench.recent()).is_empty()
  })
}

test "five assemblers order at once, and no ring goes to two of them" {
  play(() => {
    kim = stocked([(20, 9), (100, 2)])
    assemblers = ["ann", "bo", "cy", "di", "ed"].map(name => joined(name))
    simulate(only: [], () => {
      replies = tasks.map_index(assemblers.size, i => assemblers[i].post_call(exactly(120)))
      expect replies.count(reply => reply.status() == 200) == 2
      expect counts(kim) == [(20, 9, 2), (100, 2, 2)]
    })
  })
}

test "the last ring is either ordered or counted away, if both come at once" {
  play(() => {
    (kim, ann) = (stocked([(50, 1)]), joined("Ann"))
    simulate(only: [], () => {
      statuses = tasks.map_index(2, i => match i {
        0 => ann.post_call(exactly(50)).status()
        else => kim.post_call(Server.stock.recount(50, Seen.of(1), 0, [])).status()
      })

      expect statuses.sorted() == [200, 400]
      expect counts(kim) == [if statuses[0] == 200 { (50, 1, 1) } else { (50, 0, 0) }]
    })
  })
}

test "an order is placed once, even if the server crashes or its disk fails" {
  play(() => {
    (kim, ann) = (stocked([(50, 9)]), joined("Ann"))
    same_call = ann.with_header("idempotency-key", "first-order")
    _ = simulate(() => same_call.post_call(exactly(100)))
    expect same_call.send(exactly(100)).number == 1
    expect counts(kim) == [(50, 9, 2)]
  })
}

test "a reservation lasts through a restart" {
  play(() => {
    (_, ann) = (stocked([(50, 1)]), joined("Ann"))
    _ = ann.send(exactly(50))
    kill()
    start([])
    expect ann.send(exactly(50)) fails e and e.message.contains("nothing was reserved")
  })
}

test "canceling frees an order's rings, once" {
  play(() => {
    (kim, ann) = (stocked([(50, 9)]), joined("Ann"))
    (first, _) = (ann.send(exactly(100)), ann.send(exactly(150)))
    canceler = if each(true, false) { copy ann } else { copy kim }
    canceler.send(Server.bench.cancel(first.number, ""))
    expect ann.send(Server.bench.cancel(first.number, "")) fails e
      and e.message == "This order is already canceled."
    expect counts(kim) == [(50, 9, 3)]
  })
}

test "an assembler can't see or cancel another's order, and a visitor can't order" {
  play(() => {
    (_, ann, bo) = (stocked([(50, 9)]), joined("Ann"), joined("Bo"))
    number = ann.send(exactly(50)).number
    expect bo.send(Server.tickets.one(number)) fails e and e.kind is :not_found
    expect bo.send(Server.bench.cancel(number, "")) fails e and e.kind is :not_found
    expect bo.send(Server.bench.recent()).is_empty()
    expect anonymous().send(exactly(50)) fails e and e.kind is :signed_out
  })
}

test "the preview offers a tolerance up to the widest that can be ordered, and no wider" {
  var supply = Supply()
  supply[50] = 1
  expect Preview(supply, Target { spacing: 10_050, tolerance: 0 })
    == :nearest(Target { spacing: 10_050, tolerance: 10_000 }, [50])
  expect Preview(supply, Target { spacing: 10_051, tolerance: 0 }) is :nothing
}

// ## Through the page

test "the preview draws the stack, its total and its place in the tolerance" with test_tabs {
  play(() => {
    _ = stocked([(25, 9), (100, 9)])
    tab = joined("Ann").open_tab("/")
    expect tab.is_visible("The stacks that you order will be listed here.")
    fill_in(tab, "L-1", "152", "4")
    expect tab.texts(css(".ring text")) == ["25 µm", "25 µm", "100 µm"]
    expect tab.attribute(css(".ring:first-of-type .wall"), "d")?.contains(" v 6 ") == true
    expect tab.attribute(css(".ring:last-of-type .wall"), "d")?.contains(" v 24 ") == true
    expect tab.texts(css("figcaption > *")) == ["150 µm", "3 rings, 2 µm under"]
    expect tab.texts(css(".gauge span")) == ["−2", "148", "152", "156"]
    expect tab.attribute(css(".needle"), "style")?.contains("25%") == true

    fill_in(tab, "L-1", "100", "0")
    expect tab.texts(css("figcaption > *")) == ["100 µm", "1 ring, exact"]
  })
}

test "an assembler orders two stacks, and cancels one" with test_tabs {
  play(() => {
    kim = stocked([(25, 9), (100, 9)])
    tab = joined("Ann").open_tab("/")
    fill_in(tab, "L-1", "122", "3")
    tab.click("Reserve the stack")
    expect tab.is_visible("Order 1 has 100 + 25 µm reserved.") and tab.is_visible("for 122 ± 3 µm")
    expect fields_of(tab) == ["", "", "3"]
    fill_in(tab, "L-2", "50", "0")
    tab.click("Reserve the stack")
    tab.click("Cancel order 1")
    tab.click("Cancel the order")
    expect cards(tab)
      == ["L-2 | Waiting | 25 25 | 50 µm, exact", "L-1 | Canceled | 100 25 | 125 µm, 3 µm over"]
    expect counts(kim) == [(25, 9, 2), (100, 9, 0)] and not tab.is_visible("Cancel order 1")
  })
}

test "a mistake in the form is explained, and what was typed stays" with test_tabs {
  play(() => {
    kim = stocked([(50, 9)])
    tab = joined("Ann").open_tab("/")
    fill_in(tab, " ", "50", "1")
    tab.click("Reserve the stack")
    expect tab.is_visible("Name the lens, in up to 60 characters.")
    fill_in(tab, "L-1", "50", "-1")
    tab.click("Reserve the stack")
    expect tab.is_visible("Enter a whole number of microns, from 0 to 10,000.")
    expect tab.value("Lens") == "L-1" and counts(kim) == [(50, 9, 0)]
  })
}

test "of two assemblers who both see the last ring, the slower gets the next best stack"
    with test_tabs {
  play(() => {
    _ = stocked([(50, 9), (100, 1)])
    (ann, bo) = (joined("Ann").open_tab("/"), joined("Bo").open_tab("/"))
    fill_in(ann, "L-1", "100", "0")
    fill_in(bo, "L-2", "100", "0")
    expect bo.texts(css(".ring text")) == ["100 µm"]
    bo.set_network(:late_request(2s))
    bo.click("Reserve the stack")
    ann.click("Reserve the stack")
    expect becomes_true(10s, () => cards(bo) == ["L-2 | Waiting | 50 50 | 100 µm, exact"])
    expect cards(ann) == ["L-1 | Waiting | 100 | 100 µm, exact"]
  })
}

test "a stack is reserved once, whatever the network does" with test_tabs {
  play(() => {
    kim = stocked([(50, 9)])
    tab = joined("Ann").open_tab("/")
    fill_in(tab, "L-1", "50", "0")
    tab.set_network(each(:lost_request(1), :lost_reply(1), :repeat(5s)))
    tab.click("Reserve the stack")
    wait(45s)
    expect counts(kim) == [(50, 9, 1)] and tab.value("Lens") == ""
  })
}

// ## Which orders the bench shows

test "the bench keeps an old order in sight while it's open, and when it has just moved"
    with test_tabs {
  play(() => {
    (kim, ann) = (stocked([(50, 99)]), joined("Ann"))
    for number in 1..=8 { _ = ann.send(exactly(50, "L-{number}")) }
    kim.send(Server.parts_room.fill(2))
    ann.send(Server.bench.send_back(2, Seen.of(1), :damaged, ""))
    for number in 3..=8 { kim.send(Server.parts_room.fill(number)) }
    _ = joined("Bo").send(exactly(50, "Bo's"))
    tab = ann.open_tab("/")
    expect tab.texts(css(".ticket h3")) == ["L-8", "L-7", "L-6", "L-5", "L-4", "L-2", "L-1"]

    kim.send(Server.bench.cancel(1, ""))
    tab.reload()
    expect tab.texts(css(".ticket h3")) == ["L-8", "L-7", "L-6", "L-5", "L-2", "L-1"]
  })
}

test "a keeper's bench has only their own orders" {
  play(() => {
    (kim, ann) = (stocked([(50, 9)]), joined("Ann"))
    _ = (ann.send(exactly(50)), kim.send(exactly(50)))
    expect kim.send(Server.bench.recent()).map(ticket => ticket.number) == [2]
  })
}

test "every order that a recount cancels stays on its bench for 24 hours" with test_tabs {
  set_time_limit(2m)
  play(() => {
    (kim, ann, bo) = (stocked([(50, 8)]), joined("Ann"), joined("Bo"))
    for _ in 1..=8 { _ = ann.send(exactly(50)) }
    save_count(kim, 50, 0, confirmed: [8, 7, 6, 5, 4, 3, 2, 1])
    expect bo.send(Server.bench.recent()).is_empty() and kim.send(Server.bench.recent()).is_empty()
    for (pause, shown) in [(0h, 8), (23h, 8), (2h, 5)] {
      wait(pause)
      tab = signed_in("Ann").open_tab("/bench")
      expect cards(tab) == List.filled(shown, Text("L-1 | Canceled | 50 | 50 µm, exact"))
      expect tab.count(css(".note", text: "Kim: “Too few 50 µm rings at a recount.”")) == shown
      tab.close()
    }
  })
}

test "an order that's canceled by hand stays on the bench too, unless its assembler did that" {
  set_time_limit(2m)
  play(() => {
    (_, ann) = (stocked([(50, 8)]), joined("Ann"))
    for _ in 1..=8 { _ = ann.send(exactly(50)) }
    wait(25h)  // The time runs from the cancellation, and not from the order.
    kim = signed_in("Kim")
    kim.send(Server.bench.cancel(1, ""))
    signed_in("Ann").send(Server.bench.cancel(2, ""))
    for number in 3..=8 { kim.send(Server.parts_room.fill(number)) }
    expect signed_in("Ann").send(Server.bench.recent()).map(ticket => ticket.number)
      == [8, 7, 6, 5, 4, 1]
  })
}

// ## The lens's name

test "a lens whose name can't be read is refused at its field" with test_tabs {
  play(() => {
    kim = stocked([(50, 9)])
    tab = joined("Ann").open_tab("/")
    fill_in(tab, each("\u{200e}", "\u{0}", "---"), "50", "0")
    tab.click("Reserve the stack")
    expect counts(kim) == [(50, 9, 0)]
    expect tab.is_visible("Use at least one letter or digit, and no control characters.")
    expect tab.attribute("Lens", "aria-invalid") == "true"
  })
}

test "the server takes a lens's name only with a letter or digit, and no control character" {
  play(() => {
    (kim, ann) = (stocked([(50, 9)]), joined("Ann"))
    refused: [Str] = ["\u{200e}", "\u{0}", "---", "a\nb", "a\u{7f}", "a\u{85}", "\u{301}", "🔭"]
    for lens in refused { expect post_order(ann, lens) == 400 }
    expect counts(kim) == [(50, 9, 0)]

    // README.md owns up to the last two.
    accepted: [Str] = ["L-17", "7", "鏡筒", "٧", "🔭 2", "\u{202e}71-L", "\u{3164}"]
    for lens in accepted { expect post_order(ann, lens) == 200 }
  })
}

// Sends a name that the page wouldn't, and returns the reply's status.
fn post_order(assembler: TestClient, lens: Text) -> Int {
  body = "\{\"lens\": {json.encode(lens)}, \"spacing\": 50, \"tolerance\": 0}"
  assembler.post("/_calls/bench/order", body).status()
}
