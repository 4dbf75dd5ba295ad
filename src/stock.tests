import tasks
import test_tabs { BrowserTab, css }
import server/scenarios { TestClient, wait }
import ./bench
import ./helpers { counts, exactly, joined, save_count, seen_bin, signed_in, stocked }
import ./main { play }
import ./page_helpers { add_by_form, cards, count_by_form, count_field, history_of, steps_of }
import ./parts_room

with scenarios

test "a keeper lists thicknesses, and sees them thinnest first" with test_tabs {
  play(() => {
    tab = signed_in("admin").open_tab("/stock")
    expect tab.is_visible("No thicknesses are listed yet.")
    add_by_form(tab, "1000", "11")
    add_by_form(tab, "25", "10")
    add_by_form(tab, "200", "0")
    expect tab.texts(css("tbody tr"))
      == ["25 µm Low 10 0 10 10 0", "200 µm Out 0 0 0 10 0", "1,000 µm In stock 11 0 11 10 0"]
  })
}

test "a thickness is a whole number of microns, and is listed once" with test_tabs {
  play(() => {
    tab = signed_in("admin").open_tab("/stock")
    add_by_form(tab, "0", "5")
    expect tab.is_visible("Enter a whole number of microns, from 1 to 10,000.")
    add_by_form(tab, "12.5", "5")
    expect tab.is_visible("No thicknesses are listed yet.")
    add_by_form(tab, "25", "5")
    add_by_form(tab, "25", "7")
    expect tab.is_visible("25 µm is already listed.")
    expect tab.texts(css("tbody tr")) == ["25 µm Low 5 0 5 10 0"]
  })
}

test "the list takes 200 thicknesses, and no more" {
  play(() => {
    keeper = signed_in("admin")
    for thickness in 1..=200 { keeper.send(Server.stock.add(thickness, 5, 0)) }
    expect keeper.send(Server.stock.add(201, 5, 0)) fails e and e.message.contains("list is full")
  })
}

test "an assembler can't see or change the stock" {
  play(() => {
    (_, ann) = (stocked([(50, 5)]), joined("ann"))
    expect ann.send(Server.stock.list()) fails e and e.kind is :forbidden
    expect ann.send(Server.stock.add(25, 5, 0)) fails e and e.kind is :forbidden
    expect ann.send(Server.stock.running_out()) fails e and e.kind is :forbidden
    expect ann.send(Server.stock.one(50)) fails e and e.kind is :forbidden
    expect ann.send(Server.stock.history(50, none)) fails e and e.kind is :forbidden
    expect ann.send(Server.stock.receive(50, 1)) fails e and e.kind is :forbidden
    expect ann.send(Server.stock.shortage(50, 1)) fails e and e.kind is :forbidden
    expect ann.send(Server.stock.recount(50, Seen.of(1), 1, [])) fails e and e.kind is :forbidden
    expect ann.send(Server.stock.set_warning(50, Edit.of(0, 1))) fails e and e.kind is :forbidden
    expect ann.send(Server.stock.remove(50, Seen.of(1))) fails e and e.kind is :forbidden
  })
}

// ## One thickness

fn figures(tab: BrowserTab) -> List<Text> { tab.texts(css(".stats > div")) }

test "a delivery and a recount each change the count, and go in the history" with test_tabs {
  play(() => {
    tab = stocked([(50, 2), (75, 7)]).open_tab("/stock")
    tab.click("50 µm")
    expect tab.is_visible("Low")
    tab.type("Rings that arrived", "40")
    tab.click("Add to the shelf")
    tab.type(count_field, "39")
    tab.click("Save the count")
    expect figures(tab) == ["Free 39", "Reserved 0", "On the shelf 39", "Used in 7 days 0"]
    expect history_of(tab) == ["Counted −3 39 left", "Delivered +40 42 left", "Listed +2 2 left"]
    expect tab.has_text(css(".history"), "Kim, ") and tab.is_visible("In stock")

    tab.type("Warn when down to", "39")
    tab.click("Save the warning")
    expect tab.is_visible("Low")
  })
}

test "a delivery is added once, even if its reply is lost" with test_tabs {
  play(() => {
    kim = stocked([(50, 2)])
    tab = kim.open_tab("/stock/50")
    tab.type("Rings that arrived", "40")
    tab.set_network(each(:lost_request(1), :lost_reply(1), :repeat(5s)))
    tab.click("Add to the shelf")
    wait(45s)
    expect kim.send(Server.stock.one(50)).on_shelf == 42
  })
}

test "a recount or a removal doesn't undo a delivery that the keeper hadn't seen" {
  play(() => {
    kim = stocked([(50, 2)])
    seen = seen_bin(kim, 50)
    signed_in("admin").send(Server.stock.receive(50, 40))
    expect kim.send(Server.stock.recount(50, seen, 3, [])) fails e and e.code == "changed_elsewhere"
    expect kim.send(Server.stock.remove(50, seen)) fails e and e.code == "changed_elsewhere"
    expect kim.send(Server.stock.one(50)).on_shelf == 42
  })
}

test "a bin can't overflow, and an unlisted thickness takes no delivery" {
  play(() => {
    kim = stocked([(50, 999_999)])
    kim.send(Server.stock.receive(50, 1))
    expect kim.send(Server.stock.receive(50, 1)) fails e and e.message.contains("can't hold over")
    expect kim.send(Server.stock.receive(51, 1)) fails e
      and e.message == "51 µm isn't on the stock list."
  })
}

test "a removed thickness is written off, and has its history if it's listed again" with test_tabs {
  play(() => {
    tab = stocked([(50, 6)]).open_tab("/stock/50")
    tab.click("Remove from the list")
    expect tab.is_visible("This writes off the 6 rings on the shelf.")
    tab.click("Remove")
    expect tab.is_visible("No thicknesses are listed yet.")
    add_by_form(tab, "50", "1")
    tab.click("50 µm")
    expect history_of(tab)
      == ["Listed +1 1 left", "Removed from the list −6 0 left", "Listed +6 6 left"]
  })
}

// The rule that each line carries on from the one before rests on this.
test "a bin's history stays in order if the clock jumps" {
  play(() => {
    kim = stocked([(50, 0)])
    simulate(only: [:clock_jump], () => {
      for rings in 1..=3 { kim.send(Server.stock.receive(50, rings)) }
    })

    lines = kim.send(Server.stock.history(50, none)).lines
    expect lines.map(line => line.balance) == [6, 3, 1, 0]
  })
}

test "a long history is in pages" with test_tabs {
  play(() => {
    kim = stocked([(50, 0)])
    for _ in 1..=16 { kim.send(Server.stock.receive(50, 1)) }
    tab = kim.open_tab("/stock/50")
    expect history_of(tab).last() == "Delivered +1 2 left"
    tab.click("Older")
    expect history_of(tab) == ["Delivered +1 1 left", "Listed 0 0 left"]
  })
}

// ## Running out

test "the parts room lists what's running out, most urgent first" with test_tabs {
  play(() => {
    kim = stocked([(10, 2), (30, 1), (100, 7), (1_000, 3), (5_000, 2)])
    ann = joined("Ann")
    kim.send(Server.parts_room.fill(ann.send(exactly(400)).number))
    _ = ann.send(exactly(10_000))
    kim.send(Server.stock.add(5, 20, 50))
    expect kim.open_tab("/").texts(css(".running-out li")) == [
      "5,000 µm Out 0 free, 2 reserved, 0 used in 7 days",
      "30 µm Low 1 free, 0 reserved, 0 used in 7 days",
      "10 µm Low 2 free, 0 reserved, 0 used in 7 days",
      "5 µm Low 20 free, 0 reserved, 0 used in 7 days",
      "100 µm Going fast 3 free, 0 reserved, 4 used in 7 days",
    ]
  })
}

test "a ring counts as used for seven days after it's handed out" with test_tabs {
  set_time_limit(2m)
  play(() => {
    (kim, ann) = (stocked([(100, 7)]), joined("Ann"))
    kim.send(Server.parts_room.fill(ann.send(exactly(400)).number))
    wait(167h)
    expect signed_in("Kim").send(Server.stock.one(100)).used == 4
    wait(2h)
    expect signed_in("Kim").open_tab("/").is_visible("No thickness is running out.")
  })
}

test "a thickness shows its free, reserved and used rings, and who holds them" with test_tabs {
  play(() => {
    (kim, ann) = (stocked([(7, 9), (100, 11)]), joined("Ann"))
    kim.send(Server.parts_room.fill(ann.send(exactly(100)).number))
    _ = (ann.send(exactly(300, "L-2")), ann.send(exactly(7, "L-3")))
    tab = kim.open_tab("/stock")
    expect tab.texts(css("tbody tr")).last() == "100 µm In stock 7 3 10 2 1"
    for (part, percent) in [("free", 70), ("reserved", 30), ("warn-at", 20)] {
      expect tab.attribute(css("tr:last-of-type .{part}"), "style")?.contains(" {percent}%") == true
    }

    tab.click("100 µm")
    expect figures(tab) == ["Free 7", "Reserved 3", "On the shelf 10", "Used in 7 days 1"]
    expect cards(tab) == ["L-2 | Waiting | 100 100 100 | 300 µm, exact"]
  })
}

// ## A bin that's short

// Every ring is reserved. Order 1 is Ann's [50], 2 is Bo's [50, 50], 3 is Ann's [50, 20] and 4 is
// Bo's [20].
fn with_all_reserved() -> (TestClient, TestClient, TestClient) {
  (kim, ann, bo) = (stocked([(20, 2), (50, 4)]), joined("Ann"), joined("Bo"))
  _ = (ann.send(exactly(50, "L-1")), bo.send(exactly(100, "L-2")))
  _ = (ann.send(exactly(70, "L-3")), bo.send(exactly(20, "L-4")))
  (kim, ann, bo)
}

test "reserved rings can't be counted away unasked, or removed from the list" {
  play(() => {
    (kim, ann) = (stocked([(50, 9)]), joined("Ann"))
    _ = ann.send(exactly(100))
    refusal = "Waiting orders hold 2 of these rings. Fill or cancel those orders first."
    expect kim.send(Server.stock.recount(50, seen_bin(kim, 50), 1, [])) fails e
      and e.message.contains("nothing was saved")
    expect kim.send(Server.stock.remove(50, seen_bin(kim, 50))) fails e and e.message == refusal
    save_count(kim, 50, 2)
    expect counts(kim) == [(50, 2, 2)]
  })
}

test "a keeper can record that a bin has fewer rings than are reserved" with test_tabs {
  play(() => {
    (kim, ann, _) = with_all_reserved()
    tab = kim.open_tab("/stock/50")
    count_by_form(tab, 3)
    expect not tab.has_text(css("main"), "Fill or cancel those orders first.")
    tab.click("Save and cancel 1 order")
    expect counts(kim) == [(20, 2, 1), (50, 3, 3)]
    expect ann.send(exactly(70)) fails e and e.message.contains("nothing was reserved")
  })
}

// The orders that the keeper is asked about.
fn asked_about(tab: BrowserTab) -> List<Text> { tab.texts(css(".shortage li")) }

fn waiting(keeper: TestClient) -> List<Int> {
  keeper.send(Server.parts_room.to_fill()).oldest.map(ticket => ticket.number)
}

test "a short count asks first, and then signs each order and adds one line" with test_tabs {
  play(() => {
    (kim, ann, _) = with_all_reserved()
    tab = kim.open_tab("/stock/50")
    count_by_form(tab, 3)
    expect asked_about(tab) == ["L-3 Order 3 · Ann"]
    tab.click("Don't save")
    expect counts(kim) == [(20, 2, 2), (50, 4, 4)] and waiting(kim) == [1, 2, 3, 4]

    tab.double_click("Save the count")
    expect waiting(kim) == [1, 2, 3, 4]
    tab.click("Save and cancel 1 order")
    expect waiting(kim) == [1, 2, 4] and tab.value(count_field) == ""
    expect figures(tab) == ["Free 0", "Reserved 3", "On the shelf 3", "Used in 7 days 0"]
    expect history_of(tab) == ["Counted −1 3 left", "Listed +4 4 left"]
    tab.visit("/stock/20")
    expect history_of(tab) == ["Listed +2 2 left"]
    expect steps_of(ann.open_tab("/orders/3"))
      == ["Ordered by Ann", "Canceled by Kim", "“Too few 50 µm rings at a recount.”"]
  })
}

test "a count cancels the newest orders, and only until the rest fit" with test_tabs {
  play(() => {
    (kim, _, _) = with_all_reserved()
    tab = kim.open_tab("/stock/50")
    cases: List<(Int, Int, List<Int>)> = [(2, 1, [1, 4]), (0, 0, [4]), (4, 4, [1, 2, 3, 4])]
    (counted, reserved, left) = each(cases)
    count_by_form(tab, counted)
    if counted < 4 { tab.click("Save and cancel {4 - left.size} orders") }
    expect tab.is_visible("The count is saved.")
    expect counts(kim)[1] == (50, counted, reserved) and waiting(kim) == left
  })
}

test "a count is refused if other orders would go by then, and can be tried again" with test_tabs {
  play(() => {
    (kim, _, bo) = with_all_reserved()
    kim.send(Server.stock.receive(50, 1))
    tab = kim.open_tab("/stock/50")
    count_by_form(tab, 3)
    _ = bo.send(exactly(50, "L-5"))
    wait(each(0s, 5s))
    expect asked_about(tab) == ["L-3 Order 3 · Ann"]
    tab.click("Save and cancel 1 order")
    expect tab.screen().contains("The orders that hold these rings have changed")
    expect counts(kim)[1] == (50, 5, 5) and waiting(kim) == [1, 2, 3, 4, 5]

    tab.click("Save the count")
    expect asked_about(tab) == ["L-5 Order 5 · Bo", "L-3 Order 3 · Ann"]
    tab.click("Save and cancel 2 orders")
    expect counts(kim)[1] == (50, 3, 3) and waiting(kim) == [1, 2, 4]
    expect not tab.screen().contains("nothing was saved")
  })
}

test "a count is refused if its bin moves while the keeper is being asked" with test_tabs {
  play(() => {
    (kim, _, _) = with_all_reserved()
    tab = kim.open_tab("/stock/50")
    count_by_form(tab, 3)
    signed_in("admin").send(Server.stock.receive(50, 1))
    wait(each(0s, 5s))
    tab.click("Save and cancel 1 order")
    expect counts(kim)[1] == (50, 5, 4) and waiting(kim) == [1, 2, 3, 4]

    tab.click("Save the count")
    tab.click("Save and cancel 1 order")
    expect counts(kim)[1] == (50, 3, 3)
  })
}

test "an order that arrives just before a count isn't canceled unasked" with test_tabs {
  play(() => {
    (kim, _, bo) = with_all_reserved()
    kim.send(Server.stock.receive(50, 1))
    tab = kim.open_tab("/stock/50")
    tab.set_network(:late_request(2s))
    count_by_form(tab, 4)
    _ = bo.send(exactly(50))
    wait(10s)
    expect counts(kim)[1] == (50, 5, 5) and waiting(kim) == [1, 2, 3, 4, 5]
    expect tab.screen().contains("The orders that hold these rings have changed")
  })
}

test "a keeper is shown the newest 30 orders, and confirms the others too" with test_tabs {
  play(() => {
    (kim, ann) = (stocked([(50, 33)]), joined("Ann"))
    for _ in 1..=33 { _ = ann.send(exactly(50)) }
    tab = kim.open_tab("/stock/50")
    count_by_form(tab, 1)
    expect asked_about(tab) == List.filled_by(30, i => "L-1 Order {33 - i} · Ann")
    expect tab.is_visible("Cancel 32 orders?") and tab.is_visible("And 2 more before these.")
    ann.send(Server.bench.cancel(1, ""))
    tab.click("Save and cancel 32 orders")
    expect counts(kim) == [(50, 33, 32)]

    tab.click("Save the count")
    tab.click("Save and cancel 31 orders")
    expect counts(kim) == [(50, 1, 1)] and waiting(kim) == [2]
  })
}

test "of a short count and a fill of the order that it would cancel, just one is saved" {
  play(() => {
    ((kim, _, _), admin) = (with_all_reserved(), signed_in("admin"))
    simulate(only: [], () => {
      statuses = tasks.map_index(2, i => match i {
        0 => kim.post_call(Server.stock.recount(50, Seen.of(1), 3, [3])).status()
        else => admin.post_call(Server.parts_room.fill(3)).status()
      })

      if statuses[0] == 200 {
        expect statuses[1] == 403 and counts(kim) == [(20, 2, 1), (50, 3, 3)]
      } else {
        expect statuses == [400, 200] and counts(kim) == [(20, 1, 1), (50, 3, 3)]
      }
    })
  })
}

test "a count and its cancellations are saved together, even if the server crashes" {
  play(() => {
    (kim, _, _) = with_all_reserved()
    _ = simulate(() => kim.post_call(Server.stock.recount(50, Seen.of(1), 2, [3, 2])))
    if waiting(kim) == [1, 4] {
      expect counts(kim) == [(20, 2, 1), (50, 2, 1)]
    } else {
      expect waiting(kim) == [1, 2, 3, 4] and counts(kim) == [(20, 2, 2), (50, 4, 4)]
    }
  })
}
