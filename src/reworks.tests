import calls { ExportCall }
import tasks
import test_tabs { BrowserTab, css }
import server/scenarios { TestClient, wait }
import ./bins { Cause }
import ./helpers {
  counts, exactly, joined, nine_of_each, save_count, seen_bin, stocked, unlist, with_filled_order,
}
import ./main { play }
import ./orders { Status }
import ./page_helpers { cards, steps_of, target_fields_of }
import ./parts_room
import ./stock

with scenarios

fn with_370() -> (TestClient, TestClient) {
  with_filled_order(stocked([(10, 5), (20, 5), (50, 5), (100, 5), (300, 5)]), [300, 50, 20])
}

// What that leaves of each thickness.
const first_counts: List<(Int, Int, Int)> = [
  (10, 5, 0), (20, 4, 0), (50, 4, 0), (100, 5, 0), (300, 4, 0),
]

// This is for an order that has taken one step.
fn rework_to(
  spacing: Spacing,
  tolerance: Tolerance = 0,
  damaged: [Thickness] = [],
  number: Int = 1,
) -> ExportCall<Ticket> {
  Server.reworks.order(number, Seen.of(1), spacing, tolerance, damaged)
}

fn preview_of(spacing: Spacing, number: Int = 1) -> ExportCall<Preview> {
  Server.reworks.preview(number, Target { spacing, tolerance: 0 }, [])
}

fn returning(number: Int, steps: Int = 1) -> ExportCall<()> {
  Server.bench.send_back(number, Seen.of(steps), :too_thick, "")
}

// The rings to keep, to hand back and to collect.
fn groups(ticket: Ticket) -> List<List<Thickness>> {
  exchange = ticket.rework?.exchange else panic("it's a rework")
  [exchange.keep, exchange.hand_back(), exchange.collect]
}

// ## Asking

test "a rework is a new order that reserves just the rings to collect" {
  play(() => {
    (kim, ann) = with_370()
    expect ann.send(preview_of(360)) == :fits([300, 50, 10]) and counts(kim) == first_counts
    rework = ann.send(rework_to(360))
    expect (rework.number, rework.lens, rework.status) == (2, "L-1", :waiting)
    expect rework.rings == [300, 50, 10] and groups(rework) == [[300, 50], [20], [10]]
    expect counts(kim) == [(10, 5, 1), (20, 4, 0), (50, 4, 0), (100, 5, 0), (300, 4, 0)]
    expect kim.send(Server.parts_room.to_fill()).oldest.map(ticket => ticket.number) == [2]
    expect [10, 50].map(ring => kim.send(Server.parts_room.holding(ring)).size) == [1, 0]

    original = ann.send(Server.tickets.one(1))
    expect rework.rework?.original == 1 and original.reworked_as == 2 and original.status is :filled
    expect original.actions.is_empty() and original.to_rework is none
    expect ann.send(rework_to(350)) fails e and e.message.contains("has a rework waiting")
    for person in [copy ann, copy kim] {
      expect person.send(returning(1)) fails e and e.message.contains("has a rework waiting")
    }

    expect kim.send(Server.parts_room.fill(2)) fails e and e.message.contains("has to be swapped")
  })
}

test "a rework has the fewest rings and then the closest, even if it collects none" {
  play(() => {
    (kim, ann) = with_370()
    match each(400, 350, 364) {
      400 => expect groups(ann.send(rework_to(400))) == [[300], [50, 20], [100]]
      350 => {
        expect groups(ann.send(rework_to(350))) == [[300, 50], [20], []]
        expect counts(kim) == first_counts
      }
      else => expect ann.send(rework_to(364, 6)).rings == [300, 50, 10]
    }

    expect kim.send(Server.parts_room.to_fill()).size == 1
  })
}

test "a rework that would swap nothing is refused, unless a ring is damaged" {
  play(() => {
    (kim, ann) = with_370()
    for call in [rework_to(370), rework_to(365, 5)] {
      expect ann.send(call) fails e and e.message.contains("nothing to swap")
    }

    for call in [rework_to(370, damaged: [10]), rework_to(370, damaged: [50, 50])] {
      expect ann.send(call) fails e and e.message == "That stack has no such ring."
    }

    expect counts(kim) == first_counts
    expect groups(ann.send(rework_to(370, damaged: [50]))) == [[300, 20], [50], [50]]
  })
}

test "a rework keeps as many rings as it can, and then spares the scarcest bin" {
  play(() => {
    (kim, ann) = with_370()
    thickness = each(30, 40)
    kim.send(Server.stock.add(thickness, 9, 2))
    expected: List<Thickness> = if thickness == 30 { [300, 50, 10] } else { [300, 40, 20] }
    expect ann.send(preview_of(360)) == :fits(expected)
    expect ann.send(rework_to(360)).rings == expected
  })
}

test "a rework can keep a ring that has run out, which nobody else is offered" {
  play(() => {
    (kim, ann) = with_370()
    save_count(kim, 300, 0)
    expect ann.send(exactly(360)) fails e and e.message.contains("nothing was reserved")
    expect ann.send(rework_to(360)).rings == [300, 50, 10]
    expect joined("Bo").send(exactly(360)) fails e and e.message.contains("nothing was reserved")
  })
}

test "a rework can't keep a ring that isn't listed, and offers the nearest without it" {
  play(() => {
    (kim, ann) = with_370()
    unlist(kim, 300)
    expect ann.send(rework_to(360)) fails e and e.message.contains("nothing was reserved")
    expect ann.send(preview_of(360))
      == :nearest(Target { spacing: 360, tolerance: 10 }, [100, 100, 100, 50])
    expect groups(ann.send(rework_to(360, 10))) == [[50], [300, 20], [100, 100, 100]]
  })
}

test "only a filled order that hasn't moved since it was seen can be reworked" {
  play(() => {
    (_, ann) = with_370()
    _ = ann.send(exactly(50))
    expect ann.send(rework_to(60, number: 2)) fails e and e.message.contains("hasn't been filled")
    ann.send(returning(1))
    expect ann.send(rework_to(360)) fails e and e.message.contains("on its way back")
    ann.send(Server.bench.undo_return(1, Seen.of(2)))
    expect ann.send(rework_to(360)) fails e and e.code == "changed_elsewhere"
    expect ann.send(Server.reworks.order(1, Seen.of(3), 360, 0, [])).number == 3
  })
}

test "only its own assembler can rework an order, and another can't tell that it exists" {
  play(() => {
    ((kim, _), bo) = (with_370(), joined("Bo"))
    expect kim.send(Server.tickets.one(1)).to_rework is none
    expect kim.send(rework_to(360)) fails e and e.kind is :forbidden
    expect kim.send(preview_of(360)) fails e and e.kind is :forbidden
    for number in [1, 99] {
      expect bo.send(rework_to(360, number: number)) fails e
        and (e.kind, e.message) == (:not_found, "You have no order with that number.")
      expect bo.send(preview_of(360, number)) fails e
        and (e.kind, e.message) == (:not_found, "You have no order with that number.")
    }
  })
}

// ## Waiting

test "a canceled rework leaves the old order as it was, with all ten of its undos" {
  play(() => {
    (kim, ann) = with_370()
    original = ann.send(Server.tickets.one(1))
    _ = ann.send(rework_to(360))
    if each(true, false) {
      ann.send(Server.bench.cancel(2, ""))
      expect counts(kim) == first_counts
    } else {
      expect kim.send(Server.stock.shortage(50, 0)).numbers.is_empty()
      save_count(kim, 50, 0)
      expect kim.send(Server.stock.shortage(10, 0)).numbers == [2]
      save_count(kim, 10, 0, confirmed: [2])
    }

    canceled = ann.send(Server.tickets.one(2))
    expect canceled.status is :canceled and canceled.to_rework == 1
    expect ann.send(Server.tickets.one(1)) == original
    for undone in 0..10 {
      ann.send(returning(1, 2 * undone + 1))
      expect ann.send(Server.tickets.one(2)).to_rework is none
      ann.send(Server.bench.undo_return(1, Seen.of(2 * undone + 2)))
    }
  })
}

// ## Swapping

fn swap(number: Int, scrapped: [Thickness] = []) -> ExportCall<()> {
  Server.parts_room.swap(number, scrapped)
}

fn on_shelf(kim: TestClient) -> List<Int> { counts(kim).map(bin => bin.1) }

fn statuses_of(kim: TestClient, last: Int) -> List<Status> {
  List.filled_by(last, i => kim.send(Server.tickets.one(i + 1)).status)
}

// The newest comes first.
fn causes(kim: TestClient, thickness: Thickness) -> List<Cause> {
  kim.send(Server.stock.history(thickness, none)).lines.map(line => line.cause)
}

test "a swap moves just the rings that differ, and the whole new stack can be returned" {
  play(() => {
    (kim, ann) = with_370()
    _ = ann.send(rework_to(360))
    expect ann.send(swap(2)) fails e and e.kind is :forbidden
    kim.send(swap(2))
    expect statuses_of(kim, 2) == [:reworked, :filled]
    expect counts(kim) == [(10, 4, 0), (20, 5, 0), (50, 4, 0), (100, 5, 0), (300, 4, 0)]
    expect causes(kim, 10) == [:filled(2), :listed]
    expect causes(kim, 20) == [:returned(1), :filled(1), :listed]
    expect causes(kim, 50) == [:filled(1), :listed] and causes(kim, 300) == [:filled(1), :listed]
    expect kim.send(Server.stock.list()).map(line => line.used) == [1, 1, 1, 0, 1]
    expect ann.send(Server.tickets.one(1)).reworked_as == 2
    expect kim.send(swap(2)) fails e and e.message.contains("has been filled")

    ann.send(returning(2))
    kim.send(Server.parts_room.check_in(2, Seen.of(2), []))
    expect on_shelf(kim) == [5, 5, 5, 5, 5]
  })
}

test "an ordinary order can't be swapped, and a kept ring can't be scrapped at a swap" {
  play(() => {
    (kim, ann) = with_370()
    _ = (ann.send(rework_to(360)), ann.send(exactly(50)))
    expect kim.send(swap(3)) fails e and e.message == "Only a rework can be swapped."
    for scrapped in [swap(2, [300]), swap(2, [10]), swap(2, [20, 20])] {
      expect kim.send(scrapped) fails e and e.message == "That stack has no such ring."
    }
  })
}

test "a lens can be reworked again, and each kept ring comes back once" {
  play(() => {
    (kim, ann) = with_370()
    kim.send(swap(ann.send(rework_to(360)).number))
    expect groups(ann.send(rework_to(460, number: 2))) == [[300, 50, 10], [], [100]]
    kim.send(swap(3))
    for number in [1, 2] {
      expect ann.send(returning(number, 2)) fails e and e.message.contains("has been reworked")
      expect ann.send(Server.reworks.order(number, Seen.of(2), 350, 0, [])) fails e
        and e.message.contains("has been reworked")
    }

    ann.send(returning(3))
    kim.send(Server.parts_room.check_in(3, Seen.of(2), [300]))
    expect on_shelf(kim) == [5, 5, 5, 5, 4]
  })
}

test "a canceled rework can be asked for again, and removing what it keeps doesn't stop it" {
  play(() => {
    (kim, ann) = with_370()
    _ = ann.send(rework_to(360))
    save_count(kim, 50, 0)
    save_count(kim, 10, 0, confirmed: [2])
    expect groups(ann.send(rework_to(360))) == [[300, 20], [50], [20, 20]]
    unlist(kim, 300)
    expect kim.send(Server.stock.remove(20, seen_bin(kim, 20))) fails e
      and e.message.contains("hold 2")
    kim.send(swap(3))
    expect counts(kim) == [(10, 0, 0), (20, 2, 0), (50, 1, 0), (100, 5, 0)]
  })
}

test "a swap that would overflow a bin is refused whole" {
  play(() => {
    (kim, ann) = with_370()
    _ = ann.send(rework_to(400))
    save_count(kim, 20, 1_000_000)
    earlier = counts(kim)
    expect kim.send(swap(2)) fails e and e.message.contains("can't hold over")
    expect counts(kim) == earlier and statuses_of(kim, 2) == [:filled, :waiting]
    kim.send(swap(2, [20]))
    expect on_shelf(kim) == [5, 1_000_000, 5, 4, 4]
  })
}

test "a swap is saved whole or not at all, even if the server crashes or its disk fails" {
  play(() => {
    (kim, ann) = with_370()
    _ = ann.send(rework_to(360))
    _ = simulate(() => kim.post_call(swap(2)))
    expect match statuses_of(kim, 2) {
      [:reworked, :filled] => counts(kim)[..2] == [(10, 4, 0), (20, 5, 0)]
      [:filled, :waiting] => counts(kim)[..2] == [(10, 5, 1), (20, 4, 0)]
      else => false
    }
  })
}

// Each group's title and rings.
fn groups_in(tab: BrowserTab, within: Str) -> List<Text> {
  tab.texts(css("{within} .exchange :is(dt, dd)")).chunks(2).map(group => group.join(": "))
}

test "the swap's dialog shows what changes hands, and a damaged ring can't be shelved"
    with test_tabs {
  play(() => {
    (kim, ann) = with_370()
    _ = ann.send(rework_to(370, damaged: [50]))
    room = kim.open_tab("/")
    expect not room.is_visible("Fill order 2")
    room.click("Swap order 2")
    expect groups_in(room, "dialog") == ["Hand out: 50", "Take back: 50"]
    box = "Scrap ring 1, 50 µm damaged"
    expect room.is_checked(box) and room.is_disabled(box)
    room.click("Swap the rings")
    expect room.is_visible("Order 2 is swapped, for Ann.") and on_shelf(kim) == [5, 4, 3, 5, 4]
    room.visit("/orders/1")
    expect steps_of(room)
      == ["Ordered by Ann", "Filled by Kim", "Reworked by Kim", "Scrapped 50 µm."]
    room.visit("/orders/2")
    expect steps_of(room) == ["Ordered by Ann", "Swapped by Kim"]
  })
}

test "a swap scraps a damaged ring and a ticked one, and keeps the like of each" with test_tabs {
  play(() => {
    (kim, ann) = with_filled_order(nine_of_each(), [300, 300, 20, 20])
    tab = ann.open_tab("/orders/1/rework")
    tab.click("Ring 2, 300 µm")
    tab.type("Spacing", "620")
    tab.click("Ask for the swap")
    expect groups_in(tab, "main") == ["Keep: 300 20", "Hand back: 300 20", "Collect: 300"]

    room = kim.open_tab("/")
    room.click("Swap order 2")
    room.click("Scrap ring 1, 20 µm")
    room.click("Swap the rings")
    expect counts(kim) == [(10, 9, 0), (20, 7, 0), (50, 9, 0), (100, 9, 0), (300, 6, 0)]
    room.visit("/orders/1")
    expect steps_of(room).last() == "Scrapped 300 + 20 µm."
  })
}

test "a ring that isn't on the list is marked and ticked, and the swap is refused without that"
    with test_tabs {
  play(() => {
    (kim, ann) = with_370()
    unlist(kim, 300)
    _ = ann.send(rework_to(360, 10))
    (room, earlier) = (kim.open_tab("/"), counts(kim))
    room.click("Swap order 2")
    expect groups_in(room, "dialog") == ["Hand out: 100 100 100", "Take back: 300 20"]
    box = "Scrap ring 1, 300 µm not on the stock list"
    expect room.is_checked(box) and not room.is_checked("Scrap ring 2, 20 µm")
    room.click(box)
    room.click("Swap the rings")
    expect room.has_text(css("dialog"), "300 µm isn't on the stock list.")
    expect counts(kim) == earlier and statuses_of(kim, 2) == [:filled, :waiting]

    room.click(box)
    room.click("Swap the rings")
    expect counts(kim) == [(10, 5, 0), (20, 5, 0), (50, 4, 0), (100, 2, 0)]
  })
}

test "a rework that only hands back, or only collects, can be swapped" with test_tabs {
  play(() => {
    (kim, ann) = with_370()
    is_thinner = each(true, false)
    _ = ann.send(rework_to(if is_thinner { 350 } else { 380 }))
    room = kim.open_tab("/")
    room.click("Swap order 2")
    expect groups_in(room, "dialog")
      == if is_thinner {
        ["Hand out: nothing", "Take back: 20"]
      } else {
        ["Hand out: 10", "Take back: nothing"]
      }

    room.click("Swap the rings")
    expect on_shelf(kim) == if is_thinner { [5, 5, 4, 5, 4] } else { [4, 4, 4, 5, 4] }
  })
}

// ## Through the page

test "an assembler reworks a filled order from the bench, and both orders link to each other"
    with test_tabs {
  play(() => {
    (kim, ann) = with_370()
    expect not kim.open_tab("/orders/1").is_visible("Rework order 1")
    tab = ann.open_tab("/")
    tab.click("Rework order 1")
    expect target_fields_of(tab) == ["370", "0"]
    expect tab.is_visible("That's the stack that you have, so there's nothing to swap.")
    tab.click("Ask for the swap")
    expect tab.is_visible("The best stack is the one that you have, so there's nothing to swap.")

    tab.type("Spacing", "360")
    shown: List<Text> = ["Keep: 300 50", "Hand back: 20", "Collect: 10"]
    expect groups_in(tab, ".preview") == shown and counts(kim) == first_counts
    tab.click("Ask for the swap")
    expect tab.address() == "/orders/2" and groups_in(tab, "main") == shown
    expect tab.texts(css(".toast")).size == 1 and groups_in(kim.open_tab("/"), "#to-fill") == shown

    tab.click("Rework of order 1")
    expect tab.address() == "/orders/1"
    expect not tab.is_visible("Rework order 1") and not tab.is_visible("Return order 1")
    tab.click("Being reworked as order 2")
    expect tab.address() == "/orders/2"

    kim.send(swap(2))
    tab.visit("/bench")
    expect cards(tab)
      == ["L-1 | Filled | 300 50 10 | 360 µm, exact", "L-1 | Reworked | 300 50 20 | 370 µm, exact"]
    expect tab.is_visible("Reworked as order 2") and tab.is_visible("Rework of order 1")
    expect tab.texts(css(".ticket :is(button, .button)")) == ["Rework", "Return"]
  })
}

test "the preview follows the ticks, and offers the nearest if nothing fits" with test_tabs {
  play(() => {
    (kim, ann) = with_370()
    save_count(kim, 300, 0)
    tab = ann.open_tab("/orders/1/rework")
    tab.click("Ring 2, 50 µm")
    expect groups_in(tab, ".preview") == ["Keep: 300 20", "Hand back: 50", "Collect: 50"]
    tab.click("Ring 2, 50 µm")
    tab.click("Ring 1, 300 µm")
    expect tab.is_visible("The nearest is 350 µm, which is 20 µm under.")
    tab.click("Ask for the swap")
    expect tab.has_text(css("form"), "nothing was reserved")
    tab.click("Allow ± 20 µm")
    tab.click("Ask for the swap")
    expect groups_in(tab, "main") == ["Keep: 50", "Hand back: 300 20", "Collect: 100 100 100"]
    expect tab.is_visible("Damaged, to be scrapped: 300 µm.")
  })
}

test "a canceled rework offers Rework while that's allowed, and never Order again" with test_tabs {
  play(() => {
    (kim, ann) = with_370()
    _ = ann.send(rework_to(361, 1, damaged: [50]))
    tab = ann.open_tab("/orders/2")
    tab.click("Cancel order 2")
    expect tab.has_text(css("dialog"), "Order 1 will stay as it is.")
    tab.click("Cancel the order")
    expect not tab.is_visible("Order again for L-1")
    expect not kim.open_tab("/orders/2").is_visible("Rework order 1")
    tab.click("Rework order 1")
    expect target_fields_of(tab) == ["361", "1"]
    expect groups_in(tab, ".preview") == ["Keep: 300", "Hand back: 50 20", "Collect: 50 10"]
    tab.click("Ask for the swap")
    tab.visit("/bench")
    expect tab.texts(css(".ticket :is(button, .button)")) == ["Cancel"]

    // What was damaged in the old stack isn't ticked in the new one.
    kim.send(swap(3))
    tab.visit("/orders/3/rework")
    expect not tab.is_checked("Ring 2, 50 µm")
  })
}

test "a canceled rework's damaged tick isn't carried to the old order" with test_tabs {
  play(() => {
    (kim, ann) = with_370()
    _ = ann.send(rework_to(360, damaged: [50]))
    ann.send(Server.bench.cancel(2, ""))
    expect not ann.open_tab("/orders/1/rework").is_checked("Ring 2, 50 µm")
    ann.send(returning(1))
    room = kim.open_tab("/")
    room.click("Check in order 1")
    expect not room.is_checked("Scrap ring 2, 50 µm")
    room.click("Check in the stack")
    expect on_shelf(kim) == [5, 5, 5, 5, 5]
  })
}

test "a rework form closes if its stack is returned or reworked meanwhile" with test_tabs {
  play(() => {
    (kim, ann) = with_370()
    tab = ann.open_tab("/orders/1/rework")
    tab.type("Spacing", "360")
    is_returned = each(true, false)
    if is_returned { kim.send(returning(1)) } else { _ = ann.send(rework_to(400)) }
    wait(5s)
    expect tab.texts(css(".empty, .toast, form"))
      == [if is_returned { "You can't rework this order now." } else { "Its rework is order 2." }]
  })
}

test "a rework is placed once and its page opens, whatever the network does" with test_tabs {
  play(() => {
    (kim, ann) = with_370()
    tab = ann.open_tab("/orders/1/rework")
    tab.type("Spacing", "360")
    tab.set_network(each(:lost_request(1), :lost_reply(1), :repeat(5s)))
    tab.click("Ask for the swap")
    wait(45s)
    expect counts(kim)[0] == (10, 5, 1) and tab.address() == "/orders/2"
  })
}

// ## At the same time

test "of a swap and a cancel at once, just one is saved" {
  play(() => {
    (kim, ann) = with_370()
    _ = ann.send(rework_to(360))
    simulate(only: [], () => {
      statuses = tasks.map_index(2, i => match i {
        0 => kim.post_call(swap(2)).status()
        else => ann.post_call(Server.bench.cancel(2, "")).status()
      })

      expect statuses.sorted() == [200, 403]
      expect if statuses[0] == 200 {
        statuses_of(kim, 2) == [:reworked, :filled] and on_shelf(kim) == [4, 5, 4, 5, 4]
      } else {
        statuses_of(kim, 2) == [:filled, :canceled] and counts(kim) == first_counts
      }
    })
  })
}

test "the last ring goes to a rework or to an order, and not to both" {
  play(() => {
    ((kim, ann), bo) = (with_370(), joined("Bo"))
    save_count(kim, 10, 1)
    simulate(only: [], () => {
      statuses = tasks.map_index(2, i => match i {
        0 => ann.post_call(rework_to(360)).status()
        else => bo.post_call(exactly(10)).status()
      })

      rings = ann.send(Server.bench.recent())[0].rings
      expect if rings == [300, 50, 10] {
        statuses == [200, 400]
      } else {
        rings == [300, 20, 20, 20] and statuses == [200, 200]
      }

      expect counts(kim)[0] == (10, 1, 1)
    })
  })
}

test "of two reworks at once, or a rework and a return, just one is saved" {
  play(() => {
    (kim, ann) = with_370()
    is_return = each(true, false)
    simulate(only: [], () => {
      statuses = tasks.map_index(2, i => match i {
        0 => ann.post_call(rework_to(360)).status()
        _ if is_return => ann.post_call(returning(1)).status()
        else => ann.post_call(rework_to(400)).status()
      })

      expect statuses.sorted() == [200, 403] and kim.send(Server.parts_room.backlog()) == 1
      expect counts(kim)[0].2 == if statuses[0] == 200 { 1 } else { 0 }
    })
  })
}
