import calls { Seen }
import tasks
import test_tabs { BrowserTab, css }
import server/scenarios { TestClient, becomes_true, wait }
import ./bench
import ./helpers {
  counts, exactly, joined, save_count, signed_in, stocked, unlist, with_filled_order,
}
import ./main { play }
import ./page_helpers { cards, count_by_form, history_of }
import ./stock

with scenarios

test "a keeper fills the oldest order, which takes its rings off the shelf" with test_tabs {
  play(() => {
    (kim, ann) = (stocked([(25, 9), (100, 9)]), joined("Ann"))
    (room, bench) = (kim.open_tab("/"), ann.open_tab("/"))
    expect room.is_visible("No orders are waiting.") and room.count(css(".backlog")) == 0
    _ = (ann.send(exactly(150, "L-1")), ann.send(exactly(25, "L-2")))
    expect becomes_true(15s, () => room.texts(css(".ticket h3")) == ["L-1", "L-2"])
    expect room.texts(css(".backlog")) == ["2"] and room.has_text(css(".queue"), "Order 1 · Ann")

    room.double_click("Fill order 1")
    expect room.is_visible("Order 1 is filled, for Ann.")
    expect cards(room) == ["L-2 | Waiting | 25 | 25 µm, exact"]
      and room.has_text(css("#to-fill h2"), "To fill 1")
    expect counts(kim) == [(25, 7, 1), (100, 8, 0)]
    expect becomes_true(
      15s,
      () => cards(bench).last() == "L-1 | Filled | 100 25 25 | 150 µm, exact",
    )
    expect not bench.is_visible("Cancel order 1") and not bench.is_visible("Fill order 2")
    room.visit("/stock/100")
    expect history_of(room).first() == "Handed out for order 1 −1 8 left"
  })
}

test "a keeper who fills an order that has just been canceled is told so" with test_tabs {
  play(() => {
    (kim, ann) = (stocked([(50, 9)]), joined("Ann"))
    _ = ann.send(exactly(50))
    room = kim.open_tab("/")
    room.set_network(:late_request(2s))
    room.click("Fill order 1")
    ann.send(Server.bench.cancel(1, ""))
    expect becomes_true(5s, () => room.is_visible("This order is already canceled."))
    expect counts(kim) == [(50, 9, 0)]
  })
}

test "of two keepers who fill an order as its assembler cancels it, just one succeeds" {
  play(() => {
    (kim, admin, ann) = (stocked([(50, 9)]), signed_in("admin"), joined("Ann"))
    _ = ann.send(exactly(100))
    simulate(only: [], () => {
      statuses = tasks.map_index(3, i => match i {
        0 => kim.post_call(Server.parts_room.fill(1)).status()
        1 => admin.post_call(Server.parts_room.fill(1)).status()
        else => ann.post_call(Server.bench.cancel(1, "")).status()
      })

      expect statuses.sorted() == [200, 403, 403]
      expect counts(kim) == [(50, if statuses[2] == 200 { 9 } else { 7 }, 0)]
    })
  })
}

test "a long queue shows its oldest orders, and says how many more there are" with test_tabs {
  play(() => {
    (kim, ann) = (stocked([(50, 99)]), joined("Ann"))
    for _ in 0..32 { _ = ann.send(exactly(50)) }
    room = kim.open_tab("/")
    expect room.is_visible("Fill order 30") and not room.is_visible("Fill order 31")
    expect room.has_text(css("#to-fill h2"), "To fill 32")
      and room.is_visible("And 2 more after these.")
  })
}

test "the parts room begins with a link to each section, which has its whole count" with test_tabs {
  play(() => {
    (kim, ann) = (stocked([(10, 0), (20, 1), (50, 99)]), joined("Ann"))
    for _ in 0..33 { _ = ann.send(exactly(50)) }
    kim.send(Server.parts_room.fill(1))
    ann.send(Server.bench.send_back(1, Seen.of(1), :too_thin, ""))
    room = kim.open_tab("/")
    titles: List<Text> = ["To fill 32", "To check in 1", "Running out 2"]
    expect room.texts(css(".sections a")) == titles
    for title in titles {
      room.click(css(".sections a", text: title))
      (path, some(id)) = room.address().cut('#') else panic("the link has a fragment")
      expect path == "/parts-room" and room.texts(css("#{id} h2")) == [title]
    }
  })
}

test "a keeper who cancels an order can tell its assembler why" with test_tabs {
  play(() => {
    (kim, ann) = (stocked([(50, 9)]), joined("Ann"))
    _ = ann.send(exactly(50))
    room = kim.open_tab("/")
    room.click("Cancel order 1")
    room.type("Reason (optional)", "That batch is warped")
    room.click("Cancel the order")
    expect ann.open_tab("/").is_visible("Kim: “That batch is warped”")
  })
}

test "an assembler can't see the queue, or fill even their own order" {
  play(() => {
    (_, ann) = (stocked([(50, 9)]), joined("Ann"))
    _ = ann.send(exactly(50))
    expect ann.send(Server.parts_room.to_fill()) fails e and e.kind is :forbidden
    expect ann.send(Server.parts_room.backlog()) fails e and e.kind is :forbidden
    expect ann.send(Server.parts_room.fill(1)) fails e and e.kind is :forbidden
  })
}

// ## Returns

// This leaves seven rings of 25 µm and eight of 100 on the shelf.
fn with_150() -> (TestClient, TestClient) {
  with_filled_order(stocked([(25, 9), (100, 9)]), [100, 25, 25])
}

// How many steps order 1 has. Until a return is undone, that's 1 if it's filled and 2 if it's
// coming back.
fn seen_order(person: TestClient) -> Seen<Int> {
  Seen.of(person.send(Server.tickets.one(1)).steps.size)
}

test "a returned stack goes back on the shelf once it's checked in, but not what's scrapped"
    with test_tabs {
  play(() => {
    (kim, ann) = with_150()
    bench = ann.open_tab("/")
    bench.click("Return order 1")
    bench.click("Too thick")
    bench.type("Note (optional)", "Focus is short")
    bench.click("Return the stack")
    expect cards(bench) == ["L-1 | Coming back | 100 25 25 | 150 µm, exact"]
    expect counts(kim) == [(25, 7, 0), (100, 8, 0)]

    room = kim.open_tab("/")
    expect room.is_visible("Ann: Too thick. “Focus is short”")
      and room.texts(css(".backlog")) == ["1"]
    room.click("Check in order 1")
    room.click("Scrap ring 3, 25 µm")
    room.click("Check in the stack")
    expect counts(kim) == [(25, 8, 0), (100, 9, 0)]
      and room.is_visible("No stacks are coming back.")
    expect becomes_true(15s, () => bench.is_visible("Kim: Scrapped 25 µm."))
    room.visit("/stock/25")
    expect history_of(room).first() == "Returned from order 1 +1 8 left"
  })
}

test "a keeper can scrap no ring, or both rings of one thickness" with test_tabs {
  play(() => {
    (kim, ann) = with_150()
    ann.send(Server.bench.send_back(1, Seen.of(1), :damaged, ""))
    room = kim.open_tab("/")
    room.click("Check in order 1")
    scraps_both = each(true, false)
    if scraps_both {
      room.click("Scrap ring 2, 25 µm")
      room.click("Scrap ring 3, 25 µm")
    }

    room.click("Check in the stack")
    expect counts(kim) == [(25, if scraps_both { 7 } else { 9 }, 0), (100, 9, 0)]
  })
}

test "a return can be called off, and then can't be checked in" with test_tabs {
  play(() => {
    (kim, ann) = with_150()
    ann.send(Server.bench.send_back(1, Seen.of(1), :too_thin, ""))
    expect kim.send(Server.parts_room.fill(1)) fails e and e.message.contains("on its way back")
    ann.open_tab("/").click("Undo return order 1")
    expect kim.send(Server.parts_room.check_in(1, Seen.of(2), [])) fails e
      and e.message.contains("its assembler has the rings")
    expect counts(kim) == [(25, 7, 0), (100, 8, 0)]
  })
}

test "rings come back just once, and only those that went out" {
  play(() => {
    (kim, ann) = with_150()
    _ = ann.send(exactly(100))
    expect ann.send(Server.bench.send_back(2, Seen.of(1), :too_thin, "")) fails e
      and e.message == "This order hasn't been filled yet."
    ann.send(Server.bench.send_back(1, Seen.of(1), :too_thin, ""))
    expect kim.send(Server.parts_room.check_in(1, Seen.of(2), [100, 100])) fails e
      and e.message == "That stack has no such ring."
    kim.send(Server.parts_room.check_in(1, Seen.of(2), []))
    expect kim.send(Server.parts_room.check_in(1, Seen.of(2), [])) fails e
      and e.message.contains("already been checked in")
    expect ann.send(Server.bench.send_back(1, Seen.of(1), :too_thin, "")) fails e
      and e.kind is :forbidden
    expect counts(kim) == [(25, 9, 0), (100, 9, 1)]
  })
}

test "a check-in that would overflow a bin is refused whole, and works once there's room" {
  play(() => {
    (kim, ann) = with_150()
    ann.send(Server.bench.send_back(1, Seen.of(1), :not_needed, ""))
    save_count(kim, 25, 999_999)
    expect kim.send(Server.parts_room.check_in(1, Seen.of(2), [])) fails e
      and e.message.contains("can't hold over")
    expect counts(kim) == [(25, 999_999, 0), (100, 8, 0)]
    expect ann.send(Server.tickets.one(1)).status is :returning

    save_count(kim, 25, 999_998)
    kim.send(Server.parts_room.check_in(1, Seen.of(2), []))
    expect counts(kim) == [(25, 1_000_000, 0), (100, 9, 0)]
  })
}

test "an assembler can't return another's stack, or check in their own" {
  play(() => {
    ((_, ann), bo) = (with_150(), joined("Bo"))
    expect bo.send(Server.bench.send_back(1, Seen.of(1), :damaged, "")) fails e
      and e.kind is :not_found
    ann.send(Server.bench.send_back(1, Seen.of(1), :damaged, ""))
    expect bo.send(Server.bench.undo_return(1, Seen.of(2))) fails e and e.kind is :not_found
    expect ann.send(Server.parts_room.check_in(1, Seen.of(2), [])) fails e and e.kind is :forbidden
    expect ann.send(Server.tickets.one(1)).actions == [:undo_return]
  })
}

test "a return is either checked in or called off, if both come at once" {
  play(() => {
    (kim, ann) = with_150()
    ann.send(Server.bench.send_back(1, Seen.of(1), :too_thin, ""))
    simulate(only: [], () => {
      statuses = tasks.map_index(2, i => match i {
        0 => kim.post_call(Server.parts_room.check_in(1, Seen.of(2), [])).status()
        else => ann.post_call(Server.bench.undo_return(1, Seen.of(2))).status()
      })

      expect statuses.sorted() == [200, 403]
      is_checked_in = statuses[0] == 200
      expect counts(kim)
        == if is_checked_in { [(25, 9, 0), (100, 9, 0)] } else { [(25, 7, 0), (100, 8, 0)] }
    })
  })
}

test "a return can be called off ten times, and the stack can still be returned after that" {
  play(() => {
    (kim, ann) = with_150()
    for _ in 0..10 {
      ann.send(Server.bench.send_back(1, seen_order(ann), :too_thin, ""))
      ann.send(Server.bench.undo_return(1, seen_order(ann)))
    }

    ann.send(Server.bench.send_back(1, seen_order(ann), :too_thin, ""))
    for person in [copy ann, copy kim] {
      expect person.send(Server.bench.undo_return(1, seen_order(ann))) fails e
        and e.message.contains("ten times")
    }

    expect ann.send(Server.tickets.one(1)).actions.is_empty()
    kim.send(Server.parts_room.check_in(1, seen_order(kim), []))
    expect counts(kim) == [(25, 9, 0), (100, 9, 0)]
  })
}

// ## Thicknesses that were removed

// Ann's order 1 is a stack of 300 + 7 that's coming back, and Kim has four more of each.
fn with_returning_order() -> (TestClient, TestClient) {
  (kim, ann) = with_filled_order(stocked([(7, 5), (300, 5)]), [300, 7])
  ann.send(Server.bench.send_back(1, Seen.of(1), :not_needed, ""))
  (kim, ann)
}

test "a check-in doesn't put a removed thickness back into use" {
  play(() => {
    (kim, ann) = with_returning_order()
    unlist(kim, 300)
    _ = kim.post_call(Server.parts_room.check_in(1, Seen.of(2), []))
    expect ann.send(exactly(300)) fails e and e.message.contains("nothing was reserved")
    expect counts(kim) == [(7, 4, 0)]
  })
}

const unlisted_refusal =
  "300 µm isn't on the stock list. Scrap that ring, or list the thickness first."

// Whether the 300 and the 7 are ticked for scrap.
fn ticks(tab: BrowserTab) -> List<Bool> {
  [300, 7].map(ring => tab.is_checked(css("dialog input[value=\"{ring}\"]")))
}

test "a ring that isn't on the list is marked, starts ticked, and has to be scrapped"
    with test_tabs {
  play(() => {
    (kim, ann) = with_returning_order()
    unlist(kim, 300)
    expect ann.send(Server.tickets.one(1)).unlisted.is_empty()
    room = kim.open_tab("/")
    room.click("Check in order 1")
    expect room.texts(css("dialog label"))
      == ["Scrap ring 1, 300 µm not on the stock list", "Scrap ring 2, 7 µm"]
    expect ticks(room) == [true, false]

    room.click("Scrap ring 1, 300 µm not on the stock list")
    room.click("Check in the stack")
    expect room.is_visible(unlisted_refusal) and counts(kim) == [(7, 4, 0)]
    expect ann.send(Server.tickets.one(1)).status is :returning

    room.click("Not yet")
    room.click("Check in order 1")
    room.click("Check in the stack")
    expect counts(kim) == [(7, 5, 0)]
    expect ann.send(exactly(300)) fails e and e.message.contains("nothing was reserved")
  })
}

test "a thickness that's removed during a check-in can be listed again, and then takes its ring"
    with test_tabs {
  play(() => {
    (kim, _) = with_returning_order()
    room = kim.open_tab("/")
    room.click("Check in order 1")
    unlist(kim, 300)
    wait(5s)
    expect room.is_visible("not on the stock list") and ticks(room) == [false, false]
    room.click("Check in the stack")
    expect room.is_visible(unlisted_refusal) and counts(kim) == [(7, 4, 0)]

    kim.send(Server.stock.add(300, 0, 2))
    room.click("Check in the stack")
    expect counts(kim) == [(7, 5, 0), (300, 1, 0)] and kim.send(Server.stock.one(300)).warn_at == 2
  })
}

test "both rings of a removed thickness have to be scrapped" {
  play(() => {
    (kim, ann) = with_150()
    unlist(kim, 25)
    ann.send(Server.bench.send_back(1, Seen.of(1), :not_needed, ""))
    expect kim.send(Server.parts_room.check_in(1, Seen.of(2), [25])) fails e
      and e.message.starts_with("25 µm isn't on the stock list. Scrap")
    kim.send(Server.parts_room.check_in(1, Seen.of(2), [25, 25]))
    expect counts(kim) == [(100, 9, 0)]
  })
}

// ## Decisions that have gone stale

test "a keeper who has read one return doesn't check in a later one unawares" with test_tabs {
  play(() => {
    (kim, ann) = with_150()
    ann.send(Server.bench.send_back(1, seen_order(ann), :not_needed, "Never fitted"))
    room = kim.open_tab("/orders/1")
    room.click("Check in order 1")
    ann.send(Server.bench.undo_return(1, seen_order(ann)))
    ann.send(Server.bench.send_back(1, seen_order(ann), :damaged, "I bent all three"))
    wait(5s)
    room.click("Check in the stack")
    expect counts(kim) == [(25, 7, 0), (100, 8, 0)]

    // They've been told, and can now decide again.
    expect room.has_text(css("dialog"), "Ann: Damaged. “I bent all three”")
    room.click("Scrap ring 1, 100 µm")
    room.click("Check in the stack")
    expect counts(kim) == [(25, 9, 0), (100, 8, 0)]
  })
}

// Each decision whose record can change and then change back.
type Decision = send_back | undo_return | check_in | recount | remove

fn press(tab: BrowserTab, decision: Decision) {
  match decision {
    :send_back => {
      tab.click("Return order 1")
      tab.click("Too thick")
      tab.click("Return the stack")
    }
    :undo_return => tab.click("Undo return order 1")
    :check_in => {
      tab.click("Check in order 1")
      tab.click("Check in the stack")
    }
    :recount => count_by_form(tab, 5)
    :remove => {
      tab.click("Remove from the list")
      tab.click("Remove")
    }
  }
}

// Leaves order 1 with the same status, and the bin of 25 µm with the same count.
fn change_and_change_back(keeper: TestClient) {
  if keeper.send(Server.tickets.one(1)).status is :filled {
    keeper.send(Server.bench.send_back(1, seen_order(keeper), :damaged, ""))
    keeper.send(Server.bench.undo_return(1, seen_order(keeper)))
  } else {
    keeper.send(Server.bench.undo_return(1, seen_order(keeper)))
    keeper.send(Server.bench.send_back(1, seen_order(keeper), :damaged, ""))
  }

  save_count(keeper, 25, 5)
  keeper.send(Server.stock.receive(25, 2))
}

test "a late decision is saved only if nothing has happened since it was made" with test_tabs {
  play(() => {
    ((kim, ann), admin) = (with_150(), signed_in("admin"))
    (decision, is_overtaken) = (each(Decision.all), each(true, false))
    if decision is :undo_return | :check_in {
      ann.send(Server.bench.send_back(1, Seen.of(1), :not_needed, ""))
    }

    tab = kim.open_tab(if decision is :recount | :remove { "/stock/25" } else { "/orders/1" })
    tab.set_network(:late_request(1s))
    press(tab, decision)
    if is_overtaken { change_and_change_back(admin) }

    before = (counts(admin), admin.send(Server.tickets.one(1)))
    wait(10s)
    expect ((counts(admin), admin.send(Server.tickets.one(1))) == before) == is_overtaken
  })
}

test "people who watch an order move don't have to press twice for its next step" with test_tabs {
  play(() => {
    (kim, ann) = (stocked([(50, 9)]), joined("Ann"))
    _ = ann.send(exactly(50))
    (room, bench) = (kim.open_tab(each("/parts-room", "/orders/1")), ann.open_tab("/"))
    room.click("Fill order 1")
    wait(5s)
    press(bench, :send_back)
    wait(5s)
    expect ann.send(Server.tickets.one(1)).status is :returning
    decision = each(Decision.check_in, Decision.undo_return)
    press(room, decision)
    expect ann.send(Server.tickets.one(1)).status
      == if decision is :check_in { :returned } else { :filled }
    expect counts(kim) == [(50, if decision is :check_in { 9 } else { 8 }, 0)]
  })
}
