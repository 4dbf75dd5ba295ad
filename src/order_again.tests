// What Order again puts in the order form.
import calls { Seen }
import test_tabs { css }
import server/scenarios { wait }
import ./bench
import ./helpers {
  exactly, joined, newest_stack, nine_of_each, stocked, with_a_2_canceled, with_filled_order,
}
import ./main { play }
import ./orders { NewLens }
import ./page_helpers {
  Return, TypedSpacing, TypedTolerance, allow_if_offered, cards, fields_of, fill_in, reserve,
  return_by,
}
import ./parts_room
import ./reworks

with scenarios, test_tabs

test "a stack that didn't suit is ordered again from its own numbers" {
  play(() => {
    (kim, ann) = (stocked([(25, 9), (100, 9)]), joined("Ann"))
    kim.send(Server.parts_room.fill(ann.send(Server.bench.order("A&B #7", 151, 2)).number))
    ann.send(Server.bench.send_back(1, Seen.of(1), :too_thick, ""))
    tab = ann.open_tab("/")
    tab.click("Order again for A&B #7")
    expect fields_of(tab) == ["A&B #7", "151", "2"]
    tab.type("Spacing", "125")
    tab.click("Reserve the stack")
    expect cards(tab).first() == "A&B #7 | Waiting | 100 25 | 125 µm, exact"
    expect fields_of(tab) == ["", "", "2"]
  })
}

test "a card offers Order again once its stack is gone, and an order's page at any stage" {
  play(() => {
    (kim, ann) = with_filled_order(nine_of_each(), [100])
    for _ in 2..=6 { _ = ann.send(exactly(50)) }
    for number in [3, 4, 5] { kim.send(Server.parts_room.fill(number)) }
    for number in [3, 4] {
      ann.send(Server.bench.send_back(number, Seen.of(1), :too_thin, ""))
    }

    kim.send(Server.parts_room.check_in(4, Seen.of(2), []))
    kim.send(Server.bench.cancel(6, ""))
    _ = ann.send(Server.reworks.order(5, Seen.of(1), 60, 0, []))
    kim.send(Server.parts_room.swap(7, []))
    _ = ann.send(Server.reworks.order(1, Seen.of(1), 110, 0, []))
    kim.send(Server.bench.cancel(8, ""))

    // Orders 2 to 7 are waiting, coming back, returned, reworked, canceled and filled, and 8 is a
    // canceled rework.
    (bench, room) = (ann.open_tab("/bench"), kim.open_tab("/parts-room"))
    expect bench.count(css(".ticket")) == 7 and room.count(css(".ticket")) == 2
    for number in 2..=8 {
      expect bench.is_visible(order_again_on(number)) == (number is 3 | 4 | 6)
      expect not room.is_visible(order_again_on(number))
    }

    for tab in [bench, room] {
      for number in 2..=8 {
        tab.visit("/orders/{number}")
        expect tab.is_visible("Order again for L-1") == (number != 8)
      }
    }
  })
}

fn order_again_on(card: Int) -> Text {
  css(".ticket:has(h3 a[href='/orders/{card}']) a", text: "Order again")
}

test "every press of Order again fills in its order" {
  play(() => {
    (_, ann) = (nine_of_each(), joined("Ann"))
    ann.send(Server.bench.cancel(ann.send(Server.bench.order("A-2", 100, 2)).number, ""))
    tab = ann.open_tab("/bench")
    tab.click("Order again for A-2")
    tab.type("Spacing", "300")
    tab.click("Order again for A-2")
    expect fields_of(tab) == ["A-2", "100", "2"]
    fill_in(tab, "", "", "")
    tab.click("Order again for A-2")
    expect fields_of(tab) == ["A-2", "100", "2"]
    tab.type("Spacing", "104")
    tab.click("Allow ± 4 µm")
    tab.click("Order again for A-2")
    expect fields_of(tab) == ["A-2", "100", "2"]
    reserve(tab)
    expect newest_stack(ann) == [100]

    fill_in(tab, "A-3", "50", "0")
    reserve(tab)
    return_by(tab, :back)
    expect fields_of(tab) == ["", "", "0"]
  })
}

test "each card's Order again fills in its own order, but not when it's pressed for a new tab" {
  play(() => {
    (_, ann) = (nine_of_each(), joined("Ann"))
    _ = (ann.send(Server.bench.order("A", 100, 2)), ann.send(exactly(350, "A")))
    for number in [1, 2] { ann.send(Server.bench.cancel(number, "")) }
    tab = ann.open_tab("/bench")
    tab.click(order_again_on(1))
    expect fields_of(tab) == ["A", "100", "2"]
    tab.type("Lens", "B")
    tab.click(order_again_on(2))
    expect fields_of(tab) == ["A", "350", "0"]

    tab.type("Spacing", "60")
    tab.key_down("ctrl")
    tab.click(order_again_on(2))
    tab.key_up("ctrl")
    expect fields_of(tab) == ["A", "60", "0"]
  })
}

test "Order again works twice for any lens's name" {
  play(() => {
    (_, ann) = (nine_of_each(), joined("Ann"))
    lens: NewLens = each("A&B #7", "1+1 %20 'é'", "鏡筒")
    ann.send(Server.bench.cancel(ann.send(exactly(100, lens)).number, ""))
    tab = ann.open_tab("/bench")
    tab.click("Order again for {lens}")
    tab.type("Spacing", "300")
    tab.click("Order again for {lens}")
    expect fields_of(tab) == [lens, "100", "0"]
  })
}

test "what's typed before Order again comes back by Back, and what's typed after it by a reload" {
  play(() => {
    tab = with_a_2_canceled().1.open_tab("/bench")
    fill_in(tab, "B", "50", "1")
    tab.click("Order again for A-2")
    if each(false, true) {
      tab.back()
      expect fields_of(tab) == ["B", "50", "1"]
    } else {
      tab.type("Spacing", "300")
      tab.reload()
      expect fields_of(tab) == ["A-2", "300", "2"]
    }
  })
}

test "what's typed after a second press of Order again comes back by Back" {
  play(() => {
    tab = with_a_2_canceled().1.open_tab("/bench")
    for _ in 1..=2 {
      tab.click("Order again for A-2")
      tab.type("Spacing", "300")
    }

    return_by(tab, :back)
    expect fields_of(tab) == ["A-2", "300", "2"]
  })
}

test "an order that's still on its way doesn't empty what Order again has filled in since" {
  play(() => {
    (kim, ann) = with_a_2_canceled()
    kim.send(Server.bench.cancel(ann.send(exactly(200, "B")).number, ""))
    tab = ann.open_tab("/bench")
    tab.click("Order again for {each("A-2", "B")}")
    tab.set_network(:late_reply(3s))
    reserve(tab)
    if each(false, true) { tab.click(css("h3 a[href='/orders/1']")) }
    tab.click("Order again for A-2")
    wait(10s)
    expect fields_of(tab) == ["A-2", "100", "2"] and ann.send(Server.bench.recent()).size == 3
  })
}

type Detour =
  | order_again
  | order_the_other_again
  | type_lens
  | type_spacing(TypedSpacing)
  | type_tolerance(TypedTolerance)
  | type_nonsense
  | empty_all
  | allow
  | reserve
  | reserve_slowly
  | come_back(Return)

type Detours = List<Detour> where it.size <= 6

test "whatever came before, Order again fills in its order, whose tolerance counts as typed" (
  detours: Detours,
  is_from_its_page: Bool,
) {
  set_time_limit(2m)
  play(() => {
    (kim, ann) = with_a_2_canceled()
    kim.send(Server.bench.cancel(ann.send(exactly(200, "B")).number, ""))
    tab = ann.open_tab("/bench")
    tab.click("Order again for A-2")
    for detour in detours {
      match detour {
        :order_again => tab.click("Order again for A-2")
        :order_the_other_again => tab.click("Order again for B")
        :type_lens => tab.type("Lens", "C")
        :type_spacing(microns) => tab.type("Spacing", "{microns}")
        :type_tolerance(microns) => tab.type("Tolerance", "{microns}")
        :type_nonsense => fill_in(tab, "-", "x", "y")
        :empty_all => fill_in(tab, "", "", "")
        :allow => _ = allow_if_offered(tab)
        :reserve => reserve(tab)
        :reserve_slowly => {
          tab.set_network(:late_reply(3s), optional: true)
          reserve(tab)
        }
        :come_back(way) => return_by(tab, way)
      }
    }

    if is_from_its_page { tab.click(css("h3 a[href='/orders/1']")) }
    tab.click("Order again for A-2")
    wait(10s)
    expect fields_of(tab) == ["A-2", "100", "2"]
    tab.type("Spacing", "300")
    expect tab.value("Tolerance") == "2"
  })
}
