import calls { Seen }
import tasks
import test_tabs { BoundingBox, BrowserTab, css }
import server/backend { fake_user }
import server/scenarios { TestClient, anonymous, becomes_true, checkpoint, wait }
import ./bench
import ./helpers {
  counts, exactly, joined, mailed_code, nine_of_each, noticed, signed_in, stocked,
  with_filled_order,
}
import ./main { play }
import ./page_helpers { cards }
import ./parts_room
import ./people
import ./reset
import ./reworks
import ./state { with_orders }

with scenarios

fn with_4471() -> (TestClient, TestClient) {
  with_filled_order(nine_of_each(), [300, 50, 20], "L-4471")
}

test "names match whole, apart from spaces at either end and the case of A to Z" {
  play(() => {
    (kim, ann) = with_4471()
    _ = ann.send(exactly(100, " Zoom É\u{a0}"))
    same: [NewLens] = ["zoom É", "ZOOM É", "  Zoom É ", "\u{3000}Zoom É"]
    others: [NewLens] = ["Zoom é", "Zoom E", "Zoom", "oom É", "Zoom  É", "ZoomÉ", "Zoom É2"]
    for person in [copy ann, copy kim] {
      for lens in same { expect noticed(person, lens) == ([2], 0) }
      for lens in others { expect noticed(person, lens) == ([], 0) }
    }

    expect ann.send(Server.tickets.one(2)).lens == " Zoom É\u{a0}"
  })
}

test "an assembler's notice lists and counts only their own orders, and a keeper's everyone's" {
  play(() => {
    ((kim, ann), bo) = (with_4471(), joined("Bo"))
    expect noticed(bo, "L-4471") == ([], 0)
    for _ in 2..=5 { _ = bo.send(exactly(100, "L-4471")) }
    expect noticed(ann, "L-4471") == ([1], 0)
    expect noticed(bo, "L-4471") == ([5, 4, 3], 1)
    expect noticed(kim, "L-4471") == ([5, 4, 3], 2)
    expect anonymous().send(Server.lens_notice.stacks("L-4471")) fails e and e.kind is :signed_out
  })
}

test "a notice that's asked for during a swap shows both orders as before it, or as after" {
  play(() => {
    (kim, ann) = with_4471()
    _ = ann.send(Server.reworks.order(1, Seen.of(1), 360, 0, []))
    simulate(only: [], () => {
      _ = tasks.map_index(2, i => match i {
        0 => kim.send(Server.parts_room.swap(2, []))
        else => {
          newest = ann.send(Server.lens_notice.stacks("L-4471")).newest
          expect newest.map(ticket => (ticket.number, ticket.status)) is [
            (2, :waiting), (1, :filled),
          ] | [(2, :filled)]
        }
      })
    })
  })
}

// A test counts CPU time in steps, so this doesn't depend on the machine.
test "the notice costs little, even if every order is for that lens" {
  (db, name, lens) = (with_orders(20_000), each("ann", "bo"), each("L-1", "L-2"))
  limits = tasks.Limits { cpu: :total(1ms), memory: 100_000 }
  notice = tasks.isolated(limits: limits, () => stacks(fake_user(name), db, lens))
  expect notice.newest.size + notice.more == if (name, lens) == ("ann", "L-1") { 20_000 } else { 0 }
}

// ## Through the page

const heading = "This lens already has a stack."
const controls = ".order-form input, .order-form button.primary"
const first_filled = "Order 1 Filled 300 + 50 + 20 µm Ann"

// The notice's lines, after its heading. This is none if there's no notice.
fn notice_in(tab: BrowserTab) -> List<Text>? {
  if not tab.is_visible(heading) { return none }
  tab.texts(css(".lens-notice li, .lens-notice > p"))
}

// Someone else's change takes a moment to reach the page.
fn comes_to_show(tab: BrowserTab, lines: List<Text>?) -> Bool {
  becomes_true(5s, () => notice_in(tab) == lines)
}

fn typing_4471(person: TestClient) -> BrowserTab {
  tab = person.open_tab("/bench")
  tab.type("Lens", "L-4471")
  tab
}

test "the notice follows the name, and links to the order and its rework form" with test_tabs {
  play(() => {
    tab = with_4471().1.open_tab("/bench")
    others: [Str] = ["L-447", "L-44710", "L 4471", "-", "", "L-4471{" ".repeat(55)}"]
    for other in others {
      for lens in ["L-4471", "l-4471", " L-4471 "] {
        tab.type("Lens", lens)
        expect notice_in(tab) == some(["{first_filled} Rework"])
      }

      tab.type("Lens", other)
      expect notice_in(tab) is none
      expect tab.count(css("[aria-invalid=true], [role=alert], .toast")) == 0
    }

    tab.type("Lens", "L-4471")
    link = each("Order 1", "Rework")
    tab.click(css(".lens-notice a", text: link))
    expect tab.address() == if link == "Rework" { "/orders/1/rework" } else { "/orders/1" }
  })
}

test "a second stack takes one press, and the notice reserves nothing" with test_tabs {
  play(() => {
    (kim, ann) = with_4471()
    (tab, earlier) = (ann.open_tab("/bench?tolerance=0"), counts(kim))
    tab.type("Lens", "l-4471")
    tab.type("Spacing", "100")
    expect notice_in(tab) is not none and counts(kim) == earlier
    tab.click("Reserve the stack")
    expect cards(tab).first() == "l-4471 | Waiting | 100 | 100 µm, exact"
    expect tab.value("Lens") == "" and notice_in(tab) is none
    tab.type("Lens", "L-4471")
    expect notice_in(tab) == some(["Order 2 Waiting 100 µm Ann", "{first_filled} Rework"])
  })
}

test "ordering by keyboard takes no more presses under a notice" with test_tabs {
  play(() => {
    tab = typing_4471(with_4471().1)
    expect notice_in(tab) is not none
    for next in ["Spacing", "Tolerance", "Reserve the stack", "Order 1"] {
      tab.press("tab")
      expect tab.is_focused(next)
    }
  })
}

test "an order is placed even if the notice is late or lost" with test_tabs {
  play(() => {
    (_, ann) = with_4471()
    tab = ann.open_tab("/bench?spacing=100&tolerance=0")
    tab.set_network(each(:late_reply(20s), :lost_request(99)), only: "lens_notice")
    tab.type("Lens", "L-4471")
    tab.click("Reserve the stack")
    expect noticed(ann, "L-4471") == ([2, 1], 0)
    wait(45s)
    expect tab.value("Lens") == "" and notice_in(tab) is none
  })
}

test "the notice follows a return, its undo and a check-in" with test_tabs {
  play(() => {
    (kim, ann) = with_4471()
    tab = typing_4471(ann)
    kim.send(Server.bench.send_back(1, Seen.of(1), :too_thick, ""))
    expect comes_to_show(tab, none)
    kim.send(Server.bench.undo_return(1, Seen.of(2)))
    expect comes_to_show(tab, ["{first_filled} Rework"])
    kim.send(Server.bench.send_back(1, Seen.of(3), :too_thick, ""))
    kim.send(Server.parts_room.check_in(1, Seen.of(4), []))
    wait(5s)
    expect notice_in(tab) is none
  })
}

test "a rework is listed with its whole stack, until it's canceled" with test_tabs {
  play(() => {
    (kim, ann) = with_4471()
    _ = ann.send(Server.reworks.order(1, Seen.of(1), 360, 0, []))
    tab = typing_4471(ann)
    expect notice_in(tab) == some(["Order 2 Waiting 300 + 50 + 10 µm Ann", first_filled])
    if each(true, false) {
      kim.send(Server.parts_room.swap(2, []))
      expect comes_to_show(tab, ["Order 2 Filled 300 + 50 + 10 µm Ann Rework"])
    } else {
      ann.send(Server.bench.cancel(2, ""))
      expect comes_to_show(tab, ["{first_filled} Rework"])
    }
  })
}

fn waiting_for_100(numbers: [Int]) -> List<Text> {
  numbers.map(number => "Order {number} Waiting 100 µm Ann")
}

test "the notice lists three orders, and counts the rest" with test_tabs {
  play(() => {
    (_, ann) = with_4471()
    for _ in 2..=5 { _ = ann.send(exactly(100, "L-4471")) }
    tab = typing_4471(ann)
    expect notice_in(tab) == some(waiting_for_100([5, 4, 3]) + ["and 2 more"])
    ann.send(Server.bench.cancel(5, ""))
    expect comes_to_show(tab, waiting_for_100([4, 3, 2]) + ["and 1 more"])
    ann.send(Server.bench.cancel(4, ""))
    expect comes_to_show(tab, waiting_for_100([3, 2]) + ["{first_filled} Rework"])
  })
}

test "Order again opens with the notice, which a keeper gets too but another assembler doesn't"
    with test_tabs {
  play(() => {
    (kim, ann) = with_4471()
    tab = ann.open_tab("/orders/1")
    tab.click("Order again for L-4471")
    expect notice_in(tab) == some(["{first_filled} Rework"])
    expect notice_in(typing_4471(kim)) == some([first_filled])
    expect notice_in(typing_4471(joined("Bo"))) is none
  })
}

test "on a phone, the widest notice fits, with its first sentence under the Lens field"
    with test_tabs {
  set_time_limit(2m)
  play(() => {
    (kim, since) = (stocked([(10_000, 16)]), checkpoint())
    kim.send(Server.people.invite("W".repeat(100), "ann@example.com", :assembler))
    anonymous().send(Server.reset.set_password(mailed_code("ann", since), "a-password"))
    ann = signed_in("ann")
    for _ in 1..=4 {
      kim.send(Server.parts_room.fill(ann.send(exactly(40_000, "L-4471")).number))
    }

    tab = ann.open_tab("/bench")
    tab.resize(390, 844)
    places = tab.bounding_boxes(css(controls))
    tab.type("Lens", "L-4471")
    expect becomes_true(5s, () => tab.is_visible("and 1 more"))
    expect not tab.overflows_horizontally(css("html, .order-form, .lens-notice"))
    expect tab.bounding_boxes(css(controls)) == places
    (lens, sentence) = (places[0], tab.bounding_box(css("strong", text: heading)))
    expect lens.y + lens.height <= sentence.y
    expect sentence.y + sentence.height <= tab.bounding_box(css(".pair")).y
    orders = tab.bounding_box(css(".lens-notice"))
    expect orders.y + orders.height <= tab.bounding_box("Reserve the stack").y
  })
}

// ## Nothing moves under the pointer

test "a press of Reserve orders, even if the notice comes during it" with test_tabs {
  set_time_limit(2m)
  play(() => {
    (_, ann) = with_4471()
    tab = ann.open_tab("/bench")
    tab.type("Spacing", "100")
    tab.set_network(:late_reply(1s), only: "lens_notice")
    tab.paste("Lens", "L-4471")
    button = tab.bounding_box("Reserve the stack")  // Asking for this moves the test to Chromium.
    tab.point_at("Reserve the stack", button.width / 2.0, button.height / 2.0)
    tab.pointer_down()
    expect not tab.is_visible(heading) and not tab.is_visible(css(".lens-notice"))
    expect becomes_true(5s, () => tab.is_visible(heading))
    tab.pointer_up()
    expect becomes_true(5s, () => noticed(ann, "L-4471") == ([2, 1], 0))
  })
}

test "no notice or preview moves or covers the fields or Reserve, and no notice moves Allow"
    with test_tabs {
  set_time_limit(2m)
  play(() => {
    (kim, ann) = with_4471()
    for _ in 1..=5 {
      kim.send(Server.parts_room.fill(ann.send(exactly(60, "L-5")).number))
    }

    tab = ann.open_tab("/bench?tolerance=0")
    tab.resize(each(1280, 390, 320), 844)

    // If the form's height changed, so could the page's, and how far it's scrolled.
    (places, form) = (tab.bounding_boxes(css(controls)), tab.bounding_box(css(".order-form")))
    for spacing in ["", "100", "104", "1200", "11200", "40000"] {
      tab.type("Spacing", spacing)
      var allow: BoundingBox? = none
      for lens in ["L-9", "L-4471", "L-5"] {
        tab.type("Lens", lens)
        expect tab.is_visible(heading) == (lens != "L-9")
        expect tab.is_visible("and 2 more") == (lens == "L-5")
        expect tab.bounding_boxes(css(controls)) == places
        expect tab.bounding_box(css(".order-form")) == form
        expect not tab.overflows_horizontally(css("html, .order-form, .preview, .lens-notice"))
        for box in tab.bounding_boxes(css(".preview, .lens-notice, .order-form strong")) {
          expect places.all(place => not place.overlaps(box))
        }

        if spacing is "100" | "1200" {
          (drawing, frame) = (tab.bounding_box(css("figure")), tab.bounding_box(css(".preview")))
          expect frame.y <= drawing.y and drawing.y + drawing.height <= frame.y + frame.height
        }

        if spacing is "104" | "11200" {
          button = tab.bounding_box(css(".no-fit button"))
          expect button == (allow else button)
          allow = button

          // It fails if that's covered.
          tab.point_at(css(".no-fit button"), 10.0, button.height - 1.0)
        }
      }
    }
  })
}
