// Whether a count that's been typed is saved, as rings come and go around it.
import test_tabs { BrowserTab, css }
import server/scenarios { wait }
import ./account { joined, signed_in }
import ./bench { counts, exactly }
import ./main { play }
import ./stock { history_of, nine_of_each, stocked }

with scenarios, test_tabs

const count_field = "Rings in the bin, reserved or not"

fn deliver(tab: BrowserTab, rings: Int) {
  tab.type("Rings that arrived", "{rings}")
  tab.click("Add to the shelf")
}

// Presses Save the count, and says whether that was refused because the bin has moved.
fn is_refused(tab: BrowserTab) -> Bool {
  wait(1s)  // so that it isn't taken for a double press
  tab.click("Save the count")
  tab.screen().contains("this has changed since you")
}

test "a typed count doesn't undo the keeper's own delivery" {
  play(() => {
    tab = nine_of_each().open_tab("/stock/10")
    tab.type(count_field, "8")
    deliver(tab, 50)
    expect is_refused(tab) and tab.value(count_field) == "8"
    expect history_of(tab) == ["Delivered +50 59 left", "Listed +9 9 left"]
    tab.type(count_field, "58")
    expect not is_refused(tab) and history_of(tab).first() == "Counted −1 58 left"
  })
}

test "a count that's typed after the keeper's own change saves with one press" {
  play(() => {
    tab = nine_of_each().open_tab("/stock/10")
    deliver(tab, 50)
    for counted in [58, 57] {
      tab.type(count_field, "{counted}")
      expect not is_refused(tab) and history_of(tab).first() == "Counted −1 {counted} left"
    }
  })
}

test "a typed count doesn't undo the keeper's own fill" {
  play(() => {
    kim = nine_of_each()
    _ = joined("Ann").send(exactly(20))
    tab = kim.open_tab("/stock/20")
    tab.type(count_field, "9")
    tab.click("Fill order 1")
    expect is_refused(tab) and counts(kim)[1] == (20, 8, 0)
  })
}

test "a warning or a new order moves no ring, so it doesn't stop a count" {
  play(() => {
    kim = nine_of_each()
    _ = joined("Ann").send(exactly(20))
    tab = kim.open_tab("/stock/20")
    tab.type(count_field, "8")
    tab.type("Warn when down to", "3")
    tab.click("Save the warning")
    _ = joined("Bo").send(exactly(20))
    wait(each(0s, 5s))
    expect not is_refused(tab) and counts(kim)[1] == (20, 8, 2)
  })
}

type Event =
  | type_count
  | save
  | own_delivery
  | own_fill
  | own_fill_in_parts_room
  | others_delivery
  | new_order
  | reload

type Events = List<Event> where it.size <= 12

test "a count is refused once if rings have moved since it was typed, whoever moved them" (
  events: Events,
) {
  play(() => {
    (kim, admin, ann) = (stocked([(10, 50)]), signed_in("admin"), joined("Ann"))
    tab = kim.open_tab("/stock/10")

    // Another keeper's move also stops a count that's typed after it, since she may not have
    // noticed it while she counted.
    var has_moved = false, is_unnoticed = false
    (first, last): (Events, Events) = ([:type_count], [:save, :save])
    for event in first + events + last {
      match event {
        :type_count => {
          tab.type(count_field, "40")
          has_moved = false
        }
        :save => if tab.value(count_field) != "" {
          lines = kim.send(Server.stock.one(10)).revision
          is_stale = has_moved or is_unnoticed
          expect is_refused(tab) == is_stale
          expect kim.send(Server.stock.one(10)).revision == if is_stale { lines } else { lines + 1 }
          (has_moved, is_unnoticed) = (false, false)
        }
        :own_delivery => {
          deliver(tab, 1)
          has_moved = true
        }
        :own_fill | :own_fill_in_parts_room => {
          number = ann.send(exactly(10)).number
          wait(5s)
          if event is :own_fill_in_parts_room { tab.click(css("nav a", showing: "Parts room")) }
          tab.click("Fill order {number}")
          if event is :own_fill_in_parts_room {
            tab.back()
            is_unnoticed = false
          }

          has_moved = true
        }
        :others_delivery => {
          admin.send(Server.stock.receive(10, 1))
          (has_moved, is_unnoticed) = (true, true)
        }
        :new_order => _ = ann.send(exactly(10))
        :reload => {
          tab.reload()
          is_unnoticed = false
        }
      }

      wait(5s)
    }
  })
}
