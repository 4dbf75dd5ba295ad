// Whether a count that's been typed is saved, as rings come and go around it.
import test_tabs { BrowserTab, css }
import server/scenarios { wait }
import ./helpers { counts, exactly, joined, nine_of_each, save_count, signed_in, stocked }
import ./main { play }
import ./page_helpers { count_field, history_of }
import ./stock

with scenarios, test_tabs

fn deliver(tab: BrowserTab, rings: Int) {
  tab.type("Rings that arrived", "{rings}")
  tab.click("Add to the shelf")
}

fn shows_refusal(tab: BrowserTab) -> Bool { tab.screen().contains("this has changed since you") }

// Presses Save the count, and says whether that was refused because the bin has moved.
fn is_refused(tab: BrowserTab) -> Bool {
  wait(1s)  // so that it isn't taken for a double press
  tab.click("Save the count")
  shows_refusal(tab)
}

test "a typed count doesn't undo the keeper's own delivery" {
  play(() => {
    tab = nine_of_each().open_tab("/stock/10")
    tab.type(count_field, "8")
    deliver(tab, 50)
    expect is_refused(tab) and tab.value(count_field) == "8"
    expect history_of(tab) == ["Delivered +50 59 left", "Listed +9 9 left"]
    tab.type(count_field, "58")
    expect not is_refused(tab) and history_of(tab).first() == "Counted −1 58 left"
  })
}

test "a refused count is refused again if rings move again, and saved once they haven't" {
  play(() => {
    kim = nine_of_each()
    tab = kim.open_tab("/stock/10")
    tab.type(count_field, "8")
    deliver(tab, 50)
    expect is_refused(tab) and counts(kim)[0] == (10, 59, 0)
    deliver(tab, 1)
    expect is_refused(tab) and counts(kim)[0] == (10, 60, 0) and tab.value(count_field) == "8"
    expect not is_refused(tab) and history_of(tab).first() == "Counted −52 8 left"
  })
}

test "a count that's typed after the keeper's own change saves with one press" {
  play(() => {
    tab = nine_of_each().open_tab("/stock/10")
    deliver(tab, 50)
    for counted in [58, 57] {
      tab.type(count_field, "{counted}")
      expect not is_refused(tab) and history_of(tab).first() == "Counted −1 {counted} left"
    }
  })
}

test "a typed count doesn't undo the keeper's own fill" {
  play(() => {
    kim = nine_of_each()
    _ = joined("Ann").send(exactly(20))
    tab = kim.open_tab("/stock/20")
    tab.type(count_field, "9")
    tab.click("Fill order 1")
    expect is_refused(tab) and counts(kim)[1] == (20, 8, 0)
  })
}

test "a warning or a new order moves no ring, so it doesn't stop a count" {
  play(() => {
    kim = nine_of_each()
    _ = joined("Ann").send(exactly(20))
    tab = kim.open_tab("/stock/20")
    tab.type(count_field, "8")
    tab.type("Warn when down to", "3")
    tab.click("Save the warning")
    _ = joined("Bo").send(exactly(20))
    wait(each(0s, 5s))
    expect not is_refused(tab) and counts(kim)[1] == (20, 8, 2)
  })
}

test "a count is refused just once, even if the page hadn't heard of the move" {
  play(() => {
    (kim, admin) = (nine_of_each(), signed_in("admin"))
    tab = kim.open_tab("/stock/10")
    tab.type(count_field, "8")
    if each(false, true) {
      admin.send(Server.stock.receive(10, 50))
    } else {
      tab.set_network(:late_reply(2s))
      deliver(tab, 50)
    }

    tab.click("Save the count")
    wait(5s)
    expect shows_refusal(tab) and counts(kim)[0] == (10, 59, 0)
    expect not is_refused(tab) and counts(kim)[0] == (10, 8, 0)
  })
}

test "backing out of a count's question doesn't spare it its refusal" {
  play(() => {
    (kim, ann) = (stocked([(50, 4)]), joined("Ann"))
    _ = ann.send(exactly(200))
    tab = kim.open_tab("/stock/50")
    tab.type(count_field, "3")
    deliver(tab, 50)
    tab.click("Save the count")
    tab.click("Don't save")
    tab.click("Save the count")
    tab.click("Save and cancel 1 order")
    expect shows_refusal(tab) and counts(kim) == [(50, 54, 4)]
  })
}

// An older page of the history stays the same as lines are added.
test "a count isn't put back in its field after rings have moved, even if they moved back" {
  play(() => {
    kim = stocked([(10, 0)])
    for _ in 1..=16 { kim.send(Server.stock.receive(10, 1)) }
    (tab, has_moved) = (kim.open_tab("/stock/10"), each(false, true))
    tab.click("Older")
    tab.type(count_field, "8")
    tab.click("Orders")
    if has_moved {
      kim.send(Server.stock.receive(10, 1))
      save_count(kim, 10, 16)
    }

    tab.back()
    wait(5s)
    expect tab.value(count_field) == if has_moved { "" } else { "8" }
  })
}

type Event =
  | type_count
  | save
  | own_delivery
  | own_fill
  | own_fill_in_parts_room
  | others_delivery
  | new_order
  | reload

type Events = List<Event> where it.size <= 12

test "a count is refused once if rings have moved since it was typed, whoever moved them" (
  events: Events,
) {
  set_time_limit(2m)
  play(() => {
    (kim, admin, ann) = (stocked([(10, 50)]), signed_in("admin"), joined("Ann"))
    tab = kim.open_tab("/stock/10")

    // Another keeper's move also stops a count that's typed after it, since she may not have
    // noticed it while she counted.
    var has_moved = false, is_unnoticed = false
    (first, last): (Events, Events) = ([:type_count], [:save, :save])
    for event in first + events + last {
      match event {
        :type_count => {
          tab.type(count_field, "40")
          has_moved = false
        }
        :save => if tab.value(count_field) != "" {
          lines = kim.send(Server.stock.one(10)).revision
          is_stale = has_moved or is_unnoticed
          expect is_refused(tab) == is_stale
          expect kim.send(Server.stock.one(10)).revision == if is_stale { lines } else { lines + 1 }
          (has_moved, is_unnoticed) = (false, false)
        }
        :own_delivery => {
          deliver(tab, 1)
          has_moved = true
        }
        :own_fill | :own_fill_in_parts_room => {
          number = ann.send(exactly(10)).number
          wait(5s)
          if event is :own_fill_in_parts_room { tab.click(css("nav a", showing: "Parts room")) }
          tab.click("Fill order {number}")
          if event is :own_fill_in_parts_room {
            tab.back()
            is_unnoticed = false
          }

          has_moved = true
        }
        :others_delivery => {
          admin.send(Server.stock.receive(10, 1))
          (has_moved, is_unnoticed) = (true, true)
        }
        :new_order => _ = ann.send(exactly(10))
        :reload => {
          tab.reload()
          is_unnoticed = false
        }
      }

      wait(5s)
    }
  })
}
