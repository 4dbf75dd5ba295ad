// What the order form and the Rework form hold, as they're filled in and left.
import test_tabs { css }
import server/scenarios { becomes_true, wait }
import ../share/stacks { Target }
import ./bench
import ./helpers {
  counts, joined, newest_stack, nine_of_each, save_count, stocked, with_a_2_canceled,
  with_filled_order,
}
import ./main { play }
import ./page_helpers {
  Return, TypedSpacing, TypedTolerance, allow_if_offered, cards, fields_of, fill_in, reserve,
  return_by, sign_in_by_form, target_fields_of,
}
import ./parts_room
import ./stock
import ./tickets

with scenarios, test_tabs

// ## A tolerance from Allow

test "if nothing fits, the form offers the nearest stack but doesn't order it" {
  play(() => {
    kim = stocked([])
    tab = joined("Ann").open_tab("/")
    fill_in(tab, "L-1", "107", "2")
    expect tab.is_visible("No free rings come near that spacing.")
    kim.send(Server.stock.add(50, 9, 2))
    expect becomes_true(15s, () => tab.is_visible("The nearest is 100 µm, which is 7 µm under."))
    tab.click("Reserve the stack")
    expect tab.has_text(css("form"), "nothing was reserved")
    tab.click("Allow ± 7 µm")
    expect tab.value("Tolerance") == "7" and counts(kim) == [(50, 9, 0)]
    tab.click("Reserve the stack")
    expect cards(tab) == ["L-1 | Waiting | 50 50 | 100 µm, 7 µm under"]
  })
}

test "a tolerance that was allowed for one lens isn't used for the next" {
  play(() => {
    _ = stocked([(50, 9), (155, 9)])
    tab = joined("Ann").open_tab("/")
    fill_in(tab, "L-1", "107", "2")
    tab.click("Allow ± 7 µm")
    tab.click("Reserve the stack")
    wait(1s)
    tab.type("Lens", "L-2")
    tab.type("Spacing", "150")
    tab.click("Reserve the stack")
    expect cards(tab).first() == "L-2 | Waiting | 50 50 50 | 150 µm, exact"
  })
}

test "correcting the spacing takes back the tolerance that was allowed for it" {
  play(() => {
    (_, ann) = (nine_of_each(), joined("Ann"))
    tab = ann.open_tab("/bench")
    fill_in(tab, "A", "4000", "0")
    tab.click("Allow ± 2,800 µm")
    tab.type("Spacing", "400")
    expect tab.value("Tolerance") == "0"
    tab.click("Reserve the stack")
    expect newest_stack(ann) == [300, 100]
  })
}

test "a lens that's typed over an unordered one doesn't get what was allowed for that" {
  play(() => {
    (_, ann) = (nine_of_each(), joined("Ann"))
    tab = ann.open_tab("/bench")
    fill_in(tab, "A", "104", "0")
    tab.click("Allow ± 4 µm")
    tab.type("Lens", "B")
    tab.type("Spacing", "53")
    expect tab.value("Tolerance") == "0" and tab.is_visible("Allow ± 3 µm")
    tab.click("Reserve the stack")
    expect tab.has_text(css("form"), "nothing was reserved")
    expect ann.send(Server.bench.recent()).is_empty()
  })
}

test "naming the lens keeps what was allowed, and a new spacing keeps what was typed since" {
  play(() => {
    (_, ann) = (nine_of_each(), joined("Ann"))
    (tab, is_retyped) = (ann.open_tab("/bench"), each(false, true))
    tab.type("Spacing", "104")
    tab.type("Tolerance", "0")
    tab.click("Allow ± 4 µm")
    if is_retyped {
      tab.type("Tolerance", "3")
      tab.type("Spacing", "103")
    }

    tab.type("Lens", "A")
    expect tab.value("Tolerance") == if is_retyped { "3" } else { "4" }
    tab.click("Reserve the stack")
    expect newest_stack(ann) == [100]
  })
}

test "correcting a rework's spacing takes back the tolerance that was allowed for it" {
  play(() => {
    (_, ann) = with_filled_order(nine_of_each(), [300, 50, 20])
    tab = ann.open_tab("/orders/1/rework")
    tab.type("Spacing", "3600")
    tab.click("Allow ± 2,400 µm")
    tab.type("Spacing", "360")
    expect tab.value("Tolerance") == "0"
    tab.click("Ask for the swap")
    expect newest_stack(ann) == [300, 50, 10]
  })
}

test "unsent typing comes back after Back or a reload, but a tolerance from Allow doesn't" {
  play(() => {
    _ = nine_of_each()
    (tab, is_allowed) = (joined("Ann").open_tab("/bench"), each(false, true))
    fill_in(tab, "A", "104", "0")
    if is_allowed { tab.click("Allow ± 4 µm") }
    if each(false, true) {
      tab.reload()
    } else {
      tab.click("Orders")
      tab.back()
    }

    expect fields_of(tab) == if is_allowed { ["", "", "5"] } else { ["A", "104", "0"] }
  })
}

type FormEdit = allow | type_spacing | type_tolerance

test "after any edits, the next lens starts with the tolerance that was last typed" {
  play(() => {
    _ = stocked([(50, 9)])
    tab = joined("Ann").open_tab(each("/bench", "/bench?lens=L-1&spacing=107&tolerance=2"))
    fill_in(tab, "L-1", "107", "2")
    var spacing = 107, typed = 2
    for edit_made in [each(FormEdit.all), each(FormEdit.all), :allow] {
      match edit_made {
        :allow => if tab.is_visible(css(".no-fit")) { tab.click(css(".no-fit button")) }
        :type_spacing => {
          spacing += 1
          tab.type("Spacing", "{spacing}")
        }
        :type_tolerance => {
          typed += 3
          tab.type("Tolerance", "{typed}")
        }
      }
    }

    tab.click("Reserve the stack")
    expect cards(tab).size == 1 and tab.value("Tolerance") == "{typed}"
  })
}

type Form = order | rework

// `correct_the_rest` changes Lens, or a damaged tick. `lose_rings` can bring a second Allow.
type Entry =
  | spacing(TypedSpacing)
  | tolerance(TypedTolerance)
  | empty_spacing
  | allow
  | correct_the_rest
  | lose_rings

type Entries = List<Entry> where it.size <= 10

test "an order has the tolerance that was typed, unless another was allowed for its spacing" (
  form: Form,
  entries: Entries,
) {
  set_time_limit(2m)
  play(() => {
    (kim, ann) = with_filled_order(nine_of_each(), [300, 50, 20])
    tab = ann.open_tab(if form is :order { "/bench" } else { "/orders/1/rework" })
    if form is :order { fill_in(tab, "A", "370", "0") }

    var typed = 0, allowed: Int? = none, rings_left = 3
    (first, last): (Entries, Entries) = ([:spacing(3_600), :allow], [:spacing(104)])
    for entry in first + entries + last {
      match entry {
        :spacing(microns) => {
          tab.type("Spacing", "{microns}")
          allowed = none
        }
        :tolerance(microns) => {
          tab.type("Tolerance", "{microns}")
          (typed, allowed) = (microns, none)
        }
        :empty_spacing => {
          tab.type("Spacing", "")
          allowed = none
        }
        :allow => if allow_if_offered(tab) is some(microns) { allowed = microns }
        :correct_the_rest => match form {
          :order => tab.type("Lens", "{tab.value("Lens")}B")
          :rework => tab.click("Ring 1, 300 µm")
        }
        :lose_rings => {
          rings_left = max(0, rings_left - 1)
          save_count(kim, 300, rings_left)
          wait(5s)
        }
      }

      expect tab.value("Tolerance") == "{allowed else typed}"
    }

    expect allow_if_offered(tab) == 4
    tab.click(if form is :order { "Reserve the stack" } else { "Ask for the swap" })
    expect ann.send(Server.tickets.one(2)).target == Target { spacing: 104, tolerance: 4 }
  })
}

// ## Coming back to the bench

test "the form comes back with the tolerance that it kept after the last order" {
  play(() => {
    (_, ann) = (nine_of_each(), joined("Ann"))
    tab = ann.open_tab("/bench")
    fill_in(tab, "A", "100", "0")
    reserve(tab)
    return_by(tab, each(Return.all))
    expect fields_of(tab) == ["", "", "0"]
    tab.type("Lens", "B")
    tab.type("Spacing", "104")
    reserve(tab)
    expect tab.has_text(css("form"), "nothing was reserved")

    tab.click("Allow ± 4 µm")
    reserve(tab)
    tab.reload()
    expect ann.send(Server.bench.recent()).size == 2 and fields_of(tab) == ["", "", "0"]
  })
}

test "an order that's refused stays in the form, and its tolerance isn't kept" {
  play(() => {
    _ = nine_of_each()
    tab = joined("Ann").open_tab("/bench")
    fill_in(tab, "A", "100", "2")
    reserve(tab)
    fill_in(tab, "B", "104", "0")
    reserve(tab)
    expect tab.has_text(css("form"), "nothing was reserved") and fields_of(tab) == ["B", "104", "0"]
    return_by(tab, :link)
    expect fields_of(tab) == ["", "", "2"]
  })
}

test "a rework starts with the tolerance that its order was allowed, and the bench doesn't keep it" {
  play(() => {
    (kim, ann) = (nine_of_each(), joined("Ann"))
    tab = ann.open_tab("/bench")
    fill_in(tab, "A", "104", "0")
    tab.click("Allow ± 4 µm")
    reserve(tab)
    kim.send(Server.parts_room.fill(1))
    wait(5s)
    tab.click("Rework order 1")
    expect target_fields_of(tab) == ["104", "4"]
    tab.type("Spacing", "123")
    tab.click("Ask for the swap")
    rework = ann.send(Server.tickets.one(2))
    expect rework.rings == [100, 20] and rework.target == Target { spacing: 123, tolerance: 4 }
    tab.click("Bench")
    expect tab.value("Tolerance") == "0"
  })
}

test "another tab starts at 5, and so does the next person to sign in at this one" {
  play(() => {
    (_, ann, _) = (nine_of_each(), joined("Ann"), joined("Bo"))
    tab = ann.open_tab("/bench")
    fill_in(tab, "A", "100", "0")
    reserve(tab)
    expect ann.open_tab("/bench").value("Tolerance") == "5"
    tab.click("Sign out")
    sign_in_by_form(tab, "Bo", "a-password")
    tab.click("Bench")
    expect tab.value("Tolerance") == "5"
  })
}

test "an address that Order again left doesn't bring back an older tolerance" {
  play(() => {
    (_, ann) = (nine_of_each(), joined("Ann"))
    ann.send(Server.bench.cancel(ann.send(Server.bench.order("A-2", 100, 2)).number, ""))
    tab = ann.open_tab("/bench")
    tab.click("Order again for A-2")
    reserve(tab)
    expect fields_of(tab) == ["", "", "2"]
    fill_in(tab, "A-3", "50", "0")
    reserve(tab)
    return_by(tab, each(Return.all))
    expect fields_of(tab) == ["", "", "0"]
  })
}

// An order leaves Tolerance alone if it's given none. `drop_order_again` goes on by the Bench link.
type Visit =
  | order(TypedSpacing, TypedTolerance?)
  | order_again
  | drop_order_again
  | come_back(Return)

type Visits = List<Visit> where it.size <= 8

test "whatever came before, the bench starts with the last order's typed tolerance" (
  visits: Visits,
  last_way: Return,
) {
  set_time_limit(2m)
  play(() => {
    tab = with_a_2_canceled().1.open_tab("/bench")
    var kept = 5
    last: Visits = [:come_back(last_way)]
    for visit in visits + last {
      match visit {
        :order(spacing, tolerance) => {
          tab.type("Lens", "B")
          if tolerance is some(typed) {
            tab.type("Tolerance", "{typed}")
            kept = typed
          }

          tab.type("Spacing", "{spacing}")
          _ = allow_if_offered(tab)
          reserve(tab)
        }
        :order_again => {
          tab.click("Order again for A-2")
          reserve(tab)
          kept = 2
        }
        :drop_order_again => {
          tab.click("Order again for A-2")
          tab.click("Bench")
        }
        :come_back(way) => return_by(tab, way)
      }

      expect fields_of(tab) == ["", "", "{kept}"]
      wait(1s)
    }
  })
}

// ## The Rework form's layout

test "no preview moves the Rework form's fields or its button" {
  set_time_limit(2m)
  play(() => {
    (_, ann) = with_filled_order(nine_of_each(), [300, 100, 50, 20])
    tab = ann.open_tab("/orders/1/rework")
    tab.resize(each(1280, 390, 320), 1200)
    controls = css(".rework-form :is(input, button.primary)")
    places = tab.bounding_boxes(controls)
    for _ in 1..=2 {
      for spacing in ["", "470", "420", "104", "1200", "3600", "40000"] {
        tab.type("Spacing", spacing)
        expect tab.bounding_boxes(controls) == places
        expect not tab.overflows_horizontally(css("html, .rework-form, .preview"))
        frame = tab.bounding_box(css(".preview"))
        for box in tab.bounding_boxes(css(".preview > *")) {
          expect frame.y <= box.y and box.y + box.height <= frame.y + frame.height
        }
      }

      tab.click("Ring 4, 20 µm")
    }
  })
}
