// What the order form and the Rework form hold, as they're filled in and left.
import test_tabs { BrowserTab, css }
import server/scenarios { TestClient, wait }
import ../share/stacks { Target, Thickness }
import ./bench
import ./helpers { exactly, joined, nine_of_each, save_count, stocked, with_filled_order }
import ./main { play }
import ./orders { NewLens }
import ./page_helpers { fields_of, fill_in, sign_in_by_form }
import ./tickets

with scenarios, test_tabs

fn newest_stack(assembler: TestClient) -> List<Thickness> {
  assembler.send(Server.bench.recent())[0].rings
}

// ## A tolerance from Allow

test "correcting the spacing takes back the tolerance that was allowed for it" {
  play(() => {
    (_, ann) = (nine_of_each(), joined("Ann"))
    tab = ann.open_tab("/bench")
    fill_in(tab, "A", "4000", "0")
    tab.click("Allow ± 2,800 µm")
    tab.type("Spacing", "400")
    expect tab.value("Tolerance") == "0"
    tab.click("Reserve the stack")
    expect newest_stack(ann) == [300, 100]
  })
}

test "a lens that's typed over an unordered one doesn't get what was allowed for that" {
  play(() => {
    (_, ann) = (nine_of_each(), joined("Ann"))
    tab = ann.open_tab("/bench")
    fill_in(tab, "A", "104", "0")
    tab.click("Allow ± 4 µm")
    tab.type("Lens", "B")
    tab.type("Spacing", "53")
    expect tab.value("Tolerance") == "0" and tab.is_visible("Allow ± 3 µm")
    tab.click("Reserve the stack")
    expect tab.has_text(css("form"), "nothing was reserved")
    expect ann.send(Server.bench.recent()).is_empty()
  })
}

test "naming the lens keeps what was allowed, and a new spacing keeps what was typed since" {
  play(() => {
    (_, ann) = (nine_of_each(), joined("Ann"))
    (tab, is_retyped) = (ann.open_tab("/bench"), each(false, true))
    tab.type("Spacing", "104")
    tab.type("Tolerance", "0")
    tab.click("Allow ± 4 µm")
    if is_retyped {
      tab.type("Tolerance", "3")
      tab.type("Spacing", "103")
    }

    tab.type("Lens", "A")
    expect tab.value("Tolerance") == if is_retyped { "3" } else { "4" }
    tab.click("Reserve the stack")
    expect newest_stack(ann) == [100]
  })
}

test "correcting a rework's spacing takes back the tolerance that was allowed for it" {
  play(() => {
    (_, ann) = with_filled_order(nine_of_each(), [300, 50, 20])
    tab = ann.open_tab("/orders/1/rework")
    tab.type("Spacing", "3600")
    tab.click("Allow ± 2,400 µm")
    tab.type("Spacing", "360")
    expect tab.value("Tolerance") == "0"
    tab.click("Ask for the swap")
    expect newest_stack(ann) == [300, 50, 10]
  })
}

test "unsent typing comes back after Back or a reload, but a tolerance from Allow doesn't" {
  play(() => {
    _ = nine_of_each()
    (tab, is_allowed) = (joined("Ann").open_tab("/bench"), each(false, true))
    fill_in(tab, "A", "104", "0")
    if is_allowed { tab.click("Allow ± 4 µm") }
    if each(false, true) {
      tab.reload()
    } else {
      tab.click("Orders")
      tab.back()
    }

    expect fields_of(tab) == if is_allowed { ["", "", "5"] } else { ["A", "104", "0"] }
  })
}

type Form = order | rework
type TypedSpacing = Int where [53, 104, 360, 3_600].has(it)
type TypedTolerance = Int where 0 <= it <= 3

// `correct_the_rest` changes Lens, or a damaged tick. `lose_rings` can bring a second Allow.
type Entry =
  | spacing(TypedSpacing)
  | tolerance(TypedTolerance)
  | empty_spacing
  | allow
  | correct_the_rest
  | lose_rings

type Entries = List<Entry> where it.size <= 10

// Presses Allow if it's there, and returns the tolerance that it offered.
fn allow_if_offered(tab: BrowserTab) -> Int? {
  label = copy try tab.texts(css(".no-fit button")).first()
  tab.click(label)
  label.replace(",", "").words().list()[2].to_int() else panic("Allow names its tolerance")
}

test "an order has the tolerance that was typed, unless another was allowed for its spacing" (
  form: Form,
  entries: Entries,
) {
  set_time_limit(2m)
  play(() => {
    (kim, ann) = with_filled_order(nine_of_each(), [300, 50, 20])
    tab = ann.open_tab(if form is :order { "/bench" } else { "/orders/1/rework" })
    if form is :order { fill_in(tab, "A", "370", "0") }

    var typed = 0, allowed: Int? = none, rings_left = 3
    (first, last): (Entries, Entries) = ([:spacing(3_600), :allow], [:spacing(104)])
    for entry in first + entries + last {
      match entry {
        :spacing(microns) => {
          tab.type("Spacing", "{microns}")
          allowed = none
        }
        :tolerance(microns) => {
          tab.type("Tolerance", "{microns}")
          (typed, allowed) = (microns, none)
        }
        :empty_spacing => {
          tab.type("Spacing", "")
          allowed = none
        }
        :allow => if allow_if_offered(tab) is some(microns) { allowed = microns }
        :correct_the_rest => match form {
          :order => tab.type("Lens", "{tab.value("Lens")}B")
          :rework => tab.click("Ring 1, 300 µm")
        }
        :lose_rings => {
          rings_left = max(0, rings_left - 1)
          save_count(kim, 300, rings_left)
          wait(5s)
        }
      }

      expect tab.value("Tolerance") == "{allowed else typed}"
    }

    expect allow_if_offered(tab) == 4
    tab.click(if form is :order { "Reserve the stack" } else { "Ask for the swap" })
    expect ann.send(Server.tickets.one(2)).target == Target { spacing: 104, tolerance: 4 }
  })
}

// ## Coming back to the bench

fn reserve(tab: BrowserTab) {
  wait(1s)  // so that it isn't taken for a double press
  tab.click("Reserve the stack")
}

type Return = back | reload | link

// Leaves the bench, and comes back to it. Back comes from the newest order's page.
fn return_by(tab: BrowserTab, way: Return) {
  match way {
    :back => {
      tab.click(css(".ticket:first-of-type h3 a"))
      tab.back()
    }
    :reload => tab.reload()
    :link => {
      tab.click("Orders")
      tab.click("Bench")
    }
  }
}

test "the form comes back with the tolerance that it kept after the last order" {
  play(() => {
    (_, ann) = (nine_of_each(), joined("Ann"))
    tab = ann.open_tab("/bench")
    fill_in(tab, "A", "100", "0")
    reserve(tab)
    return_by(tab, each(Return.all))
    expect fields_of(tab) == ["", "", "0"]
    tab.type("Lens", "B")
    tab.type("Spacing", "104")
    reserve(tab)
    expect tab.has_text(css("form"), "nothing was reserved")

    tab.click("Allow ± 4 µm")
    reserve(tab)
    tab.reload()
    expect ann.send(Server.bench.recent()).size == 2 and fields_of(tab) == ["", "", "0"]
  })
}

test "another tab starts at 5, and so does the next person to sign in at this one" {
  play(() => {
    (_, ann, _) = (nine_of_each(), joined("Ann"), joined("Bo"))
    tab = ann.open_tab("/bench")
    fill_in(tab, "A", "100", "0")
    reserve(tab)
    expect ann.open_tab("/bench").value("Tolerance") == "5"
    tab.click("Sign out")
    sign_in_by_form(tab, "Bo", "a-password")
    tab.click("Bench")
    expect tab.value("Tolerance") == "5"
  })
}

test "an address that Order again left doesn't bring back an older tolerance" {
  play(() => {
    (_, ann) = (nine_of_each(), joined("Ann"))
    ann.send(Server.bench.cancel(ann.send(Server.bench.order("A-2", 100, 2)).number, ""))
    tab = ann.open_tab("/bench")
    tab.click("Order again for A-2")
    reserve(tab)
    expect fields_of(tab) == ["", "", "2"]
    fill_in(tab, "A-3", "50", "0")
    reserve(tab)
    return_by(tab, each(Return.all))
    expect fields_of(tab) == ["", "", "0"]
  })
}

// Kim has canceled Ann's order of 100 ± 2 for A-2, so its card stays on the bench.
fn with_a_2_canceled() -> (TestClient, TestClient) {
  (kim, ann) = (stocked([(100, 99)]), joined("Ann"))
  kim.send(Server.bench.cancel(ann.send(Server.bench.order("A-2", 100, 2)).number, ""))
  (kim, ann)
}

// An order leaves Tolerance alone if it's given none. `drop_order_again` goes on by the Bench link.
type Visit =
  | order(TypedSpacing, TypedTolerance?)
  | order_again
  | drop_order_again
  | come_back(Return)

type Visits = List<Visit> where it.size <= 8

test "whatever came before, the bench starts with the last order's typed tolerance" (
  visits: Visits,
  last_way: Return,
) {
  set_time_limit(2m)
  play(() => {
    tab = with_a_2_canceled().1.open_tab("/bench")
    var kept = 5
    last: Visits = [:come_back(last_way)]
    for visit in visits + last {
      match visit {
        :order(spacing, tolerance) => {
          tab.type("Lens", "B")
          if tolerance is some(typed) {
            tab.type("Tolerance", "{typed}")
            kept = typed
          }

          tab.type("Spacing", "{spacing}")
          _ = allow_if_offered(tab)
          reserve(tab)
        }
        :order_again => {
          tab.click("Order again for A-2")
          reserve(tab)
          kept = 2
        }
        :drop_order_again => {
          tab.click("Order again for A-2")
          tab.click("Bench")
        }
        :come_back(way) => return_by(tab, way)
      }

      expect fields_of(tab) == ["", "", "{kept}"]
      wait(1s)
    }
  })
}

// ## Order again

test "every press of Order again fills in its order" {
  play(() => {
    (_, ann) = (nine_of_each(), joined("Ann"))
    ann.send(Server.bench.cancel(ann.send(Server.bench.order("A-2", 100, 2)).number, ""))
    tab = ann.open_tab("/bench")
    tab.click("Order again for A-2")
    tab.type("Spacing", "300")
    tab.click("Order again for A-2")
    expect fields_of(tab) == ["A-2", "100", "2"]
    fill_in(tab, "", "", "")
    tab.click("Order again for A-2")
    expect fields_of(tab) == ["A-2", "100", "2"]
    tab.type("Spacing", "104")
    tab.click("Allow ± 4 µm")
    tab.click("Order again for A-2")
    expect fields_of(tab) == ["A-2", "100", "2"]
    reserve(tab)
    expect newest_stack(ann) == [100]

    fill_in(tab, "A-3", "50", "0")
    reserve(tab)
    return_by(tab, :back)
    expect fields_of(tab) == ["", "", "0"]
  })
}

test "Order again works twice for any lens's name" {
  play(() => {
    (_, ann) = (nine_of_each(), joined("Ann"))
    lens: NewLens = each("A&B #7", "1+1 %20 'é'", "鏡筒")
    ann.send(Server.bench.cancel(ann.send(exactly(100, lens)).number, ""))
    tab = ann.open_tab("/bench")
    tab.click("Order again for {lens}")
    tab.type("Spacing", "300")
    tab.click("Order again for {lens}")
    expect fields_of(tab) == [lens, "100", "0"]
  })
}

test "what's typed before Order again comes back by Back, and what's typed after it by a reload" {
  play(() => {
    tab = with_a_2_canceled().1.open_tab("/bench")
    fill_in(tab, "B", "50", "1")
    tab.click("Order again for A-2")
    if each(false, true) {
      tab.back()
      expect fields_of(tab) == ["B", "50", "1"]
    } else {
      tab.type("Spacing", "300")
      tab.reload()
      expect fields_of(tab) == ["A-2", "300", "2"]
    }
  })
}

test "an order that's still on its way doesn't empty what Order again has filled in since" {
  play(() => {
    (kim, ann) = with_a_2_canceled()
    kim.send(Server.bench.cancel(ann.send(exactly(200, "B")).number, ""))
    tab = ann.open_tab("/bench")
    tab.click("Order again for {each("A-2", "B")}")
    tab.set_network(:late_reply(3s))
    reserve(tab)
    if each(false, true) { tab.click(css("h3 a[href='/orders/1']")) }
    tab.click("Order again for A-2")
    wait(10s)
    expect fields_of(tab) == ["A-2", "100", "2"] and ann.send(Server.bench.recent()).size == 3
  })
}

type Detour =
  | order_again
  | order_the_other_again
  | type_lens
  | type_spacing(TypedSpacing)
  | type_tolerance(TypedTolerance)
  | type_nonsense
  | empty_all
  | allow
  | reserve
  | reserve_slowly
  | come_back(Return)

type Detours = List<Detour> where it.size <= 6

test "whatever came before, Order again fills in its order, whose tolerance counts as typed" (
  detours: Detours,
  is_from_its_page: Bool,
) {
  set_time_limit(2m)
  play(() => {
    (kim, ann) = with_a_2_canceled()
    kim.send(Server.bench.cancel(ann.send(exactly(200, "B")).number, ""))
    tab = ann.open_tab("/bench")
    tab.click("Order again for A-2")
    for detour in detours {
      match detour {
        :order_again => tab.click("Order again for A-2")
        :order_the_other_again => tab.click("Order again for B")
        :type_lens => tab.type("Lens", "C")
        :type_spacing(microns) => tab.type("Spacing", "{microns}")
        :type_tolerance(microns) => tab.type("Tolerance", "{microns}")
        :type_nonsense => fill_in(tab, "-", "x", "y")
        :empty_all => fill_in(tab, "", "", "")
        :allow => _ = allow_if_offered(tab)
        :reserve => reserve(tab)
        :reserve_slowly => {
          tab.set_network(:late_reply(3s), optional: true)
          reserve(tab)
        }
        :come_back(way) => return_by(tab, way)
      }
    }

    if is_from_its_page { tab.click(css("h3 a[href='/orders/1']")) }
    tab.click("Order again for A-2")
    wait(10s)
    expect fields_of(tab) == ["A-2", "100", "2"]
    tab.type("Spacing", "300")
    expect tab.value("Tolerance") == "2"
  })
}

// ## The Rework form's layout

test "no preview moves the Rework form's fields or its button" {
  set_time_limit(2m)
  play(() => {
    (_, ann) = with_filled_order(nine_of_each(), [300, 100, 50, 20])
    tab = ann.open_tab("/orders/1/rework")
    tab.resize(each(1280, 390, 320), 1200)
    controls = css(".rework-form :is(input, button.primary)")
    places = tab.bounding_boxes(controls)
    for _ in 1..=2 {
      for spacing in ["", "470", "420", "104", "1200", "3600", "40000"] {
        tab.type("Spacing", spacing)
        expect tab.bounding_boxes(controls) == places
        expect not tab.overflows_horizontally(css("html, .rework-form, .preview"))
        frame = tab.bounding_box(css(".preview"))
        for box in tab.bounding_boxes(css(".preview > *")) {
          expect frame.y <= box.y and box.y + box.height <= frame.y + frame.height
        }
      }

      tab.click("Ring 4, 20 µm")
    }
  })
}
