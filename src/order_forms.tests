// What the order form and the Rework form hold, as they're filled in and left.
import test_tabs { BrowserTab, css }
import server/scenarios { TestClient, wait }
import ../share/stacks { Thickness }
import ./account { joined }
import ./bench { exactly, fill_in }
import ./main { play }
import ./parts_room
import ./stock { nine_of_each }

with scenarios, test_tabs

fn newest_stack(assembler: TestClient) -> List<Thickness> {
  assembler.send(Server.bench.recent())[0].rings
}

// ## A tolerance from Allow

test "correcting the spacing takes back the tolerance that was allowed for it" {
  play(() => {
    (_, ann) = (nine_of_each(), joined("Ann"))
    tab = ann.open_tab("/bench")
    fill_in(tab, "A", "4000", "0")
    tab.click("Allow ± 2,800 µm")
    tab.type("Spacing", "400")
    expect tab.value("Tolerance") == "0"
    tab.click("Reserve the stack")
    expect newest_stack(ann) == [300, 100]
  })
}

test "a lens that's typed over an unordered one doesn't get what was allowed for that" {
  play(() => {
    (_, ann) = (nine_of_each(), joined("Ann"))
    tab = ann.open_tab("/bench")
    fill_in(tab, "A", "104", "0")
    tab.click("Allow ± 4 µm")
    tab.type("Lens", "B")
    tab.type("Spacing", "53")
    expect tab.value("Tolerance") == "0" and tab.is_visible("Allow ± 3 µm")
    tab.click("Reserve the stack")
    expect tab.has_text(css("form"), "nothing was reserved")
    expect ann.send(Server.bench.recent()).is_empty()
  })
}

test "naming the lens keeps what was allowed, and a new spacing keeps what was typed since" {
  play(() => {
    (_, ann) = (nine_of_each(), joined("Ann"))
    (tab, is_retyped) = (ann.open_tab("/bench"), each(false, true))
    tab.type("Spacing", "104")
    tab.type("Tolerance", "0")
    tab.click("Allow ± 4 µm")
    if is_retyped {
      tab.type("Tolerance", "3")
      tab.type("Spacing", "103")
    }

    tab.type("Lens", "A")
    expect tab.value("Tolerance") == if is_retyped { "3" } else { "4" }
    tab.click("Reserve the stack")
    expect newest_stack(ann) == [100]
  })
}

test "correcting a rework's spacing takes back the tolerance that was allowed for it" {
  play(() => {
    (kim, ann) = (nine_of_each(), joined("Ann"))
    kim.send(Server.parts_room.fill(ann.send(exactly(370)).number))
    tab = ann.open_tab("/orders/1/rework")
    tab.type("Spacing", "3600")
    tab.click("Allow ± 2,400 µm")
    tab.type("Spacing", "360")
    expect tab.value("Tolerance") == "0"
    tab.click("Ask for the swap")
    expect newest_stack(ann) == [300, 50, 10]
  })
}
