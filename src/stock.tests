import test_tabs { BrowserTab, css }
import server/scenarios
import ./account { joined, signed_in }
import ./main { play }

with scenarios

fn add_by_form(tab: BrowserTab, thickness: Str, rings: Str) {
  tab.type("New thickness", thickness)
  tab.type("Rings on the shelf", rings)
  tab.click("Add to stock")
}

test "a keeper lists thicknesses, and sees them thinnest first" with test_tabs {
  play(() => {
    tab = signed_in("admin").open_tab("/")
    expect tab.is_visible("No thicknesses are listed yet.")
    add_by_form(tab, "1000", "11")
    add_by_form(tab, "25", "10")
    add_by_form(tab, "200", "0")
    expect tab.texts(css("tbody tr"))
      == ["25 µm Low 10 0 10 10", "200 µm Out 0 0 0 10", "1,000 µm In stock 11 0 11 10"]
  })
}

test "a thickness is a whole number of microns, and is listed once" with test_tabs {
  play(() => {
    tab = signed_in("admin").open_tab("/")
    add_by_form(tab, "0", "5")
    expect tab.is_visible("Enter a whole number of microns, from 1 to 10,000.")
    add_by_form(tab, "12.5", "5")
    expect tab.is_visible("No thicknesses are listed yet.")
    add_by_form(tab, "25", "5")
    add_by_form(tab, "25", "7")
    expect tab.is_visible("25 µm is already listed.")
    expect tab.texts(css("tbody tr")) == ["25 µm Low 5 0 5 10"]
  })
}

test "the list takes 200 thicknesses, and no more" {
  play(() => {
    keeper = signed_in("admin")
    for thickness in 1..=200 { keeper.send(Server.stock.add(thickness, 5, 0)) }
    expect keeper.send(Server.stock.add(201, 5, 0)) fails e and e.message.contains("list is full")
  })
}

test "an assembler can't see or change the stock" {
  play(() => {
    ann = joined("ann")
    expect ann.send(Server.stock.list()) fails e and e.kind is :forbidden
    expect ann.send(Server.stock.add(50, 5, 0)) fails e and e.kind is :forbidden
  })
}
