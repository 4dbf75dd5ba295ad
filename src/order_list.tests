import tasks
import test_tabs { BrowserTab, css }
import server/backend { fake_user }
import server/scenarios { anonymous, checkpoint }
import ./bench
import ./helpers { exactly, joined, mailed_code, signed_in, stocked }
import ./main { play }
import ./parts_room
import ./people
import ./reset
import ./state { with_orders }

with scenarios

fn lenses(tab: BrowserTab) -> List<Text> { tab.texts(css("tbody .row-link")) }

test "a keeper finds anyone's orders, and an assembler only their own" with test_tabs {
  play(() => {
    (kim, ann, bo) = (stocked([(50, 99)]), joined("Ann"), joined("Bo"))
    room = kim.open_tab("/orders")
    expect room.is_visible("Nothing has been ordered yet.")
    _ = ann.send(Server.bench.order("Tele", 148, 2))
    _ = (bo.send(exactly(50, "Wide")), ann.send(exactly(100, "Wide zoom")))
    kim.send(Server.parts_room.fill(1))
    room.reload()
    expect lenses(room) == ["Wide zoom", "Wide", "Tele"]
    expect room.texts(css("tbody tr"))[2]
      .starts_with("Tele 1 Ann 148 ± 2 µm 50 + 50 + 50 µm Filled Mar 1, 2027")
    expect lenses(bo.open_tab("/orders?search=wide")) == ["Wide"]

    for (address, expected) in [
      ("search=wide+ann", "Wide zoom"),
      ("search=2", "Wide"),
      ("filter=status:filled", "Tele"),
      ("sort=target.spacing", "Wide, Wide zoom, Tele"),
      ("sort=number", "Tele, Wide, Wide zoom"),
      ("page_size=2&page=2", "Tele"),
    ] {
      room.visit("/orders?{address}")
      expect lenses(room).join(", ") == expected
    }
  })
}

// ## What a query may cost

test "a search of 100,000 words is refused" {
  play(() => {
    search = List.filled_by(100_000, i => "w{i}").join(" ")
    expect joined("Ann").send(Server.order_list.page(Query { search })) fails e
      and e.message == "Keep the search to 200 characters."
  })
}

test "the longest lens and name can be searched for together, with every status ticked" {
  play(() => {
    (kim, since) = (stocked([(50, 9)]), checkpoint())
    (lens, name) = ("鏡".repeat(60), "é".repeat(100))
    kim.send(Server.people.invite(name, "ann@example.com", :assembler))
    anonymous().send(Server.reset.set_password(mailed_code("ann", since), "a-password"))
    _ = signed_in("ann").send(exactly(50, lens))
    filter = Status.all.map(status => "status:{status.name}").join(",")
    query = Query { search: "{lens} {name} 1", filter, sort: "-target.spacing" }
    expect kim.send(Server.order_list.page(query)).total == 1
  })
}

// A test counts CPU time in steps, so this doesn't depend on the machine.
test "whatever text a query has, it's answered or refused within a tenth of a second" {
  (db, ann) = (with_orders(500), fake_user("ann"))
  (start, separator) = each(("", ""), ("", " "), ("", ","), ("status:", ","))
  text = List.filled_by(each(100_000, 1_000, 50, 20, 1), i => "{start}{i}").join(separator)
  query = each(Query { search: text }, Query { filter: text }, Query { sort: text })
  limits = tasks.Limits { cpu: :total(100ms) }
  is_answered =
    tasks.isolated(limits: limits, () => (page(ann, db, query).query == query) catch _ { false })
  expect is_answered == (text.size <= 200)
}

// A request may use 256 MiB, so at 100 bytes each there's room for over two million orders.
test "the list doesn't need every order in memory to show one page" {
  (db, ann) = (with_orders(20_000), fake_user("ann"))
  query = each(Query {}, Query { search: "l-1", filter: "status:waiting", sort: "target.spacing" })
  limits = tasks.Limits { memory: 100 * 20_000 }
  expect tasks.isolated(limits: limits, () => page(ann, db, query).total) == 20_000
}
