import calls { Seen }
import test_tabs { css }
import server/scenarios { wait }
import ./bench
import ./helpers { joined, stocked, with_filled_order }
import ./main { play }
import ./page_helpers { steps_of }
import ./parts_room

with scenarios, test_tabs

test "an order's page has its stack and each of its steps" {
  play(() => {
    (kim, ann) = with_filled_order(stocked([(25, 9), (100, 9)]), [100, 25, 25])
    wait(1h)
    ann.send(Server.bench.send_back(1, Seen.of(1), :too_thin, "Soft at infinity"))
    kim.send(Server.parts_room.check_in(1, Seen.of(2), [100, 25]))
    tab = ann.open_tab("/")
    tab.click("L-1")
    expect tab.texts(css(".ring text")) == ["25 µm", "25 µm", "100 µm"]
    expect steps_of(tab) == [
      "Ordered by Ann",
      "Filled by Kim",
      "Sent back by Ann",
      "Too thin. “Soft at infinity”",
      "Checked in by Kim",
      "Scrapped 100 + 25 µm.",
    ]
    times = tab.texts(css(".timeline small"))
    expect times[1].contains("9:00") and times[2].contains("10:00")
    expect joined("Bo").open_tab("/orders/1").is_visible("You have no order with that number.")
  })
}
