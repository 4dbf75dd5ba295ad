// The example in README.md, step by step.
import test_tabs { css, open_tab }
import server/scenarios
import ./main { play }
import ./page_helpers { add_by_form, sign_in_by_form }

test "a first order goes as README.md says" with scenarios, test_tabs {
  play(() => {
    tab = open_tab("/")
    sign_in_by_form(tab, "admin", "a-password")
    tab.click("Stock")
    for thickness in ["300", "50", "20"] { add_by_form(tab, thickness, "20") }

    tab.click("Bench")
    tab.type("Lens", "L-4471")
    tab.type("Spacing", "372")
    expect tab.value("Tolerance") == "5"
    expect tab.texts(css(".ring text")) == ["20 µm", "50 µm", "300 µm"]
    expect tab.texts(css("figcaption > *")) == ["370 µm", "3 rings, 2 µm under"]
    tab.click("Reserve the stack")
    expect tab.is_visible("Order 1 has 300 + 50 + 20 µm reserved.")

    tab.click(css("nav a", showing: "Parts room"))
    tab.click("Fill order 1")
    expect tab.is_visible("Order 1 is filled, for Admin.")
    tab.click("Stock")
    expect tab.texts(css("tbody tr")) == [
      "20 µm In stock 19 0 19 10 1",
      "50 µm In stock 19 0 19 10 1",
      "300 µm In stock 19 0 19 10 1",
    ]
  })
}
