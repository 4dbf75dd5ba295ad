// What the scenes share for filling in the page's forms and reading its screens.
import test_tabs { BrowserTab, css }

pub fn sign_in_by_form(tab: BrowserTab, name: Str, password: Str) {
  tab.type("Email", "{name}@example.com")
  tab.type("Password", password)
  tab.click("Sign in")
}

// ## The bench

pub fn fill_in(tab: BrowserTab, lens: Str, spacing: Str, tolerance: Str) {
  tab.type("Lens", lens)
  tab.type("Spacing", spacing)
  tab.type("Tolerance", tolerance)
}

pub fn fields_of(tab: BrowserTab) -> List<Text> {
  ["Lens", "Spacing", "Tolerance"].map(field => tab.value(field))
}

// Each card's lens, status, rings and total.
pub fn cards(tab: BrowserTab) -> List<Text> {
  parts = tab.texts(css(".ticket :is(h3, .badge, .chips, .fit strong)"))
  parts.chunks(4).map(card => card.join(" | "))
}

// ## A thickness's page

// Each line's cause, its change and what it left.
pub fn history_of(tab: BrowserTab) -> List<Text> {
  tab.texts(css(".history li > div > span, .history .number")).chunks(3).map(line => line.join(" "))
}
