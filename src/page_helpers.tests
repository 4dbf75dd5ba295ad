// What the scenes share for filling in the page's forms and reading its screens.
import test_tabs { BrowserTab, css }
import server/scenarios { wait }

pub fn sign_in_by_form(tab: BrowserTab, name: Str, password: Str) {
  tab.type("Email", "{name}@example.com")
  tab.type("Password", password)
  tab.click("Sign in")
}

// ## Orders

pub fn fill_in(tab: BrowserTab, lens: Str, spacing: Str, tolerance: Str) {
  tab.type("Lens", lens)
  tab.type("Spacing", spacing)
  tab.type("Tolerance", tolerance)
}

// What a generated step may type in the forms.
pub type TypedSpacing = Int where [53, 104, 360, 3_600].has(it)
pub type TypedTolerance = Int where 0 <= it <= 3

// Presses Allow if it's there, and returns the tolerance that it offered.
pub fn allow_if_offered(tab: BrowserTab) -> Int? {
  label = copy try tab.texts(css(".no-fit button")).first()
  tab.click(label)
  label.replace(",", "").words().list()[2].to_int() else panic("Allow names its tolerance")
}

pub fn reserve(tab: BrowserTab) {
  wait(1s)  // so that it isn't taken for a double press
  tab.click("Reserve the stack")
}

pub type Return = back | reload | link

// Leaves the bench, and comes back to it. Back comes from the newest order's page.
pub fn return_by(tab: BrowserTab, way: Return) {
  match way {
    :back => {
      tab.click(css(".ticket:first-of-type h3 a"))
      tab.back()
    }
    :reload => tab.reload()
    :link => {
      tab.click("Orders")
      tab.click("Bench")
    }
  }
}

// What the order form's Lens, Spacing and Tolerance hold.
pub fn fields_of(tab: BrowserTab) -> List<Text> { [tab.value("Lens")] + target_fields_of(tab) }

// The Rework form has just these two.
pub fn target_fields_of(tab: BrowserTab) -> List<Text> {
  ["Spacing", "Tolerance"].map(field => tab.value(field))
}

// Each card's lens, status, rings and total.
pub fn cards(tab: BrowserTab) -> List<Text> {
  parts = tab.texts(css(".ticket :is(h3, .badge, .chips, .fit strong)"))
  parts.chunks(4).map(card => card.join(" | "))
}

// Each step on an order's page, followed by its remarks if it has any.
pub fn steps_of(tab: BrowserTab) -> List<Text> { tab.texts(css(".timeline :is(strong, .note)")) }

// ## The stock

pub fn add_by_form(tab: BrowserTab, thickness: Str, rings: Str) {
  tab.type("New thickness", thickness)
  tab.type("Rings on the shelf", rings)
  tab.click("Add to stock")
}

pub const count_field = "Rings in the bin, reserved or not"

pub fn count_by_form(tab: BrowserTab, rings: Int) {
  tab.type(count_field, "{rings}")
  tab.click("Save the count")
}

// Each line's cause, its change and what it left.
pub fn history_of(tab: BrowserTab) -> List<Text> {
  tab.texts(css(".history li > div > span, .history .number")).chunks(3).map(line => line.join(" "))
}
