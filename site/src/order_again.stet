// Order again, a link to the bench that has an earlier order's lens and numbers in its address.
import router
import web
import ../../share/stacks { Spacing, Tolerance }
import ../../src/orders { Status }
import ../../src/tickets { Ticket }

// What the bench's address puts in the order form.
pub data Prefill { lens: Text, spacing: Spacing?, tolerance: Tolerance? }

// A link to the address that's already open changes nothing, so such presses are counted. If this
// were the bench's own var, it would start over after Back, and Stet wouldn't put typing back.
var presses_in_place = 0

// The order form starts over when this changes, which it does at every press of Order again.
pub fn form_key(prefill: Prefill) -> (Int, Text, Spacing?, Tolerance?) {
  (@presses_in_place, prefill.lens, prefill.spacing, prefill.tolerance)
}

pub type Place = card | order_page

// A canceled rework has Rework instead, since its lens may still have a stack.
table is_offered(place: Place, status: Status, is_rework: Bool, is_mine: Bool) -> Bool {
  _           | :canceled                            | true | _    => false
  :order_page | _                                    | _    | _    => true
  :card       | :canceled or :returning or :returned | _    | true => true
  :card       | _                                    | _    | _    => false
}

pub view OrderAgainLink(ticket: Ticket, place: Place) {
  live target = ticket.target

  if not is_offered(place, ticket.status, ticket.rework is not none, ticket.is_mine) { return }
  <a
    class="button"
    aria-label="Order again for {ticket.lens}"
    href="/bench?lens={ticket.lens}&spacing={@target.spacing}&tolerance={@target.tolerance}"
    on.click={
      is_for_new_tab = event.ctrl or event.meta or event.shift
      is_open = web.query_pairs(router.shown_url()).has(("lens", ticket.lens))
      if is_open and not is_for_new_tab { @presses_in_place += 1 }
    }
  >
    "Order again"
  </a>
}
