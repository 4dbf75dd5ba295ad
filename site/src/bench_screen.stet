// An assembler's bench: the order form, beside the orders that they've placed.
import router
import ../../share/stacks { Spacing, Tolerance }
import ./layout { Shell }
import ./order_again { Prefill, form_key }
import ./order_form { OrderForm }
import ./ticket_views { TicketCard }
import ../../src/bench

// The address can fill in the form, which is how a stack is ordered again.
view BenchScreen(
  lens: Text = "",
  spacing: Spacing? = none,
  tolerance: Tolerance? = none,
) at "/bench" in Shell {
  live tickets = await Server.bench.recent()
  live prefill = Prefill { lens, spacing, tolerance }

  <title>"Bench"</title>
  <div class="bench">
    <div class="stack">
      <h1>"Order a stack"</h1>
      <OrderForm
        key={form_key(@prefill)}
        prefill={@prefill}
        on.order={if spacing is not none or tolerance is not none { router.replace("/bench") }}
      />
    </div>
    <div class="stack">
      <h2>"Your latest orders"</h2>
      if @tickets.is_empty() {
        <p class="empty">"The stacks that you order will be listed here."</p>
      }
      <ul class="tickets">
        for ticket in @tickets { <TicketCard ticket={ticket}/> }
      </ul>
    </div>
  </div>
}
