// The form that reworks a filled order, which shows what would change hands as it's filled in.
import calls
import router
import widgets/toasts
import ../../share/stacks { Spacing, Target, Thickness, Tolerance, microns }
import ../../src/reworks
import ../../src/tickets { Ticket }
import ./layout { Shell }
import ./previews { OldStack, TargetPreview }
import ./stack_views { rings_text, target_text }
import ./target_entry { TargetFields, target_entry }

// `retry` is a canceled rework of this order, for the form to start from.
view ReworkScreen(number: Int, retry: Int? = none) at "/orders/{number}/rework" in Shell {
  live ticket = await Server.tickets.one(number)
  live first = await Server.tickets.one(retry else number)

  <title>"Rework order {number}"</title>
  <hgroup>
    <h1>"Rework {@ticket.lens}"</h1>
    <p>
      <a href="/orders/{number}">"Order {number}"</a>
      " is {rings_text(@ticket.rings)}, for {target_text(@ticket.target)}"
    </p>
  </hgroup>
  if @ticket.to_rework == number {
    <ReworkForm
      key={@first.number}
      ticket={@ticket}
      first_target={@first.target}
      first_damaged={damaged_in(@first, number)}
    />
  } else if @ticket.reworked_as is some(rework) {
    <p class="empty"><a href="/orders/{rework}">"Its rework is order {rework}."</a></p>
  } else {
    <p class="empty">"You can't rework this order now."</p>
  }
}

fn damaged_in(ticket: Ticket, original: Int) -> List<Thickness> {
  rework = ticket.rework else return []
  if rework.original == original { rework.exchange.damaged } else { [] }
}

view ReworkForm(ticket: Ticket, first_target: Target, first_damaged: List<Thickness>) {
  live entry = target_entry(first_target.spacing, first_target.tolerance)
  var ticks = marks(ticket.rings, first_damaged)
  live damaged = ticked_rings(ticket.rings, @ticks)
  live steps = calls.deciding_on(ticket.steps.size)

  fn place(spacing: Spacing, tolerance: Tolerance) {
    rework = await Server.reworks.order(ticket.number, @steps.seen, spacing, tolerance, @damaged)
    toasts.show("Order {rework.number} is waiting to be swapped.", kind: :success)
    router.replace("/orders/{rework.number}")
  }

  // allow(unchecked-edit): The form adds an order, and is sent with the steps that were seen.
  <form class="card rework-form" aria-label="Rework a stack" on.submit={await place(form)}>
    <div class="stack">
      <TargetFields entry={@entry}/>
      <fieldset>
        <legend>"Tick any ring that's damaged. It will be scrapped."</legend>
        for i, ring in ticket.rings key i {
          <label>
            <input type="checkbox" checked={edit @ticks[i]}/>"Ring {i + 1}, {microns(ring)}"
          </label>
        }
      </fieldset>
    </div>
    <TargetPreview entry={@entry} reworking={OldStack { ticket, damaged: @damaged }}/>
    <button class="primary">"Ask for the swap"</button>
  </form>
}

fn ticked_rings(rings: [Thickness], ticks: [Bool]) -> List<Thickness> {
  var ticked = List<Thickness>()
  for i, ring in rings {
    if ticks[i] { ticked.push(ring) }
  }

  ticked
}

// Ticks one ring for each of `ticked`.
fn marks(rings: [Thickness], ticked: [Thickness]) -> List<Bool> {
  List.filled_by(
    rings.size,
    i => rings[..i].count(it => it == rings[i]) < ticked.count(it => it == rings[i]),
  )
}
