// The buttons that move an order on, and the questions that they ask first.
import widgets/dialog
import ../../src/parts_room
import ../../src/tickets { Ticket }
import ./layout { Field }
import ../../src/bench

pub view TicketActions(ticket: Ticket) {
  var is_canceling = false

  <div class="row end actions">
    if ticket.next.has(:canceled) {
      <button
        class="ghost"
        aria-label="Cancel order {ticket.number}"
        on.click={@is_canceling = true}
      >
        "Cancel"
      </button>
    }
    if ticket.next.has(:filled) {
      <button
        class="primary"
        aria-label="Fill order {ticket.number}"
        on.click={await Server.parts_room.fill(ticket.number)}
      >
        "Fill"
      </button>
    }
    if @is_canceling {
      <CancelDialog ticket={ticket} on.close={@is_canceling = false}/>
    }
  </div>
}

view CancelDialog(ticket: Ticket, on.close) {
  <dialog.Dialog aria-label="Cancel this order?" on.close={on.close()}>
    <form
      on.submit={
        await Server.bench.cancel(ticket.number, form)
        on.close()
      }
    >
      <h2>"Cancel the order for {ticket.lens}?"</h2>
      <p>"Its rings will be free for anyone to order."</p>
      <Field label="Reason (optional)" name="note" autocomplete="off"/>
      <footer>
        <button type="button" on.click={on.close()}>"Keep the order"</button>
        <button class="danger">"Cancel the order"</button>
      </footer>
    </form>
  </dialog.Dialog>
}
