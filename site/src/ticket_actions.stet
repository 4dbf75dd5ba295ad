// The buttons that move an order on, and the questions that they ask first.
import calls
import widgets/dialog
import widgets/toasts
import ../../share/exchanges { Exchange }
import ../../share/stacks { Thickness, microns }
import ../../src/bench
import ../../src/orders { Action, Complaint }
import ../../src/parts_room
import ../../src/tickets { Ticket }
import ./layout { Field }
import ./stack_views { RingGroup }
import ./ticket_views { LatestRemarks }

pub view TicketActions(ticket: Ticket) {
  var asking: Action? = none

  // This is for Undo. Each dialog has its own, or it would be stopped by the step that brought its
  // button.
  live steps = calls.deciding_on(ticket.steps.size)

  fn press(action: Action) {
    match action {
      :fill => {
        done = "Order {ticket.number} is filled, for {ticket.assembler}."
        await Server.parts_room.fill(ticket.number)
        toasts.show(done, kind: :success)
      }
      :undo_return => await Server.bench.undo_return(ticket.number, @steps.seen)
      :cancel | :send_back | :check_in | :swap => @asking = action
      :replace => panic("no ticket offers that")
    }
  }

  <div class="row">
    <ReworkButton ticket={ticket}/>
    for action in ticket.actions.sorted_by(it => it.needs_keeper) key action {
      <button
        class={if action.needs_keeper { "primary" } else { "ghost" }}
        aria-label="{verb(action)} order {ticket.number}"
        on.click={await press(action)}
      >
        {verb(action)}
      </button>
    }
    if @asking is some(action) {
      <dialog.Dialog aria-label="{verb(action)} order {ticket.number}?" on.close={@asking = none}>
        match action {
          :send_back => <ReturnForm ticket={ticket} on.close={@asking = none}/>
          :check_in => <CheckInForm key={ticket.number} ticket={ticket} on.close={@asking = none}/>
          :swap => if ticket.rework is some(rework) {
            <SwapForm ticket={ticket} exchange={rework.exchange} on.close={@asking = none}/>
          }
          else => <CancelForm ticket={ticket} on.close={@asking = none}/>
        }
      </dialog.Dialog>
    }
  </div>
}

pub view ReworkButton(ticket: Ticket) {
  if ticket.to_rework is some(number) {
    <a
      class="button"
      aria-label="Rework order {number}"
      href={
        if number == ticket.number {
          "/orders/{number}/rework"
        } else {
          "/orders/{number}/rework?retry={ticket.number}"
        }
      }
    >
      "Rework"
    </a>
  }
}

table verb(action: Action) -> Str {
  :fill             => "Fill"
  :cancel           => "Cancel"
  :send_back        => "Return"
  :undo_return      => "Undo return"
  :check_in         => "Check in"
  :swap or :replace => "Swap"
}

view CancelForm(ticket: Ticket, on.close) {
  <form
    on.submit={
      await Server.bench.cancel(ticket.number, form)
      on.close()
    }
  >
    <h2>"Cancel the order for {ticket.lens}?"</h2>
    if ticket.rework is some(rework) {
      <p>
        "Order {rework.original} will stay as it is. Any rings to collect will be free for anyone to order."
      </p>
    } else {
      <p>"Its rings will be free for anyone to order."</p>
    }
    <Field label="Reason (optional)" name="note" autocomplete="off"/>
    <footer>
      <button type="button" on.click={on.close()}>"Keep the order"</button>
      <button class="danger">"Cancel the order"</button>
    </footer>
  </form>
}

view ReturnForm(ticket: Ticket, on.close) {
  live steps = calls.deciding_on(ticket.steps.size)

  <form
    on.submit={
      await Server.bench.send_back(ticket.number, @steps.seen, form)
      on.close()
    }
  >
    <h2>"Return the stack for {ticket.lens}"</h2>
    <p>"Take the whole stack to the parts room, where a keeper will check it in."</p>
    <fieldset class="choices">
      <legend>"Why didn't it suit?"</legend>
      for complaint in Complaint.all {
        <label>
          <input type="radio" name="complaint" value={complaint.name} required/>{complaint.label}
        </label>
      }
    </fieldset>
    <Field label="Note (optional)" name="note" autocomplete="off"/>
    <footer>
      <button type="button" on.click={on.close()}>"Keep the stack"</button>
      <button class="primary">"Return the stack"</button>
    </footer>
  </form>
}

// This shows why the stack came back, so it has all that the keeper decides on.
view CheckInForm(ticket: Ticket, on.close) {
  live steps = calls.deciding_on(ticket.steps.size)

  <form
    on.submit={
      await Server.parts_room.check_in(ticket.number, @steps.seen, form)
      on.close()
    }
  >
    <h2>"Check in the stack for {ticket.lens}"</h2>
    <LatestRemarks ticket={ticket}/>
    <ScrapQuestion rings={ticket.rings} unlisted={ticket.unlisted}/>
    <footer>
      <button type="button" on.click={on.close()}>"Not yet"</button>
      <button class="primary">"Check in the stack"</button>
    </footer>
  </form>
}

view SwapForm(ticket: Ticket, exchange: Exchange, on.close) {
  // allow(unchecked-edit): The ticks replace nothing that's saved, and a rework is swapped only once.
  <form
    on.submit={
      done = "Order {ticket.number} is swapped, for {ticket.assembler}."
      await Server.parts_room.swap(ticket.number, form)
      toasts.show(done, kind: :success)
      on.close()
    }
  >
    <h2>"Swap rings for {ticket.lens}"</h2>
    <dl class="exchange">
      <RingGroup title="Hand out" rings={exchange.collect}/>
      <RingGroup title="Take back" rings={exchange.spare + exchange.damaged}/>
    </dl>
    <ScrapQuestion rings={exchange.spare} unlisted={ticket.unlisted} damaged={exchange.damaged}/>
    <footer>
      <button type="button" on.click={on.close()}>"Not yet"</button>
      <button class="primary">"Swap the rings"</button>
    </footer>
  </form>
}

// Asks which of `rings` to scrap. The `damaged` ones come after those, and are always scrapped.
view ScrapQuestion(
  rings: List<Thickness>,
  unlisted: List<Thickness>,
  damaged: List<Thickness> = [],
) {
  // The marks follow the stock list, but only the keeper changes a tick once this is open.
  var first_ticked = unlisted

  <fieldset hidden={rings.is_empty() and damaged.is_empty()}>
    <legend>
      "Tick any ring that's bent, scratched or missing. The rest go back on the shelf."
    </legend>
    for i, ring in rings key i {
      <label>
        <input type="checkbox" name="scrapped" value="{ring}" checked={@first_ticked.has(ring)}/>
        <span>
          "Scrap ring {i + 1}, {microns(ring)} "
          if unlisted.has(ring) { <span class="badge warning">"not on the stock list"</span> }
        </span>
      </label>
    }
    for i, ring in damaged key i {
      <label>
        <input type="checkbox" checked disabled/>
        <span>
          "Scrap ring {rings.size + i + 1}, {microns(ring)} "
          <span class="badge danger">"damaged"</span>
        </span>
      </label>
    }
  </fieldset>
}
