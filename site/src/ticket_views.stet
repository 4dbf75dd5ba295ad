// An order as a card in a list.
import widgets/relative_time { RelativeTime }
import ../../share/stacks { microns }
import ../../src/orders { Status }
import ../../src/tickets { Ticket }
import ./stack_views { RingChips, miss_text, target_text }
import ./ticket_actions { TicketActions }

pub view StatusBadge(status: Status) { <span class="badge {tone(status)}">{status.label}</span> }

table tone(status: Status) -> Literal {
  :waiting  => "warning"
  :filled   => "success"
  :canceled => "muted"
}

pub view TicketCard(ticket: Ticket) {
  <li class="card ticket" tabindex="-1">
    <div class="row">
      <h3>{ticket.lens}</h3>
      <span class="end"><StatusBadge status={ticket.status}/></span>
    </div>
    <p class="byline muted">
      "Order {ticket.number} · "
      if not ticket.is_mine { "{ticket.assembler} · " }
      <RelativeTime at={ticket.placed_at} is_past={true}/>
    </p>
    <div class="row">
      <RingChips rings={ticket.rings}/>
      <p class="fit">
        <strong>"{microns(ticket.rings.sum())}, {miss_text(ticket.target, ticket.rings)}"</strong>
        <small class="muted">"for {target_text(ticket.target)}"</small>
      </p>
      <TicketActions ticket={ticket}/>
    </div>
    if ticket.steps.last() is some(step) and not step.note.is_blank() {
      <p class="note">"{step.person}: “{step.note}”"</p>
    }
  </li>
}
