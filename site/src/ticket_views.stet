// Orders as cards in a list.
import widgets/relative_time { RelativeTime }
import ../../share/exchanges { Exchange }
import ../../share/stacks { microns }
import ../../src/orders { Remarks, Status }
import ../../src/parts_room { Queue }
import ../../src/tickets { Ticket }
import ./order_again { OrderAgainLink }
import ./stack_views { ExchangeGroups, RingChips, miss_text, rings_text, target_text }
import ./ticket_actions { TicketActions }

pub view StatusBadge(status: Status) { <span class="badge {tone(status)}">{status.label}</span> }

table tone(status: Status) -> Literal {
  :waiting                            => "warning"
  :filled                             => "success"
  :returning                          => "primary"
  :returned or :canceled or :reworked => "muted"
}

pub view QueueList(title: Str, queue: Queue, empty: Str = "", ...div) {
  live unshown = queue.size - queue.oldest.size

  <div class="stack queue" ...>
    <h2>"{title} " <span class="muted">{queue.size}</span></h2>
    if queue.size == 0 { <p class="empty">{empty}</p> }
    <ul class="tickets" aria-label={title} tabindex="-1">
      for ticket in queue.oldest { <TicketCard ticket={ticket}/> }
    </ul>
    if @unshown > 0 { <p class="muted">"And {@unshown} more after these."</p> }
  </div>
}

// What has yet to change hands, if the ticket is a waiting rework.
pub fn pending_exchange(ticket: Ticket) -> Exchange? {
  if ticket.status is :waiting { ticket.rework?.exchange } else { none }
}

pub view TicketCard(ticket: Ticket) {
  live pending = pending_exchange(ticket)

  <li class="card ticket" tabindex="-1">
    <div class="row">
      <h3><a href="/orders/{ticket.number}">{ticket.lens}</a></h3>
      <span class="end"><StatusBadge status={ticket.status}/></span>
    </div>
    <p class="byline muted">
      "Order {ticket.number} · "
      if not ticket.is_mine { "{ticket.assembler} · " }
      <RelativeTime at={ticket.placed_at} is_past={true}/>
      <ReworkLinks ticket={ticket}/>
    </p>
    if @pending is some(exchange) { <ExchangeGroups exchange={exchange}/> }
    <div class="row">
      // A keeper picks rings by these, so a rework shows its whole stack only once it's swapped.
      if @pending is none { <RingChips rings={ticket.rings}/> }
      <p class="fit">
        <strong>"{microns(ticket.rings.sum())}, {miss_text(ticket.target, ticket.rings)}"</strong>
        <small class="muted">"for {target_text(ticket.target)}"</small>
      </p>
      <div class="row end">
        <OrderAgainLink ticket={ticket} place={:card}/>
        <TicketActions ticket={ticket}/>
      </div>
    </div>
    <LatestRemarks ticket={ticket}/>
  </li>
}

pub view LatestRemarks(ticket: Ticket) {
  if ticket.steps.last() is some(step) and remarks_text(step.remarks) is some(remarks) {
    <p class="note">"{step.person}: {remarks}"</p>
  }
}

// A rework and its original link to each other. One in the middle of a chain has both links.
pub view ReworkLinks(ticket: Ticket) {
  if ticket.rework is some(rework) {
    " · " <a href="/orders/{rework.original}">"Rework of order {rework.original}"</a>
  }

  if ticket.reworked_as is some(number) {
    " · "
    <a href="/orders/{number}">
      if ticket.status is :reworked {
        "Reworked as order {number}"
      } else {
        "Being reworked as order {number}"
      }
    </a>
  }
}

pub fn remarks_text(remarks: Remarks) -> Text? {
  var parts = List<Text>()
  if remarks.complaint is some(complaint) { parts.push("{complaint.label}.") }
  if not remarks.scrapped.is_empty() { parts.push("Scrapped {rings_text(remarks.scrapped)}.") }
  if not remarks.note.is_blank() { parts.push("“{remarks.note}”") }
  if parts.is_empty() { none } else { parts.join(" ") }
}
