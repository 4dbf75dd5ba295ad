// One order: its stack, and what has happened to it.
import locale
import ../../src/tickets { Ticket }
import ./layout { Shell }
import ./order_again { OrderAgainLink }
import ./stack_views { ExchangeGroups, StackFigure, target_text }
import ./ticket_actions { TicketActions }
import ./ticket_views { ReworkLinks, StatusBadge, pending_exchange, remarks_text }

view OrderScreen(number: Int) at "/orders/{number}" in Shell {
  live ticket = await Server.tickets.one(number)

  <title>"Order {number}"</title>
  <header>
    <hgroup>
      <h1>{@ticket.lens}</h1>
      <p>
        "Order {number}, for {target_text(@ticket.target)} " <StatusBadge status={@ticket.status}/>
        <ReworkLinks ticket={@ticket}/>
      </p>
    </hgroup>
    <TicketActions ticket={@ticket}/>
  </header>
  <div class="bench">
    <div class="card"><StackFigure target={@ticket.target} rings={@ticket.rings}/></div>
    <div class="stack">
      if pending_exchange(@ticket) is some(exchange) { <ExchangeGroups exchange={exchange}/> }
      <Timeline ticket={@ticket}/>
      <div class="row"><OrderAgainLink ticket={@ticket} place={:order_page}/></div>
    </div>
  </div>
}

view Timeline(ticket: Ticket) {
  <ol class="timeline" aria-label="History">
    <Event label="Ordered" person={ticket.assembler} at={ticket.placed_at} remarks={none}/>
    for i, step in ticket.steps key i {
      <Event
        label={step.action.label}
        person={step.person}
        at={step.at}
        remarks={remarks_text(step.remarks)}
      />
    }
  </ol>
}

view Event(label: Str, person: Str, at: Moment, remarks: Text?) {
  <li>
    <strong>"{label} by {person}"</strong>
    <small class="muted">{locale.date_time(at)}</small>
    if remarks is some(text) { <p class="note">{text}</p> }
  </li>
}
