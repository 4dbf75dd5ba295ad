// The order form's advice that its lens already has a stack, in two parts that share one request.
// That isn't awaited, so the form works the same if it's slow or refused.
import ../../src/lens_notice
import ../../src/orders { NewLens }
import ../../src/tickets { Ticket }
import ./stack_views { rings_text }
import ./ticket_actions { ReworkButton }
import ./ticket_views { StatusBadge }

pub view LensWarning(lens: NewLens) {
  live notice = Server.lens_notice.stacks(lens)

  if @notice is some(found) and not found.newest.is_empty() {
    <strong>"This lens already has a stack."</strong>
  }
}

pub view LensOrders(lens: NewLens) {
  live notice = Server.lens_notice.stacks(lens)

  if @notice is some(found) and not found.newest.is_empty() {
    <div class="lens-notice">
      <ul aria-label="This lens's stacks">
        for ticket in found.newest { <NoticeLine ticket={ticket}/> }
      </ul>
      if found.more > 0 { <p class="muted">"and {found.more.with_commas()} more"</p> }
    </div>
  }
}

view NoticeLine(ticket: Ticket) {
  <li>
    <div class="row">
      <a href="/orders/{ticket.number}">"Order {ticket.number}"</a>
      <StatusBadge status={ticket.status}/>
      <span>{rings_text(ticket.rings)}</span>
      <span class="muted">{ticket.assembler}</span>
    </div>
    <ReworkButton ticket={ticket}/>
  </li>
}
