// The keeper's work for today.
import ../../src/parts_room { Queue }
import ./layout { Shell }
import ./ticket_views { TicketCard }

view PartsRoomScreen() at "/parts-room" in Shell {
  live waiting = await Server.parts_room.queue(:waiting)
  live returning = await Server.parts_room.queue(:returning)

  <title>"Parts room"</title>
  <h1>"Parts room"</h1>
  <QueueList title="To fill" queue={@waiting} empty="No orders are waiting."/>
  <QueueList title="To check in" queue={@returning} empty="No stacks are coming back."/>
}

view QueueList(title: Str, queue: Queue, empty: Str) {
  live unshown = queue.size - queue.oldest.size

  <div class="stack queue">
    <h2>"{title} " <span class="muted">{queue.size}</span></h2>
    if queue.size == 0 { <p class="empty">{empty}</p> }
    <ul class="tickets" aria-label={title} tabindex="-1">
      for ticket in queue.oldest { <TicketCard ticket={ticket}/> }
    </ul>
    if @unshown > 0 { <p class="muted">"And {@unshown} more after these."</p> }
  </div>
}
