// The keeper's work: orders to fill, returns to check in, and thicknesses to restock.
import ../../share/stacks { microns }
import ../../src/parts_room
import ../../src/stock { StockLine }
import ./layout { Shell }
import ./level_views { LevelBadge, LevelMeter }
import ./ticket_views { QueueList }

view PartsRoomScreen() at "/parts-room" in Shell {
  live to_fill = await Server.parts_room.to_fill()
  live to_check_in = await Server.parts_room.to_check_in()
  live running_out = await Server.stock.running_out()

  <title>"Parts room"</title>
  <h1>"Parts room"</h1>
  <nav class="row sections" aria-label="Sections">
    <a class="button" href="#to-fill">"To fill " <span class="muted">{@to_fill.size}</span></a>
    <a class="button" href="#to-check-in">
      "To check in " <span class="muted">{@to_check_in.size}</span>
    </a>
    <a class="button" href="#running-out">
      "Running out " <span class="muted">{@running_out.size}</span>
    </a>
  </nav>
  <div class="with-aside">
    <div class="stack queues">
      <QueueList id="to-fill" title="To fill" queue={@to_fill} empty="No orders are waiting."/>
      <QueueList
        id="to-check-in"
        title="To check in"
        queue={@to_check_in}
        empty="No stacks are coming back."
      />
    </div>
    <RunningOut lines={@running_out}/>
  </div>
}

view RunningOut(lines: List<StockLine>) {
  <aside id="running-out" class="stack running-out">
    <h2>"Running out " <span class="muted">{lines.size}</span></h2>
    <div class="card stack">
      if lines.is_empty() { <p class="muted">"No thickness is running out."</p> }
      <ul>
        for line in lines {
          <li>
            <div class="row">
              <a href="/stock/{line.thickness}">{microns(line.thickness)}</a>
              <span class="end"><LevelBadge level={line.level}/></span>
            </div>
            <LevelMeter line={line}/>
            <small class="muted">
              "{line.free.with_commas()} free, {line.reserved.with_commas()} reserved, {line.used.with_commas()} used in 7 days"
            </small>
          </li>
        }
      </ul>
      <a class="button" href="/stock">"See or add stock"</a>
    </div>
  </aside>
}
