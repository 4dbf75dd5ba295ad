// One thickness: its counts, the forms that change them, and its history.
import calls
import editing { Draft }
import icons { Icon }
import locale
import router
import widgets/dialog
import widgets/toasts
import ../../share/stacks { Thickness, microns, signed }
import ../../src/bins { Cause }
import ../../src/parts_room
import ../../src/stock { History, StockLine }
import ./layout { NumberField, Shell }
import ./level_views { LevelBadge }
import ./recount_form { RecountForm }
import ./ticket_views { QueueList }

view BinScreen(thickness: Thickness, before: Text? = none) at "/stock/{thickness}" in Shell {
  live line = await Server.stock.one(thickness)
  live history = await Server.stock.history(thickness, before)
  live holding = await Server.parts_room.holding(thickness)

  <title>"{microns(thickness)} rings"</title>
  <header>
    <hgroup>
      <h1>"{microns(thickness)} rings"</h1>
      <p><LevelBadge level={@line.level}/></p>
    </hgroup>
    <RemoveButton line={@line}/>
  </header>
  <dl class="stats">
    <div><dt>"Free"</dt><dd>{@line.free.with_commas()}</dd></div>
    <div><dt>"Reserved"</dt><dd>{@line.reserved.with_commas()}</dd></div>
    <div><dt>"On the shelf"</dt><dd>{@line.on_shelf.with_commas()}</dd></div>
    <div><dt>"Used in 7 days"</dt><dd>{@line.used.with_commas()}</dd></div>
  </dl>
  <div class="columns">
    <DeliveryForm thickness={thickness}/>
    <RecountForm line={@line}/>
    <WarningForm line={@line}/>
  </div>
  if @holding.size > 0 {
    <QueueList title="Orders holding these rings" queue={@holding}/>
  }
  <HistoryList thickness={thickness} history={@history} is_newest={before is none}/>
}

view DeliveryForm(thickness: Thickness) {
  <form
    class="card"
    on.submit={
      await Server.stock.receive(thickness, form)
      form.reset()
      toasts.show("The delivery is on the shelf.", kind: :success)
    }
  >
    <h2>"Take a delivery"</h2>
    <NumberField label="Rings that arrived" unit="rings" name="rings"/>
    <button class="primary">"Add to the shelf"</button>
  </form>
}

view WarningForm(line: StockLine) {
  var draft = Draft.of(line.warn_at)

  <form
    class="card"
    edits={edit @draft}
    key={line.thickness}
    on.submit={
      await Server.stock.set_warning(line.thickness, form)
      toasts.show("The warning is saved.", kind: :success)
    }
  >
    <h2>"Set the warning"</h2>
    <NumberField label="Warn when down to" unit="free" value={edit @draft}/>
    <button>"Save the warning"</button>
  </form>
}

view RemoveButton(line: StockLine) {
  live revision = calls.deciding_on(line.revision)

  <button
    class="ghost"
    on.click={
      question = "Stop stocking {microns(line.thickness)}?"
      detail = "This writes off the {line.on_shelf.with_noun("ring", "rings")} on the shelf."
      if await dialog.confirm(question, detail, accept: "Remove", is_destructive: true) {
        await Server.stock.remove(line.thickness, @revision.seen)
        router.push("/stock")
      }
    }
  >
    <Icon name={icons.trash_2}/>
    "Remove from the list"
  </button>
}

view HistoryList(thickness: Thickness, history: History, is_newest: Bool) {
  <section>
    <h2>"History"</h2>
    <ul class="list history">
      for line in history.lines {
        <li>
          <div>
            <CauseText cause={line.cause}/>
            <small>"{line.keeper}, {locale.date_time(line.at)}"</small>
          </div>
          <strong class="number">{signed(line.change)}</strong>
          <span class="number muted">"{line.balance.with_commas()} left"</span>
        </li>
      }
    </ul>
    <nav class="row" aria-label="History">
      if not is_newest { <a href="/stock/{thickness}">"Newest"</a> }
      if history.older is some(older) {
        <a class="end" href="/stock/{thickness}?before={older}">"Older"</a>
      }
    </nav>
  </section>
}

view CauseText(cause: Cause) {
  <span>
    match cause {
      :listed => "Listed"
      :delivered => "Delivered"
      :counted => "Counted"
      :unlisted => "Removed from the list"
      :filled(number) => <a href="/orders/{number}">"Handed out for order {number}"</a>
      :returned(number) => <a href="/orders/{number}">"Returned from order {number}"</a>
    }
  </span>
}
