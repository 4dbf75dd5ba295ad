// The form that corrects a bin's count, and asks first if that would cancel any orders.
import calls { Seen }
import widgets/dialog
import widgets/toasts
import ../../share/stacks { Thickness, microns }
import ../../src/bins { Count }
import ../../src/stock { Shortage, StockLine }
import ./layout { NumberField }
import ./stale_count { StaleTypingGuard }

// `seen` is the bin's revision when the count was entered, and not when it's confirmed.
data Recount { thickness: Thickness, counted: Count, seen: Seen<Int>, shortage: Shortage }

pub view RecountForm(line: StockLine) {
  var asking: Recount? = none
  live staleness = stale_count.staleness(line)

  // Returns none if the keeper has to be asked first.
  fn ready_to_save(counted: Count, is_confirmed: Bool = false) -> Recount? {
    if is_confirmed { return @asking.take() }

    seen = @staleness.seen
    shortage = await Server.stock.shortage(line.thickness, counted)
    recount = Recount { thickness: line.thickness, counted, seen, shortage }
    if shortage.numbers.is_empty() { return recount }
    @asking = recount
    none
  }

  fn save(recount: Recount) {
    Recount { thickness, counted, seen, shortage } = recount
    await Server.stock.recount(thickness, seen, counted, shortage.numbers) catch error {
      await @staleness.note_refusal(error)
      fail error
    }
  }

  // The dialog's button sends this form too, so a refusal is shown beside the count.
  // allow(unchecked-edit): The count starts blank, and is sent with the revision that was seen.
  <form
    class="card"
    on.submit={
      await save(await ready_to_save(form) else return)
      form.reset()
      toasts.show("The count is saved.", kind: :success)
    }
  >
    <h2>"Correct the count"</h2>
    <NumberField
      label="Rings in the bin, reserved or not"
      unit="rings"
      name="counted"
      on.input={@staleness.note_typing()}
    />
    <button>"Save the count"</button>
    <StaleTypingGuard line={line}/>
    if @asking is some(recount) {
      <ShortageDialog recount={recount} on.close={@asking = none}/>
    }
  </form>
}

view ShortageDialog(recount: Recount, on.close) {
  live orders = recount.shortage.numbers.size.with_noun("order", "orders")
  live unshown = recount.shortage.numbers.size - recount.shortage.newest.size

  <dialog.Dialog aria-label="Cancel {@orders}?" on.close={on.close()}>
    <div class="stack">
      <h2>"Cancel {@orders}?"</h2>
      <p>
        "A count of {recount.counted.with_commas()} leaves too few {microns(recount.thickness)} rings for the waiting orders, so the newest have to go."
      </p>
      <ul class="list shortage" aria-label="Orders to cancel" tabindex="0">
        for ticket in recount.shortage.newest {
          <li>
            <div>{ticket.lens}<small>"Order {ticket.number} · {ticket.assembler}"</small></div>
          </li>
        }
      </ul>
      if @unshown > 0 {
        <p class="muted">"And {@unshown.with_commas()} more before these."</p>
      }
      <footer class="row">
        <button class="end" type="button" on.click={on.close()}>"Don't save"</button>
        <button class="danger" name="is_confirmed" value="true">"Save and cancel {@orders}"</button>
      </footer>
    </div>
  </dialog.Dialog>
}
