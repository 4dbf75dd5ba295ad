// The form that orders a stack, which shows the rings that it would get as the numbers are typed.
import storage
import widgets/toasts
import ../../share/stacks { Spacing, Tolerance }
import ../../src/bench
import ../../src/orders { NewLens }
import ./layout { Field }
import ./lens_notice_view { LensOrders, LensWarning }
import ./order_again { Prefill }
import ./previews { TargetPreview }
import ./stack_views { rings_text }
import ./target_entry { TargetFields, target_entry }

// The tolerance that was typed for this tab's last order. Signing out erases it.
live kept = storage.slot<Tolerance>("tolerance", 5, area: :session)

// `on.order` isn't called if the form has been replaced by then, as it is by Order again.
pub view OrderForm(prefill: Prefill, on.order) {
  var lens = prefill.lens
  live entry = target_entry(prefill.spacing, prefill.tolerance else @kept.value)

  // The tolerance that was typed stays, since the next lens is usually of the same kind. Emptying
  // the spacing takes back a looser one from Allow.
  fn place(lens: NewLens, spacing: Spacing, tolerance: Tolerance) {
    ticket = await Server.bench.order(lens, spacing, tolerance)
    toasts.show("Order {ticket.number} has {rings_text(ticket.rings)} reserved.", kind: :success)
    @lens = ""
    @entry.set_spacing(none)
    if @entry.typed_tolerance is some(typed) { @kept.set(typed) }
    on.order()
    Window.focus("lens")
  }

  // allow(unchecked-edit): The form only adds an order, even if it starts from an earlier one's numbers.
  <form class="card order-form" aria-label="Order a stack" on.submit={await place(form)}>
    <Field
      label="Lens"
      name="lens"
      id="lens"
      value={edit @lens}
      placeholder="Serial or job number"
      autocomplete="off"
      required
    />
    <div class="lens-warning">
      <div role="status">
        if NewLens.of(@lens) is some(name) { <LensWarning lens={name}/> }
      </div>
    </div>
    <TargetFields entry={@entry}/>
    <div class="outcome">
      <TargetPreview entry={@entry}/>
      <button class="primary">"Reserve the stack"</button>
      // The style sheet draws this above the button. Written there, its links would be extra
      // presses for someone who moves by Tab.
      <div role="status">
        if NewLens.of(@lens) is some(name) { <LensOrders lens={name}/> }
      </div>
    </div>
  </form>
}
