// The form that orders a stack, which shows the rings that it would get as the numbers are typed.
import icons { Icon }
import storage
import widgets/toasts
import ../../share/stacks { Spacing, Target, Tolerance, microns }
import ../../src/bench { Preview }
import ../../src/orders { NewLens }
import ./layout { Field }
import ./lens_notice_view { LensOrders, LensWarning }
import ./stack_views { StackFigure, miss_text, rings_text, target_text }
import ./target_fields { TargetFields }

// The tolerance that was typed for this tab's last order. Signing out erases it.
live kept = storage.slot<Tolerance>("tolerance", 5, area: :session)

// `on.order` isn't called if the form has been replaced by then, as it is by Order again.
pub view OrderForm(
  first_lens: Str,
  first_spacing: Spacing?,
  first_tolerance: Tolerance?,
  on.order,
) {
  var lens = Text(first_lens)
  var spacing = first_spacing
  var tolerance: Tolerance? = first_tolerance else @kept.value
  var typed: Tolerance? = first_tolerance else @kept.value

  // The tolerance that was typed stays, since the next lens is usually of the same kind. A looser
  // one was only allowed for this lens.
  fn place(lens: NewLens, spacing: Spacing, tolerance: Tolerance) {
    ticket = await Server.bench.order(lens, spacing, tolerance)
    toasts.show("Order {ticket.number} has {rings_text(ticket.rings)} reserved.", kind: :success)
    @lens = ""
    @spacing = none
    @tolerance = @typed
    if @typed is some(typed) { @kept.set(typed) }
    on.order()
    Window.focus("lens")
  }

  // allow(unchecked-edit): The form only adds an order, even if it starts from an earlier one's numbers.
  <form class="card order-form" aria-label="Order a stack" on.submit={await place(form)}>
    <Field
      label="Lens"
      name="lens"
      id="lens"
      value={edit @lens}
      placeholder="Serial or job number"
      autocomplete="off"
      required
    />
    <div class="lens-warning">
      <div role="status">
        if NewLens.of(@lens) is some(name) { <LensWarning lens={name}/> }
      </div>
    </div>
    <TargetFields spacing={edit @spacing} tolerance={edit @tolerance} typed={edit @typed}/>
    <div class="outcome">
      <div class="preview" role="status">
        if @spacing is some(spacing) and @tolerance is some(tolerance) {
          <OrderPreview target={Target { spacing, tolerance }} on.loosen={@tolerance = value}/>
        } else {
          <TargetHint/>
        }
      </div>
      <button class="primary">"Reserve the stack"</button>
      // The style sheet draws this above the button. Written there, its links would be extra
      // presses for someone who moves by Tab.
      <div role="status">
        if NewLens.of(@lens) is some(name) { <LensOrders lens={name}/> }
      </div>
    </div>
  </form>
}

pub view TargetHint() {
  <p class="hint"><Icon name={icons.ruler}/>"Enter a spacing and a tolerance to see the stack."</p>
}

view OrderPreview(target: Target, on.loosen: Tolerance) {
  live preview = Server.bench.preview(target)

  <StackPreview
    preview={@preview}
    target={target}
    source="free rings"
    on.loosen={on.loosen(value)}
  />
}

// `source` says which rings the stack is chosen from.
pub view StackPreview(preview: Preview?, target: Target, source: Str, on.loosen: Tolerance) {
  match preview {
    none => <span class="spinner" aria-label="Looking for a stack"></span>
    some(:fits(rings)) => <StackFigure target={target} rings={rings}/>
    some(:nearest(looser, rings)) => {
      <div class="no-fit">
        <strong>"No stack of {source} makes {target_text(target)}."</strong>
        <p>"The nearest is {microns(rings.sum())}, which is {miss_text(target, rings)}."</p>
        <button type="button" on.click={on.loosen(looser.tolerance)}>
          "Allow ± {microns(looser.tolerance)}"
        </button>
      </div>
    }
    some(:nothing) => {
      <div class="no-fit">
        <strong>"No free rings come near that spacing."</strong>
        <p>"Ask the parts room to restock."</p>
      </div>
    }
  }
}
