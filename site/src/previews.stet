// The stack that an order or a rework would get, which its form shows as the numbers are typed.
import icons { Icon }
import ../../share/exchanges { Exchange }
import ../../share/stacks { Target, Thickness, Tolerance, microns }
import ../../src/bench { Preview }
import ../../src/reworks
import ../../src/tickets { Ticket }
import ./stack_views { ExchangeGroups, StackFigure, miss_text, target_text }
import ./target_entry { target_entry }

// A filled order, and the rings of it that are ticked as damaged.
pub data OldStack { ticket: Ticket, damaged: List<Thickness> }

// The Rework form also gives the stack that it's `reworking`.
pub view TargetPreview(entry: target_entry, reworking: OldStack? = none) {
  <div class="preview" role="status">
    match (entry.target, reworking) {
      (none, _) => <p class="hint">
        <Icon name={icons.ruler}/>"Enter a spacing and a tolerance to see the stack."
      </p>
      (some(target), none) => <OrderPreview target={target} on.allow={entry.allow(value)}/>
      (some(target), some(old_stack)) => <ReworkPreview
        target={target}
        old_stack={old_stack}
        on.allow={entry.allow(value)}
      />
    }
  </div>
}

view OrderPreview(target: Target, on.allow: Tolerance) {
  live preview = Server.bench.preview(target)

  <StackPreview preview={@preview} target={target} source="free rings" on.allow={on.allow(value)}/>
}

view ReworkPreview(target: Target, old_stack: OldStack, on.allow: Tolerance) {
  live preview = Server.reworks.preview(old_stack.ticket.number, target, old_stack.damaged)

  <StackPreview
    preview={@preview}
    target={target}
    source="your rings and free ones"
    on.allow={on.allow(value)}
  />
  match @preview {
    some(:fits(rings)) | some(:nearest(_, rings)) => {
      exchange = Exchange(old_stack.ticket.rings, old_stack.damaged, rings)
      if exchange.is_empty() {
        <p class="hint">"That's the stack that you have, so there's nothing to swap."</p>
      } else {
        <ExchangeGroups exchange={exchange}/>
      }
    }
    else => {}
  }
}

// `source` says which rings the stack is chosen from.
view StackPreview(preview: Preview?, target: Target, source: Str, on.allow: Tolerance) {
  match preview {
    none => <span class="spinner" aria-label="Looking for a stack"></span>
    some(:fits(rings)) => <StackFigure target={target} rings={rings}/>
    some(:nearest(looser, rings)) => {
      <div class="no-fit">
        <strong>"No stack of {source} makes {target_text(target)}."</strong>
        <p>"The nearest is {microns(rings.sum())}, which is {miss_text(target, rings)}."</p>
        <button type="button" on.click={on.allow(looser.tolerance)}>
          "Allow ± {microns(looser.tolerance)}"
        </button>
      </div>
    }
    some(:nothing) => {
      <div class="no-fit">
        <strong>"No free rings come near that spacing."</strong>
        <p>"Ask the parts room to restock."</p>
      </div>
    }
  }
}
