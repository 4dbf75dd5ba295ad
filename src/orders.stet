// An order for one lens's stack, and the steps that it goes through.
import server/store
import ../share/exchanges { Exchange }
import ../share/lenses { is_readable, key_of }
import ../share/stacks { Stack, Target, Thickness }

pub type Lens = Text
  where not it.is_blank() and it.char_count() <= 60, "Name the lens, in up to 60 characters."

// Saved orders have a plain Lens, since an earlier release took names that can't be read.
pub type NewLens = Lens
  where is_readable(it), "Use at least one letter or digit, and no control characters."

pub type Note = Text where it.char_count() <= 300, "Keep the note to 300 characters."

// `explanation` is for someone whose screen was out of date.
pub table Status | label: Str    | explanation: Str {
  waiting        | "Waiting"     | "This order hasn't been filled yet."
  filled         | "Filled"      | "This order has been filled, and its assembler has the rings."
  returning      | "Coming back" | "This stack is already on its way back."
  returned       | "Returned"    | "This stack has already been checked in."
  canceled       | "Canceled"    | "This order is already canceled."
  reworked       | "Reworked"    | "This stack has been reworked into a newer order."
}

// A swap is two steps: `swap` on the rework, and `replace` on its original.
pub table Action | from: Status | to: Status | needs_keeper: Bool | label: Str {
  fill           | :waiting     | :filled    | true               | "Filled"
  cancel         | :waiting     | :canceled  | false              | "Canceled"
  send_back      | :filled      | :returning | false              | "Sent back"
  undo_return    | :returning   | :filled    | false              | "Return called off"
  check_in       | :returning   | :returned  | true               | "Checked in"
  swap           | :waiting     | :filled    | true               | "Swapped"
  replace        | :filled      | :reworked  | true               | "Reworked"
}

// Why a stack didn't suit.
pub table Complaint | label: Str {
  too_thick         | "Too thick"
  too_thin          | "Too thin"
  damaged           | "Damaged"
  not_needed        | "Not needed"
}

// Only sending a stack back has a `complaint`, and only checking it in or replacing it has
// `scrapped` rings. `kept` has the rings that went on to the order that replaced it.
pub data Remarks {
  note: Note = "",
  complaint: Complaint? = none,
  scrapped: List<Thickness> = [],
  kept: List<Thickness> = [],
}

pub data Step { action: Action, person_id: Text, at: Moment, remarks: Remarks }

// `original` is the number of the filled order that's being reworked.
pub data Rework { original: Int, exchange: Exchange }

// What was ordered, which never changes. A rework's `rings` include those that it keeps.
pub data Request {
  assembler_id: Text,
  lens: Lens,
  target: Target,
  rings: Stack,
  at: Moment,
  rework: Frozen<Rework>? = none,  // A pointer, since a recount holds many orders in memory.
} where target.accepts(rings)

// The rings that have to come from the shelf.
pub fn Request.to_collect(self) -> [Thickness] {
  claim if @rework is none { result == @rings }

  if @rework is some(rework) { rework.exchange.collect } else { @rings }
}

pub data Order { request: Request, status: Status = :waiting, steps: List<Step> = [] }

pub fn Order.after(take self, step: Step) -> Order {
  @status = step.action.to
  @steps.push(step)
  self
}

// How many rings of this thickness are reserved for the order.
pub fn Order.holds(self, thickness: Thickness) -> Int {
  claim result == if @status is :waiting { @request.to_collect().count_of(thickness) } else { 0 }

  if @status is not :waiting { return 0 }
  @request.to_collect().count(ring => ring == thickness)
}

// `last_moved` has each person's orders by when they last moved, and `open` has those of theirs
// that the parts room has yet to deal with. `taken_away` has those that someone else canceled, by
// when that was. `reworks` has each rework that isn't canceled, by its assembler and its original.
// `lens` has the waiting and filled orders by their lens, and `own_lens` by their assembler too.
pub data OrderIndexes {
  assembler: store.Index<Text>,
  last_moved: store.Index<(Text, Moment)>,
  open: store.Index<Text>,
  taken_away: store.Index<(Text, Moment)>,
  status: store.Index<Text>,
  reworks: store.Index<(Text, Int)>,
  lens: store.Index<Text>,
  own_lens: store.Index<(Text, Text)>,
}

pub OrderIndexes is store.Indexes<Int, Order> {
  fn add_keys(edit self, _number: Int, order: Order) {
    @assembler.add(order.request.assembler_id)
    @last_moved.add((copy order.request.assembler_id, order.steps.last()?.at else order.request.at))
    if order.status is :waiting | :returning { @open.add(order.request.assembler_id) }
    @status.add(order.status.name)
    if order.steps.last() is some(step)
        and step.action is :cancel
        and step.person_id != order.request.assembler_id {
      @taken_away.add((copy order.request.assembler_id, step.at))
    }

    if order.request.rework is some(rework) and order.status is not :canceled {
      @reworks.add_unique((copy order.request.assembler_id, rework.original))
    }

    if order.status is :waiting | :filled {
      lens = key_of(order.request.lens)
      @lens.add(lens)
      @own_lens.add((copy order.request.assembler_id, lens))
    }
  }
}
