// An order for one lens's stack, and the steps that it goes through.
import server/store
import ../share/stacks { Stack, Target }

pub type Lens = Text
  where not it.is_blank() and it.char_count() <= 60, "Name the lens, in up to 60 characters."

pub type Note = Text where it.char_count() <= 300, "Keep the note to 300 characters."

pub table Status | label: Str {
  waiting        | "Waiting"
  filled         | "Filled"
  canceled       | "Canceled"
}

// Someone moved the order on to `status`.
pub data Step { status: Status, person_id: Text, at: Moment, note: Note }

// What was ordered, which never changes.
pub data Request { assembler_id: Text, lens: Lens, target: Target, rings: Stack, at: Moment }
  where target.accepts(rings)

pub data Order { request: Request, status: Status = :waiting, steps: List<Step> = [] }

pub table can_move(from: Status, to: Status) -> Bool {
  :waiting | :filled or :canceled => true
  _        | _                    => false
}

// How many rings of this thickness are reserved for the order.
pub fn Order.holds(self, thickness: Int) -> Int {
  claim result
    == if @status is :waiting { @request.rings.count(ring => ring == thickness) } else { 0 }

  if @status is not :waiting { return 0 }
  @request.rings.count(ring => ring == thickness)
}

pub data OrderIndexes { assembler: store.Index<Text>, status: store.Index<Text> }

pub OrderIndexes is store.Indexes<Int, Order> {
  fn add_keys(edit self, _number: Int, order: Order) {
    @assembler.add(order.request.assembler_id)
    @status.add(order.status.name)
  }
}
