// A count is stale if rings have moved in or out of its bin since it was typed. Saving it would
// undo that move, so the server is made to refuse it once.
import calls { CallError, Seen }
import ../../src/stock { StockLine }

pub helper staleness(line: StockLine) {
  // The bin's revision when the count was last typed, or last refused.
  var counted_revision: Int? = none
  live is_stale = @counted_revision is some(revision) and revision < line.revision

  // `deciding_on` stops a press after someone else's move, but lets the keeper's own pass. A stale
  // count goes through it too, since with a check of its own, one move could stop a count twice.
  live decision =
    calls.deciding_on(if @is_stale { never_current(line.revision) } else { line.revision })

  // What to send with the count.
  pub live seen: Seen<Int> = @decision.seen

  pub fn note_typing() { @counted_revision = line.revision }

  // Once the keeper has been told of a move, their next press saves the count. `line` may not have
  // that move yet, so this asks the server.
  pub fn note_refusal(error: CallError) {
    if error.code == "changed_elsewhere" {
      @counted_revision = (await Server.stock.one(line.thickness)).revision
    }
  }
}

// No bin has a negative revision, so the server refuses this. It still changes with each move.
fn never_current(revision: Int) -> Int { -revision }

// After Back or a reload, Stet types an unsaved count in again, which would pass for a fresh one.
// It only does that if the page reads as it did, so this makes every move change the page.
pub view StaleTypingGuard(line: StockLine) { <span hidden>{line.revision}</span> }
