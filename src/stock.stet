// What a keeper sees of the stock, and does to it.
import calls { Edit, Seen }
import fields
import server/backend { Now, Staff, Tx, User }
import ../share/stacks { Thickness, microns }
import ./account
import ./bins { Bin, Cause, Count, Delivery, Level, Movement, max_bins }
import ./orders { Note }
import ./roles { Role }
import ./state { State, add_bin }
import ./tickets { Ticket, first_tickets }

pub data StockLine {
  key thickness: Thickness,
  level: Level,
  free: Int,
  reserved: Int,
  on_shelf: Int,
  warn_at: Count,
  used: Int,  // Rings handed out in the last week.
  revision: Int,
}

pub StockLine is fields.Fields

const week = 168h

fn StockLine.new(db: State, thickness: Thickness, now: Moment) -> StockLine {
  bin = db.listed_bin(thickness)
  handed_out = db.movements.all_by(it => it.handed_out).under(Int(thickness))
  used = handed_out.from((Int(thickness), now - week)).count()  // Each line is for one ring.
  Bin { on_shelf, reserved, warn_at } = bin
  StockLine {
    thickness,
    level: bin.level(used),
    free: bin.free(),
    reserved,
    on_shelf,
    warn_at,
    used,
    revision: revision_of(db, thickness),
  }
}

// This goes up whenever rings come or go, even if the count ends up where it was.
fn revision_of(db: State, thickness: Thickness) -> Int {
  db.movements.count_by(it => it.thickness, thickness)
}

fn all_lines(db: State, now: Moment) -> List<StockLine> {
  db.bins.all().keys().map(thickness => StockLine(db, thickness, now))
}

export query list(_: Staff, db: State, now: Now) -> List<StockLine> { all_lines(db, now) }

// The most urgent come first.
export query running_out(_: Staff, db: State, now: Now) -> List<StockLine> {
  short = all_lines(db, now).filter(line => line.level is not :enough)
  short.sorted_by(line => (Int(line.level), line.free))
}

export query one(_: Staff, db: State, now: Now, thickness: Thickness) -> StockLine {
  StockLine(db, thickness, now)
}

pub data HistoryLine {
  key id: Text,
  change: Int,
  balance: Int,
  cause: Cause,
  keeper: Text,
  at: Moment,
}

// `older` is what to pass as `before` for the following page, if there is one.
pub data History { lines: List<HistoryLine>, older: Text? }

const history_page_size = 15

export query history(_: Staff, db: State, thickness: Thickness, before: Text?) -> History {
  newest_first = db.movements.all_with_key(it => it.thickness, thickness).reversed()
  page = newest_first.page(before else "", history_page_size, (id, movement) => {
    Movement { change, balance, cause, at, .. } = movement
    HistoryLine { id, change, balance, cause, keeper: account.name_of(db, movement.keeper_id), at }
  })

  History { lines: page.items, older: page.next }
}

export mutation add(
  _: Staff,
  edit db: State,
  edit tx: Tx,
  thickness: Thickness,
  rings: Count,
  warn_at: Count,
) {
  claim succeeds == ((old db).bins.row(thickness) is none and (old db).bins.size() < max_bins)
  claim if succeeds {
    db.bins.row(thickness) == Bin { on_shelf: rings, warn_at }
      and db.bins.differs_only_at(old db.bins, thickness)
  }

  if db.bins.has(thickness) {
    fail calls.invalid("{microns(thickness)} is already listed.", field: "thickness")
  }

  add_bin(edit db.bins, thickness, warn_at)
  db.move_rings(edit tx, thickness, rings, :listed)
}

export mutation receive(
  _: Staff,
  edit db: State,
  edit tx: Tx,
  thickness: Thickness,
  rings: Delivery,
) {
  spec was = (old db).bins.row(thickness)
  claim succeeds == (was is some(bin) and bin.on_shelf + rings <= 1_000_000)
  claim if succeeds and was is some(bin) {
    db.bins.row(thickness)?.on_shelf == bin.on_shelf + rings
      and db.bins.row(thickness)?.warn_at == bin.warn_at
      and db.bins.differs_only_at(old db.bins, thickness)
  }

  db.move_rings(edit tx, thickness, rings, :delivered)
}

// All the orders that a count would cancel, newest first, with the tickets of the first few.
pub data Shortage { numbers: List<Int>, newest: List<Ticket> }

export query shortage(keeper: Staff, db: State, thickness: Thickness, counted: Count) -> Shortage {
  claim if succeeds {
    result.numbers == db.orders_to_cancel(keeper, thickness, counted)
  }

  numbers = db.orders_to_cancel(keeper, thickness, counted)
  newest = first_tickets(db, keeper, numbers)
  Shortage { numbers, newest }
}

fn shortage_note(thickness: Thickness) -> Note {
  "Too few {microns(thickness)} rings at a recount."
}

// If rings have come or gone since the keeper began counting, their count may be out of date.
// `confirmed` has the numbers of the orders that they agreed to cancel.
export mutation recount(
  keeper: Staff,
  edit db: State,
  edit tx: Tx,
  thickness: Thickness,
  revision: Seen<Int>,
  counted: Count,
  confirmed: List<Int>,
) {
  spec was = (old db).bins.row(thickness)
  spec is_as_seen = was is not none
    and revision.value == revision_of(old db, thickness)
    and confirmed == (old db).orders_to_cancel(keeper, thickness, counted)

  // The server gives a Staff to nobody below that rank.
  claim if keeper.role >= Role.keeper.rank() { succeeds == is_as_seen }
  claim if succeeds {
    db.has_canceled(old db, old tx, confirmed, shortage_note(thickness))
  }

  claim if succeeds {
    every other: Thickness {
      (bin, earlier) = (db.bins.row(other), (old db).bins.row(other))
      bin?.warn_at == earlier?.warn_at
        and bin?.on_shelf == if other == thickness { some(counted) } else { earlier?.on_shelf }
    }
  }

  // Nobody loses an order over rings that are there, or that it doesn't need.
  claim every number: Int {
    if succeeds and confirmed.has(number) {
      was is some(bin) and counted < bin.reserved and (old db).held_by(number, thickness) > 0
    }
  }

  bin = db.listed_bin(thickness)
  revision.check_unchanged(revision_of(db, thickness))
  if confirmed != db.orders_to_cancel(keeper, thickness, counted) {
    fail calls.invalid(
      "The orders that hold these rings have changed, so nothing was saved. Save the count again."
    )
  }

  db.cancel_each(User.of_staff(keeper), tx, confirmed, shortage_note(thickness))
  db.move_rings(edit tx, thickness, counted - bin.on_shelf, :counted)
}

export mutation set_warning(
  _: Staff,
  edit db: State,
  thickness: Thickness,
  warn_at: Edit<Count>,
) -> Count {
  var bin = db.listed_bin(thickness)
  bin.warn_at = warn_at.over(bin.warn_at)
  db.bins.put(thickness, bin)
  bin.warn_at
}

// Whatever is on the shelf is written off. The history stays, in case it's listed again.
export mutation remove(
  _: Staff,
  edit db: State,
  edit tx: Tx,
  thickness: Thickness,
  revision: Seen<Int>,
) {
  claim succeeds
    == ((old db).bins.row(thickness)?.reserved == 0
      and revision.value == revision_of(old db, thickness))
  claim if succeeds {
    db.bins.row(thickness) is none and db.bins.differs_only_at(old db.bins, thickness)
  }

  bin = db.listed_bin(thickness)
  revision.check_unchanged(revision_of(db, thickness))
  db.move_rings(edit tx, thickness, -bin.on_shelf, :unlisted)
  db.bins.remove(thickness)
}
