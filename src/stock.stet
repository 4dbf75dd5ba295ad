// What a keeper sees of the stock, and does to it.
import calls { Edit, Seen }
import fields
import server/backend { Now, Staff, Tx }
import ../share/stacks { Thickness, microns }
import ./account
import ./bins { Bin, Cause, Count, Delivery, Level, Movement, max_bins }
import ./state { State, add_bin }

pub data StockLine {
  key thickness: Thickness,
  level: Level,
  free: Int,
  reserved: Int,
  on_shelf: Int,
  warn_at: Count,
  used: Int,  // Rings handed out in the last week.
  revision: Int,
}

pub StockLine is fields.Fields

const week = 168h

fn StockLine.new(db: State, thickness: Thickness, now: Moment) -> StockLine {
  bin = db.listed_bin(thickness)
  handed_out = db.movements.all_by(it => it.handed_out).under(Int(thickness))
  used = handed_out.from((Int(thickness), now - week)).count()  // Each line is for one ring.
  Bin { on_shelf, reserved, warn_at } = bin
  StockLine {
    thickness,
    level: bin.level(used),
    free: bin.free(),
    reserved,
    on_shelf,
    warn_at,
    used,
    revision: revision_of(db, thickness),
  }
}

// This goes up whenever rings come or go, even if the count ends up where it was.
fn revision_of(db: State, thickness: Thickness) -> Int {
  db.movements.count_by(it => it.thickness, thickness)
}

fn all_lines(db: State, now: Moment) -> List<StockLine> {
  db.bins.all().keys().map(thickness => StockLine(db, thickness, now))
}

export query list(_: Staff, db: State, now: Now) -> List<StockLine> { all_lines(db, now) }

// The most urgent come first.
export query running_out(_: Staff, db: State, now: Now) -> List<StockLine> {
  short = all_lines(db, now).filter(line => line.level is not :enough)
  short.sorted_by(line => (Int(line.level), line.free))
}

export query one(_: Staff, db: State, now: Now, thickness: Thickness) -> StockLine {
  StockLine(db, thickness, now)
}

pub data HistoryLine {
  key id: Text,
  change: Int,
  balance: Int,
  cause: Cause,
  keeper: Text,
  at: Moment,
}

// `older` is what to pass as `before` for the following page, if there is one.
pub data History { lines: List<HistoryLine>, older: Text? }

const history_page_size = 15

export query history(_: Staff, db: State, thickness: Thickness, before: Text?) -> History {
  newest_first = db.movements.all_with_key(it => it.thickness, thickness).reversed()
  page = newest_first.page(before else "", history_page_size, (id, movement) => {
    Movement { change, balance, cause, at, .. } = movement
    HistoryLine { id, change, balance, cause, keeper: account.name_of(db, movement.keeper_id), at }
  })

  History { lines: page.items, older: page.next }
}

export mutation add(
  _: Staff,
  edit db: State,
  edit tx: Tx,
  thickness: Thickness,
  rings: Count,
  warn_at: Count,
) {
  claim succeeds == ((old db).bins.row(thickness) is none and (old db).bins.size() < max_bins)
  claim if succeeds {
    db.bins.row(thickness) == Bin { on_shelf: rings, warn_at }
      and db.bins.differs_only_at(old db.bins, thickness)
  }

  if db.bins.has(thickness) {
    fail calls.invalid("{microns(thickness)} is already listed.", field: "thickness")
  }

  add_bin(edit db.bins, thickness, warn_at)
  db.move_rings(edit tx, thickness, rings, :listed)
}

export mutation receive(
  _: Staff,
  edit db: State,
  edit tx: Tx,
  thickness: Thickness,
  rings: Delivery,
) {
  spec was = (old db).bins.row(thickness)
  claim succeeds == (was is some(bin) and bin.on_shelf + rings <= 1_000_000)
  claim if succeeds and was is some(bin) {
    db.bins.row(thickness)?.on_shelf == bin.on_shelf + rings
      and db.bins.row(thickness)?.warn_at == bin.warn_at
      and db.bins.differs_only_at(old db.bins, thickness)
  }

  db.move_rings(edit tx, thickness, rings, :delivered)
}

// If rings have come or gone since the keeper began counting, their count may be out of date.
export mutation recount(
  _: Staff,
  edit db: State,
  edit tx: Tx,
  thickness: Thickness,
  revision: Seen<Int>,
  counted: Count,
) {
  spec was = (old db).bins.row(thickness)
  claim succeeds == (was is not none and revision.value == revision_of(old db, thickness))
  claim if succeeds {
    db.bins.row(thickness)?.on_shelf == counted
      and db.bins.row(thickness)?.warn_at == was?.warn_at
      and db.bins.differs_only_at(old db.bins, thickness)
  }

  bin = db.listed_bin(thickness)
  revision.check_unchanged(revision_of(db, thickness))
  db.move_rings(edit tx, thickness, counted - bin.on_shelf, :counted)
}

export mutation set_warning(
  _: Staff,
  edit db: State,
  thickness: Thickness,
  warn_at: Edit<Count>,
) -> Count {
  var bin = db.listed_bin(thickness)
  bin.warn_at = warn_at.over(bin.warn_at)
  db.bins.put(thickness, bin)
  bin.warn_at
}

// Whatever is on the shelf is written off. The history stays, in case it's listed again.
export mutation remove(
  _: Staff,
  edit db: State,
  edit tx: Tx,
  thickness: Thickness,
  revision: Seen<Int>,
) {
  claim succeeds
    == ((old db).bins.row(thickness)?.reserved == 0
      and revision.value == revision_of(old db, thickness))
  claim if succeeds {
    db.bins.row(thickness) is none and db.bins.differs_only_at(old db.bins, thickness)
  }

  bin = db.listed_bin(thickness)
  revision.check_unchanged(revision_of(db, thickness))
  db.move_rings(edit tx, thickness, -bin.on_shelf, :unlisted)
  db.bins.remove(thickness)
}
