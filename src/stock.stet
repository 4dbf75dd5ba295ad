// The keeper's list of thicknesses.
import calls
import fields
import server/backend { Staff }
import ../share/stacks { Thickness, microns }
import ./bins { Bin, Count, Level, max_bins }
import ./state { State }

pub data StockLine {
  key thickness: Int,
  level: Level,
  free: Int,
  reserved: Int,
  on_shelf: Int,
  warn_at: Int,
}

pub StockLine is fields.Fields

fn StockLine.new(thickness: Int, bin: Bin) -> StockLine {
  Bin { on_shelf, reserved, warn_at } = bin
  StockLine { thickness, level: bin.level(), free: bin.free(), reserved, on_shelf, warn_at }
}

export query list(_: Staff, db: State) -> List<StockLine> {
  db.bins.all().map(row => StockLine(row.key(), row.value()))
}

export mutation add(_: Staff, edit db: State, thickness: Thickness, rings: Count, warn_at: Count) {
  if db.bins.has(thickness) {
    fail calls.invalid("{microns(thickness)} is already listed.", field: "thickness")
  }

  if db.bins.size() >= max_bins {
    fail calls.invalid("The list is full, at {max_bins} thicknesses. Remove one first.")
  }

  db.bins.insert(thickness, Bin { on_shelf: rings, warn_at })
}
