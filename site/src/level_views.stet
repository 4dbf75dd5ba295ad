// How full a bin is.
import ../../src/bins { Level }
import ../../src/stock { StockLine }

pub view LevelBadge(level: Level) { <span class="status {tone(level)}">{level.label}</span> }

table tone(level: Level) -> Literal {
  :out                => "danger"
  :low or :going_fast => "warning"
  :enough             => "success"
}

// A solid bar for the free rings, a hatched one for those that are reserved, and a mark at the
// warning. A bin that's near its warning looks nearly empty, however many rings that is.
pub view LevelMeter(line: StockLine) {
  live full = max(max(line.on_shelf, 4 * line.warn_at), max(2 * line.used, 1))

  <span class="meter level-{line.level.name}" aria-hidden="true">
    <span class="free" style.width="{100 * line.free / @full}%"></span>
    <span class="reserved" style.width="{100 * line.reserved / @full}%"></span>
    <span class="warn-at" style.inset-inline-start="{100 * line.warn_at / @full}%"></span>
  </span>
}
