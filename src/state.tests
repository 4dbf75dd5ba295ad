// These tests break each rule on purpose. The mutations never do, so nothing else would notice if a
// rule were weakened or removed.

// Kim is a keeper, and everyone else is an assembler.
fn tx_for(user_id: Str) -> saved_state.Tx {
  role: Role = if user_id == "kim" { :keeper } else { :assembler }
  saved_state.fake_tx(user_id, Moment.epoch(), role.rank())
}

fn movement(change: Int, keeper_id: Str = "kim") -> Movement {
  Movement { thickness: 50, change, balance: 0, cause: :counted, keeper_id, at: Moment.epoch() }
}

// The shelf has nine rings of 50 µm.
fn sample_state() -> State {
  var sample = State {}
  sample.bins.put(50, Bin { on_shelf: 9 })
  sample.movements.put("first", movement(9))
  sample
}

// Returns the name of the rule that stops `user_id` from making this edit, or "" if none does.
fn broken_by(user_id: Str, make_edit: fn(edit State)) -> Text {
  before = sample_state()
  var after = copy before, tx = tx_for(user_id)
  make_edit(edit after)
  saved_state.run_rules(before, after, edit tx)
  tx.broken_rule.map(error => "{error.text()}") else ""
}

test "only a keeper can set someone else's name" {
  expect broken_by(each("ann", "kim"), db => db.names.put("ann", "Ann")) == ""
  expect broken_by("bo", db => db.names.put("ann", "Ann")).contains("someone else's name")
}

test "only a keeper changes the stock" {
  expect broken_by("kim", db => db.bins.put(75, Bin {})) == ""
  expect broken_by("ann", db => db.bins.put(75, Bin {})).contains("changes the stock")
  expect broken_by("ann", db => db.bins.put(50, Bin { on_shelf: 9, warn_at: 1 }))
    .contains("changes the stock")
}

test "a keeper signs each line of history, and it's never rewritten" {
  expect broken_by("kim", db => db.movements.put("next", movement(0))) == ""
  expect broken_by(each("ann", "kim"), db => db.movements.put("next", movement(0, "ann")))
    .contains("signs")
  expect broken_by("kim", db => db.movements.put("first", Movement {
    ..movement(9),
    cause: :listed,
  })).contains("rewritten")
}

test "each count is the sum of its history" {
  expect broken_by("kim", db => db.bins.put(50, Bin { on_shelf: 8 })).contains("sum of its history")
  expect broken_by("kim", db => db.bins.remove(50)).contains("sum of its history")
  expect broken_by("kim", db => db.movements.put("next", movement(1)))
    .contains("sum of its history")
}
