// What the server saves, and the rules that it follows. Rows are held in memory, and each change is
// synced to a log on disk before the reply is sent.
part shelf

import calls
import server/members
import server/saved_state
import server/store
import ../share/stacks { Thickness, microns }
import ./bins { Bin, Cause, Count, Movement, MovementIndexes, max_bins }
import ./roles { Role }

// A form shows the message that follows each `where`.
pub type UserName = Text
  where not it.is_blank() and it.char_count() <= 100, "Enter a name of up to 100 characters."

pub type State {
  // By user id. Show these to others, and not email addresses.
  pub names: store.Table<Text, UserName> = store.Table(),
  pub bins: store.Table<Int, Bin> = store.Table(),  // by thickness
  pub movements: store.Table<Text, Movement, store.InMemory, MovementIndexes> = store.Table(),
}

pub State is store.Tables

pub const database = saved_state.Database<State>.new()

// Users sign in with an email address that they've shown is theirs. Their session is in a cookie.
pub const store_options: saved_state.Options = saved_state.Options {
  members: members.Options {
    token_transport: :cookie,
    names: :confirmed_emails,
    // So that an admin who leaves can be removed by another. Any admin can then demote or disable
    // the rest, so say that in your README.
    top_role: Role.admin.rank(),
  },
}

pub State is saved_state.Stored {
  keeps_members = true
  keeps_jobs = true
  staff_role = Role.keeper.rank()  // The lowest rank for an export that takes `Staff`.

  // These run after every change, whichever mutation made it. If one is broken, nothing is saved.
  fn rules(before: State, after: State, edit tx: saved_state.Tx) {
    State { names, bins, movements } = after
    is_keeper = tx.role >= Role.keeper.rank()

    only_own_name = names.all_changes(before.names, (member_id, _, _) => member_id == tx.user_id)
    tx.guard_rule("only a keeper can set someone else's name", only_own_name or is_keeper)

    only_keepers_stock = is_keeper or bins.all_changes(before.bins, (_, _, _) => false)
    kept_stock = tx.keeps_rule("only a keeper changes the stock", only_keepers_stock)
    proved require kept_stock

    only_added_to = movements.all_changes(before.movements, (_, old_line, new_line) => {
      old_line is none and new_line?.keeper_id == tx.user_id and is_keeper
    })

    kept_history =
      tx.keeps_rule("a keeper signs each line of history, and it's never rewritten", only_added_to)
    proved require kept_history
  }

  // A new release also tests these on the rows that it starts with.
  fn invariants(before: State, after: State, edit checks: saved_state.Checks) {
    counts_add_up = after.movements.totals_match(
      before.movements,
      key: movement => Int(movement.thickness),
      amount: movement => movement.change,
      totals: after.bins,
      totals_before: before.bins,
      total: bin => bin.on_shelf,
    )
    kept_counts = checks.keeps_rule("each count is the sum of its history", counts_add_up)
    proved require kept_counts
  }
}
