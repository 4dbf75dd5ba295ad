// What the server saves. Rows are held in memory, and each change is synced to a log on disk before
// the reply is sent.
part access
part lookups
part ordering
part privacy_lemmas
part proof_terms
part reworking
part rules
part shelf
part shortage

import calls { Seen }
import server/backend { Staff, User }
import server/members
import server/saved_state
import server/store
import ../share/exchanges { Exchange }
import ../share/lenses
import ../share/stacks { Stack, Target, Thickness, is_among, microns, without }
import ./bins { Bin, Cause, Count, Movement, MovementIndexes, max_bins }
import ./choosing { Supply }
import ./orders {
  Action, Complaint, NewLens, Note, Order, OrderIndexes, Remarks, Request, Rework, Status, Step,
}
import ./roles { Role }

// A form shows the message that follows each `where`.
pub type UserName = Text
  where not it.is_blank() and it.char_count() <= 100, "Enter a name of up to 100 characters."

pub type Bins = store.Table<Thickness, Bin>

pub type State {
  // By user id. Show these to others, and not email addresses.
  pub names: store.Table<Text, UserName> = store.Table(),
  pub bins: Bins = store.Table(),
  pub movements: store.Table<Text, Movement, store.InMemory, MovementIndexes> = store.Table(),
  orders: store.Table<Int, Order, store.InMemory, OrderIndexes> = store.Table(),  // by number
}

pub State is store.Tables

pub const database = saved_state.Database<State>.new()

// Users sign in with an email address that they've shown is theirs. Their session is in a cookie.
pub const store_options: saved_state.Options = saved_state.Options {
  members: members.Options {
    token_transport: :cookie,
    names: :confirmed_emails,
    // So that an admin who leaves can be demoted or disabled by another.
    top_role: Role.admin.rank(),
  },
}
