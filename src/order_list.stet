// Every order that a person may see, to search and sort.
import calls
import fields
import text_search
import extra/data_table { Query, ServerPage }
import server/backend { User }
import ../share/stacks { Stack, Target }
import ./account
import ./orders { Order, Status }
import ./state { State }

pub data OrderRow {
  key number: Int,
  lens: Text,
  assembler: Text,
  target: Target,
  rings: Stack,
  status: Status,
  placed_at: Moment,
}

pub OrderRow is fields.Fields

fn OrderRow.new(db: State, number: Int, order: Order) -> OrderRow {
  request = order.request
  OrderRow {
    number,
    lens: request.lens,
    assembler: account.name_of(db, request.assembler_id),
    target: request.target,
    rings: request.rings,
    status: order.status,
    placed_at: request.at,
  }
}

fn OrderRow.has_word(self, word: Str) -> Bool {
  word == "{@number}" or text_search.contains(@lens, word) or text_search.contains(@assembler, word)
}

// This has room for the longest lens and name, and for a filter with every status.
const max_query_chars = 200

export query page(user: User, db: State, query: Query) -> ServerPage<OrderRow> {
  // Reading a query takes time that grows with the square of its length.
  if [query.search, query.filter, query.sort].any(text => text.char_count() > max_query_chars) {
    fail calls.invalid("Keep the search to {max_query_chars} characters.")
  }

  (words, statuses) = (query.search_words(), query.filter_values("status"))
  var rows = db.visible_orders(user).map(((number, order)) => OrderRow(db, number, order))
  rows.retain(row => statuses.is_empty() or statuses.has(row.status.name))
  rows.retain(row => words.all(word => row.has_word(word)))

  // The rows start out in the order of their numbers.
  sort = query.order("-number")
  if sort.field == "target.spacing" { rows.sort_by(row => row.target.spacing) }
  if sort.is_descending { rows.reverse() }
  query.page_of(rows)
}
