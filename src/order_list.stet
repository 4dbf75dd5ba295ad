// Every order that a person may see, to search and sort.
import calls
import fields
import text_search
import extra/data_table { Query, ServerPage }
import server/backend { User }
import ../share/stacks { Stack, Target }
import ./account
import ./orders { Status }
import ./state { State }

pub data OrderRow {
  key number: Int,
  lens: Text,
  assembler: Text,
  target: Target,
  rings: Stack,
  status: Status,
  placed_at: Moment,
}

pub OrderRow is fields.Fields

// This is none if the user may not see the order.
fn row_of(db: State, user: User, number: Int) -> OrderRow? {
  order = db.order(user, number) catch _ { return none }
  request = order.request
  OrderRow {
    number,
    lens: request.lens,
    assembler: account.name_of(db, request.assembler_id),
    target: request.target,
    rings: request.rings,
    status: order.status,
    placed_at: request.at,
  }
}

fn rows_of(db: State, user: User, numbers: [Int]) -> List<OrderRow?> {
  numbers.map(number => row_of(db, user, number))
}

fn OrderRow.has_word(self, word: Str) -> Bool {
  word == "{@number}" or text_search.contains(@lens, word) or text_search.contains(@assembler, word)
}

// This has room for the longest lens and name, and for a filter with every status.
const max_query_chars = 200

export query page(user: User, db: State, query: Query) -> ServerPage<OrderRow> {
  // Reading a query takes time that grows with the square of its length.
  if [query.search, query.filter, query.sort].any(text => text.char_count() > max_query_chars) {
    fail calls.invalid("Keep the search to {max_query_chars} characters.")
  }

  shown = query.page_of(in_order(db, user, query, matching_numbers(db, user, query)))
  rows = rows_of(db, user, shown.rows).map(row => row else panic("only visible orders are listed"))
  ServerPage { rows, total: shown.total, query: shown.query }
}

// The oldest comes first.
fn matching_numbers(db: State, user: User, query: Query) -> List<Int> {
  (words, statuses) = (query.search_words(), query.filter_values("status"))
  numbers = db.visible_numbers(user)
  if words.is_empty() and statuses.is_empty() { return numbers }
  numbers.filter(number => is_match(row_of(db, user, number), words, statuses))
}

fn is_match(found: OrderRow?, words: [Text], statuses: [Text]) -> Bool {
  row = found else return false
  (statuses.is_empty() or statuses.has(row.status.name)) and words.all(word => row.has_word(word))
}

fn in_order(db: State, user: User, query: Query, take numbers: List<Int>) -> List<Int> {
  sort = query.order("-number")
  if sort.field == "target.spacing" {
    numbers = numbers.map(number => spacing_key(db, user, number)).sorted().map(key => key.1)
  }

  if sort.is_descending { numbers.reverse() }
  numbers
}

fn spacing_key(db: State, user: User, number: Int) -> (Int, Int) {
  (row_of(db, user, number)?.target.spacing else 0, number)
}

// ## For src/privacy.stet

// Each stage of `page` gives the same for both States.
pub proof fn lists_the_same(db: State, other: State, user: User, query: Query) {
  require db.differs_in_secrets(other, user)
  claim identical(matching_numbers(db, user, query), matching_numbers(other, user, query))
  claim every numbers: List<Int> { shows_alike(db, other, user, query, numbers) }

  db.sees_the_same(other, user)
  prove every number: Int {
    identical(row_of(db, user, number), row_of(other, user, number))
  }

  (words, statuses) = (query.search_words(), query.filter_values("status"))
  filter_same(
    db.visible_numbers(user),
    number => is_match(row_of(db, user, number), words, statuses),
    number => is_match(row_of(other, user, number), words, statuses),
  )

  prove every numbers: List<Int> { shows_alike(db, other, user, query, numbers) } by {
    same_rows(db, other, user, query, numbers)
  }
}

spec fn shows_alike(db: State, other: State, user: User, query: Query, numbers: List<Int>) -> Bool {
  identical(in_order(db, user, query, numbers), in_order(other, user, query, numbers))
    and identical(rows_of(db, user, numbers), rows_of(other, user, numbers))
}

proof fn same_rows(db: State, other: State, user: User, query: Query, numbers: List<Int>) {
  require every number: Int {
    identical(row_of(db, user, number), row_of(other, user, number))
  }

  claim shows_alike(db, other, user, query, numbers)

  map_same(
    numbers,
    number => spacing_key(db, user, number),
    number => spacing_key(other, user, number),
  )

  map_same(numbers, number => row_of(db, user, number), number => row_of(other, user, number))
}
