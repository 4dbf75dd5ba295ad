// A table of orders. An assembler's has their own, and a keeper's has everyone's.
import locale
import extra/data_table { FilterOption, Query, column }
import ../../src/account
import ../../src/order_list { OrderRow }
import ../../src/orders { Status }
import ./layout { Shell }
import ./stack_views { rings_text, target_text }
import ./ticket_views { StatusBadge }

view OrdersScreen(
  edit search: Text = "",
  edit filter: Text = "",
  edit sort: Text = "",
  edit page: Int = 1,
  edit page_size: Int = 25,
) at "/orders" in Shell {
  live is_keeper = await Server.account.is_keeper()
  live found = await Server.order_list.page(Query {
    search: @search,
    filter: @filter,
    sort: @sort,
    page: @page,
    page_size: @page_size,
  })

  live query = Query {
    search: @search,
    filter: @filter,
    sort: @sort,
    page: @page,
    page_size: @page_size,
  }

  live columns = all_columns().filter(it => @is_keeper or it.field != "assembler")
  live table = data_table.table(
    @found.rows,
    row => "{row.number}",
    @columns,
    @query,
    default_sort: "-number",
    server_total: @found.total,
    is_loading: @found.query != @query,
    on.query: (@search, @filter, @sort, @page, @page_size) = value.parts(),
  )

  <title>"Orders"</title>
  <h1>
    if @is_keeper { "All orders" } else { "Your orders" }
  </h1>
  <data_table.DataTable
    table={@table}
    label="Orders"
    empty="Nothing has been ordered yet."
    cell={OrderCell}
  />
}

fn all_columns() -> List<data_table.Column> {
  statuses = Status.all.map(status => FilterOption { value: status.name, label: status.label })
  [
    column("lens", "Lens", sortable: false, cell_class: "wrap"),
    column("number", "Order"),
    column("assembler", "Assembler", sortable: false),
    column("target.spacing", "Spacing"),
    column("stack", "Rings", has_data: false),
    column("status", "Status", sortable: false, options: statuses, cell_class: "card-top"),
    column("placed_at", "Placed", sortable: false),
  ]
}

view OrderCell(row: OrderRow, field: Text) {
  match field {
    "lens" => <a class="row-link" href="/orders/{row.number}">{row.lens}</a>
    "number" => "{row.number}"
    "assembler" => "{row.assembler}"
    "target.spacing" => "{target_text(row.target)}"
    "stack" => "{rings_text(row.rings)}"
    "status" => <StatusBadge status={row.status}/>
    else => "{locale.date_time(row.placed_at)}"
  }
}
