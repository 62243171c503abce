// Every slip, in a table whose search, filter and order are kept in the address.
import icons { Icon }
import extra/data_table { DataTable, FilterOption, Query }
import ../../share/days
import ../../share/stages { Stage }
import ../../src/logbook { LogbookRow }
import ./layout { Shell }

fn columns() -> List<data_table.Column> {
  options = Stage.all.map(stage => FilterOption { value: stage.name, label: stage.label })
  [
    data_table.column("id", "Slip"),
    data_table.column("release", "Release"),
    data_table.column("day", "Harvest day"),
    data_table.column("line", "Line"),
    data_table.column("area", "Area", sortable: false),
    data_table.column("count", "Count", numeric: true),
    data_table.column("landed", "Landed", sortable: false, numeric: true),
    data_table.column("requester", "Requested by", sortable: false),
    data_table.column("stage", "Status", sortable: false, filter: true, options: options),
  ]
}

fn query_of(search: Str, filter: Str, sort: Str, page: Int, page_size: Int) -> Query {
  Query { search, filter, sort, page, page_size }
}

view LogbookScreen(
  edit search: Text = "",
  edit filter: Text = "",
  edit sort: Text = "",
  edit page: Int = 1,
  edit page_size: Int = 25,
) at "/logbook" in Shell {
  live query = query_of(@search, @filter, @sort, @page, @page_size)

  // This can't use `@query`. An awaited call is made before the view exists, so its arguments can
  // only come from the view's parameters.
  live found = await Server.logbook.page(query_of(@search, @filter, @sort, @page, @page_size))

  live table = data_table.table(
    @found.rows,
    row => "{row.id}",
    columns(),
    @query,
    default_sort: "-id",
    server_total: @found.total,
    is_loading: @found.query != @query,
    on.query: (@search, @filter, @sort, @page, @page_size) = value.parts(),
  )

  <title>"Logbook"</title>
  <header>
    <hgroup>
      <h1>"Logbook"</h1><p>"Every slip that was ever written, void ones included."</p>
    </hgroup>
    <button
      on.click={
        sheet = await Server.logbook.sheet(@query)
        Files.download(Files.from_bytes("harvest-slips.csv", "text/csv", sheet))
      }
    >
      <Icon name={icons.download}/>"Download CSV"
    </button>
  </header>
  <DataTable table={@table} label="Slips" empty="No slips have been written yet.">
    view cell(row, field) { <Cell row={row} field={field}/> }
  </DataTable>
}

view Cell(row: LogbookRow, field: Text) {
  match field {
    "id" => <a class="row-link" href="/slips/{row.id}">"Slip {row.id}"</a>
    "release" => if row.release is some(number) { {stages.release_label(number)} }
    "day" => "{days.long(row.day)}"
    "line" => "{row.line}"
    "area" => "{row.area}"
    "count" => "{row.count.with_commas()}"
    "landed" => "{row.landed?.with_commas() else ""}"
    "requester" => "{row.requester}"
    else => <span class="badge {tone(row.stage)}">{row.stage.label}</span>
  }
}

table tone(stage: Stage) -> Literal {
  :with_yard or :with_manager or :unlogged => "warning"
  :released                                => "primary"
  :harvested                               => "success"
  :voided or :declined                     => "danger"
  :expired or :withdrawn                   => ""
}
